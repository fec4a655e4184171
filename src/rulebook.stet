// The rules that are printed on the card, written for the claims. None of this runs. The code that
// plays by them is in yard.stet, and is proved to agree with them.
part proofs/rulebook

import ./layout { Junction, Layout, TrackId }
import ./yard { Move, Vehicle, Yard, engine }

// Whether a train can run east from one junction to the other, over tracks that are all empty.
pub spec fn is_open(layout: Layout, yard: Yard, from: Junction, to: Junction) -> Bool {
  decreases to - from

  from == to or any id, track in layout.tracks {
    track.west == from
      and track.east is some(next)
      and from < next <= to
      and id < yard.rows.size
      and yard.rows[id].size == 0
      and is_open(layout, yard, next, to)
  }
}

// The vehicles that make a move: all those on the engine's track, but for the cars that are
// uncoupled from the rear.
pub spec fn train_of(yard: Yard, move: Move) -> [Vehicle] {
  row = yard.rows.get(yard.engine_track) else return []
  if move.left_behind > row.size { return [] }
  if move.heading is :east { row[move.left_behind..] } else { row[..row.size - move.left_behind] }
}

pub spec fn is_legal(layout: Layout, yard: Yard, move: Move) -> Bool {
  here = layout.tracks.get(yard.engine_track) else return false
  there = layout.tracks.get(move.to) else return false
  standing = yard.rows.get(move.to) else return false
  train = train_of(yard, move)
  (west, east) = if move.heading is :east { (here, there) } else { (there, here) }

  move.to != yard.engine_track
    and train.has(engine)
    and move.left_behind <= here.room
    and west.east is some(a)
    and east.west is some(b)
    and is_open(layout, yard, a, b)
    and if yard.came_from is some(back) {
      move.to == back and train.size + standing.size <= there.room
    } else {
      true
    }
}

// Whether the card allows `move`, and it turns `before` into `after`.
pub spec fn is_move(layout: Layout, before: Yard, move: Move, after: Yard) -> Bool {
  if not is_legal(layout, before, move) { return false }

  from = before.engine_track
  row = before.rows[from]
  train = train_of(before, move)
  (stays, joined) = match move.heading {
    :east => (row[..move.left_behind], train + before.rows[move.to])
    :west => (row[train.size..], before.rows[move.to] + train)
  }

  after.rows == before.rows.with_item_at(from, stays).with_item_at(move.to, joined)
    and after.engine_track == move.to
    and after.came_from == if joined.size > layout.tracks[move.to].room { some(from) } else { none }
}

// Whether each move turns its yard into the next one.
pub spec fn is_play(layout: Layout, yards: [Yard], moves: [Move]) -> Bool {
  yards.size == moves.size + 1
    and every i, move in moves { is_move(layout, yards[i], move, yards[i + 1]) }
}

// Whether every way to get from `start` to `goal` takes at least `par` moves.
pub spec fn cannot_be_beaten(layout: Layout, start: Yard, goal: Yard, par: Int) -> Bool {
  every yards: List<Yard> {
    every moves: List<Move> {
      if is_play(layout, yards, moves) and yards[0] == start and yards[moves.size] == goal {
        moves.size >= par
      }
    }
  }
}

// How often a move is followed by one in the other direction.
pub spec fn reversals_in(moves: [Move]) -> Int {
  if moves.size < 2 { return 0 }
  Int(moves[0].heading != moves[1].heading) + reversals_in(moves[1..])
}

// Whether every way to get from `start` to `goal` in `par` moves has at least this many reversals.
pub spec fn needs_reversals(
  layout: Layout,
  start: Yard,
  goal: Yard,
  par: Int,
  reversals: Int,
) -> Bool {
  every yards: List<Yard> {
    every moves: List<Move> {
      if is_play(layout, yards, moves)
          and moves.size == par
          and yards[0] == start
          and yards[par] == goal {
        reversals_in(moves) >= reversals
      }
    }
  }
}

// No track holds more than it has room for. The one row that may be longer is the engine's, while
// its train waits across the points, and then the excess isn't on that track.
pub spec fn is_within_room(layout: Layout, yard: Yard) -> Bool {
  yard.rows.size == layout.tracks.size and every id, row in yard.rows {
    row.size <= layout.tracks[id].room or (id == yard.engine_track and yard.came_from is not none)
  }
}

// Whether a yard could come up in play: its train waits on the points just if it's too long.
pub spec fn is_possible(layout: Layout, yard: Yard) -> Bool {
  is_within_room(layout, yard)
    and (yard.came_from is none)
      == (yard.rows[yard.engine_track].size <= layout.tracks[yard.engine_track].room)
}

// How many times a vehicle is on the layout.
pub spec fn count_in(yard: Yard, vehicle: Vehicle) -> Int {
  yard.rows.sum(row => row.count_of(vehicle))
}

pub spec fn has_same_vehicles(first: Yard, second: Yard) -> Bool {
  every vehicle: Vehicle { count_in(first, vehicle) == count_in(second, vehicle) }
}

// The lemmas below check the rules themselves, against the harm that the spec forbids.

// A car only leaves a track together with the engine, and no other track is disturbed.
pub proof fn cars_only_move_with_the_engine(layout: Layout, before: Yard, move: Move, after: Yard) {
  require is_move(layout, before, move, after)
  claim after.rows.size == before.rows.size
  claim before.rows[before.engine_track].has(engine) and after.rows[after.engine_track].has(engine)
  claim every id, row in before.rows {
    id == before.engine_track or id == after.engine_track or after.rows[id] == row
  }

  claim after.rows[after.engine_track].size > before.rows[after.engine_track].size
}

// Read from west to east, the two tracks of a move have the same vehicles in the same order.
pub proof fn nothing_passes_or_is_lost(layout: Layout, before: Yard, move: Move, after: Yard) {
  require is_move(layout, before, move, after)

  (from, to) = (before.engine_track, after.engine_track)
  claim match move.heading {
    :east => after.rows[from] + after.rows[to] == before.rows[from] + before.rows[to]
    :west => after.rows[to] + after.rows[from] == before.rows[to] + before.rows[from]
  }
}

spec fn are_joined(layout: Layout, west: TrackId, east: TrackId) -> Bool {
  layout.tracks.get(west)?.east is some(junction) and layout.tracks.get(east)?.west == junction
}

// Whether two tracks meet, or have up to `most` empty ones end to end between them.
spec fn has_clear_way(
  layout: Layout,
  yard: Yard,
  west: TrackId,
  east: TrackId,
  most: Size,
) -> Bool {
  decreases most

  are_joined(layout, west, east) or any id, row in yard.rows {
    most > 0
      and row.is_empty()
      and are_joined(layout, west, id)
      and has_clear_way(layout, yard, id, east, most - 1)
  }
}

// Between its two tracks, a train never leaves the rails, and never meets a car.
pub proof fn nothing_is_in_the_way(layout: Layout, before: Yard, move: Move, after: Yard) {
  require is_move(layout, before, move, after)

  (from, to) = (before.engine_track, after.engine_track)
  west = if move.heading is :east { from } else { to }
  east = if move.heading is :east { to } else { from }
  claim any most: Size { has_clear_way(layout, before, west, east, most) }

  if layout.tracks[west].east is some(first) and layout.tracks[east].west is some(last) {
    open_way_is_clear(layout, before, west, first, last, east, last)
  }
}

pub proof fn every_vehicle_is_kept(layout: Layout, before: Yard, move: Move, after: Yard) {
  require is_move(layout, before, move, after)
  claim has_same_vehicles(before, after)
}

// Nor does a train push standing cars out of a siding: all that waits on the points is its own.
pub proof fn no_track_overflows(layout: Layout, before: Yard, move: Move, after: Yard) {
  require is_within_room(layout, before), is_move(layout, before, move, after)
  claim is_within_room(layout, after)
  claim before.rows[move.to].size <= layout.tracks[move.to].room
  claim if after.came_from is not none { before.came_from is none }
}

// No move is a trap: the card allows another that puts everything back as it was.
pub proof fn any_move_can_be_undone(layout: Layout, before: Yard, move: Move, after: Yard) {
  require is_possible(layout, before), is_move(layout, before, move, after)
  claim is_possible(layout, after)
  claim is_move(layout, after, before.undoing(move), before)
}
