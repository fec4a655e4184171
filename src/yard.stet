// Where the engine and the cars stand, and the moves that change that.
import ./layout { Junction, Layout, TrackId }
import ./rulebook { is_legal, is_move, is_open }

// A car's letter, or `engine`.
pub type Vehicle = u8
pub const engine: Vehicle = '*'

pub table Heading | opposite: Heading {
  east            | :west
  west            | :east
}

pub data Yard {
  // The vehicles on each track, from west to east.
  rows: List<List<Vehicle>>,
  engine_track: TrackId,
  // If the train was too long for its track, this is where it has to go back to. The engine's row
  // then goes on past the track's end, with the vehicles that wait on the points.
  came_from: TrackId? = none,
} where engine_track < rows.size

// One run of the engine. `left_behind` is how many cars are uncoupled from the rear beforehand.
pub data Move { heading: Heading, to: TrackId, left_behind: Size }

// Returns the empty tracks over which a train can run east from one junction to the other.
fn Yard.way_east(self, layout: Layout, from: Junction, to: Junction) -> List<TrackId>? {
  require @rows.size == layout.tracks.size
  claim (result is not none) == is_open(layout, self, from, to)
  claim if result is some(way) {
    every id in way { id < @rows.size and @rows[id].is_empty() }
  }

  decreases to - from

  if from == to { return List() }
  for id, track in layout.tracks {
    if track.west == from and track.east is some(next) and from < next <= to {
      if @rows[id].is_empty() and @way_east(layout, next, to) is some(rest) { return [id] + rest }
    }
  }

  none
}

// Returns the tracks that the engine would pass over on its way to `to`, listed from west to east,
// or none if there's no clear way.
pub fn Yard.way_to(self, layout: Layout, heading: Heading, to: TrackId) -> List<TrackId>? {
  require @rows.size == layout.tracks.size

  (west, east) = if heading is :east { (@engine_track, to) } else { (to, @engine_track) }
  @way_east(layout, try layout.tracks[west].east, try layout.tracks[east].west)
}

// Returns the cars that a move leaves behind, and the train that makes it.
pub fn Yard.uncouple(self, move: Move) -> ([Vehicle], [Vehicle]) {
  row = @rows[@engine_track]
  match move.heading {
    :east => (row[..move.left_behind], row[move.left_behind..])
    :west => (row[row.size - move.left_behind..], row[..row.size - move.left_behind])
  }
}

fn Yard.add_moves_to(self, layout: Layout, heading: Heading, to: TrackId, edit moves: List<Move>) {
  require @rows.size == layout.tracks.size, to < @rows.size
  claim every move: Move {
    moves.has(move)
      == ((old moves).has(move)
        or (move.heading == heading and move.to == to and is_legal(layout, self, move)))
  }

  if to == @engine_track or (@came_from is some(back) and to != back) { return }
  if @way_to(layout, heading, to) is none { return }

  most = min(@rows[@engine_track].size, layout.tracks[@engine_track].room)
  for left_behind in 0..most + 1 {
    invariant every move: Move {
      moves.has(move)
        == ((old moves).has(move)
          or (move.heading == heading
            and move.to == to
            and move.left_behind < left_behind
            and is_legal(layout, self, move)))
    }

    move = Move { heading, to, left_behind }
    (_, train) = @uncouple(move)
    fits = train.size + @rows[to].size <= layout.tracks[to].room
    if train.has(engine) and (fits or @came_from is none) { moves.push(move) }
  }
}

pub fn Yard.moves(self, layout: Layout) -> List<Move> {
  require @rows.size == layout.tracks.size
  claim every move: Move { result.has(move) == is_legal(layout, self, move) }

  var moves = List<Move>()
  for to in 0..layout.tracks.size {
    @add_moves_to(layout, :east, to, edit moves)
    @add_moves_to(layout, :west, to, edit moves)
  }

  moves
}

pub fn Yard.after(self, layout: Layout, move: Move) -> Yard {
  proved require is_legal(layout, self, move)
  claim is_move(layout, self, move, result)

  (stays, train) = @uncouple(move)
  var rows = @rows
  rows[@engine_track] = stays
  rows[move.to] = match move.heading {
    :east => train + @rows[move.to]
    :west => @rows[move.to] + train
  }

  fits = rows[move.to].size <= layout.tracks[move.to].room
  Yard { rows, engine_track: move.to, came_from: if fits { none } else { @engine_track } }
}

// Returns the move that leads back to this yard after `move`.
pub fn Yard.undoing(self, move: Move) -> Move {
  Move { heading: move.heading.opposite, to: @engine_track, left_behind: @rows[move.to].size }
}

// Whether every vehicle is inside a track, with none on the points.
pub fn Yard.fits(self, layout: Layout) -> Bool {
  @rows.size == layout.tracks.size and every id, row in @rows { row.size <= layout.tracks[id].room }
}
