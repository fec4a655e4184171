// The starts that haven't been tried. There may be billions, so they're counted and never listed.
//
// The examples in this file have two cars on three like sidings, and leave out the engine's track.
// Each start is written as its share, so in order they are 002, 011, 020, 101, 110 and 200.
part proofs/pool

import ./layout { Layout }
import ./parking { CarCount, is_share, is_start, rooms_for_cars }
import ./twins
import ./yard { Yard }

// A track's kind, and how many cars stand on it.
type Load = (Int, Int)

fn count_equal(loads: [Load], load: Load) -> Int {
  claim result == loads.count_of(load)

  loads.count(other => other == load)
}

fn count_of_kind(loads: [Load], kind: Int) -> Int {
  claim result == of_kind(loads, kind)

  loads.count(other => other.0 == kind)
}

// The starts that are the same once tracks of one kind trade places, such as 011, 101 and 110.
// `loads` is sorted, and `size` is how many starts there are.
data Family { loads: List<Load>, size: Int }

fn Family.of(loads: [Load]) -> Family {
  claim stands_for(result, loads)

  // This is n! for the n tracks of each kind, divided by m! for any m of them with equal loads. No
  // division has a remainder, but with `ceil_div` the proof needn't show that.
  var size = 1
  for id, load in reverse loads {
    invariant size == orders(loads[id..])

    size = (size * count_of_kind(loads[id..], load.0)).ceil_div(count_equal(loads[id..], load))
  }

  Family { loads: loads.sorted(), size }
}

pub type Pool {
  pub readonly layout: Layout,
  pub readonly cars: CarCount,
  // `ways[id][n]` is how many ways there are to share `n` cars among the tracks from `id` on.
  ways: List<List<Int>>,
  // Each track's kind. If like tracks don't trade places, each has its own.
  kinds: List<Int>,
  removed: List<Family> = [],
}
  claim @cars <= @layout.parking_room() and @kinds.size == @layout.tracks.size
  claim counts_ways(@ways, rooms_for_cars(@layout), @cars)
  claim every family in @removed { family.size >= 0 and has_kinds(family.loads, @kinds) }

// Whether the start is in a family that has been removed.
pub spec fn Pool.has_removed(self, start: Yard) -> Bool {
  any family in @removed { stands_for(family, loads_of(@kinds, @layout.home, start)) }
}

fn count_ways(rooms: [Int], cars: CarCount) -> List<List<Int>> {
  proved require every room in rooms { room >= 0 }
  claim counts_ways(result, rooms, cars)

  var ways: List<List<Int>> = [List.filled_by(cars + 1, n => Int(n == 0))]
  for room in reverse rooms {
    ways.insert(0, List.filled_by(cars + 1, n => ways[0][max(n - room, 0)..n + 1].sum()))
  }

  ways
}

pub fn Pool.new(layout: Layout, cars: CarCount, trades_tracks: Bool) -> Pool {
  proved require cars <= layout.parking_room()

  kinds = if trades_tracks {
    twins.kinds_of_track(layout)
  } else {
    List.filled_by(layout.tracks.size, id => Int(id))
  }

  Pool { layout, cars, ways: count_ways(rooms_for_cars(layout), cars), kinds }
}

pub fn Pool.size(self) -> Int { @ways[0][@cars] - @removed.sum(family => family.size) }

// Removes the start's whole family.
pub fn Pool.remove(edit self, start: Yard) {
  claim @layout == old @layout and @cars == old @cars and @has_removed(start)
  claim every other: Yard {
    if (old self).has_removed(other) { @has_removed(other) }
  }

  loads = List.filled_by(@kinds.size, id => {
    (@kinds[id], if id == @layout.home { 0 } else { Int(start.rows[id].size) })
  })

  @removed.push_unique(Family.of(loads))
}

// A position in `removed`, and how many of that family's starts begin with some given loads.
data Overlap { family: Int, starts: Int }

// Takes the overlaps with `settled`, and returns those with `next` after it.
//
// A family's unused loads of one kind fall evenly on the tracks of that kind that are left. Two of
// the three loads in 011 are 1, so two thirds of its family's three starts begin with 1. That
// leaves a 0 and a 1, so half of those two starts begin with 10.
fn Pool.narrowed(self, overlaps: [Overlap], settled: [Load], next: Load) -> List<Overlap> {
  claim is_narrowed(@removed, overlaps, settled, next, result)

  used = count_equal(settled, next)
  tracks_left = @kinds.count(kind => kind == next.0) - count_of_kind(settled, next.0)
  var kept = List<Overlap>()
  for at, overlap in overlaps {
    invariant is_narrowed(@removed, overlaps[..at], settled, next, kept)

    unused = count_equal(@removed[overlap.family].loads, next) - used
    if unused > 0 {
      kept.push(Overlap { ..overlap, starts: overlap.starts * unused / tracks_left })
    }
  }

  kept
}

// Each start in the pool has one index, in order of the cars on the first track, then on the
// second, and so on. This settles a track at a time, by skipping the starts with fewer cars there.
//
// Without the family of 011, the pool has 002, 020 and 200, and index 1 is found like this:
// - Three starts begin with 0, and one is gone. Index 1 is among the other two, so 0 is settled.
// - One begins with 00, and is skipped. The one with 01 is gone. So 02 is settled, and then 020.
pub fn Pool.start_at(self, index: Int) -> Yard {
  require 0 <= index < @size()
  claim is_start(@layout, @cars, result) and not @has_removed(result)

  spec rooms = rooms_for_cars(@layout)
  var settled = List<Load>(), left = Int(@cars), to_skip = index
  var overlaps =
    List.filled_by(@removed.size, at => Overlap { family: at, starts: @removed[at].size })
  proof overlaps_begin_whole(@removed, overlaps)
  for id, kind in @kinds {
    invariant settled.size == id
      and 0 <= left <= @cars
      and left + settled.sum(load => load.1) == @cars
    invariant every i, load in settled { load.0 == @kinds[i] and 0 <= load.1 <= rooms[i] }
    invariant are_overlaps(@removed, overlaps, settled)
    invariant 0 <= to_skip < @ways[id][left] - total(overlaps)

    var count = 0
    proof none_are_skipped(@removed, overlaps, settled, kind)
    loop {
      invariant 0 <= count <= min(rooms[id], left) and to_skip >= 0
      invariant to_skip + gone_from(@removed, overlaps, settled, kind, count)
        < ways_from(@ways[id + 1], rooms[id], left, count)

      gone = @narrowed(overlaps, settled, (kind, count))
      starts = @ways[id + 1][left - count] - gone.sum(overlap => overlap.starts)
      if to_skip < starts {
        proof overlaps_narrow(@removed, overlaps, settled, (kind, count), gone)
        overlaps = gone
        break
      }

      proof one_count_is_skipped(@removed, overlaps, settled, kind, count)
      to_skip -= starts
      count += 1
    }

    settled.push((kind, count))
    left -= count
  }

  // There's at most one way left, and it isn't gone, or `to_skip` would be below zero.
  proof a_removed_start_is_counted(@removed, overlaps, settled)
  start = parking.set_out(@layout, @cars, settled.map(load => load.1))
  prove loads_of(@kinds, @layout.home, start) == settled
  start
}
