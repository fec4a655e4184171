// The starts that haven't been tried. There may be billions, so they're counted and never listed.
//
// The examples in this file have two cars on three like sidings, and leave out the engine's track.
// Each start is written as its share, so in order they are 002, 011, 020, 101, 110 and 200.
import ./layout { Layout }
import ./parking { CarCount, is_share, is_start, rooms_for_cars }
import ./twins
import ./yard { Yard }

// A track's kind, and how many cars stand on it.
type Load = (Int, Int)

fn count_equal(loads: [Load], load: Load) -> Int { loads.count(other => other == load) }

fn count_of_kind(loads: [Load], kind: Int) -> Int { loads.count(other => other.0 == kind) }

// The starts that are the same once tracks of one kind trade places, such as 011, 101 and 110.
// `loads` is sorted, and `size` is how many starts there are.
data Family { loads: List<Load>, size: Int }

fn Family.of(loads: [Load]) -> Family {
  // This is n! for the n tracks of each kind, divided by m! for any m of them with equal loads.
  var size = 1
  for id, load in loads {
    so_far = loads[..id + 1]
    size = size * count_of_kind(so_far, load.0) / count_equal(so_far, load)
  }

  Family { loads: loads.sorted(), size }
}

pub type Pool {
  pub readonly layout: Layout,
  pub readonly cars: CarCount,
  // `ways[id][n]` is how many ways there are to share `n` cars among the tracks from `id` on.
  ways: List<List<Int>>,
  // Each track's kind. If like tracks don't trade places, each has its own.
  kinds: List<Int>,
  removed: List<Family> = [],
}
  claim @cars <= @layout.parking_room()

fn count_ways(rooms: [Int], cars: CarCount) -> List<List<Int>> {
  var ways: List<List<Int>> = [List.filled_by(cars + 1, n => Int(n == 0))]
  for room in reverse rooms {
    ways.insert(0, List.filled_by(cars + 1, n => ways[0][max(n - room, 0)..n + 1].sum()))
  }

  ways
}

pub fn Pool.new(layout: Layout, cars: CarCount, trades_tracks: Bool) -> Pool {
  proved require cars <= layout.parking_room()

  kinds = if trades_tracks {
    twins.kinds_of_track(layout)
  } else {
    List.filled_by(layout.tracks.size, id => Int(id))
  }

  Pool { layout, cars, ways: count_ways(rooms_for_cars(layout), cars), kinds }
}

pub fn Pool.size(self) -> Int { @ways[0][@cars] - @removed.sum(family => family.size) }

// Removes the start's whole family.
pub fn Pool.remove(edit self, start: Yard) {
  loads = List.filled_by(@kinds.size, id => {
    (@kinds[id], if id == @layout.home { 0 } else { Int(start.rows[id].size) })
  })

  @removed.push_unique(Family.of(loads))
}

// A position in `removed`, and how many of that family's starts begin with some given loads.
data Overlap { family: Int, starts: Int }

// Takes the overlaps with `settled`, and returns those with `next` after it.
//
// A family's unused loads of one kind fall evenly on the tracks of that kind that are left. Two of
// the three loads in 011 are 1, so two thirds of its family's three starts begin with 1. That
// leaves a 0 and a 1, so half of those two starts begin with 10.
fn Pool.narrowed(self, overlaps: [Overlap], settled: [Load], next: Load) -> List<Overlap> {
  used = count_equal(settled, next)
  tracks_left = @kinds.count(kind => kind == next.0) - count_of_kind(settled, next.0)
  var kept = List<Overlap>()
  for overlap in overlaps {
    unused = count_equal(@removed[overlap.family].loads, next) - used
    if unused > 0 {
      kept.push(Overlap { ..overlap, starts: overlap.starts * unused / tracks_left })
    }
  }

  kept
}

// Each start in the pool has one index, in order of the cars on the first track, then on the
// second, and so on. This settles a track at a time, by skipping the starts with fewer cars there.
//
// Without the family of 011, the pool has 002, 020 and 200, and index 1 is found like this:
// - Three starts begin with 0, and one is gone. Index 1 is among the other two, so 0 is settled.
// - One begins with 00, and is skipped. The one with 01 is gone. So 02 is settled, and then 020.
pub fn Pool.start_at(self, index: Int) -> Yard {
  require 0 <= index < @size()
  claim is_start(@layout, @cars, result)

  rooms = rooms_for_cars(@layout)
  var settled = List<Load>(), left = Int(@cars), to_skip = index
  var overlaps =
    List.filled_by(@removed.size, at => Overlap { family: at, starts: @removed[at].size })
  for id, room in rooms {
    invariant is_share(rooms[..id], @cars - left, settled.map(load => load.1))
    invariant 0 <= left <= rooms[id..].sum()

    kind = @kinds[id]
    var count = max(left - rooms[id + 1..].sum(), 0)
    while count < min(room, left) {
      gone = @narrowed(overlaps, settled, (kind, count)).sum(overlap => overlap.starts)
      starts = @ways[id + 1][left - count] - gone
      if to_skip < starts { break }
      to_skip -= starts
      count += 1
    }

    overlaps = @narrowed(overlaps, settled, (kind, count))
    settled.push((kind, count))
    left -= count
  }

  parking.set_out(@layout, @cars, settled.map(load => load.1))
}
