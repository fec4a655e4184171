// The starts that haven't been tried. There may be billions, so they're counted and never listed.
import ./layout { Layout }
import ./parking { CarCount, is_share, is_start }
import ./twins
import ./yard { Yard }

// A track's kind, and how many cars stand on it.
type Load = (Int, Int)

// The starts that are the same once tracks of one kind trade places. `loads` is sorted, and `size`
// is how many starts there are.
data Family { loads: List<Load>, size: Int }

fn Family.of(loads: [Load]) -> Family {
  // This is n! for the n tracks of each kind, divided by m! for any m of them with equal loads.
  var size = 1
  for id, load in loads {
    so_far = loads[..id + 1]
    size = size * so_far.count(other => other.0 == load.0) / so_far.count(other => other == load)
  }

  Family { loads: loads.sorted(), size }
}

pub type Pool {
  pub readonly layout: Layout,
  pub readonly cars: CarCount,
  // `ways[id][n]` is how many ways there are to share `n` cars among the tracks from `id` on.
  ways: List<List<Int>>,
  // Each track's kind. If like tracks don't trade places, each has its own.
  kinds: List<Int>,
  removed: List<Family> = [],
}
  claim @cars <= @layout.parking_room()

fn count_ways(rooms: [Int], cars: CarCount) -> List<List<Int>> {
  var ways: List<List<Int>> = [List.filled_by(cars + 1, n => Int(n == 0))]
  for room in reverse rooms {
    ways.insert(0, List.filled_by(cars + 1, n => ways[0][max(n - room, 0)..n + 1].sum()))
  }

  ways
}

pub fn Pool.new(layout: Layout, cars: CarCount, trades_tracks: Bool) -> Pool {
  proved require cars <= layout.parking_room()

  kinds = if trades_tracks {
    twins.kinds_of_track(layout)
  } else {
    List.filled_by(layout.tracks.size, id => Int(id))
  }

  Pool { layout, cars, ways: count_ways(parking.rooms_for_cars(layout), cars), kinds }
}

pub fn Pool.size(self) -> Int { @ways[0][@cars] - @removed.sum(family => family.size) }

// Removes the start's whole family.
pub fn Pool.remove(edit self, start: Yard) {
  var share = start.rows.map(row => Int(row.size))
  share[@layout.home] = 0
  @removed.push_unique(Family.of(@loads(share)))
}

fn Pool.loads(self, share: [Int]) -> List<Load> {
  List.filled_by(share.size, id => (@kinds[id], share[id]))
}

// A position in `removed`, and how many of that family's starts begin with some given share.
data Overlap { family: Int, starts: Int }

// Takes the overlaps with `share`, and returns those with `count` cars on the next track too.
fn Pool.narrowed(self, overlaps: [Overlap], share: [Int], count: Int) -> List<Overlap> {
  load = (@kinds[share.size], count)
  used = @loads(share).count(other => other == load)

  // A family's unused loads of this kind fall evenly on the tracks of this kind that are left.
  tracks_left = @kinds[share.size..].count(kind => kind == load.0)
  overlaps.filter_map(overlap => {
    unused = @removed[overlap.family].loads.count(other => other == load) - used
    if unused == 0 {
      none
    } else {
      some(Overlap { ..overlap, starts: overlap.starts * unused / tracks_left })
    }
  })
}

// Each start in the pool has one index, in order of the cars on the first track, then on the
// second, and so on.
pub fn Pool.start_at(self, index: Int) -> Yard {
  require 0 <= index < @size()
  claim is_start(@layout, @cars, result)

  rooms = parking.rooms_for_cars(@layout)
  var share = List<Int>(), left = Int(@cars), to_skip = index
  var overlaps =
    List.filled_by(@removed.size, at => Overlap { family: at, starts: @removed[at].size })
  for id, room in rooms {
    invariant is_share(rooms[..id], @cars - left, share) and 0 <= left <= rooms[id..].sum()

    var count = max(left - rooms[id + 1..].sum(), 0)
    while count < min(room, left) {
      gone = @narrowed(overlaps, share, count).sum(overlap => overlap.starts)
      starts = @ways[id + 1][left - count] - gone
      if to_skip < starts { break }
      to_skip -= starts
      count += 1
    }

    overlaps = @narrowed(overlaps, share, count)
    share.push(count)
    left -= count
  }

  parking.set_out(@layout, @cars, share)
}
