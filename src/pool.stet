// The starts that haven't been tried. There may be billions, so they're counted and never listed.
import ./layout { Layout }
import ./parking { CarCount, is_share, is_start }
import ./yard { Yard }

pub type Pool {
  pub readonly layout: Layout,
  pub readonly cars: CarCount,
  // `ways[id][n]` is how many ways there are to share `n` cars among the tracks from `id` on.
  ways: List<List<Int>>,
  // How many cars stand on each track, in each start that was removed.
  removed: List<List<Int>> = [],
}
  claim @cars <= @layout.parking_room()

fn count_ways(rooms: [Int], cars: CarCount) -> List<List<Int>> {
  var ways: List<List<Int>> = [List.filled_by(cars + 1, n => Int(n == 0))]
  for room in reverse rooms {
    ways.insert(0, List.filled_by(cars + 1, n => ways[0][max(n - room, 0)..n + 1].sum()))
  }

  ways
}

pub fn Pool.new(layout: Layout, cars: CarCount) -> Pool {
  proved require cars <= layout.parking_room()

  Pool { layout, cars, ways: count_ways(parking.rooms_for_cars(layout), cars) }
}

pub fn Pool.size(self) -> Int { @ways[0][@cars] - @removed.size }

pub fn Pool.remove(edit self, start: Yard) {
  var share = start.rows.map(row => Int(row.size))
  share[@layout.home] = 0
  @removed.push_unique(share)
}

// Each start in the pool has one index, in order of the cars on the first track, then on the
// second, and so on.
pub fn Pool.start_at(self, index: Int) -> Yard {
  require 0 <= index < @size()
  claim is_start(@layout, @cars, result)

  rooms = parking.rooms_for_cars(@layout)
  var share = List<Int>(), left = Int(@cars), to_skip = index

  // The removed starts that begin as `share` does.
  var matching = List.filled_by(@removed.size, at => at)
  for id, room in rooms {
    invariant is_share(rooms[..id], @cars - left, share) and 0 <= left <= rooms[id..].sum()

    var count = max(left - rooms[id + 1..].sum(), 0)
    while count < min(room, left) {
      invariant 0 <= count <= min(room, left) and left - count <= rooms[id + 1..].sum()

      starts = @ways[id + 1][left - count] - matching.count(at => @removed[at][id] == count)
      if to_skip < starts { break }
      to_skip -= starts
      count += 1
    }

    share.push(count)
    left -= count
    matching.retain(at => @removed[at][id] == count)
  }

  parking.set_out(@layout, @cars, share)
}
