import random
import ./layout { Layout, Room }
import ./parking { CarCount }
import ./samples { every_start, fan, position_of }

const no_moves = Limits { max_moves: 0, max_positions: 1 }

fn search_of(layout: Layout, cars: Int, seed: Int, trades_tracks: Bool = false) -> Search {
  var rng = random.new(seed)
  Search(Starts(layout, CarCount(cars), trades_tracks, edit rng))
}

// Returns the rows of each start that the search goes on to try.
fn Search.finish(edit self, has_enough: Bool) -> List<List<Text>> {
  var starts = List<List<Text>>()
  while @next(no_moves, has_enough) is some(survey) { starts.push(position_of(survey.start).rows) }
  starts
}

type Cars = Int where 1 <= it <= 12

test "with ten starts or fewer, no seed leaves one out" (seed: Int, room: Room, cars: Cars) {
  trades_tracks = each(false, true)

  // Beside a long siding, the short ones are seldom filled by chance.
  for short in [[1, 1], [1, 4], [2, 2]] {
    layout = fan([short[0], room, short[1]])
    if cars > layout.parking_room() { continue }

    var search = search_of(layout, cars, seed, trades_tracks)
    expect search.finish(has_enough: true).sorted() == every_start(layout, cars).sorted()
  }
}

fn further_starts(layout: Layout, cars: Int, seed: Int) -> List<List<Text>> {
  var search = search_of(layout, cars, seed)
  _ = search.finish(has_enough: true)
  search.finish(has_enough: false)
}

fn portion_with(starts: [List<Text>], track: Int, cars: Int) -> F64 {
  F64(starts.count(rows => rows[track].size == cars)) / F64(starts.size)
}

test "the further starts are a fair sample of them all, which the seed chooses" (seed: i32) {
  var rng = random.new(seed)
  layout = fan(List.filled_by(11, _ => rng.between(2, 9)))
  (all, sample) = (every_start(layout, 5), further_starts(layout, 5, seed))

  // Chance alone is off by less than 0.016 as a rule, and this allows six times that.
  for track in 1..=11 {
    for cars in 0..=5 {
      expect (portion_with(sample, track, cars) - portion_with(all, track, cars)).abs() < 0.1
    }
  }

  other = further_starts(layout, 5, Int(seed) + 1)
  expect Set.of(sample).size == 1000 and Set.of(sample).intersection(Set.of(other)).size < 600
}

test "no further start is begun once they've explored ten million positions" {
  var search = search_of(fan([5, 6, 7, 8]), 5, 1, each(false, true))
  expect search.finish(has_enough: true).size == 10 and search.further_positions == 0

  // With no moves, each start has one position.
  search.further_positions = 9_999_997
  expect search.finish(has_enough: false).size == 3 and not search.starts.are_all_tried()
}

test "the first ten starts are tried even if they're alike, and further ones aren't" {
  var search = search_of(fan(List.filled(15, 3)), 1, 1, trades_tracks: true)
  expect search.finish(has_enough: false).size == 10 and search.starts.are_all_tried()
}

test "the rarest of a billion starts is reached" {
  // There are 615 ways to split 20 into at most 15 parts, and only 15 starts have a single part.
  var search = search_of(fan(List.filled(15, 20)), 20, 1, trades_tracks: true)
  splits = search.finish(has_enough: false).map(rows => rows.map(row => row.size).sorted())
  expect Set.of(splits).size == 615 and search.starts.are_all_tried()
}
