import ./layout { Room }
import ./samples { every_start, fan, position_of }

const no_moves = Limits { max_moves: 0, max_yards: 1 }

fn search_of(layout: Layout, cars: Int, seed: Int) -> Search {
  var rng = random.new(seed)
  Search(layout, CarCount(cars), edit rng)
}

// Returns the rows of each start that the search goes on to try.
fn Search.finish(edit self, has_enough: Bool) -> List<List<Text>> {
  var starts = List<List<Text>>()
  while @next(no_moves, has_enough) is some(survey) { starts.push(position_of(survey.start).rows) }
  starts
}

type Cars = Int where 1 <= it <= 12

test "with ten starts or fewer, no seed leaves one out" (seed: Int, room: Room, cars: Cars) {
  // Beside a long siding, the short ones are seldom filled by chance.
  for short in [[1, 1], [1, 4], [2, 2]] {
    layout = fan([short[0], room, short[1]])
    if cars > layout.parking_room() { continue }

    var search = search_of(layout, cars, seed)
    expect search.finish(has_enough: true).sorted() == every_start(layout, cars).sorted()
  }
}
