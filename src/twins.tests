import random
import ./samples { fan, mill, random_layout, wharf, yard }
import ./trades { Ends }

// Reads a puzzle such as "*|A| to *||A".
fn shape(layout: Layout, puzzle: Str) -> Shape {
  (start, some(goal)) = puzzle.cut_text(" to ") else panic("no goal")
  Shape(layout, yard(start), yard(goal))
}

test "like tracks may trade places, and the cars may be relettered" {
  expect shape(wharf(), "*|A|| to *||A|") == shape(wharf(), "*|A|| to *|||A")
  expect shape(wharf(), "*||AB|C to *|C|BA|") == shape(wharf(), "*||A|BC to *|A||CB")
  expect shape(mill(), "*||A||| to *|||A||") == shape(mill(), "*|||A|| to *||A|||")
}

test "the start and the goal have to trade in the same way, and can't trade with each other" {
  expect shape(wharf(), "*|A|B| to *||BA|") != shape(wharf(), "*|A|B| to *|||BA")
  expect shape(wharf(), "*|A|| to *||A|") != shape(wharf(), "*||A| to *|A||")
  expect shape(wharf(), "*|AB|| to *||AB|") != shape(wharf(), "*|AB|| to *||BA|")
}

test "tracks aren't alike if their room, their junctions or their sides differ" {
  expect shape(wharf(), "*||A| to *|A||") != shape(wharf(), "*||A| to *|||A")
  expect shape(mill(), "*||A||| to *|A||||") != shape(mill(), "*||A||| to *|||||A")
  expect shape(mill(), "*||A||| to *||||A|") != shape(mill(), "*||A||| to *|||||A")
}

test "fifteen like tracks are told apart by how their cars go round" {
  shapes = [
    "BCA EFD HIG KLJ NOM",  // five rings of three
    "FGH IJK LMN OAB CDE",  // and five more
    "BCA EFD HIG KLM NOJ",  // three of three, and one of six
    "BCA EFG HID KLM NOJ",  // one of three, and two of six
  ].map(goal => {
    rows = goal.replace(" ", "").char_list().map(car => "{car}").join("|")
    shape(fan(List.filled(15, 1), lead_room: 2), "*|A|B|C|D|E|F|G|H|I|J|K|L|M|N|O to *|{rows}")
  })

  expect shapes[0] == shapes[1] and Set.of(shapes).size == 3
}

type Cars = Int where 1 <= it <= 5

// The engine is alone at home, as in any start or goal, and the cars that fit are anywhere else.
fn random_rows(layout: Layout, cars: Cars, edit rng: random.Rng) -> List<Text> {
  var rows = List<Text>.filled(layout.tracks.size, ""), spaces = List<Int>()
  rows[layout.home] = "*"
  for id, track in layout.tracks {
    if id != layout.home { spaces.grow_by(track.room, id) }
  }

  for i, id in rng.sample(spaces, cars) {
    rows[id].insert(rng.below(rows[id].size + 1), "ABCDE"[i..i + 1])
  }

  rows
}

// Expects random puzzles, and a twin of each, to have the same shape just if some trade says so.
fn check_shapes(layout: Layout, cars: Cars, seed: Int) {
  var rng = random.new(seed), found = Set<(Shape, Ends)>()
  all = trades.all(layout)
  for _ in 0..30 {
    rows = List.filled_by(2, _ => random_rows(layout, cars, edit rng))
    twin = trades.traded((rows[0], rows[1]), all[rng.below(all.size)])
    for ends in [(rows[0], rows[1]), twin] {
      puzzle = "{ends.0.join("|")} to {ends.1.join("|")}"
      found.add((shape(layout, puzzle), trades.first_twin(ends, all)))
    }
  }

  expect Set.of(found.map(pair => pair.0)).size == found.size
  expect Set.of(found.map(pair => pair.1)).size == found.size
}

test "on any layout, the shapes agree with trying every trade" (seed: Int, cars: Cars) {
  check_shapes(random_layout(seed), cars, seed)
}

test "with many like tracks, the shapes agree with trying every trade" (seed: Int, cars: Cars) {
  check_shapes(fan(List.filled(4, each(1, 2)), lead_room: 2), cars, seed)
}
