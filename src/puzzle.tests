import ./samples { mill, position_of, railway_of, random_layout, random_yard, shown, wharf, yard }
import ./survey { Limits }

fn survey_of(layout: Layout, start: Str, max_moves: Size) -> Survey {
  Survey.explore(layout, yard(start), Limits { max_moves, max_positions: 100_000 })
}

// Tries every sequence of up to `moves_left` moves, and notes the fewest moves and then the fewest
// reversals that lead to each yard.
fn try_everything(
  layout: Layout,
  now: Yard,
  heading: Heading?,
  cost: (Int, Int),
  moves_left: Int,
  edit best: Map<Yard, (Int, Int)>,
) {
  if cost < best.get_or_insert(now, cost) { best[now] = cost }
  if moves_left == 0 { return }
  for move in now.moves(layout) {
    next_cost = (cost.0 + 1, cost.1 + Int(heading == move.heading.opposite))
    try_everything(
      layout,
      now.after(layout, move),
      move.heading,
      next_cost,
      moves_left - 1,
      edit best,
    )
  }
}

test "swapping two cars takes ten moves" {
  puzzle = Puzzle.new(survey_of(wharf(), "*|AB||", 10), yard("*|BA||"))
  expect puzzle.par() == 10 and puzzle.reversals() == 9
  expect shown(puzzle.start()) == "*|AB||" and shown(puzzle.goal()) == "*|BA||"
}

test "carrying on in the same direction isn't a reversal" {
  puzzle = Puzzle.new(survey_of(mill(), "*||A|||", 2), yard("|||||*A"))
  expect puzzle.yards.map(each => shown(each)) == ["*||A|||", "||*A|||", "|||||*A"]
  expect puzzle.reversals() == 0
}

test "par and reversals match a search of every sequence of moves" {
  start = each("*||A|B||", "*|A|B||C|", "*||AB|||C")
  var best = Map<Yard, (Int, Int)>()
  try_everything(mill(), yard(start), none, (0, 0), 7, edit best)

  survey = survey_of(mill(), start, 7)
  expect survey.distances.size == best.size
  for goal, cost in best {
    puzzle = Puzzle.new(survey, goal)
    expect (puzzle.par(), puzzle.reversals()) == cost
  }
}

type Cars = Int where 1 <= it <= 6
type MaxPositions = Int where 2 <= it <= 400

test "on any layout, par and reversals are a visitor's best, wherever the search ends" (
  seed: Int,
  cars: Cars,
  max_positions: MaxPositions,
) {
  layout = random_layout(seed)
  start = random_yard(layout, cars, seed)
  survey = Survey.explore(layout, start, Limits { max_moves: 12, max_positions })
  farthest = survey.distances.values().max() else panic("the start is always found")
  best = railway_of(layout).best_scores(position_of(start), farthest)
  for goal, _ in survey.distances {
    if goal.came_from is not none { continue }
    puzzle = Puzzle.new(survey, goal)
    expect (puzzle.par(), puzzle.reversals()) == best[position_of(goal).rows]
  }
}
