import ./samples { inglenook, mill, wharf, yard }

const no_limits = Limits { max_moves: 1000, max_positions: 1_000_000 }

test "counts the moves to each yard" {
  distances = Survey.explore(wharf(), yard("*|AB||"), no_limits).distances
  expect distances[yard("*|AB||")] == 0
  expect distances[yard("*A|B||")] == 2
  expect distances[yard("*|B|A|")] == 4
  expect distances[yard("*|BA||")] == 10
}

test "a pocket Inglenook can reach every arrangement of five cars" {
  survey = Survey.explore(wharf(), yard("*|ABC|DE|"), no_limits)

  // There are 6 ways to share out five cars among sidings of 3, 2 and 2, and 120 orders for each.
  expect survey.distances.count((each, _) => each.rows[0] == "*".bytes) == 6 * 120
  expect not survey.was_cut_short
}

test "the engine only gets to the other end of a car if there's a loop" {
  expect not Survey.explore(inglenook(), yard("*A|||"), no_limits).distances.has(yard("A*|||"))
  expect Survey.explore(mill(), yard("*A|||||"), no_limits).distances[yard("A*|||||")] == 5
}

test "a limit leaves yards out, and changes no distance" {
  start = yard("*|A|B|||")
  whole = Survey.explore(mill(), start, no_limits).distances
  near = Survey.explore(mill(), start, Limits { ..no_limits, max_moves: 5 })
  expect near.distances.size == whole.count((_, distance) => distance <= 5)

  few = Survey.explore(mill(), start, Limits { ..no_limits, max_positions: 50 })
  expect few.was_cut_short and 50 <= few.distances.size < 60
  expect few.distances.all((each, distance) => whole[each] == distance)
}
