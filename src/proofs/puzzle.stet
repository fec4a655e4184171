// Why walking back from the goal finds a solution, and one that reverses least.
part of puzzle

// Whether the moves are legal one after the other, and turn `yard` into `goal`.
spec fn leads_to(layout: Layout, yard: Yard, moves: [Move], goal: Yard) -> Bool {
  decreases moves.size

  if moves.size == 0 { return yard == goal }
  any next: Yard {
    is_move(layout, yard, moves[0], next) and leads_to(layout, next, moves[1..], goal)
  }
}

// Whether `moves` finish a shortest solution, from a yard that's `distance` from the start.
spec fn is_ending(survey: Survey, goal: Yard, yard: Yard, moves: [Move], distance: Int) -> Bool {
  survey.distances.get(yard) == distance
    and survey.distances.get(goal) == distance + moves.size
    and leads_to(survey.layout, yard, moves, goal)
}

spec fn first_heading(moves: [Move]) -> Heading? {
  if moves.size == 0 { none } else { moves[0].heading }
}

spec fn are_endings(survey: Survey, goal: Yard, endings: Endings, distance: Int) -> Bool {
  every key, moves in endings {
    is_ending(survey, goal, key.0, moves, distance) and key.1 == first_heading(moves)
  }
}

// The reversals in one move in `heading`, and then `moves`.
spec fn reversals_after(heading: Heading, moves: [Move]) -> Int {
  Int(moves.size > 0 and moves[0].heading != heading) + reversals_in(moves)
}

spec fn has_ending(endings: Endings, yard: Yard, heading: Heading?, most_reversals: Int) -> Bool {
  endings.get((yard, heading)) is some(moves) and reversals_in(moves) <= most_reversals
}

spec fn only_improves(before: Endings, after: Endings) -> Bool {
  every key, moves in before { has_ending(after, key.0, key.1, reversals_in(moves)) }
}

// Whether `longer` does as well as any move that leads to `yard` from `distance`, and then
// `ending`.
spec fn is_extended(
  survey: Survey,
  yard: Yard,
  ending: [Move],
  distance: Int,
  longer: Endings,
) -> Bool {
  every back: Move {
    every earlier: Yard {
      if is_move(survey.layout, yard, back, earlier) and survey.distances.get(earlier) == distance {
        has_ending(
          longer,
          earlier,
          back.heading.opposite,
          reversals_after(back.heading.opposite, ending),
        )
      }
    }
  }
}

spec fn is_solution(survey: Survey, goal: Yard, yards: [Yard], moves: [Move]) -> Bool {
  is_play(survey.layout, yards, moves)
    and yards[0] == survey.start
    and yards[moves.size] == goal
    and survey.distances.get(goal) == moves.size
}

// Whether the endings do as well as any shortest solution does after its first `done` moves.
spec fn matches_every_solution(survey: Survey, goal: Yard, endings: Endings, done: Size) -> Bool {
  every yards: List<Yard> {
    every moves: List<Move> {
      if is_solution(survey, goal, yards, moves) and done <= moves.size {
        has_ending(endings, yards[done], first_heading(moves[done..]), reversals_in(moves[done..]))
      }
    }
  }
}

// A solution's next move can be undone, so the walk back has tried it.
proof fn longer_endings_match(
  survey: Survey,
  goal: Yard,
  shorter: Endings,
  longer: Endings,
  done: Size,
) {
  require survey.distances.get(goal) is some(par) and done < par
  require are_endings(survey, goal, shorter, done + 1),
    matches_every_solution(survey, goal, shorter, done + 1)
  require every key, ending in shorter { is_extended(survey, key.0, ending, done, longer) }
  claim matches_every_solution(survey, goal, longer, done)

  prove every yards: List<Yard> {
    every moves: List<Move> {
      if is_solution(survey, goal, yards, moves) and done <= moves.size {
        has_ending(longer, yards[done], first_heading(moves[done..]), reversals_in(moves[done..]))
      }
    }
  } by {
    (yard, move, next, rest) = (yards[done], moves[done], yards[done + 1], moves[done + 1..])
    prove survey.distances.get(yard) == done
    rulebook.any_move_can_be_undone(survey.layout, yard, move, next)
    ending = shorter[(next, first_heading(rest))]
    prove is_extended(survey, next, ending, done, longer)
    prove reversals_in(moves[done..]) == reversals_after(move.heading, rest)
  }
}

proof fn no_solution_is_smoother(survey: Survey, goal: Yard, endings: Endings, fewest: Int) {
  require survey.distances.has(goal), matches_every_solution(survey, goal, endings, 0)
  require every _, moves in endings { fewest <= reversals_in(moves) }
  claim needs_reversals(survey.layout, survey.start, goal, survey.distances[goal], fewest)
}

proof fn has_a_way_back(survey: Survey, yard: Yard, distance: Int) {
  require survey.distances.get(yard) == distance, distance > 0
  claim is_possible(survey.layout, yard)
  claim any back: Move {
    any earlier: Yard {
      is_move(survey.layout, yard, back, earlier) and survey.distances.get(earlier) == distance - 1
    }
  }
}
