// Why walking back from the goal finds a solution.
part of puzzle

// Whether the moves are legal one after the other, and turn `yard` into `goal`.
spec fn leads_to(layout: Layout, yard: Yard, moves: [Move], goal: Yard) -> Bool {
  decreases moves.size

  if moves.size == 0 { return yard == goal }
  any next: Yard {
    is_move(layout, yard, moves[0], next) and leads_to(layout, next, moves[1..], goal)
  }
}

// Whether `moves` finish a shortest solution, from a yard that's `distance` from the start.
spec fn is_ending(survey: Survey, goal: Yard, yard: Yard, moves: [Move], distance: Int) -> Bool {
  survey.distances.get(yard) == distance
    and survey.distances.get(goal) == distance + moves.size
    and leads_to(survey.layout, yard, moves, goal)
}

spec fn first_heading(moves: [Move]) -> Heading? {
  if moves.size == 0 { none } else { moves[0].heading }
}

spec fn are_endings(survey: Survey, goal: Yard, endings: Endings, distance: Int) -> Bool {
  every key, moves in endings {
    is_ending(survey, goal, key.0, moves, distance) and key.1 == first_heading(moves)
  }
}

proof fn has_a_way_back(survey: Survey, yard: Yard, distance: Int) {
  require survey.distances.get(yard) == distance, distance > 0
  claim is_possible(survey.layout, yard)
  claim any back: Move {
    any earlier: Yard {
      is_move(survey.layout, yard, back, earlier) and survey.distances.get(earlier) == distance - 1
    }
  }

  prove has_move_to(survey.layout, survey.distances, yard, distance - 1)
}
