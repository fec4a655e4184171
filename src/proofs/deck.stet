// Why a deck is what was asked for.
part of deck

pub spec fn is_goal(survey: Survey, yard: Yard) -> Bool {
  survey.distances.get(yard) is some(distance) and distance > 0 and is_at_rest(survey.layout, yard)
}

pub spec fn is_from(survey: Survey, puzzle: Puzzle) -> Bool {
  goal = puzzle.yards[puzzle.moves.size]
  puzzle.layout == survey.layout
    and puzzle.yards[0] == survey.start
    and is_goal(survey, goal)
    and survey.distances[goal] == puzzle.moves.size
}

// A move leads back from the yard, and only the engine can make one.
proof fn lone_vehicle_is_the_engine(survey: Survey, yard: Yard) {
  require survey.distances.get(yard) is some(distance) and distance > 0
  require yard.engine_track == survey.layout.home and yard.rows[yard.engine_track].size == 1
  claim is_at_rest(survey.layout, yard)
}

pub proof fn keeps_to_the_request(survey: Survey, request: Request, puzzles: [Puzzle]) {
  require parking.is_start(survey.layout, request.cars, survey.start)
  require every _, distance in survey.distances { distance <= request.limits.max_moves }
  require every puzzle in puzzles { is_from(survey, puzzle) }
  claim every puzzle in puzzles { is_as_requested(survey.layout, request, puzzle) }
}
