// A start, a goal, and a shortest way from one to the other.
part proofs/puzzle

import ./layout { Layout }
import ./rulebook {
  cannot_be_beaten, has_same_vehicles, is_move, is_play, is_possible, is_within_room,
  needs_reversals, reversals_in,
}
import ./survey { Survey }
import ./yard { Heading, Move, Yard }

pub type Puzzle {
  pub readonly layout: Layout,
  // The start, and then the yard after each move.
  pub readonly yards: List<Yard>,
  pub readonly moves: List<Move>,
}
  claim is_play(@layout, @yards, @moves)
  claim cannot_be_beaten(@layout, @yards[0], @yards[@moves.size], @moves.size)
  claim needs_reversals(@layout, @yards[0], @yards[@moves.size], @moves.size, reversals_in(@moves))
  claim every yard in @yards { is_within_room(@layout, yard) }
  claim every yard in @yards { has_same_vehicles(@yards[0], yard) }

pub fn Puzzle.start(self) -> Yard { @yards[0] }
pub fn Puzzle.goal(self) -> Yard { @yards[@moves.size] }

pub fn Puzzle.par(self) -> Int {
  // Par can be met, and can't be beaten.
  claim is_play(@layout, @yards, @moves) and result == @moves.size
  claim cannot_be_beaten(@layout, @start(), @goal(), result)

  @moves.size
}

// How often the engine changes direction.
pub fn Puzzle.reversals(self) -> Int {
  // No solution at par does so less often.
  claim result == reversals_in(@moves)
  claim needs_reversals(@layout, @start(), @goal(), @par(), result)

  count_reversals(@moves)
}

pub fn Puzzle.summary(self) -> Text {
  "par {@par()}, with {@reversals().with_noun("reversal", "reversals")}"
}

fn count_reversals(moves: [Move]) -> Int {
  claim result == reversals_in(moves)

  var count = 0
  for i in 1..moves.size { count += Int(moves[i].heading != moves[i - 1].heading) }
  count
}

// The best way on to the goal from each yard in one layer, for each heading that it may set off in.
type Endings = Map<(Yard, Heading?), List<Move>>

// Returns the endings that are one move longer, from the yards that are `distance` from the start.
fn longer_endings(survey: Survey, goal: Yard, endings: Endings, distance: Size) -> Endings {
  proved require are_endings(survey, goal, endings, distance + 1)
  claim are_endings(survey, goal, result, distance)
  claim if not endings.is_empty() { not result.is_empty() }
  claim every key, ending in endings { is_extended(survey, key.0, ending, distance, result) }

  var longer = Endings()
  for key, ending in endings {
    invariant are_endings(survey, goal, longer, distance)
    invariant every done, _ in endings { _rest.has(done) or not longer.is_empty() }
    invariant every done, moves in endings {
      _rest.has(done) or is_extended(survey, done.0, moves, distance, longer)
    }

    spec before = longer
    add_endings_through(survey, goal, key.0, ending, distance, edit longer)
    prove every done, moves in endings {
      if is_extended(survey, done.0, moves, distance, before) {
        is_extended(survey, done.0, moves, distance, longer)
      }
    }
  }

  longer
}

// Tries each move that leads to `yard` from `distance`, by finding the move that undoes it.
fn add_endings_through(
  survey: Survey,
  goal: Yard,
  yard: Yard,
  ending: [Move],
  distance: Size,
  edit endings: Endings,
) {
  proved require is_ending(survey, goal, yard, ending, distance + 1)
  proved require are_endings(survey, goal, endings, distance)
  claim are_endings(survey, goal, endings, distance)
  claim not endings.is_empty()
  claim only_improves(old endings, endings) and is_extended(survey, yard, ending, distance, endings)

  proof has_a_way_back(survey, yard, distance + 1)
  ways_back = yard.moves(survey.layout)
  for at, back in ways_back {
    invariant are_endings(survey, goal, endings, distance)
    invariant only_improves(old endings, endings)
    invariant every i in 0..at {
      every earlier: Yard {
        if is_move(survey.layout, yard, ways_back[i], earlier)
            and survey.distances.get(earlier) == distance {
          has_ending(
            endings,
            earlier,
            ways_back[i].heading.opposite,
            reversals_after(ways_back[i].heading.opposite, ending),
          )
        }
      }
    }

    earlier = yard.after(survey.layout, back)
    if survey.distances.get(earlier) != distance { continue }

    moves = [yard.undoing(back)] + ending
    proof rulebook.any_move_can_be_undone(survey.layout, yard, back, earlier)
    prove moves[1..] == ending
    prove reversals_in(moves) == reversals_after(back.heading.opposite, ending)
    prove is_ending(survey, goal, earlier, moves, distance)
    edit best = endings.get_or_insert((earlier, moves[0].heading), moves)
    if count_reversals(moves) < count_reversals(best) { best = moves }
  }
}

// Walks back from the goal through every shortest solution, and returns one that reverses least.
fn smoothest_solution(survey: Survey, goal: Yard) -> List<Move> {
  require survey.distances.has(goal)
  claim leads_to(survey.layout, survey.start, result, goal)
    and result.size == survey.distances[goal]
  claim needs_reversals(survey.layout, survey.start, goal, result.size, reversals_in(result))
  claim never panics except ["deep recursion"]

  var endings = Endings()
  endings[(goal, none)] = []
  for distance in reverse 0..survey.distances[goal] {
    invariant are_endings(survey, goal, endings, distance) and not endings.is_empty()

    // Keeping one ending for each yard and heading loses none that would have been better.
    invariant matches_every_solution(survey, goal, endings, distance)

    spec shorter = endings
    endings = longer_endings(survey, goal, endings, distance)
    proof longer_endings_match(survey, goal, shorter, endings, distance)
  }

  best = endings.values().min_by(moves => count_reversals(moves)) else never
  prove every moves in endings.values() { reversals_in(best) <= reversals_in(moves) }
  proof no_solution_is_smoother(survey, goal, endings, reversals_in(best))
  best
}

// Returns the start and the yard after each move.
fn replay(layout: Layout, start: Yard, moves: [Move], goal: Yard) -> List<Yard> {
  proved require is_within_room(layout, start) and leads_to(layout, start, moves, goal)
  claim is_play(layout, result, moves) and result[0] == start and result[moves.size] == goal
  claim every yard in result {
    is_within_room(layout, yard) and has_same_vehicles(start, yard)
  }

  var yards: List<Yard> = [start]
  for at, move in moves {
    invariant yards.size == at + 1 and leads_to(layout, yards[at], moves[at..], goal)

    next = yards[at].after(layout, move)
    proof rulebook.every_vehicle_is_kept(layout, yards[at], move, next)
    yards.push(next)
  }

  yards
}

pub fn Puzzle.new(survey: Survey, goal: Yard) -> Puzzle {
  require survey.distances.has(goal)
  claim result.layout == survey.layout and result.start() == survey.start and result.goal() == goal
  claim result.moves.size == survey.distances[goal]

  moves = smoothest_solution(survey, goal)
  Puzzle { layout: survey.layout, yards: replay(survey.layout, survey.start, moves, goal), moves }
}
