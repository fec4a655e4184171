// A start, a goal, and a shortest way from one to the other.
import ./layout { Layout }
import ./rulebook { cannot_be_beaten, is_play, is_within_room }
import ./survey { Survey }
import ./yard { Heading, Move, Yard }

pub type Puzzle {
  pub readonly layout: Layout,
  // The start, and then the yard after each move.
  pub readonly yards: List<Yard>,
  pub readonly moves: List<Move>,
}
  claim is_play(@layout, @yards, @moves)
  claim cannot_be_beaten(@layout, @yards[0], @yards[@moves.size], @moves.size)
  claim every yard in @yards { is_within_room(@layout, yard) }

pub fn Puzzle.start(self) -> Yard { @yards[0] }
pub fn Puzzle.goal(self) -> Yard { @yards[@moves.size] }

pub fn Puzzle.par(self) -> Int {
  // Par can be met, and can't be beaten.
  claim is_play(@layout, @yards, @moves) and result == @moves.size
  claim cannot_be_beaten(@layout, @start(), @goal(), result)

  @moves.size
}

// How often the engine changes direction. No solution at par does so less often.
pub fn Puzzle.reversals(self) -> Int { count_reversals(@moves) }

pub fn Puzzle.summary(self) -> Text {
  "par {@par()}, with {@reversals().with_noun("reversal", "reversals")}"
}

fn count_reversals(moves: [Move]) -> Int {
  var count = 0
  for i in 1..moves.size { count += Int(moves[i].heading != moves[i - 1].heading) }
  count
}

// Walks back from the goal through every shortest solution, and returns one that reverses least.
// This relies on the fact that any move can be undone.
fn smoothest_solution(survey: Survey, goal: Yard) -> List<Move> {
  // The best ending from each yard in one layer, for each heading that it may set off in.
  var endings = Map<(Yard, Heading?), List<Move>>()
  endings[(goal, none)] = []
  for distance in reverse 0..survey.distances[goal] {
    var longer = Map<(Yard, Heading?), List<Move>>()
    for (yard, _), ending in endings {
      for back in yard.moves(survey.layout) {
        earlier = yard.after(survey.layout, back)
        if survey.distances.get(earlier) != distance { continue }

        moves = [yard.undoing(back)] + ending
        edit best = longer.get_or_insert((earlier, moves[0].heading), moves)
        if count_reversals(moves) < count_reversals(best) { best = moves }
      }
    }

    endings = longer
  }

  endings.values().min_by(moves => count_reversals(moves)) else panic("the start can be reached")
}

// Returns the start and the yard after each move.
fn replay(layout: Layout, start: Yard, moves: [Move]) -> List<Yard> {
  proved require is_within_room(layout, start)
  claim is_play(layout, result, moves) and result[0] == start
  claim every yard in result { is_within_room(layout, yard) }

  var yards: List<Yard> = [start]
  for at, move in moves {
    if not yards[at].moves(layout).has(move) { panic("a solution has only legal moves") }
    next = yards[at].after(layout, move)
    yards.push(next)
  }

  yards
}

pub fn Puzzle.new(survey: Survey, goal: Yard) -> Puzzle {
  require survey.distances.has(goal)
  require survey.start.fits(survey.layout)
  claim result.layout == survey.layout and result.start() == survey.start and result.goal() == goal

  moves = smoothest_solution(survey, goal)
  yards = replay(survey.layout, survey.start, moves)
  if yards[moves.size] != goal or moves.size != survey.distances[goal] {
    panic("a solution reaches its goal at par")
  }

  Puzzle { layout: survey.layout, yards, moves }
}
