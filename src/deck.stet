// Picks the puzzles for a deck of cards.
part proofs/deck

import random
import ./layout { Layout }
import ./puzzle { Puzzle }
import ./parking { CarCount, has_cars, is_at_rest }
import ./search { Search }
import ./starts { Starts }
import ./survey { Limits, Survey }
import ./yard { Yard }

// Each card has a number of two digits.
pub type CardCount = Int where 1 <= it <= 99

// More would find slightly harder puzzles, more slowly.
pub const goals_per_start = 40

// A start that's already in the deck has to be this many reversals better to be used again.
const repeat_penalty = 2

pub data Request { cars: CarCount, cards: CardCount, seed: Int, limits: Limits }
pub data Deck { puzzles: List<Puzzle>, was_cut_short: Bool, is_graded: Bool = false }

pub type Shortfall =
  | no_room
  | too_few_puzzles(found: Int)
  | cut_short(found: Int)
  | starts_untried(found: Int, was_cut_short: Bool)

// Why a search that's over found too few puzzles.
pub fn Shortfall.after(search: Search, found: Int) -> Shortfall {
  // The layout is only blamed if nothing was left out.
  claim (result is :too_few_puzzles(_))
    == (search.starts.are_all_tried() and not search.was_cut_short)

  if not search.starts.are_all_tried() { return :starts_untried(found, search.was_cut_short) }
  if search.was_cut_short { :cut_short(found) } else { :too_few_puzzles(found) }
}

pub spec fn is_as_requested(layout: Layout, request: Request, puzzle: Puzzle) -> Bool {
  puzzle.layout == layout
    and 1 <= puzzle.moves.size <= request.limits.max_moves
    and is_at_rest(layout, puzzle.yards[0])
    and is_at_rest(layout, puzzle.yards[puzzle.moves.size])
    and every yard in puzzle.yards { has_cars(yard, request.cars) }
}

// Whether the cars stand differently in the two starts, or in the two goals.
pub spec fn differ(first: Puzzle, second: Puzzle) -> Bool {
  first.yards[0].rows != second.yards[0].rows
    or first.yards[first.moves.size].rows != second.yards[second.moves.size].rows
}

pub spec fn all_differ(puzzles: [Puzzle]) -> Bool {
  every j in 0..puzzles.size {
    every i in 0..j { differ(puzzles[i], puzzles[j]) }
  }
}

fn is_engine_alone_at_home(layout: Layout, yard: Yard) -> Bool {
  yard.engine_track == layout.home and yard.rows[layout.home].size == 1
}

// Returns each yard that could be a goal, with its distance, farthest first.
pub fn farthest_goals(survey: Survey, edit rng: random.Rng) -> List<(Yard, Int)> {
  claim every goal in result {
    is_goal(survey, goal.0) and survey.distances[goal.0] == goal.1
  }

  claim result.all_distinct(goal => goal.0)

  var goals = List<(Yard, Int)>()
  for yard, distance in survey.distances {
    invariant every goal in goals {
      is_goal(survey, goal.0) and survey.distances[goal.0] == goal.1 and not _rest.has(goal.0)
    }

    if distance > 0 and is_engine_alone_at_home(survey.layout, yard) {
      proof lone_vehicle_is_the_engine(survey, yard)
      goals.push((yard, distance))
    }
  }

  spec found = goals
  rng.shuffle(edit goals)
  proof permutation_distinct(goals, found, goal => goal.0)
  goals.sort_by_int(goal => -goal.1)
  goals
}

// Returns puzzles for the goals that are farthest from the survey's start.
fn farthest_puzzles(survey: Survey, count: Size, edit rng: random.Rng) -> List<Puzzle> {
  claim every puzzle in result { is_from(survey, puzzle) }
  claim all_differ(result)

  goals = farthest_goals(survey, edit rng)
  goals.first_items(count).map(goal => Puzzle.new(survey, goal.0))
}

// Most reversals come first, then most moves, and then the goal that gathers the cars best.
fn merit(puzzle: Puzzle, chosen: [Puzzle]) -> (Int, Int, Int) {
  repeats = chosen.count(other => other.yards[0] == puzzle.yards[0])
  empty_tracks = puzzle.goal().rows.count(row => row.is_empty())
  (puzzle.reversals() - repeat_penalty * repeats, puzzle.par(), empty_tracks)
}

// Takes the best of the candidates, one card at a time.
fn choose(take candidates: List<Puzzle>, cards: CardCount) -> List<Puzzle> {
  proved require all_differ(candidates) and candidates.size >= cards
  claim result.size == cards and all_differ(result)
  claim every puzzle in result { (old candidates).has(puzzle) }

  var puzzles = List<Puzzle>()
  while puzzles.size < cards {
    invariant all_differ(puzzles) and all_differ(candidates)
    invariant every puzzle in puzzles {
      every other in candidates { differ(puzzle, other) }
    }

    invariant every puzzle in candidates { (old candidates).has(puzzle) }

    best = candidates.find_max_by(puzzle => merit(puzzle, puzzles)) else never
    puzzles.push(candidates.remove(best))
  }

  puzzles
}

pub fn Deck.deal(layout: Layout, request: Request) -> Deck {
  claim (fails :no_room) == (request.cars > layout.parking_room())
  claim if succeeds {
    result.puzzles.size == request.cards and all_differ(result.puzzles)
  }

  claim if succeeds {
    every puzzle in result.puzzles { is_as_requested(layout, request, puzzle) }
  }

  if request.cars > layout.parking_room() { fail Shortfall.no_room }

  var rng = random.new(request.seed), candidates = List<Puzzle>()
  var search = Search(Starts(layout, request.cars, trades_tracks: false, edit rng))
  loop {
    invariant search.starts.layout == layout and search.starts.cars == request.cars

    // Each start is new, so its puzzles differ from all the earlier ones.
    invariant all_differ(candidates)
    invariant every puzzle in candidates { is_as_requested(layout, request, puzzle) }
    invariant every puzzle in candidates { search.starts.tried.has(puzzle.yards[0]) }

    survey = search.next(request.limits, has_enough: candidates.size >= request.cards) else break
    found = farthest_puzzles(survey, max(goals_per_start, request.cards), edit rng)
    proof keeps_to_the_request(survey, request, found)
    prove every puzzle in candidates {
      every other in found { differ(puzzle, other) }
    }

    candidates.append(found)
  }

  if candidates.size < request.cards { fail Shortfall.after(search, candidates.size) }

  Deck { puzzles: choose(candidates, request.cards), was_cut_short: search.was_cut_short }
}
