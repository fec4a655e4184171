// Picks the puzzles for a plain deck, which are the hardest that can be found.
import random
import ./deck { CardCount, Deck, Request, Shortfall, is_as_requested, is_from }
import ./layout { Layout }
import ./puzzle { Puzzle }
import ./search { Search }
import ./starts { Starts }
import ./survey { Survey }

// A start that's already in the deck has to be this many reversals better to be used again.
const repeat_penalty = 2

// Whether the cars stand differently in the two starts, or in the two goals.
spec fn differ(first: Puzzle, second: Puzzle) -> Bool {
  first.yards[0].rows != second.yards[0].rows
    or first.yards[first.moves.size].rows != second.yards[second.moves.size].rows
}

spec fn all_differ(puzzles: [Puzzle]) -> Bool {
  every j in 0..puzzles.size {
    every i in 0..j { differ(puzzles[i], puzzles[j]) }
  }
}

// Returns puzzles for the goals that are farthest from the survey's start.
fn farthest_puzzles(survey: Survey, count: Size, edit rng: random.Rng) -> List<Puzzle> {
  claim every puzzle in result { is_from(survey, puzzle) }
  claim all_differ(result)

  goals = deck.goals_farthest_first(survey, edit rng)
  goals.first_items(count).map(goal => Puzzle.new(survey, goal.0))
}

// Most reversals come first, then most moves, and then the goal that gathers the cars best.
fn merit(puzzle: Puzzle, chosen: [Puzzle]) -> (Int, Int, Int) {
  repeats = chosen.count(other => other.yards[0] == puzzle.yards[0])
  empty_tracks = puzzle.goal().rows.count(row => row.is_empty())
  (puzzle.reversals() - repeat_penalty * repeats, puzzle.par(), empty_tracks)
}

// Takes the best of the candidates, one card at a time.
fn choose(take candidates: List<Puzzle>, cards: CardCount) -> List<Puzzle> {
  proved require all_differ(candidates) and candidates.size >= cards
  claim result.size == cards and all_differ(result)
  claim every puzzle in result { (old candidates).has(puzzle) }

  var puzzles = List<Puzzle>()
  while puzzles.size < cards {
    invariant all_differ(puzzles) and all_differ(candidates)
    invariant every puzzle in puzzles {
      every other in candidates { differ(puzzle, other) }
    }

    invariant every puzzle in candidates { (old candidates).has(puzzle) }

    best = candidates.find_max_by(puzzle => merit(puzzle, puzzles)) else never
    puzzles.push(candidates.remove(best))
  }

  puzzles
}

pub fn deal(layout: Layout, request: Request) -> Deck {
  claim (fails :no_room) == (request.cars > layout.parking_room())
  claim if succeeds {
    result.puzzles.size == request.cards and all_differ(result.puzzles)
  }

  claim if succeeds {
    every puzzle in result.puzzles { is_as_requested(layout, request, puzzle) }
  }

  if request.cars > layout.parking_room() { fail Shortfall.no_room }

  var rng = random.new(request.seed), candidates = List<Puzzle>()
  var search = Search(Starts(layout, request.cars, trades_tracks: false, edit rng))
  loop {
    invariant search.starts.layout == layout and search.starts.cars == request.cars

    // Each start is new, so its puzzles differ from all the earlier ones.
    invariant all_differ(candidates)
    invariant every puzzle in candidates { is_as_requested(layout, request, puzzle) }
    invariant every puzzle in candidates { search.starts.tried.has(puzzle.yards[0]) }

    survey = search.next(request.limits, has_enough: candidates.size >= request.cards) else break
    found = farthest_puzzles(survey, request.sample_size(), edit rng)
    proof deck.keeps_to_the_request(survey, request, found)
    prove every puzzle in candidates {
      every other in found { differ(puzzle, other) }
    }

    candidates.append(found)
  }

  if candidates.size < request.cards { fail Shortfall.after(search, candidates.size) }

  Deck { puzzles: choose(candidates, request.cards), was_cut_short: search.was_cut_short }
}
