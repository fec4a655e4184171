// Picks the puzzles for a graded deck, which climbs from easy to hard.
import random
import ./deck { CardCount, Deck, Request, Shortfall, is_as_requested, is_from }
import ./layout { Layout }
import ./puzzle { Puzzle }
import ./rulebook { count_in, reversals_in }
import ./search { Search }
import ./starts { Starts }
import ./survey { Survey }
import ./twins { Shape, are_twins, describes }
import ./yard { Vehicle, Yard }

data Candidate { puzzle: Puzzle, shape: Shape }

// Whether par never falls, and nor do the reversals within one par.
spec fn climbs(puzzles: [Puzzle]) -> Bool {
  every j in 0..puzzles.size {
    every i in 0..j {
      puzzles[i].moves.size < puzzles[j].moves.size
        or (puzzles[i].moves.size == puzzles[j].moves.size
          and reversals_in(puzzles[i].moves) <= reversals_in(puzzles[j].moves))
    }
  }
}

spec fn has_no_twins(puzzles: [Puzzle]) -> Bool {
  every i in 0..puzzles.size {
    every j in 0..puzzles.size { i == j or not are_twins(puzzles[i], puzzles[j]) }
  }
}

// Returns up to `most` puzzles at each par from `min_moves` up. Twins don't count toward `most`, or
// they could crowd out the only other puzzles that a par has.
fn sample(survey: Survey, min_moves: Int, most: Size, edit rng: random.Rng) -> List<Candidate> {
  proved require every vehicle: Vehicle { count_in(survey.start, vehicle) <= 1 }
  claim every card in result {
    is_from(survey, card.puzzle)
      and card.puzzle.moves.size >= min_moves
      and describes(card.shape, card.puzzle)
  }

  var found = List<Candidate>(), shapes_by_par = Map<Int, Set<Shape>>()
  for (goal, par) in deck.goals_farthest_first(survey, edit rng) {
    invariant every card in found {
      is_from(survey, card.puzzle)
        and card.puzzle.moves.size >= min_moves
        and describes(card.shape, card.puzzle)
    }

    edit shapes = shapes_by_par.get_or_insert(par, Set())
    if par < min_moves or shapes.size == most { continue }

    shape = Shape(survey.layout, survey.start, goal)
    if shapes.add(shape) {
      found.push(Candidate { puzzle: Puzzle.new(survey, goal), shape })
    }
  }

  found
}

// The pars that a deck's cards aim at are evenly spaced, over this many steps.
data Slope { lowest: Int, highest: Int, steps: Int }

// How far `par` is from the aim after `step` steps. It's multiplied by `steps`, to keep it exact.
fn Slope.miss(self, step: Int, par: Int) -> Int {
  ((par - @lowest) * @steps - (@highest - @lowest) * step).abs()
}

// Returns the position of the puzzle for the card that follows those that were chosen.
fn find_next(candidates: [Candidate], slope: Slope, chosen: [Candidate]) -> Size? {
  pars = candidates.map(candidate => candidate.puzzle.par())
  nearest = try pars.min_by(par => (slope.miss(chosen.size, par), par))

  var uses = Map<Yard, Int>()
  for card in chosen { uses.increment(card.puzzle.start()) }
  List.filled_by(pars.size, at => at).filter(at => pars[at] == nearest).max_by(at => {
    puzzle = candidates[at].puzzle
    (puzzle.reversals(), -(uses.get(puzzle.yards[0]) else 0))
  })
}

// Takes a puzzle for each card in turn, and then puts them in order. There have to be as many
// shapes as cards.
fn choose(take candidates: List<Candidate>, cards: CardCount) -> List<Puzzle> {
  proved require every card in candidates {
    describes(card.shape, card.puzzle) and card.puzzle.layout == candidates[0].puzzle.layout
  }

  claim result.size == cards and climbs(result) and has_no_twins(result)
  claim every puzzle in result {
    any card in old candidates { card.puzzle == puzzle }
  }

  pars = candidates.map(candidate => candidate.puzzle.par())
  (some(lowest), some(highest)) = (pars.min(), pars.max()) else panic("there are candidates")
  slope = Slope { lowest, highest, steps: cards - 1 }

  var chosen = List<Candidate>()
  while chosen.size < cards {
    invariant every card in candidates { (old candidates).has(card) }
    invariant every card in chosen { (old candidates).has(card) }
    invariant chosen.all_distinct(card => card.shape)
    invariant every card in chosen {
      every other in candidates { other.shape != card.shape }
    }

    at = find_next(candidates, slope, chosen) else panic("there's a shape for every card")
    next = candidates[at]
    candidates.retain(other => other.shape != next.shape)
    chosen.push(next)
  }

  chosen.sort_by(card => (card.puzzle.par(), card.puzzle.reversals()))
  prove every i in 0..chosen.size {
    every j in 0..chosen.size { i == j or not are_twins(chosen[i].puzzle, chosen[j].puzzle) }
  } by {
    twins.twins_have_one_shape(chosen[i].puzzle, chosen[j].puzzle, chosen[i].shape, chosen[j].shape)
  }

  chosen.map(card => card.puzzle)
}

pub fn deal(layout: Layout, request: Request, min_moves: Int) -> Deck {
  claim (fails :no_room) == (request.cars > layout.parking_room())
  claim if succeeds {
    result.is_graded and result.puzzles.size == request.cards and climbs(result.puzzles)
  }

  claim if succeeds { has_no_twins(result.puzzles) }
  claim if succeeds {
    every puzzle in result.puzzles {
      is_as_requested(layout, request, puzzle) and puzzle.moves.size >= min_moves
    }
  }

  if request.cars > layout.parking_room() { fail Shortfall.no_room }

  var rng = random.new(request.seed)
  var search = Search(Starts(layout, request.cars, trades_tracks: true, edit rng))
  var candidates = List<Candidate>(), shapes = Set<Shape>()
  loop {
    invariant search.starts.layout == layout and search.starts.cars == request.cars
    invariant every card in candidates {
      is_as_requested(layout, request, card.puzzle)
        and card.puzzle.moves.size >= min_moves
        and describes(card.shape, card.puzzle)
    }

    survey = search.next(request.limits, has_enough: shapes.size >= request.cards) else break
    found = sample(survey, min_moves, request.sample_size(), edit rng)
    for candidate in found { shapes.add(candidate.shape) }
    candidates.append(found)
  }

  if shapes.size < request.cards { fail Shortfall.after(search, shapes.size) }

  puzzles = choose(candidates, request.cards)
  Deck { puzzles, was_cut_short: search.was_cut_short, is_graded: true }
}
