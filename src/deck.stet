// What a deck is, and what its two kinds share. plain_deck.stet and graded_deck.stet deal them.
part proofs/deck

import random
import ./layout { Layout }
import ./puzzle { Puzzle }
import ./parking { CarCount, has_cars, is_at_rest }
import ./search { Search }
import ./survey { Limits, Survey }
import ./yard { Yard }

// Each card has a number of two digits.
pub type CardCount = Int where 1 <= it <= 99

// More would find slightly harder puzzles, more slowly.
const usual_sample_size = 40

pub data Request { cars: CarCount, cards: CardCount, seed: Int, limits: Limits }

// How many goals a start offers: in all for a plain deck, and at each par for a graded one. There's
// one for every card, so a start can't seem to run out while it still has puzzles.
pub fn Request.sample_size(self) -> Size { max(usual_sample_size, @cards) }

pub data Deck { puzzles: List<Puzzle>, was_cut_short: Bool, is_graded: Bool = false }

// How many puzzles a search found, and whether it may have missed some: because the limit on
// positions cut a survey short, or because it gave up with starts untried.
pub data Findings { puzzles: Int, was_cut_short: Bool = false, has_untried_starts: Bool = false }

// Why there's no deck.
pub type Shortfall = no_room | too_few(Findings)

// For a search that's over, and found too few puzzles.
pub fn Shortfall.after(search: Search, puzzles: Int) -> Shortfall {
  // The layout is only blamed if nothing was left out.
  claim (result == :too_few(Findings { puzzles }))
    == (search.starts.are_all_tried() and not search.was_cut_short)

  has_untried_starts = not search.starts.are_all_tried()
  :too_few(Findings { puzzles, was_cut_short: search.was_cut_short, has_untried_starts })
}

pub spec fn is_as_requested(layout: Layout, request: Request, puzzle: Puzzle) -> Bool {
  puzzle.layout == layout
    and 1 <= puzzle.moves.size <= request.limits.max_moves
    and is_at_rest(layout, puzzle.yards[0])
    and is_at_rest(layout, puzzle.yards[puzzle.moves.size])
    and every yard in puzzle.yards { has_cars(yard, request.cars) }
}

fn is_engine_alone_at_home(layout: Layout, yard: Yard) -> Bool {
  yard.engine_track == layout.home and yard.rows[layout.home].size == 1
}

// Returns each yard that could be a goal, with its distance, farthest first.
pub fn goals_farthest_first(survey: Survey, edit rng: random.Rng) -> List<(Yard, Int)> {
  claim every goal in result {
    is_goal(survey, goal.0) and survey.distances[goal.0] == goal.1
  }

  claim result.all_distinct(goal => goal.0)

  var goals = List<(Yard, Int)>()
  for yard, distance in survey.distances {
    invariant every goal in goals {
      is_goal(survey, goal.0) and survey.distances[goal.0] == goal.1 and not _rest.has(goal.0)
    }

    if distance > 0 and is_engine_alone_at_home(survey.layout, yard) {
      proof lone_vehicle_is_the_engine(survey, yard)
      goals.push((yard, distance))
    }
  }

  spec found = goals
  rng.shuffle(edit goals)
  proof permutation_distinct(goals, found, goal => goal.0)
  goals.sort_by_int(goal => -goal.1)
  goals
}
