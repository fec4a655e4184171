// Picks the puzzles for a deck of cards.
import random
import ./layout { Layout }
import ./puzzle { Puzzle }
import ./survey { Limits, Survey }
import ./yard { Vehicle, Yard, engine }

// Each car has a letter, and each card a number of two digits.
pub type CarCount = Int where 1 <= it <= 26
pub type CardCount = Int where 1 <= it <= 99

// How widely to look. More of these would find slightly harder puzzles, more slowly.
const starts_to_try = 10
const draws_for_starts = 200
const goals_per_start = 40

// A start that's already in the deck has to be this many reversals better to be used again.
const repeat_penalty = 2

pub data Request { cars: CarCount, cards: CardCount, seed: Int, limits: Limits }
pub data Deck { puzzles: List<Puzzle>, was_cut_short: Bool }
pub type Shortfall = no_room | too_few_puzzles(found: Int)

// The cars are lettered in order, which makes a start quick to set out. It also means that two
// different puzzles are never the same one with its cars renamed.
fn random_start(layout: Layout, cars: CarCount, edit rng: random.Rng) -> Yard {
  require cars <= layout.parking_room()

  var spaces = List<Size>()
  for id, track in layout.tracks {
    if id != layout.home { spaces.grow_by(track.room, id) }
  }

  var rows = List.filled(layout.tracks.size, List<Vehicle>())
  rows[layout.home].push(engine)
  for car, id in rng.sample(spaces, cars).sorted() { rows[id].push('A' + u8(car)) }
  Yard { rows, engine_track: layout.home }
}

fn different_starts(layout: Layout, cars: CarCount, edit rng: random.Rng) -> List<Yard> {
  var starts = List<Yard>()
  for _ in 0..draws_for_starts {
    if starts.size < starts_to_try { starts.push_unique(random_start(layout, cars, edit rng)) }
  }

  starts
}

fn is_engine_alone_at_home(layout: Layout, yard: Yard) -> Bool {
  yard.engine_track == layout.home and yard.rows[layout.home].size == 1
}

// Returns puzzles for the goals that are farthest from the survey's start.
fn farthest_puzzles(survey: Survey, count: Size, edit rng: random.Rng) -> List<Puzzle> {
  var goals = List<(Yard, Int)>()
  for yard, distance in survey.distances {
    if distance > 0 and is_engine_alone_at_home(survey.layout, yard) {
      goals.push((yard, distance))
    }
  }

  rng.shuffle(edit goals)
  goals.sort_by_int(goal => -goal.1)
  goals.first_items(count).map(goal => Puzzle.new(survey, goal.0))
}

// Most reversals come first, then most moves, and then the goal that gathers the cars best.
fn merit(puzzle: Puzzle, chosen: [Puzzle]) -> (Int, Int, Int) {
  repeats = chosen.count(other => other.yards[0] == puzzle.yards[0])
  empty_tracks = puzzle.goal().rows.count(row => row.is_empty())
  (puzzle.reversals() - repeat_penalty * repeats, puzzle.par(), empty_tracks)
}

pub fn Deck.deal(layout: Layout, request: Request) -> Deck {
  if request.cars > layout.parking_room() { fail Shortfall.no_room }

  var rng = random.new(request.seed), candidates = List<Puzzle>(), was_cut_short = false
  for start in different_starts(layout, request.cars, edit rng) {
    survey = Survey.explore(layout, start, request.limits)
    candidates.append(farthest_puzzles(survey, max(goals_per_start, request.cards), edit rng))
    was_cut_short = was_cut_short or survey.was_cut_short
  }

  var puzzles = List<Puzzle>()
  while puzzles.size < request.cards {
    best = candidates.find_max_by(puzzle => merit(puzzle, puzzles))
      else fail Shortfall.too_few_puzzles(puzzles.size)
    puzzles.push(candidates.remove(best))
  }

  Deck { puzzles, was_cut_short }
}
