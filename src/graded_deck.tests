import ./deck { layout_has_only, request }
import ./layout_file
import ./parking { CarCount }
import ./samples { mill, position_of, railway_of, random_layout, wharf }
import ./trades { Ends }
import ./visitor { Position }

fn pars_of(deck: Deck) -> List<Int> { deck.puzzles.map(puzzle => puzzle.par()) }

fn ends_of(puzzle: Puzzle) -> Ends {
  (position_of(puzzle.start()).rows, position_of(puzzle.goal()).rows)
}

test "the pars climb evenly from the lowest to the highest" {
  expect pars_of(deal(wharf(), request(cars: 5, cards: 6), 1)) == [4, 8, 12, 16, 20, 24]
  expect pars_of(deal(wharf(), request(cars: 5, cards: 2), 1)) == [4, 24]
}

test "an aim isn't rounded, and a tie goes to the lower par" {
  // The wharf only has even pars. The aims are 10, 13 and 16, and then 4, 7⅓, 10⅔ and 14.
  expect pars_of(deal(wharf(), request(cars: 5, cards: 3, max_moves: 17), 9)) == [10, 12, 16]
  expect pars_of(deal(wharf(), request(cars: 5, cards: 4, max_moves: 14), 1)) == [4, 8, 10, 14]
}

test "one start and one par can fill the largest deck, though that's more than a sample" {
  layout = layout_file.parse("""
    siding Lead 5 west of P
    siding Long 4 east of P
    siding Middle 2 east of P
    siding Short 1 east of P
    engine Lead
    """).layout
  deck = deal(layout, request(cars: 7, cards: 99, max_moves: 18), 18)
  expect pars_of(deck) == List.filled(99, 18)
}

test "the seed decides the deck" {
  decks = [7, 7, 8].map(seed => deal(wharf(), request(4, 4, seed), 1).puzzles.map(ends_of))
  expect decks[0] == decks[1] and decks[0] != decks[2]
}

test "twins count once toward having enough" {
  // Quay to Crane, Crane to Quay and Crane to Shed each have a twin.
  expect pars_of(deal(wharf(), request(cars: 1, cards: 3), 1)) == [4, 4, 4]
  expect deal(wharf(), request(cars: 1, cards: 4), 1) fails layout_has_only(3)
  expect deal(wharf(), request(cars: 1, cards: 2), 5) fails layout_has_only(0)
  expect deal(wharf(), request(cars: 8, cards: 2), 1) fails :no_room
}

// A puzzle that a visitor found. `family` is the same for all its twins.
data Known { ends: Ends, family: Ends, par: Int, reversals: Int }

fn puzzles_from(start: Position, layout: Layout, request: Request, min_moves: Int) -> List<Known> {
  all_trades = trades.all(layout)
  var known = List<Known>()
  for goal, (par, reversals) in railway_of(layout).best_scores(start, request.limits.max_moves) {
    if par < min_moves or goal[layout.home] != "*" { continue }
    ends = (start.rows, goal)
    known.push(Known { ends, family: trades.first_twin(ends, all_trades), par, reversals })
  }

  known
}

// Every puzzle within the limits, from the starts that a deck has to try.
fn every_puzzle(layout: Layout, request: Request, min_moves: Int) -> List<Known> {
  var rng = random.new(request.seed), known = List<Known>()
  var search = Search(Starts(layout, request.cars, trades_tracks: true, edit rng))
  while search.next(request.limits, count_families(known) >= request.cards) is some(survey) {
    known.append(puzzles_from(position_of(survey.start), layout, request, min_moves))
  }

  known
}

fn count_families(known: [Known]) -> Int { Set.of(known.map(puzzle => puzzle.family)).size }

// The par that card k of n takes, from those that remain.
fn nearest_par(pars: [Int], lowest: Int, highest: Int, k: Int, n: Int) -> Int {
  aim = F64(lowest) + F64((highest - lowest) * (k - 1)) / F64(n - 1)
  rising = pars.sorted()
  var best = rising[0]
  for par in rising {
    if (F64(par) - aim).abs() < (F64(best) - aim).abs() - 1e-9 { best = par }
  }

  best
}

// Follows the rules in NOTES.md a card at a time, and expects the deck to have a card that they
// allow.
fn check_deck(layout: Layout, request: Request, min_moves: Int) {
  known = every_puzzle(layout, request, min_moves)
  if count_families(known) < request.cards {
    expect deal(layout, request, min_moves) fails layout_has_only(count_families(known))

    // The starts that only counted as tried have nothing more.
    all = samples.every_start(layout, request.cars)
      .flat_map(rows => puzzles_from(Position { rows }, layout, request, min_moves))
    expect count_families(all) == count_families(known)
    return
  }

  var cards = deal(layout, request, min_moves).puzzles.map(puzzle => {
    known.first_where(other => other.ends == ends_of(puzzle)) else panic("no visitor found this")
  })

  expect cards.size == request.cards and cards.map(card => (card.par, card.reversals)).is_sorted()

  pars = known.map(puzzle => puzzle.par).sorted()
  goals = known.group_by(puzzle => (puzzle.ends.0, puzzle.par))
  var remaining = known, starts = List<List<Text>>()
  for k in 1..=request.cards {
    par = nearest_par(
      remaining.map(each => each.par),
      pars[0],
      pars[pars.size - 1],
      k,
      request.cards,
    )
    at = cards.find_max_by(card => (card.par == par, card.reversals)) else panic("too few cards")
    card = cards.remove(at)
    expect card.par == par and remaining.has(card)

    // A better puzzle may only be missed if its start has over 40 goals at that par.
    uses = starts.count(start => start == card.ends.0)
    for other in remaining {
      if other.par != par or goals[(other.ends.0, par)].size > 40 { continue }
      expect (other.reversals, uses) <= (card.reversals, starts.count(each => each == other.ends.0))
    }

    starts.push(card.ends.0)
    remaining.retain(other => other.family != card.family)
  }
}

test "the examples' decks are as the rules say, up to using every puzzle" {
  (layout, cars) = each((wharf(), 2), (wharf(), 4), (mill(), 1), (mill(), 2), (mill(), 3))
  check_deck(layout, request(CarCount(cars), each(2, 7, 99), max_moves: 14), each(1, 10))
}

type FewCars = Int where 1 <= it <= 3
type FewMoves = Int where 1 <= it <= 6
type Cards = Int where 2 <= it <= 99

test "on any layout, the deck is as the rules say, or there are too few puzzles" (
  seed: Int,
  cars: FewCars,
  cards: Cards,
  min_moves: FewMoves,
  max_moves: FewMoves,
) {
  layout = random_layout(seed)
  if cars <= layout.parking_room() {
    limited = request(cars, cards, seed, max(min_moves, max_moves))
    check_deck(layout, limited, min(min_moves, max_moves))
  }
}

type Sidings = Int where 1 <= it <= 7
type SomeCars = Int where 1 <= it <= 10

test "on any fan of two kinds of siding, a refusal has tried every start, since so few differ" (
  seed: Int,
  cars: SomeCars,
  short: Sidings,
  long: Sidings,
) {
  // These have up to a million starts, but under 500 once like tracks trade places.
  layout = samples.fan(List.filled(short, 4) + List.filled(long, 9))
  expect deal(layout, request(cars, 2, seed, max_moves: 0), 1) fails layout_has_only(0)
}
