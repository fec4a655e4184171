import ./deck { layout_has_only, request }
import ./layout_file
import ./samples { mill, railway_of, random_layout, wharf }
import ./survey { Limits }
import ./visitor { Position }
import ./yard { Yard }

fn ends(deck: Deck) -> List<(Yard, Yard)> { deck.puzzles.map(each => (each.start(), each.goal())) }

test "the cards all differ, and start and end with the engine alone at home" {
  layout = if each(true, false) { mill() } else { wharf() }
  deck = deal(layout, request(cars: 3, cards: 12, max_moves: 14))
  expect Set.of(ends(deck)).size == 12
  for puzzle in deck.puzzles {
    expect puzzle.start().rows.flat_map(row => row) == "*ABC".bytes
    expect puzzle.start().rows[0] == "*".bytes and puzzle.goal().rows[0] == "*".bytes
    expect 10 <= puzzle.par() <= 14
  }
}

test "the first card needs as many reversals as any puzzle on the layout" {
  no_limits = Limits { max_moves: 1000, max_positions: 100_000 }
  one = Survey.explore(wharf(), samples.yard("*|ABC||"), no_limits)
  var most = 0
  for start in one.distances.keys().filter(yard => yard.rows[0] == "*".bytes) {
    survey = Survey.explore(wharf(), start, no_limits)
    for goal, distance in survey.distances {
      // With a single junction, every move after the first is a reversal.
      if goal.rows[0] == "*".bytes { most = max(most, distance - 1) }
    }
  }

  expect deal(wharf(), request(cars: 3, cards: 1)).puzzles[0].reversals() == most
}

test "a deck uses several starts" {
  deck = deal(wharf(), request(cars: 4, cards: 6))
  expect Set.of(deck.puzzles.map(puzzle => puzzle.start())).size >= 4
}

test "the seed decides the deck" {
  deck = ends(deal(wharf(), request(cars: 4, cards: 4, seed: 7)))
  expect ends(deal(wharf(), request(cars: 4, cards: 4, seed: 7))) == deck
  expect ends(deal(wharf(), request(cars: 4, cards: 4, seed: -8))) != deck
}

test "says when the layout can't give what's asked" {
  expect deal(wharf(), request(cars: 8, cards: 1)) fails :no_room

  // One car can go from any of the three sidings to either of the others.
  expect deal(wharf(), request(cars: 1, cards: 6)).puzzles.size == 6
  expect deal(wharf(), request(cars: 1, cards: 7)) fails layout_has_only(6)

  lone = layout_file.parse("siding A 3 west of P\nsiding B 3 east of P\nengine A").layout
  expect deal(lone, request(cars: 2, cards: 1)) fails layout_has_only(0)
}

test "the engine's own track has no room for cars, wherever it's listed" {
  layout = layout_file.parse(samples.wharf_text.replace("engine Spur", "engine Shed")).layout
  expect deal(layout, request(cars: 9, cards: 1)) fails :no_room
  expect layout.parking_room() == 8
}

// The order that NOTES.md gives, for a card that follows `earlier`.
fn rank(puzzle: Puzzle, earlier: [Puzzle]) -> (Int, Int, Int) {
  repeats = earlier.count(other => other.start() == puzzle.start())
  tracks_used = puzzle.goal().rows.count(row => not row.is_empty())
  (puzzle.reversals() - 2 * repeats, puzzle.par(), -tracks_used)
}

test "no card is passed over for one with fewer reversals, a lower par or a more scattered goal" {
  puzzles = deal(mill(), request(cars: 2, cards: 80, max_moves: each(7, 24))).puzzles
  for at, puzzle in puzzles {
    expect puzzles[at..].all(later => rank(later, puzzles[..at]) <= rank(puzzle, puzzles[..at]))
  }
}

test "a layout that's full has one start, and can still fill the largest deck" {
  layout = layout_file.parse(
    samples.wharf_text.replace("Spur 3", "Spur 4").replace("Quay 3", "Quay 1")
  ).layout
  deck = deal(layout, request(cars: 5, cards: 99))
  expect Set.of(ends(deck)).size == 99 and Set.of(ends(deck).map(pair => pair.0)).size == 1
}

test "a deck says that it was cut short, unless it's the one that no limit would give" {
  whole = request(cars: 2, cards: 3, max_moves: 4)
  limited = Request { ..whole, limits: Limits { ..whole.limits, max_positions: each(30..120) } }
  deck = deal(mill(), limited)
  expect deck.was_cut_short or ends(deck) == ends(deal(mill(), whole))

  // One start that's cut short is enough, whichever it is.
  var rng = random.new(limited.seed)
  starts = Starts(mill(), limited.cars, trades_tracks: false, edit rng).first
  expect starts.size == 10
  expect deck.was_cut_short
    == starts.any(start => Survey.explore(mill(), start, limited.limits).was_cut_short)
}

test "a deck is dealt even if the cars are stuck in most starts" {
  layout = layout_file.parse("""
    siding Home 4 west of Q
    siding Neck 1 east of Q
    siding Far 4 west of P
    track Main 2 from P to Q
    siding Yard 5 west of Q
    engine Home
    """).layout
  expect deal(layout, request(cars: 4, cards: 6)).puzzles.size == 6
}

// How many puzzles a visitor would find by trying every start, up to one more than a deck can have.
fn count_puzzles(layout: Layout, cars: Int, max_moves: Int) -> Int {
  var count = 0
  for start in samples.every_start(layout, cars) {
    best = railway_of(layout).best_scores(Position { rows: start }, max_moves)
    count += best.count((goal, _) => goal != start and goal[layout.home] == "*")
    if count >= 100 { return 100 }
  }

  count
}

type FewCars = Int where 1 <= it <= 3
type FewMoves = Int where 2 <= it <= 5

test "on any layout, a deck is refused only if there aren't enough puzzles" (
  seed: Int,
  cars: FewCars,
  max_moves: FewMoves,
) {
  layout = random_layout(seed)
  count = count_puzzles(layout, cars, max_moves)
  if count > 0 {
    _ = deal(layout, request(cars, min(count, 99), seed, max_moves))
  }

  if count < 99 and cars <= layout.parking_room() {
    expect deal(layout, request(cars, count + 1, seed, max_moves)) fails layout_has_only(count)
  }
}
