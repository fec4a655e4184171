// What the tests of both kinds of deck share.

pub fn request(cars: CarCount, cards: CardCount, seed: Int = 1, max_moves: Size = 24) -> Request {
  Request { cars, cards, seed, limits: Limits { max_moves, max_positions: 100_000 } }
}

// The shortfall of a search that left nothing out.
pub fn layout_has_only(puzzles: Int) -> Shortfall {
  :too_few(Findings { puzzles, was_cut_short: false, has_untried_starts: false })
}
