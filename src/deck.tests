// What the tests of both kinds of deck share.

// The shortfall of a search that left nothing out.
pub fn layout_has_only(puzzles: Int) -> Shortfall {
  :too_few(Findings { puzzles, was_cut_short: false, has_untried_starts: false })
}
