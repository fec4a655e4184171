// The tests of the whole command are in command/, with a file for each subject. This has just what
// needs main.stet's private names.
import server/scenarios
import ./samples

// Lets `scene` run the real main on a simulated machine, which has a good layout and a bad one.
pub fn with_tool(scene: fn()) {
  files = [("wharf", samples.wharf_text.bytes), ("bad", "title Bad\nsiding A 0 west of P\n".bytes)]
  scenarios.run(main, autostart: false, files: files, scene)
}

test "a refusal with starts untried says how many puzzles it found" {
  expect explain_findings(Findings { puzzles: 1, has_untried_starts: true })
    == "found 1 puzzle, but not every start was tried: try another --seed"
  expect explain_findings(Findings { puzzles: 4, was_cut_short: true, has_untried_starts: true })
    .contains("had found 4 puzzles, and not")
}
