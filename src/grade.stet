// How hard a puzzle is, in the word that a graded deck shows.
import ./puzzle { Puzzle }

pub table Grade | word: Str {
  easy          | "Easy"
  medium        | "Medium"
  hard          | "Hard"
}

pub fn Grade.of(par: Int) -> Grade {
  if par <= 8 { :easy } else if par <= 16 { :medium } else { :hard }
}

expect [1, 8, 9, 16, 17, 999].map(par => Grade.of(par).word).join(" ")
  == "Easy Easy Medium Medium Hard Hard"

// What the list says of a card.
pub fn summary(puzzle: Puzzle, is_graded: Bool) -> Text {
  if is_graded { "{Grade.of(puzzle.par()).word}, {puzzle.summary()}" } else { puzzle.summary() }
}
