// How hard a puzzle is, in the word that a graded deck shows.
import ./puzzle { Puzzle }

// The colors are light enough for a black word, which tells the grades apart on a gray printout
// too.
pub table Grade | word: Str | color: Str {
  easy          | "Easy"    | "#c9f0c0"
  medium        | "Medium"  | "#f7c948"
  hard          | "Hard"    | "#f79a8c"
}

pub fn Grade.of(par: Int) -> Grade {
  claim (result.word == "Easy") == (par < 9)
  claim (result.word == "Medium") == (9 <= par <= 16)
  claim (result.word == "Hard") == (par > 16)

  if par <= 8 { :easy } else if par <= 16 { :medium } else { :hard }
}

expect [1, 8, 9, 16, 17, 999].map(par => Grade.of(par).word).join(" ")
  == "Easy Easy Medium Medium Hard Hard"

// What the list and a card's back say of its puzzle.
pub fn summary(puzzle: Puzzle, is_graded: Bool) -> Text {
  if is_graded { "{Grade.of(puzzle.par()).word}, {puzzle.summary()}" } else { puzzle.summary() }
}
