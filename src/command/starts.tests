// Decks that depend on which starts are tried.
import server/scenarios
import ../main { with_tool }
import ../samples
import ./checks { check_listed }

test "no seed misses a small layout's hardest start" with scenarios {
  with_tool(() => {
    check_listed(samples.nine_text, "--cars 4 --graded --cards 5", [
      "Easy, par 5, with 4 reversals",
      "Easy, par 8, with 7 reversals",
      "Medium, par 11, with 9 reversals",
      "Medium, par 14, with 13 reversals",
      "Hard, par 18, with 17 reversals",
    ])

    for seed in 1..=12 {
      check_listed(samples.nine_text, "--cars 4 --cards 1 --seed {seed}", [
        "par 18, with 17 reversals",
      ])
    }
  })
}

test "a deck is dealt when the starts that have puzzles aren't the first in order" with scenarios {
  with_tool(() => {
    fan = samples.fan_text(List.filled(10, 5))
    check_listed(
      "track Main 2 from J to K\nsiding Neck 2 east of K\n{fan}",
      "--max-moves 3{each("", " --seed 10")}",
      List.filled(6, "par 3, with 1 reversal"),
    )
  })
}
