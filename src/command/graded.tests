// A graded deck, as it's listed and saved.
import server/scenarios { read_file, run_command, write_file }
import ../audit { Solved }
import ../layout { Layout }
import ../main { with_tool }
import ../paper { Paper }
import ../samples
import ../trades
import ./checks {
  Few, MaxMoves, MaxPositions, check_listed, checked_scores, saved_cards, saved_sides,
}

// Expects that the saved cards are those that were listed, climb, and have no twins.
fn check_graded_deck(layout: Layout, count: Int, listed: Str) -> List<Solved> {
  cards = saved_cards(layout.title, count, listed, is_graded: true)
  expect cards.map(card => (card.par(), card.reversals())).is_sorted()

  all = trades.all(layout)
  families = cards.map(card => trades.first_twin((card.start.rows, card.goal.rows), all))
  expect Set.of(families).size == count
  expect checked_scores(layout.title) == count
  cards
}

test "a graded deck climbs from easy to hard" with scenarios {
  with_tool(() => {
    check_listed(samples.wharf_text, "--graded", [
      "Easy, par 4, with 3 reversals",
      "Easy, par 8, with 7 reversals",
      "Medium, par 12, with 11 reversals",
      "Medium, par 16, with 15 reversals",
      "Hard, par 20, with 19 reversals",
      "Hard, par 24, with 23 reversals",
    ])

    check_listed(samples.wharf_text, "--cards 2", List.filled(2, "par 24, with 23 reversals"))
  })
}

test "a graded deck keeps within the limits on moves" with scenarios {
  with_tool(() => {
    check_listed(
      samples.wharf_text,
      "--graded --cards 3 --min-moves 9 --max-moves 17 --paper letter",
      [
        "Medium, par 10, with 9 reversals",
        "Medium, par 12, with 11 reversals",
        "Medium, par 16, with 15 reversals",
      ],
    )

    check_listed(
      samples.wharf_text,
      "--graded --cards 2 --min-moves 8 --max-moves 8",
      List.filled(2, "Easy, par 8, with 7 reversals"),
    )
  })
}

test "a graded card takes the nearest par that's left" with scenarios {
  with_tool(() => {
    check_listed(samples.mill_text, "--graded --cars 1", [
      "Easy, par 3, with 1 reversal",
      "Easy, par 4, with 3 reversals",
      "Easy, par 6, with 5 reversals",
      "Easy, par 6, with 5 reversals",
      "Medium, par 9, with 7 reversals",
      "Medium, par 10, with 9 reversals",
    ])

    check_listed(samples.wharf_text, "--graded --cars 3 --cards 4 --min-moves 14", [
      "Medium, par 14, with 13 reversals",
      "Medium, par 14, with 13 reversals",
      "Medium, par 14, with 13 reversals",
      "Medium, par 16, with 15 reversals",
    ])
  })
}

test "a graded deck can come from a file with a byte order mark, CR LF and a tab" with scenarios {
  with_tool(() => {
    text = samples.mill_text.replace("engine Branch", "engine\tNeck").replace("\n", "\r\n")
    check_listed("\u{feff}{text}", "--graded --cars 1 --cards 3", [
      "Easy, par 3, with 1 reversal",
      "Easy, par 6, with 5 reversals",
      "Medium, par 10, with 9 reversals",
    ])
  })
}

test "on any layout, a graded deck is as it was asked for, or nothing is saved" (
  seed: Int,
  cars: Few,
  more_cards: Few,
  min_moves: Few,
  more_moves: MaxMoves,
  max_positions: MaxPositions,
  paper: Paper,
) with scenarios {
  with_tool(() => {
    write_file("layout", samples.random_layout_text(seed))
    (count, max_moves) = (1 + more_cards, min_moves + more_moves)
    options = "--cars {cars} --cards {count} --seed {seed} --paper {paper.name}"
    limits = "--min-moves {min_moves} --max-moves {max_moves} --max-positions {max_positions}"
    result = run_command("layout --graded {options} {limits}")
    if result.exit_code == 0 {
      cards = check_graded_deck(samples.random_layout(seed), count, result.stdout)
      expect cards.all(card => min_moves <= card.par() <= max_moves)
    } else {
      expect result.exit_code == 1 and saved_sides(count) == []
      expect read_file("cards/card-scores.svg") is none
    }
  })
}

test "a graded deck says when the search was cut short" with scenarios {
  with_tool(() => {
    result = run_command("wharf --graded --max-positions 100")
    expect result.exit_code == 0 and result.stderr.contains("higher --max-positions")
  })
}
