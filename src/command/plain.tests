// A plain deck, as it's listed and saved.
import server/scenarios { CommandResult, read_file, run_command, write_file }
import ../deck { Request }
import ../layout_file
import ../main { with_tool }
import ../samples
import ../survey { Limits }
import ./checks { Few, MaxMoves, MaxPositions, check_listed, saved_cards }

fn run_for(layout_text: Str, request: Request) -> CommandResult {
  write_file("layout", layout_text)
  limits = "--max-moves {request.limits.max_moves} --max-positions {request.limits.max_positions}"
  run_command("layout --cars {request.cars} --cards {request.cards} --seed {request.seed} {limits}")
}

// Expects that the saved cards are the plain deck that was asked for and was listed.
fn check_plain_deck(layout_text: Str, request: Request, listed: Str) {
  layout = layout_file.parse(layout_text).layout
  cards = saved_cards(layout.title, request.cards, listed)
  expect Set.of(cards.map(card => (card.start, card.goal))).size == request.cards

  for card in cards {
    expect card.railway == samples.railway_of(layout)
    expect card.start.rows[layout.home] == "*" and card.goal.rows[layout.home] == "*"
    expect card.start.rows.join("").replace("*", "") == "ABCDEFGHIJKLMNOPQRSTUVWXYZ"[..request.cars]
    expect 1 <= card.par() <= request.limits.max_moves
  }
}

test "each saved back solves the front that's saved with it" with scenarios {
  with_tool(() => {
    text = each(
      samples.inglenook_text,
      samples.mill_text,
      samples.wharf_text,
      samples.mill_text.replace("engine Branch", "engine Neck"),
      samples.mill_text.replace("engine Branch", "engine Loop"),
    )
    max_positions = each(100, 100_000)
    request = Request {
      cars: 4,
      cards: 4,
      seed: 1,
      limits: Limits { max_moves: 14, max_positions },
    }

    result = run_for(text, request)
    expect result.exit_code == 0
      and result.stderr.contains("--max-positions") == (max_positions == 100)
    check_plain_deck(text, request, result.stdout)
  })
}

test "a higher --max-moves gives harder cards" with scenarios {
  with_tool(() => {
    check_listed(samples.mill_text, "--cars 4 --cards 4 --max-moves 40 --seed 7", [
      "par 40, with 39 reversals",
      "par 40, with 39 reversals",
      "par 40, with 39 reversals",
      "par 40, with 37 reversals",
    ])
  })
}

test "a deck can have all 26 cars" with scenarios {
  with_tool(() => {
    request = Request {
      cars: 26,
      cards: 2,
      seed: 1,
      limits: Limits { max_moves: 8, max_positions: 999 },
    }

    check_plain_deck(samples.roomy_text, request, run_for(samples.roomy_text, request).stdout)
  })
}

test "on any layout, the deck is as it was asked for, or nothing is saved" (
  seed: Int,
  cars: Few,
  cards: Few,
  max_moves: MaxMoves,
  max_positions: MaxPositions,
) with scenarios {
  with_tool(() => {
    text = samples.random_layout_text(seed)
    request = Request { cars, cards, seed, limits: Limits { max_moves, max_positions } }
    result = run_for(text, request)
    if result.exit_code == 0 {
      check_plain_deck(text, request, result.stdout)
    } else {
      expect result.exit_code == 1 and read_file("cards/card-01-front.svg") is none

      // A refusal that doesn't name the limit on positions owes nothing to it.
      if not result.stderr.contains("--max-positions") {
        limits = Limits { max_moves, max_positions: 10 * max_positions + 100 }
        expect run_for(text, Request { ..request, limits }) == result
      }
    }
  })
}

test "the same seed gives the same deck, and another seed another" with scenarios {
  with_tool(() => {
    fronts = [7, 7, 8].map(seed => {
      expect run_command("wharf --cars 4 --seed {seed}").exit_code == 0
      List.filled_by(6, i => read_file("cards/card-0{i + 1}-front.svg"))
    })

    expect fronts[0] == fronts[1] and fronts[0] != fronts[2]
  })
}

test "says when the search was cut short" with scenarios {
  with_tool(() => {
    result = run_command("wharf --cards 1 --max-positions 100")
    expect result.exit_code == 0 and result.stderr.contains("higher --max-positions")
    expect result.stdout == "card-01: par 6, with 5 reversals\n"
  })
}
