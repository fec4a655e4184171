// These tests run the real main on a simulated machine.
import server/scenarios { CommandResult, read_file, run_command }
import ./samples

fn with_tool(scene: fn()) {
  files = [("wharf", samples.wharf_text.bytes), ("bad", "title Bad\nsiding A 0 west of P\n".bytes)]
  scenarios.run(main, autostart: false, files: files, scene)
}

fn refusal(exit_code: Int, message: Str) -> CommandResult {
  CommandResult { exit_code, stderr: "shunt: {message}\n" }
}

test "saves the cards, and lists them" with scenarios {
  with_tool(() => {
    expect run_command("wharf --cars 3 --cards 2 --max-moves 10") == CommandResult {
      stdout: "card-01: par 10, with 9 reversals\ncard-02: par 10, with 9 reversals\n",
    }

    expect (read_file("cards/card-02-front.svg") else "").contains("Challenge 2 · 3 cars")
    expect (read_file("cards/card-02-back.svg") else "").contains("Pocket Wharf: solution 2")

    expect run_command("wharf --cars 2 --cards 1 -o new/deck").exit_code == 0
    expect (read_file("new/deck/card-01-front.svg") else "").contains("Challenge 1 · 2 cars")
  })
}

test "exits with 3 if a card can't be saved" with scenarios {
  with_tool(() => {
    expect run_command("wharf --cars 2 --out bad").exit_code == 3
  })
}

test "says when the search was cut short" with scenarios {
  with_tool(() => {
    result = run_command("wharf --cards 1 --max-positions 100")
    expect result.exit_code == 0 and result.stderr.contains("higher --max-positions")
  })
}

test "exits with 1 if the layout can't give the cards" with scenarios {
  with_tool(() => {
    expect run_command("wharf --cars 8")
      == refusal(1, "--cars is too high: away from the engine's track, there's room for 7")
    expect run_command("wharf --cars 1 --cards 9")
      == refusal(1, "--cards is too high: found only 6 puzzles")
    expect run_command("wharf --max-moves 1")
      == refusal(1, "found no puzzle: try other --cars, more room, or higher limits")
  })
}

test "exits with 2 for a wrong layout or option" with scenarios {
  with_tool(() => {
    expect run_command("bad") == refusal(2, "bad:2: the room has to be a number from 1 to 20")
    expect run_command("x") == refusal(2, "\"x\": no such file or folder")
    for option in ["--cars 0", "--cars 27", "--cards 0", "--cards 100", "--max-moves -1"] {
      expect run_command("wharf {option}").exit_code == 2
    }
  })
}
