// Runs that are refused: exit 2 for a wrong layout or option, and exit 1 if there's no deck to
// deal.
import random
import server/scenarios { read_file, run_command, write_file }
import ../main { with_tool }
import ../samples
import ./checks { refusal, saved_sides }

test "exits with 2 for a wrong layout or option" with scenarios {
  with_tool(() => {
    expect run_command("bad") == refusal(2, "bad:2: the room has to be a number from 1 to 20")
    expect run_command("x") == refusal(2, "\"x\": no such file or folder")
    for option in ["--cars 0", "--cars 27", "--cards 0", "--cards 100", "--max-moves -1"] {
      expect run_command("wharf {option}").exit_code == 2
    }
  })
}

test "a misspelled junction is refused, with its line" with scenarios {
  with_tool(() => {
    write_file(
      "wharf.txt",
      samples.wharf_text.replace("Shed 2 east of Gate", "Shed 2 east of Gait"),
    )
    result = run_command("wharf.txt")
    expect result.exit_code == 2 and result.stderr.contains("wharf.txt:6") and result.stdout == ""
  })
}

test "any other paper is a wrong option, and nothing is saved" with scenarios {
  with_tool(() => {
    result = run_command("wharf --paper{each(" legal", " A4", " Letter", " let", "=", "")}")
    expect result.exit_code == 2 and result.stderr.contains("--paper") and result.stdout == ""
    expect saved_sides(6) == []
  })
}

test "a wrong option for a graded deck is named, and nothing is saved" with scenarios {
  with_tool(() => {
    (options, name) = each(
      ("--min-moves 8", "--min-moves"),
      ("--min-moves 1", "--min-moves"),
      ("--graded --min-moves 0", "--min-moves"),
      ("--graded --min-moves -3", "--min-moves"),
      ("--graded --min-moves 25", "--min-moves"),
      ("--graded --min-moves 9 --max-moves 8", "--min-moves"),
      ("--graded --cards 1", "--cards"),
    )
    result = run_command("wharf {options}")
    expect result.exit_code == 2 and result.stderr.lines()[0].contains(name) and result.stdout == ""
    expect saved_sides(6) == []
  })
}

test "a wrong or repeated car line is named, and nothing is saved" with scenarios {
  with_tool(() => {
    bad_color = "a color has to be # and six hex digits, such as #ffcc00"
    (lines, number, message) = each(
      ("car A #fc0\n", 8, bad_color),
      ("car A #ffcc00\ncar b #c0c0c0\n", 9, "a car's letter has to be one capital from A to Z"),
      ("car A #ffcc00\ncar B yellow\n", 9, bad_color),
      ("car H #ffcc00\ncar A #c0c0c0\ncar H #ffcc00\n", 10, "there's already a color for car H"),
    )
    write_file("wharf.txt", "{samples.wharf_text}{lines}")
    expect run_command("wharf.txt") == refusal(2, "wharf.txt:{number}: {message}")
    expect saved_sides(6) == []
  })
}

test "exits with 1 if the layout can't give the cards" with scenarios {
  with_tool(() => {
    expect run_command("wharf --cars 8")
      == refusal(1, "--cars is too high: away from the engine's track, there's room for 7")
    expect run_command("wharf --cars 1 --cards 9")
      == refusal(1, "--cards is too high: found only 6 puzzles")
    expect run_command("wharf --max-moves 1")
      == refusal(1, "found no puzzle: try other --cars, more room, or higher limits")
  })
}

test "doesn't blame --cards when the search was cut short" with scenarios {
  with_tool(() => {
    expect run_command("wharf --cards 20 --max-positions 20")
      == refusal(1, "--max-positions ended the search, which had found 5 puzzles")
    expect run_command("wharf --max-positions 2")
      == refusal(1, "--max-positions ended the search, which had found 0 puzzles")
  })
}

test "too few graded puzzles is exit 1, which names --min-moves if it was given" with scenarios {
  with_tool(() => {
    write_file("trio", samples.trio_text)
    too_few = "--cards is too high: found only 3 puzzles"
    expect run_command("trio --graded --cars 2 --cards 4") == refusal(1, too_few)
    expect run_command("trio --graded --cars 2 --cards 4 --min-moves 1")
      == refusal(1, "{too_few} (--min-moves leaves out any par below 1)")

    no_puzzle = "found no puzzle: try other --cars, more room, or higher limits"
    expect run_command("wharf --graded --max-moves 0") == refusal(1, no_puzzle)
    expect run_command("wharf --graded --cars 2 --min-moves 11")
      == refusal(1, "{no_puzzle} (--min-moves leaves out any par below 11)")

    cut_short = "--max-positions ended the search, which had found 0 puzzles"
    expect run_command("wharf --graded --max-positions 20 --min-moves 9")
      == refusal(1, "{cut_short} (--min-moves leaves out any par below 9)")
    expect run_command("wharf --graded --cars 8 --min-moves 9") == run_command("wharf --cars 8")
    expect saved_sides(6) == []
  })
}

test "a refusal with starts untried says so, suggests another seed, and saves nothing"
    with scenarios {
  with_tool(() => {
    write_file("wide", samples.fan_text([5, 6, 7, 8, 9, 10, 11, 12, 13, 14]))
    advice = "not every start was tried: try another --seed"
    cut_short = "--max-positions ended the search, which had found 0 puzzles, and {advice}"
    left_out = "(--min-moves leaves out any par below 2)"
    (options, message) = each(
      ("--max-moves 2", "found 0 puzzles, but {advice}"),
      ("--max-moves 2 --graded --min-moves 2", "found 0 puzzles, but {advice} {left_out}"),
      ("--max-positions 2", cut_short),
      ("--max-positions 2 --graded --min-moves 2", "{cut_short} {left_out}"),
    )
    expect run_command("wide {options}") == refusal(1, message)
    expect saved_sides(6) == []
  })
}

test "on any fan, a refusal blames the layout just if every start was tried" (seed: Int)
    with scenarios {
  with_tool(() => {
    // Nine sidings have up to 1,287 starts, and a run tries ten and then 1,000 more.
    var rng = random.new(seed)
    rooms = List.filled_by(9, _ => rng.between(1, 6))
    write_file("layout", samples.fan_text(rooms))
    message = if samples.every_start(samples.fan(rooms), 5).size <= 1010 {
      "found no puzzle: try other --cars, more room, or higher limits"
    } else {
      "found 0 puzzles, but not every start was tried: try another --seed"
    }

    expect run_command("layout --max-moves 0 --seed {seed}") == refusal(1, message)
  })
}

test "a refused run leaves the cards and their score sheet alone" with scenarios {
  with_tool(() => {
    expect run_command("wharf --graded --cars 2 --cards 2").exit_code == 0
    before = (saved_sides(2), read_file("cards/card-scores.svg"))
    (command, exit_code) = each(
      ("wharf --cars 8", 1),
      ("wharf --graded --cars 1", 1),
      ("wharf --graded --cards 1", 2),
      ("bad --graded", 2),
    )
    expect run_command(command).exit_code == exit_code
    expect (saved_sides(2), read_file("cards/card-scores.svg")) == before
  })
}
