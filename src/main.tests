// These tests run the real main on a simulated machine.
import random
import server/scenarios { CommandResult, check_concurrent, read_file, run_command, write_file }
import ./command/checks {
  Few, MaxMoves, MaxYards, check_listed, checked_scores, refusal, saved_card, saved_cards,
  saved_sides,
}
import ./layout { Room }
import ./lettering
import ./samples
import ./sheet

pub fn with_tool(scene: fn()) {
  files = [("wharf", samples.wharf_text.bytes), ("bad", "title Bad\nsiding A 0 west of P\n".bytes)]
  scenarios.run(main, autostart: false, files: files, scene)
}

test "every car's letter stands out from its car, on a gray printout too" with scenarios {
  with_tool(() => {
    (text, letters) = each(
      (samples.inglenook_text, "ABCDEFGHI"),
      (samples.roomy_text, "ABCDEFGHIJKLMNOPQRSTUVWXYZ"),
    )
    write_file("layout", text)
    expect run_command("layout --cars {letters.size} --cards 1 --max-moves 4").exit_code == 0
    for side in ["front", "back"] {
      cars = lettering.car_contrasts(read_file("cards/card-01-{side}.svg") else panic("no {side}"))
      expect Set.of(cars.map(car => car.0)).keys().sorted().join("") == letters
      expect cars.filter(((_, contrast)) => contrast < 4.5) == []
    }
  })
}

test "on any layout, the paper changes the size of the pages, and nothing that's on them" (
  seed: Int,
  cars: Few,
) with scenarios {
  with_tool(() => {
    write_file("layout", samples.random_layout_text(seed))
    command = "layout --cars {cars} --cards 2 --seed {seed} --max-positions 200"
    (usual, usual_sides) = (run_command(command), saved_sides(2))
    expect run_command("{command} --paper a4") == usual and saved_sides(2) == usual_sides

    result = run_command("{command} --paper letter")
    expect (result.exit_code, result.stdout) == (usual.exit_code, usual.stdout)
    for (name, svg) in usual_sides {
      (before, some(after)) = svg.cut_text(`width="210mm" height="297mm"`) else panic("not A4")
      expect read_file("cards/{name}") == before + `width="8.5in" height="11in"` + after

      // With the same view, only this attribute could stretch the drawing or cut it off.
      expect svg.contains(`viewBox="0 0 840 1188"`) and not svg.contains("preserveAspectRatio")
    }
  })
}

fn warning(file: Str) -> Text {
  "shunt: {file} is too small to read easily: its cars are under 3 mm long\n"
}

// The warnings that the saved files call for, from measuring their cars.
fn warnings_due(cards: Int) -> Text {
  small = saved_sides(cards).filter(((_, svg)) => sheet.car_lengths(svg).any(mm => mm < 3.0))
  small.map(((name, _)) => warning(name)).join("")
}

// Expects a run to list these cards, and to warn of just these sides, which are then measured.
fn check_warned(layout_text: Str, options: Str, summaries: [Text], sides: [Str]) {
  stderr = sides.map(side => warning("card-{side}.svg")).join("")
  check_listed(layout_text, "--cards {summaries.size} {options}", summaries, stderr)
  expect saved_sides(summaries.size).size == 2 * summaries.size
  expect warnings_due(summaries.size) == stderr
}

test "cards that can be read get no warning, on either paper" with scenarios {
  with_tool(() => {
    summary = "par 24, with 23 reversals"
    check_warned(
      samples.wharf_text,
      "--cars 5 --paper {each("a4", "letter")}",
      [summary, summary],
      [],
    )
  })
}

test "more cars don't make a card too small" with scenarios {
  with_tool(() => {
    check_warned(samples.inglenook_text, "--cars 9 --max-moves 4", ["par 4, with 3 reversals"], [])
  })
}

test "a high par gets a warning for each back" with scenarios {
  with_tool(() => {
    check_warned(
      samples.mill_text,
      "--cars 6 --max-moves 99 --paper letter",
      ["par 76, with 65 reversals", "par 72, with 65 reversals"],
      ["01-back", "02-back"],
    )
  })
}

test "a back can be too small on A4 too" with scenarios {
  with_tool(() => {
    check_warned(
      samples.mill_text,
      "--cars 6 --max-moves 44",
      ["par 44, with 41 reversals"],
      ["01-back"],
    )
  })
}

test "as a layout grows, its front is too small first, and sooner on Letter" with scenarios {
  with_tool(() => {
    summaries: List<Text> = ["par 4, with 3 reversals"]
    (paper, longest_front, longest_back) = each(("a4", 52, 54), ("letter", 49, 50))
    options = "--cars 1 --paper {paper}"
    check_warned(samples.long_text(longest_front), options, summaries, [])
    check_warned(samples.long_text(longest_front + 1), options, summaries, ["01-front"])
    check_warned(samples.long_text(longest_back), options, summaries, ["01-front"])
    check_warned(samples.long_text(longest_back + 1), options, summaries, ["01-front", "01-back"])
    check_warned(samples.long_text(60), options, summaries, ["01-front", "01-back"])
  })
}

test "on any layout and paper, a side is warned of exactly when its saved cars are under 3 mm" (
  seed: Int,
  room: Room,
  cars: Few,
  paper: Paper,
) with scenarios {
  with_tool(() => {
    // A generated layout is seldom long enough, until some of its tracks are given more room.
    write_file("layout", samples.random_layout_text(seed).replace(" 4 ", " {room} "))
    result = run_command("layout --cars {cars} --cards 2 --max-positions 200 --paper {paper.name}")
    warnings = result.stderr.lines().filter(line => line.contains("too small"))
    expect warnings.map(line => "{line}\n").join("") == warnings_due(2)
  })
}

test "a run that can't save every card warns of none" with scenarios {
  with_tool(() => {
    write_file("layout", samples.long_text(60))
    write_file("cards/card-02-back.svg/in-the-way", "")
    result = run_command("layout --cars 1 --cards 2")
    expect result.exit_code == 3 and not result.stderr.contains("too small")
    expect warnings_due(1) != ""
  })
}

test "a graded deck's sides are warned of as any others are" with scenarios {
  with_tool(() => {
    write_file("layout", samples.mill_text)
    result = run_command("layout --graded --cars 6 --cards 2 --max-moves 44")
    expect result.stderr == warning("card-02-back.svg") and result.stderr == warnings_due(2)
  })
}

test "the score sheet is on the chosen paper" with scenarios {
  with_tool(() => {
    (paper, size) =
      each(("a4", `width="210mm" height="297mm"`), ("letter", `width="8.5in" height="11in"`))
    expect run_command("wharf --graded --cars 2 -o deck --paper {paper}").exit_code == 0
    expect (read_file("deck/card-scores.svg") else panic("no sheet")).contains(size)
  })
}

// Expects that every side of these cards has just these cars, each in one color, with letters that
// can be read.
fn check_colors(cards: Int, colors: [Text]) {
  sides = saved_sides(cards)
  expect sides.size == 2 * cards
  for (_, svg) in sides {
    expect sheet.car_colors(svg) == colors
    expect lettering.car_contrasts(svg).filter(((_, contrast)) => contrast < 4.5) == []
  }
}

test "a car has the color that the layout file gives, or else its usual one" with scenarios {
  with_tool(() => {
    text = "{samples.wharf_text}car A #ffcc00\ncar C #C0C0C0\n"
    check_listed(text, "--cards 2", List.filled(2, "par 24, with 23 reversals"))
    check_colors(2, ["A #ffcc00", "B #f7c948", "C #c0c0c0", "D #8fd18a", "E #cf9fe8"])
  })
}

test "cars may share a color, in a graded deck on Letter too" with scenarios {
  with_tool(() => {
    check_listed("car E #f0e0b0\ncar B #f0e0b0\n{samples.wharf_text}", "--graded --paper letter", [
      "Easy, par 4, with 3 reversals",
      "Easy, par 8, with 7 reversals",
      "Medium, par 12, with 11 reversals",
      "Medium, par 16, with 15 reversals",
      "Hard, par 20, with 19 reversals",
      "Hard, par 24, with 23 reversals",
    ])

    check_colors(6, ["A #f2705f", "B #f0e0b0", "C #6db7ec", "D #8fd18a", "E #f0e0b0"])
  })
}

test "a line for a car that isn't used has no effect" with scenarios {
  with_tool(() => {
    decks = ["car Z #9fd8ff\n", ""].map(unused => {
      text = "{samples.wharf_text}car B #FFa040\n{unused}"
      check_listed(text, "--cars 2 --cards 2", List.filled(2, "par 10, with 9 reversals"))
      check_colors(2, ["A #f2705f", "B #ffa040"])
      saved_sides(2)
    })

    expect decks[0] == decks[1]
  })
}

// Gives each of the 26 cars a color of any darkness, as in "A #0c4f9e".
fn random_colors(seed: Int) -> List<Text> {
  var rng = random.new(seed), colors = List<Text>()
  for letter in "ABCDEFGHIJKLMNOPQRSTUVWXYZ".chars {
    colors.push("{letter} #{rng.below(1 << 24).hex(6)}")
  }

  colors
}

fn car_lines(colors: [Text]) -> Text { colors.map(color => "car {color}\n").join("") }

test "all 26 cars can have any colors, and their letters still stand out" (seed: Int)
    with scenarios {
  with_tool(() => {
    colors = random_colors(seed)
    write_file("layout", car_lines(colors) + samples.roomy_text)
    expect run_command("layout --cars 26 --cards 1 --max-moves 4").exit_code == 0
    check_colors(1, colors)
  })
}

test "the usual colors repeat after eight cars, but a given one doesn't" with scenarios {
  with_tool(() => {
    write_file("layout", "car A #000000\n{samples.roomy_text}")
    expect run_command("layout --cars 9 --cards 1 --max-moves 4").exit_code == 0
    check_colors(1, [
      "A #000000", "B #f7c948", "C #6db7ec", "D #8fd18a", "E #cf9fe8", "F #f9a8c8", "G #5fd4c8",
      "H #d9b48a", "I #f2705f",
    ])
  })
}

test "on any layout, colors change the cars' bodies and letters, and nothing else" (
  seed: Int,
  room: Room,
  cars: Few,
  is_graded: Bool,
  paper: Paper,
) with scenarios {
  with_tool(() => {
    text = samples.random_layout_text(seed).replace(" 4 ", " {room} ")
    options = "--cars {cars} --cards 2 --seed {seed} --max-positions 200 --paper {paper.name}"
    colors = random_colors(seed)
    [plain, painted] = ["", car_lines(colors)].map(lines => {
      write_file("layout", text + lines)
      result = run_command("layout {options}{if is_graded { " --graded" } else { "" }}")
      sides = saved_sides(2).map(((name, svg)) => (name, sheet.unpainted(svg)))
      (result, sides, read_file("cards/card-scores.svg"))
    }) else panic("there are two runs")

    expect painted == plain
    if painted.0.exit_code == 0 { check_colors(2, colors[..cars]) }
  })
}

test "a refusal with starts untried says how many puzzles it found" {
  expect explain(:starts_untried(1, false), samples.wharf())
    == "found 1 puzzle, but not every start was tried: try another --seed"
  expect explain(:starts_untried(4, true), samples.wharf()).contains("had found 4 puzzles, and not")
}
