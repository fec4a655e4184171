// These tests run the real main on a simulated machine.
import random
import server/scenarios { CommandResult, check_concurrent, read_file, run_command, write_file }
import ./audit { Solved }
import ./command/checks {
  Few, MaxMoves, MaxYards, check_listed, checked_scores, refusal, saved_card, saved_cards,
  saved_sides,
}
import ./layout { Room }
import ./lettering
import ./samples
import ./sheet
import ./trades

pub fn with_tool(scene: fn()) {
  files = [("wharf", samples.wharf_text.bytes), ("bad", "title Bad\nsiding A 0 west of P\n".bytes)]
  scenarios.run(main, autostart: false, files: files, scene)
}

// Expects that the saved cards are the plain deck that was asked for and was listed.
fn check_plain_deck(layout_text: Str, request: Request, listed: Str) {
  layout = layout_file.parse(layout_text).layout
  cards = saved_cards(layout.title, request.cards, listed)
  expect Set.of(cards.map(card => (card.start, card.goal))).size == request.cards

  for card in cards {
    expect card.railway == samples.railway_of(layout)
    expect card.start.rows[layout.home] == "*" and card.goal.rows[layout.home] == "*"
    expect card.start.rows.join("").replace("*", "") == "ABCDEFGHIJKLMNOPQRSTUVWXYZ"[..request.cars]
    expect 1 <= card.par() <= request.limits.max_moves
  }
}

fn run_for(layout_text: Str, request: Request) -> CommandResult {
  write_file("layout", layout_text)
  limits = "--max-moves {request.limits.max_moves} --max-positions {request.limits.max_yards}"
  run_command("layout --cars {request.cars} --cards {request.cards} --seed {request.seed} {limits}")
}

test "each saved back solves the front that's saved with it" with scenarios {
  with_tool(() => {
    text = each(
      samples.inglenook_text,
      samples.mill_text,
      samples.wharf_text,
      samples.mill_text.replace("engine Branch", "engine Neck"),
      samples.mill_text.replace("engine Branch", "engine Loop"),
    )
    max_yards = each(100, 100_000)
    request = Request { cars: 4, cards: 4, seed: 1, limits: Limits { max_moves: 14, max_yards } }
    result = run_for(text, request)
    expect result.exit_code == 0 and result.stderr.contains("--max-positions") == (max_yards == 100)
    check_plain_deck(text, request, result.stdout)
  })
}

test "a deck can have all 26 cars" with scenarios {
  with_tool(() => {
    request = Request {
      cars: 26,
      cards: 2,
      seed: 1,
      limits: Limits { max_moves: 8, max_yards: 999 },
    }

    check_plain_deck(samples.roomy_text, request, run_for(samples.roomy_text, request).stdout)
  })
}

test "every car's letter stands out from its car, on a gray printout too" with scenarios {
  with_tool(() => {
    (text, letters) = each(
      (samples.inglenook_text, "ABCDEFGHI"),
      (samples.roomy_text, "ABCDEFGHIJKLMNOPQRSTUVWXYZ"),
    )
    write_file("layout", text)
    expect run_command("layout --cars {letters.size} --cards 1 --max-moves 4").exit_code == 0
    for side in ["front", "back"] {
      cars = lettering.car_contrasts(read_file("cards/card-01-{side}.svg") else panic("no {side}"))
      expect Set.of(cars.map(car => car.0)).keys().sorted().join("") == letters
      expect cars.filter(((_, contrast)) => contrast < 4.5) == []
    }
  })
}

test "on any layout, the deck is as it was asked for, or nothing is saved" (
  seed: Int,
  cars: Few,
  cards: Few,
  max_moves: MaxMoves,
  max_yards: MaxYards,
) with scenarios {
  with_tool(() => {
    text = samples.random_layout_text(seed)
    request = Request { cars, cards, seed, limits: Limits { max_moves, max_yards } }
    result = run_for(text, request)
    if result.exit_code == 0 {
      check_plain_deck(text, request, result.stdout)
    } else {
      expect result.exit_code == 1 and read_file("cards/card-01-front.svg") is none

      // A refusal that doesn't name the limit on positions owes nothing to it.
      if not result.stderr.contains("--max-positions") {
        limits = Limits { max_moves, max_yards: 10 * max_yards + 100 }
        expect run_for(text, Request { ..request, limits }) == result
      }
    }
  })
}

test "the same seed gives the same deck, and another seed another" with scenarios {
  with_tool(() => {
    fronts = [7, 7, 8].map(seed => {
      expect run_command("wharf --cars 4 --seed {seed}").exit_code == 0
      List.filled_by(6, i => read_file("cards/card-0{i + 1}-front.svg"))
    })

    expect fronts[0] == fronts[1] and fronts[0] != fronts[2]
  })
}

test "on any layout, the paper changes the size of the pages, and nothing that's on them" (
  seed: Int,
  cars: Few,
) with scenarios {
  with_tool(() => {
    write_file("layout", samples.random_layout_text(seed))
    command = "layout --cars {cars} --cards 2 --seed {seed} --max-positions 200"
    (usual, usual_sides) = (run_command(command), saved_sides(2))
    expect run_command("{command} --paper a4") == usual and saved_sides(2) == usual_sides

    result = run_command("{command} --paper letter")
    expect (result.exit_code, result.stdout) == (usual.exit_code, usual.stdout)
    for (name, svg) in usual_sides {
      (before, some(after)) = svg.cut_text(`width="210mm" height="297mm"`) else panic("not A4")
      expect read_file("cards/{name}") == before + `width="8.5in" height="11in"` + after

      // With the same view, only this attribute could stretch the drawing or cut it off.
      expect svg.contains(`viewBox="0 0 840 1188"`) and not svg.contains("preserveAspectRatio")
    }
  })
}

fn warning(file: Str) -> Text {
  "shunt: {file} is too small to read easily: its cars are under 3 mm long\n"
}

// The warnings that the saved files call for, from measuring their cars.
fn warnings_due(cards: Int) -> Text {
  small = saved_sides(cards).filter(((_, svg)) => sheet.car_lengths(svg).any(mm => mm < 3.0))
  small.map(((name, _)) => warning(name)).join("")
}

// Expects a run to list these cards, and to warn of just these sides, which are then measured.
fn check_warned(layout_text: Str, options: Str, summaries: [Text], sides: [Str]) {
  stderr = sides.map(side => warning("card-{side}.svg")).join("")
  check_listed(layout_text, "--cards {summaries.size} {options}", summaries, stderr)
  expect saved_sides(summaries.size).size == 2 * summaries.size
  expect warnings_due(summaries.size) == stderr
}

test "cards that can be read get no warning, on either paper" with scenarios {
  with_tool(() => {
    summary = "par 24, with 23 reversals"
    check_warned(
      samples.wharf_text,
      "--cars 5 --paper {each("a4", "letter")}",
      [summary, summary],
      [],
    )
  })
}

test "more cars don't make a card too small" with scenarios {
  with_tool(() => {
    check_warned(samples.inglenook_text, "--cars 9 --max-moves 4", ["par 4, with 3 reversals"], [])
  })
}

test "a high par gets a warning for each back" with scenarios {
  with_tool(() => {
    check_warned(
      samples.mill_text,
      "--cars 6 --max-moves 99 --paper letter",
      ["par 76, with 65 reversals", "par 72, with 65 reversals"],
      ["01-back", "02-back"],
    )
  })
}

test "a back can be too small on A4 too" with scenarios {
  with_tool(() => {
    check_warned(
      samples.mill_text,
      "--cars 6 --max-moves 44",
      ["par 44, with 41 reversals"],
      ["01-back"],
    )
  })
}

test "as a layout grows, its front is too small first, and sooner on Letter" with scenarios {
  with_tool(() => {
    summaries: List<Text> = ["par 4, with 3 reversals"]
    (paper, longest_front, longest_back) = each(("a4", 52, 54), ("letter", 49, 50))
    options = "--cars 1 --paper {paper}"
    check_warned(samples.long_text(longest_front), options, summaries, [])
    check_warned(samples.long_text(longest_front + 1), options, summaries, ["01-front"])
    check_warned(samples.long_text(longest_back), options, summaries, ["01-front"])
    check_warned(samples.long_text(longest_back + 1), options, summaries, ["01-front", "01-back"])
    check_warned(samples.long_text(60), options, summaries, ["01-front", "01-back"])
  })
}

test "on any layout and paper, a side is warned of exactly when its saved cars are under 3 mm" (
  seed: Int,
  room: Room,
  cars: Few,
  paper: Paper,
) with scenarios {
  with_tool(() => {
    // A generated layout is seldom long enough, until some of its tracks are given more room.
    write_file("layout", samples.random_layout_text(seed).replace(" 4 ", " {room} "))
    result = run_command("layout --cars {cars} --cards 2 --max-positions 200 --paper {paper.name}")
    warnings = result.stderr.lines().filter(line => line.contains("too small"))
    expect warnings.map(line => "{line}\n").join("") == warnings_due(2)
  })
}

test "a run that can't save every card warns of none" with scenarios {
  with_tool(() => {
    write_file("layout", samples.long_text(60))
    write_file("cards/card-02-back.svg/in-the-way", "")
    result = run_command("layout --cars 1 --cards 2")
    expect result.exit_code == 3 and not result.stderr.contains("too small")
    expect warnings_due(1) != ""
  })
}

test "says when the search was cut short" with scenarios {
  with_tool(() => {
    result = run_command("wharf --cards 1 --max-positions 100")
    expect result.exit_code == 0 and result.stderr.contains("higher --max-positions")
  })
}

test "a graded deck climbs from easy to hard" with scenarios {
  with_tool(() => {
    check_listed(samples.wharf_text, "--graded", [
      "Easy, par 4, with 3 reversals",
      "Easy, par 8, with 7 reversals",
      "Medium, par 12, with 11 reversals",
      "Medium, par 16, with 15 reversals",
      "Hard, par 20, with 19 reversals",
      "Hard, par 24, with 23 reversals",
    ])

    check_listed(samples.wharf_text, "--cards 2", List.filled(2, "par 24, with 23 reversals"))
  })
}

test "a graded deck keeps within the limits on moves" with scenarios {
  with_tool(() => {
    check_listed(
      samples.wharf_text,
      "--graded --cards 3 --min-moves 9 --max-moves 17 --paper letter",
      [
        "Medium, par 10, with 9 reversals",
        "Medium, par 12, with 11 reversals",
        "Medium, par 16, with 15 reversals",
      ],
    )

    check_listed(
      samples.wharf_text,
      "--graded --cards 2 --min-moves 8 --max-moves 8",
      List.filled(2, "Easy, par 8, with 7 reversals"),
    )
  })
}

test "a graded card takes the nearest par that's left" with scenarios {
  with_tool(() => {
    check_listed(samples.mill_text, "--graded --cars 1", [
      "Easy, par 3, with 1 reversal",
      "Easy, par 4, with 3 reversals",
      "Easy, par 6, with 5 reversals",
      "Easy, par 6, with 5 reversals",
      "Medium, par 9, with 7 reversals",
      "Medium, par 10, with 9 reversals",
    ])

    check_listed(samples.wharf_text, "--graded --cars 3 --cards 4 --min-moves 14", [
      "Medium, par 14, with 13 reversals",
      "Medium, par 14, with 13 reversals",
      "Medium, par 14, with 13 reversals",
      "Medium, par 16, with 15 reversals",
    ])
  })
}

// Expects that the saved cards are those that were listed, climb, and have no twins.
fn check_graded_deck(layout: Layout, count: Int, listed: Str) -> List<Solved> {
  cards = saved_cards(layout.title, count, listed, is_graded: true)
  expect cards.map(card => (card.par(), card.reversals())).is_sorted()

  all = trades.all(layout)
  families = cards.map(card => trades.first_twin((card.start.rows, card.goal.rows), all))
  expect Set.of(families).size == count
  expect checked_scores(layout.title) == count
  cards
}

test "on any layout, a graded deck is as it was asked for, or nothing is saved" (
  seed: Int,
  cars: Few,
  more_cards: Few,
  min_moves: Few,
  more_moves: MaxMoves,
  max_yards: MaxYards,
  paper: Paper,
) with scenarios {
  with_tool(() => {
    write_file("layout", samples.random_layout_text(seed))
    (count, max_moves) = (1 + more_cards, min_moves + more_moves)
    options = "--cars {cars} --cards {count} --seed {seed} --paper {paper.name}"
    limits = "--min-moves {min_moves} --max-moves {max_moves} --max-positions {max_yards}"
    result = run_command("layout --graded {options} {limits}")
    if result.exit_code == 0 {
      cards = check_graded_deck(samples.random_layout(seed), count, result.stdout)
      expect cards.all(card => min_moves <= card.par() <= max_moves)
    } else {
      expect result.exit_code == 1 and saved_sides(count) == []
      expect read_file("cards/card-scores.svg") is none
    }
  })
}

test "a graded deck's sides are warned of as any others are" with scenarios {
  with_tool(() => {
    write_file("layout", samples.mill_text)
    result = run_command("layout --graded --cars 6 --cards 2 --max-moves 44")
    expect result.stderr == warning("card-02-back.svg") and result.stderr == warnings_due(2)
  })
}

test "a graded deck says when the search was cut short" with scenarios {
  with_tool(() => {
    result = run_command("wharf --graded --max-positions 100")
    expect result.exit_code == 0 and result.stderr.contains("higher --max-positions")
  })
}

test "the score sheet is on the chosen paper" with scenarios {
  with_tool(() => {
    (paper, size) =
      each(("a4", `width="210mm" height="297mm"`), ("letter", `width="8.5in" height="11in"`))
    expect run_command("wharf --graded --cars 2 -o deck --paper {paper}").exit_code == 0
    expect (read_file("deck/card-scores.svg") else panic("no sheet")).contains(size)
  })
}

// Expects that every side of these cards has just these cars, each in one color, with letters that
// can be read.
fn check_colors(cards: Int, colors: [Text]) {
  sides = saved_sides(cards)
  expect sides.size == 2 * cards
  for (_, svg) in sides {
    expect sheet.car_colors(svg) == colors
    expect lettering.car_contrasts(svg).filter(((_, contrast)) => contrast < 4.5) == []
  }
}

test "a car has the color that the layout file gives, or else its usual one" with scenarios {
  with_tool(() => {
    text = "{samples.wharf_text}car A #ffcc00\ncar C #C0C0C0\n"
    check_listed(text, "--cards 2", List.filled(2, "par 24, with 23 reversals"))
    check_colors(2, ["A #ffcc00", "B #f7c948", "C #c0c0c0", "D #8fd18a", "E #cf9fe8"])
  })
}

test "cars may share a color, in a graded deck on Letter too" with scenarios {
  with_tool(() => {
    check_listed("car E #f0e0b0\ncar B #f0e0b0\n{samples.wharf_text}", "--graded --paper letter", [
      "Easy, par 4, with 3 reversals",
      "Easy, par 8, with 7 reversals",
      "Medium, par 12, with 11 reversals",
      "Medium, par 16, with 15 reversals",
      "Hard, par 20, with 19 reversals",
      "Hard, par 24, with 23 reversals",
    ])

    check_colors(6, ["A #f2705f", "B #f0e0b0", "C #6db7ec", "D #8fd18a", "E #f0e0b0"])
  })
}

test "a line for a car that isn't used has no effect" with scenarios {
  with_tool(() => {
    decks = ["car Z #9fd8ff\n", ""].map(unused => {
      text = "{samples.wharf_text}car B #FFa040\n{unused}"
      check_listed(text, "--cars 2 --cards 2", List.filled(2, "par 10, with 9 reversals"))
      check_colors(2, ["A #f2705f", "B #ffa040"])
      saved_sides(2)
    })

    expect decks[0] == decks[1]
  })
}

// Gives each of the 26 cars a color of any darkness, as in "A #0c4f9e".
fn random_colors(seed: Int) -> List<Text> {
  var rng = random.new(seed), colors = List<Text>()
  for letter in "ABCDEFGHIJKLMNOPQRSTUVWXYZ".chars {
    colors.push("{letter} #{rng.below(1 << 24).hex(6)}")
  }

  colors
}

fn car_lines(colors: [Text]) -> Text { colors.map(color => "car {color}\n").join("") }

test "all 26 cars can have any colors, and their letters still stand out" (seed: Int)
    with scenarios {
  with_tool(() => {
    colors = random_colors(seed)
    write_file("layout", car_lines(colors) + samples.roomy_text)
    expect run_command("layout --cars 26 --cards 1 --max-moves 4").exit_code == 0
    check_colors(1, colors)
  })
}

test "the usual colors repeat after eight cars, but a given one doesn't" with scenarios {
  with_tool(() => {
    write_file("layout", "car A #000000\n{samples.roomy_text}")
    expect run_command("layout --cars 9 --cards 1 --max-moves 4").exit_code == 0
    check_colors(1, [
      "A #000000", "B #f7c948", "C #6db7ec", "D #8fd18a", "E #cf9fe8", "F #f9a8c8", "G #5fd4c8",
      "H #d9b48a", "I #f2705f",
    ])
  })
}

test "on any layout, colors change the cars' bodies and letters, and nothing else" (
  seed: Int,
  room: Room,
  cars: Few,
  is_graded: Bool,
  paper: Paper,
) with scenarios {
  with_tool(() => {
    text = samples.random_layout_text(seed).replace(" 4 ", " {room} ")
    options = "--cars {cars} --cards 2 --seed {seed} --max-positions 200 --paper {paper.name}"
    colors = random_colors(seed)
    [plain, painted] = ["", car_lines(colors)].map(lines => {
      write_file("layout", text + lines)
      result = run_command("layout {options}{if is_graded { " --graded" } else { "" }}")
      sides = saved_sides(2).map(((name, svg)) => (name, sheet.unpainted(svg)))
      (result, sides, read_file("cards/card-scores.svg"))
    }) else panic("there are two runs")

    expect painted == plain
    if painted.0.exit_code == 0 { check_colors(2, colors[..cars]) }
  })
}

test "a back shows which vehicles don't fit on a short track beside a long one" with scenarios {
  with_tool(() => {
    check_listed(samples.loop_text, "", [
      "par 20, with 19 reversals",
      "par 22, with 17 reversals",
      "par 22, with 17 reversals",
      "par 22, with 17 reversals",
      "par 20, with 17 reversals",
      "par 20, with 17 reversals",
    ])

    back = sheet.Sheet.read(read_file("cards/card-05-back.svg") else panic("no back"))
    shown = back.panels.map(panel => "{panel.words.join(" ")}: {panel.waiting}")
    expect shown[2] == "3 Push A B to Loop: *AB" and shown[3] == "4 Pull A B D to Lead: "
    expect shown[13] == "14 Push A E D C to Neck: *AED"
    expect back.words.any(line => line.contains("waiting on the points"))
  })
}

test "a front allows the long tail that its par needs" with scenarios {
  with_tool(() => {
    write_file("layout", samples.loop_text)
    expect run_command("layout").exit_code == 0
    front = sheet.Sheet.read(read_file("cards/card-05-front.svg") else panic("no front"))
    expect front.words.join(" ").contains(
      "tail may be any length, even reaching back onto the track that the train came from"
    )

    // Neck has room for two, so four of these stick out.
    expect saved_card("Shunting Puzzle", 5).runs[13].after.rows[3] == "*AEDCB"
  })
}

test "no seed misses a small layout's hardest start" with scenarios {
  with_tool(() => {
    check_listed(samples.nine_text, "--cars 4 --graded --cards 5", [
      "Easy, par 5, with 4 reversals",
      "Easy, par 8, with 7 reversals",
      "Medium, par 11, with 9 reversals",
      "Medium, par 14, with 13 reversals",
      "Hard, par 18, with 17 reversals",
    ])

    for seed in 1..=12 {
      check_listed(samples.nine_text, "--cars 4 --cards 1 --seed {seed}", [
        "par 18, with 17 reversals",
      ])
    }
  })
}

test "a deck is dealt when the starts that have puzzles aren't the first in order" with scenarios {
  with_tool(() => {
    fan = samples.fan_text(List.filled(10, 5))
    check_listed(
      "track Main 2 from J to K\nsiding Neck 2 east of K\n{fan}",
      "--max-moves 3{each("", " --seed 10")}",
      List.filled(6, "par 3, with 1 reversal"),
    )
  })
}

test "a refusal with starts untried says how many puzzles it found" {
  expect explain(:starts_untried(1, false), samples.wharf())
    == "found 1 puzzle, but not every start was tried: try another --seed"
  expect explain(:starts_untried(4, true), samples.wharf()).contains("had found 4 puzzles, and not")
}
