// The warnings for sides that are too small to read.
import server/scenarios { run_command, write_file }
import ../layout { Room }
import ../main { with_tool }
import ../paper { Paper }
import ../printout
import ../samples
import ./checks { Few, check_listed, saved_sides }

fn warning(file: Str) -> Text {
  "shunt: {file} is too small to read easily: its cars are under 3 mm long\n"
}

// The warnings that the saved files call for, from measuring their cars.
fn warnings_due(cards: Int) -> Text {
  small = saved_sides(cards).filter(((_, svg)) => printout.car_lengths(svg).any(mm => mm < 3.0))
  small.map(((name, _)) => warning(name)).join("")
}

// Expects a run to list these cards, and to warn of just these sides, which are then measured.
fn check_warned(layout_text: Str, options: Str, summaries: [Text], sides: [Str]) {
  stderr = sides.map(side => warning("card-{side}.svg")).join("")
  check_listed(layout_text, "--cards {summaries.size} {options}", summaries, stderr)
  expect saved_sides(summaries.size).size == 2 * summaries.size
  expect warnings_due(summaries.size) == stderr
}

test "cards that can be read get no warning, on either paper" with scenarios {
  with_tool(() => {
    summary = "par 24, with 23 reversals"
    check_warned(
      samples.wharf_text,
      "--cars 5 --paper {each("a4", "letter")}",
      [summary, summary],
      [],
    )
  })
}

test "more cars don't make a card too small" with scenarios {
  with_tool(() => {
    check_warned(samples.inglenook_text, "--cars 9 --max-moves 4", ["par 4, with 3 reversals"], [])
  })
}

test "a high par gets a warning for each back" with scenarios {
  with_tool(() => {
    check_warned(
      samples.mill_text,
      "--cars 6 --max-moves 99 --paper letter",
      ["par 76, with 65 reversals", "par 72, with 65 reversals"],
      ["01-back", "02-back"],
    )
  })
}

test "a back can be too small on A4 too" with scenarios {
  with_tool(() => {
    check_warned(
      samples.mill_text,
      "--cars 6 --max-moves 44",
      ["par 44, with 41 reversals"],
      ["01-back"],
    )
  })
}

test "as a layout grows, its front is too small first, and sooner on Letter" with scenarios {
  with_tool(() => {
    summaries: List<Text> = ["par 4, with 3 reversals"]
    (paper, longest_front, longest_back) = each(("a4", 52, 54), ("letter", 49, 50))
    options = "--cars 1 --paper {paper}"
    check_warned(samples.long_text(longest_front), options, summaries, [])
    check_warned(samples.long_text(longest_front + 1), options, summaries, ["01-front"])
    check_warned(samples.long_text(longest_back), options, summaries, ["01-front"])
    check_warned(samples.long_text(longest_back + 1), options, summaries, ["01-front", "01-back"])
    check_warned(samples.long_text(60), options, summaries, ["01-front", "01-back"])
  })
}

test "a graded deck's sides are warned of as any others are" with scenarios {
  with_tool(() => {
    write_file("layout", samples.mill_text)
    result = run_command("layout --graded --cars 6 --cards 2 --max-moves 44")
    expect result.stderr == warning("card-02-back.svg") and result.stderr == warnings_due(2)
  })
}

test "on any layout and paper, a side is warned of exactly when its saved cars are under 3 mm" (
  seed: Int,
  room: Room,
  cars: Few,
  paper: Paper,
) with scenarios {
  with_tool(() => {
    // A generated layout is seldom long enough, until some of its tracks are given more room.
    write_file("layout", samples.random_layout_text(seed).replace(" 4 ", " {room} "))
    result = run_command("layout --cars {cars} --cards 2 --max-positions 200 --paper {paper.name}")
    warnings = result.stderr.lines().filter(line => line.contains("too small"))
    expect warnings.map(line => "{line}\n").join("") == warnings_due(2)
  })
}

test "a run that can't save every card warns of none" with scenarios {
  with_tool(() => {
    write_file("layout", samples.long_text(60))
    write_file("cards/card-02-back.svg/in-the-way", "")
    result = run_command("layout --cars 1 --cards 2")
    expect result.exit_code == 3 and not result.stderr.contains("too small")
    expect warnings_due(1) != ""
  })
}
