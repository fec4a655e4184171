// The colors of the saved cars and their letters.
import random
import server/scenarios { read_file, run_command, write_file }
import ../layout { Room }
import ../lettering
import ../main { with_tool }
import ../paper { Paper }
import ../printout
import ../samples
import ./checks { Few, check_listed, saved_sides }

// Expects that every side of these cards has just these cars, each in one color, with letters that
// can be read.
fn check_colors(cards: Int, colors: [Text]) {
  sides = saved_sides(cards)
  expect sides.size == 2 * cards
  for (_, svg) in sides {
    expect printout.car_colors(svg) == colors
    expect lettering.car_contrasts(svg).filter(((_, contrast)) => contrast < 4.5) == []
  }
}

// Gives each of the 26 cars a color of any darkness, as in "A #0c4f9e".
fn random_colors(seed: Int) -> List<Text> {
  var rng = random.new(seed), colors = List<Text>()
  for letter in "ABCDEFGHIJKLMNOPQRSTUVWXYZ".chars {
    colors.push("{letter} #{rng.below(1 << 24).hex(6)}")
  }

  colors
}

fn car_lines(colors: [Text]) -> Text { colors.map(color => "car {color}\n").join("") }

test "every car's letter stands out from its car, on a gray printout too" with scenarios {
  with_tool(() => {
    (text, letters) = each(
      (samples.inglenook_text, "ABCDEFGHI"),
      (samples.roomy_text, "ABCDEFGHIJKLMNOPQRSTUVWXYZ"),
    )
    write_file("layout", text)
    expect run_command("layout --cars {letters.size} --cards 1 --max-moves 4").exit_code == 0
    for side in ["front", "back"] {
      cars = lettering.car_contrasts(read_file("cards/card-01-{side}.svg") else panic("no {side}"))
      expect Set.of(cars.map(car => car.0)).keys().sorted().join("") == letters
      expect cars.filter(((_, contrast)) => contrast < 4.5) == []
    }
  })
}

test "a car has the color that the layout file gives, or else its usual one" with scenarios {
  with_tool(() => {
    text = "{samples.wharf_text}car A #ffcc00\ncar C #C0C0C0\n"
    check_listed(text, "--cards 2", List.filled(2, "par 24, with 23 reversals"))
    check_colors(2, ["A #ffcc00", "B #f7c948", "C #c0c0c0", "D #8fd18a", "E #cf9fe8"])
  })
}

test "cars may share a color, in a graded deck on Letter too" with scenarios {
  with_tool(() => {
    check_listed("car E #f0e0b0\ncar B #f0e0b0\n{samples.wharf_text}", "--graded --paper letter", [
      "Easy, par 4, with 3 reversals",
      "Easy, par 8, with 7 reversals",
      "Medium, par 12, with 11 reversals",
      "Medium, par 16, with 15 reversals",
      "Hard, par 20, with 19 reversals",
      "Hard, par 24, with 23 reversals",
    ])

    check_colors(6, ["A #f2705f", "B #f0e0b0", "C #6db7ec", "D #8fd18a", "E #f0e0b0"])
  })
}

test "a line for a car that isn't used has no effect" with scenarios {
  with_tool(() => {
    decks = ["car Z #9fd8ff\n", ""].map(unused => {
      text = "{samples.wharf_text}car B #FFa040\n{unused}"
      check_listed(text, "--cars 2 --cards 2", List.filled(2, "par 10, with 9 reversals"))
      check_colors(2, ["A #f2705f", "B #ffa040"])
      saved_sides(2)
    })

    expect decks[0] == decks[1]
  })
}

test "the usual colors repeat after eight cars, but a given one doesn't" with scenarios {
  with_tool(() => {
    write_file("layout", "car A #000000\n{samples.roomy_text}")
    expect run_command("layout --cars 9 --cards 1 --max-moves 4").exit_code == 0
    check_colors(1, [
      "A #000000", "B #f7c948", "C #6db7ec", "D #8fd18a", "E #cf9fe8", "F #f9a8c8", "G #5fd4c8",
      "H #d9b48a", "I #f2705f",
    ])
  })
}

test "all 26 cars can have any colors, and their letters still stand out" (seed: Int)
    with scenarios {
  with_tool(() => {
    colors = random_colors(seed)
    write_file("layout", car_lines(colors) + samples.roomy_text)
    expect run_command("layout --cars 26 --cards 1 --max-moves 4").exit_code == 0
    check_colors(1, colors)
  })
}

test "on any layout, colors change the cars' bodies and letters, and nothing else" (
  seed: Int,
  room: Room,
  cars: Few,
  is_graded: Bool,
  paper: Paper,
) with scenarios {
  with_tool(() => {
    text = samples.random_layout_text(seed).replace(" 4 ", " {room} ")
    options = "--cars {cars} --cards 2 --seed {seed} --max-positions 200 --paper {paper.name}"
    colors = random_colors(seed)
    [plain, painted] = ["", car_lines(colors)].map(lines => {
      write_file("layout", text + lines)
      result = run_command("layout {options}{if is_graded { " --graded" } else { "" }}")
      sides = saved_sides(2).map(((name, svg)) => (name, printout.unpainted(svg)))
      (result, sides, read_file("cards/card-scores.svg"))
    }) else panic("there are two runs")

    expect painted == plain
    if painted.0.exit_code == 0 { check_colors(2, colors[..cars]) }
  })
}
