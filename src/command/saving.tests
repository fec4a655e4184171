// What a run leaves in its folder, even if it fails, is killed or meets another run.
import server/scenarios { CommandResult, check_concurrent, read_file, run_command, write_file }
import ../main { with_tool }
import ../samples
import ./checks { check_listed, checked_scores, saved_card, saved_sides }

test "saves the cards, and lists them" with scenarios {
  with_tool(() => {
    expect run_command("wharf --cars 3 --cards 2 --max-moves 10") == CommandResult {
      stdout: "card-01: par 10, with 9 reversals\ncard-02: par 10, with 9 reversals\n",
    }

    expect (read_file("cards/card-02-front.svg") else "").contains("Challenge 2 · 3 cars")
    expect (read_file("cards/card-02-back.svg") else "").contains("Pocket Wharf: solution 2")

    expect run_command("wharf --cars 2 --cards 1 -o new/deck").exit_code == 0
    expect (read_file("new/deck/card-01-front.svg") else "").contains("Challenge 1 · 2 cars")
  })
}

test "makes the folder that --out names, and saves both sides of each card there" with scenarios {
  with_tool(() => {
    summaries = List<Text>.filled(6, "par 4, with 3 reversals")
    check_listed(samples.wharf_text, "--cars 1 --out open/house", summaries)
    for number in 1..=6 {
      for side in ["front", "back"] {
        expect read_file("open/house/card-0{number}-{side}.svg") is not none
      }
    }
  })
}

test "a smaller deck replaces its own cards, and leaves the rest of the folder alone"
    with scenarios {
  with_tool(() => {
    expect run_command("wharf --cars 2 --cards 2").exit_code == 0
    write_file("cards/notes", "mine")
    second = saved_card("Pocket Wharf", 2)

    expect run_command("wharf --cars 3 --cards 1").exit_code == 0
    expect saved_card("Pocket Wharf", 1).start.rows.join("") == "*ABC"
    expect saved_card("Pocket Wharf", 2) == second and read_file("cards/notes") == "mine"
  })
}

test "a smaller graded deck lists only its own cards, and a plain one leaves no score sheet"
    with scenarios {
  with_tool(() => {
    expect run_command("wharf --graded --cars 2 --cards 3").exit_code == 0
    third = saved_sides(3)[4..]
    expect run_command("wharf --graded --cars 3 --cards 2").exit_code == 0
    expect checked_scores("Pocket Wharf") == 2 and saved_sides(3)[4..] == third

    expect run_command("wharf --cars 2 --cards 1").exit_code == 0
    expect checked_scores("Pocket Wharf") is none
  })
}

test "exits with 3 if a card can't be saved" with scenarios {
  with_tool(() => {
    result = run_command("wharf --cars 2 --out bad")
    expect result.exit_code == 3 and result.stderr.contains("bad") and result.stdout == ""
  })
}

test "a run that can't save its last card leaves no score sheet" with scenarios {
  with_tool(() => {
    expect run_command("wharf --graded --cars 2 --cards 2").exit_code == 0
    write_file("cards/card-03-back.svg/in-the-way", "")
    expect run_command("wharf --cars 3 --cards 3{each("", " --graded")}").exit_code == 3
    expect read_file("cards/card-scores.svg") is none
  })
}

test "if the old score sheet can't be removed, no card is replaced" with scenarios {
  with_tool(() => {
    write_file("cards/card-scores.svg/in-the-way", "")
    result = run_command("wharf --cars 2 --cards 2{each("", " --graded")}")
    expect result.exit_code == 3 and result.stdout == "" and saved_sides(2) == []
  })
}

test "whatever stops a run, no front is left with another deck's back" with scenarios {
  with_tool(() => {
    expect run_command("wharf --cars 1 --cards 2").exit_code == 0
    result = simulate(() => run_command("wharf --cars 2 --cards 2 --max-moves 4"))
    for number in 1..=2 {
      if result.exit_code == 0 {
        expect saved_card("Pocket Wharf", number).start.rows.join("") == "*AB"
      } else if read_file("cards/card-0{number}-back.svg") is not none {
        _ = saved_card("Pocket Wharf", number)
      }
    }
  })
}

test "whatever stops a run, a score sheet agrees with the cards that it lists" with scenarios {
  with_tool(() => {
    is_graded = each(false, true)
    expect run_command("wharf --graded --cars 1 --cards 3").exit_code == 0
    options = if is_graded { " --graded --min-moves 6" } else { "" }
    result = simulate(() => run_command("wharf --cars 2 --cards 2 --max-moves 8{options}"))
    listed = checked_scores("Pocket Wharf")
    if result.exit_code == 0 {
      expect listed == if is_graded { some(2) } else { none }
    }
  })
}

test "two runs into one folder don't mix their cards" with scenarios {
  with_tool(() => {
    check_concurrent("wharf --cars 1 --cards 2", "wharf --cars 2 --cards 2 --max-moves 4")
  })
}

test "two runs into one folder don't leave one's score sheet with the other's cards"
    with scenarios {
  with_tool(() => {
    other = "wharf --cars 2 --cards 2 --max-moves 8{each("", " --graded")}"
    check_concurrent("wharf --graded --cars 1 --cards 2", other)
  })
}
