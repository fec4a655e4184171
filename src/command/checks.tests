// What the tests of the whole command share: what a run should print, and reading what it saved.
import server/scenarios { CommandResult, read_file, run_command, write_file }
import ../audit { Solved }
import ../printout

// The ranges of generated options.
pub type Few = Int where 1 <= it <= 5
pub type MaxMoves = Int where 0 <= it <= 12
pub type MaxPositions = Int where 0 <= it <= 200

pub fn refusal(exit_code: Int, message: Str) -> CommandResult {
  CommandResult { exit_code, stderr: "shunt: {message}\n" }
}

fn list_of(summaries: [Text]) -> Text {
  List.filled_by(summaries.size, i => "card-{(i + 1).zero_pad(2)}: {summaries[i]}\n").join("")
}

// Expects a run to succeed and list these cards, with just `stderr` on standard error.
pub fn check_listed(layout_text: Str, options: Str, summaries: [Text], stderr: Str = "") {
  write_file("layout", layout_text)
  expect run_command("layout {options}") == CommandResult { stdout: list_of(summaries), stderr }
}

// The name and the SVG of each saved side, in the cards' order, with a front before its back.
pub fn saved_sides(cards: Int) -> List<(Text, Text)> {
  var sides = List<(Text, Text)>()
  for number in 1..=cards {
    for side in ["front", "back"] {
      name = "card-{number.zero_pad(2)}-{side}.svg"
      if read_file("cards/{name}") is some(svg) { sides.push((name, svg)) }
    }
  }

  sides
}

pub fn saved_card(title: Str, number: Int, is_graded: Bool = false) -> Solved {
  front = read_file("cards/card-{number.zero_pad(2)}-front.svg") else panic("no front")
  back = read_file("cards/card-{number.zero_pad(2)}-back.svg") else panic("no back")
  audit.check_card(front, back, title, number, is_graded)
}

// Audits the saved cards, and expects that they're those that were listed.
pub fn saved_cards(title: Str, count: Int, listed: Str, is_graded: Bool = false) -> List<Solved> {
  cards = List.filled_by(count, i => saved_card(title, i + 1, is_graded))
  summaries = cards.map(card => if is_graded { card.graded_summary() } else { card.summary() })
  expect listed == list_of(summaries)
  cards
}

// Expects any saved score sheet to agree with the saved cards, and returns how many it lists.
pub fn checked_scores(title: Str) -> Int? {
  svg = try read_file("cards/card-scores.svg")
  rows = printout.table_rows(svg).filter(row => not row.starts_with("Card"))
  for index, row in rows {
    card = saved_card(title, index + 1, is_graded: true)
    expect row == "{index + 1}|{card.grade()}|{card.par()}||"
  }

  expect printout.parse(svg).all("text")[0].text == title
  rows.size
}
