import random
import ./deck { CardCount }
import ./lettering { collisions }
import ./printout

// The lines of the title, as they're printed.
fn title_on(svg: Str) -> List<Text> {
  printout.parse(svg)
    .all("text")
    .filter(text => text.attributes.has("font-family"))
    .map(text => text.text)
}

test "has the title, and a row for each card, with two blanks" {
  svg = sheet("Pocket <Wharf>", [8, 9, 16, 17], :a4)
  expect title_on(svg) == ["Pocket <Wharf>"]
  expect printout.table_rows(svg) == [
    "Card|Grade|Par|Best score|Name",
    "1|Easy|8||",
    "2|Medium|9||",
    "3|Medium|16||",
    "4|Hard|17||",
  ]

  // It has no other words, and no pictures.
  expect printout.parse(svg).all("text").size == 2 + 5 + 4 * 3
    and printout.parse(svg).all("g") == []
}

test "any number of cards fits on one page, in order, in type of at least 3 mm" {
  (count, paper) = (each(2, 17, 18, 30, 31, 32, 98, 99), each(Paper.all))
  (par, word) = each((16, "Medium"), (9999, "Hard"))
  svg = sheet("Pocket Wharf", List.filled(count, par), paper)
  expect printout.table_rows(svg).filter(row => not row.starts_with("Card"))
    == List.filled_by(count, i => "{i + 1}|{word}|{par}||")
  expect collisions(svg) == [] and printout.smallest_type_mm(svg) >= 3.0
  expect printout.parse(svg).all("rect")[2..].all(cell => {
    cell.number("x") + cell.number("width") < 822.0
      and cell.number("y") + cell.number("height") < 1170.0
  })
}

test "a long title is wrapped between its words, and one that's too long for that is cut short" {
  title = "The Grand Open House of the West Bromwich and District Model Railway Society, in January"
  lines = title_on(sheet(title, [4, 8], :letter))
  expect lines.size == 2 and lines.join(" ") == title

  endless = title_on(sheet("W".repeat(500), [4, 8], :letter))
  expect endless.size == 3 and endless[2].ends_with("W…")
}

type Words = Int where 1 <= it <= 15

test "with any title, the words stay apart and in their places, and are at least 3 mm" (
  seed: Int,
  words: Words,
  count: CardCount,
  paper: Paper,
) {
  var rng = random.new(seed), parts = List<Text>()
  for _ in 0..words { parts.push(lettering.random_word(edit rng)) }

  svg = sheet(parts.join(" "), List.filled_by(count, i => i + 1), paper)
  expect collisions(svg) == [] and printout.smallest_type_mm(svg) >= 3.0

  (whole, shown) = (parts.join(""), title_on(svg).join("").replace(" ", ""))
  expect shown == whole
    or (title_on(svg).size == 3
      and shown.strip_suffix("…") is some(start)
      and whole.starts_with(start))
}
