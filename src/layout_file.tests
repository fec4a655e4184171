import ./samples

const two_sidings = "siding A 2 west of P\nsiding B 2 east of P\n"

fn mistake_in(text: Str) -> Text {
  _ = parse(text) catch e { return "{e.line else 0}: {e.message}" }
  "accepted"
}

test "reads a layout with a loop" {
  mill = samples.mill()
  expect mill.title == "Miller's Loop" and mill.home == 0 and mill.parking_room() == 10
  expect mill.tracks[0] == Track { name: "Branch", room: 2, west: none, east: 0 }
  expect mill.tracks[1] == Track { name: "Dairy", room: 2, west: 0, east: none }
  expect mill.tracks[3] == Track { name: "Loop", room: 2, west: 0, east: 1 }
}

test "numbers the junctions from the west, whatever the order of the lines" {
  layout =
    parse("engine C\nsiding C 1 east of Q\ntrack B 1 from P to Q\nsiding A 1 west of P").layout
  expect layout.tracks[1] == Track { name: "B", room: 1, west: 0, east: 1 }
  expect layout.title == "Shunting Puzzle"
}

test "any layout's tracks are joined just as its lines say" (seed: Int) {
  text = samples.random_layout_text(seed)
  lines = text.lines()[1..].map(line => line.words().list())
  tracks = samples.railway_of(parse(text).layout).tracks
  expect tracks.size == lines.size
  for id, words in lines {
    expect tracks[id].name == words[1] and "{tracks[id].room}" == words[2]
    for other_id, other in lines {
      is_joined = words[3] != "east"
        and other[3] != "west"
        and words.last() == other[if other[3] == "from" { 4 } else { 5 }]
      expect tracks[id].joins.has(other_id) == is_joined
    }
  }
}

test "accepts a byte-order mark, CR LF, tabs, blank lines and comments" {
  text = "\u{feff}title  No. #1\r\n\r\n  # note\r\n{two_sidings}\tengine\tB\r\n"
  expect parse(text).layout.title == "No. #1" and parse(text).layout.home == 1
}

test "names the line that's malformed" {
  expect mistake_in("\nspur A") == "2: a line has to begin with title, siding, track, engine or car"
  expect mistake_in("siding A 2 north of P") == "1: {expected_form("siding")}"
  expect mistake_in("title") == "1: expected: title WORDS"
  expect mistake_in("title a\u{1b}b") == "1: this line has a control character"
  expect mistake_in("siding A {each("0", "21", "-1", "two", "99999999999999999999")} west of P")
    == "1: the room has to be a number from 1 to 20"
}

test "refuses whatever is missing or given twice" {
  expect mistake_in("") == "0: say where the engine starts, with: engine TRACK"
  expect mistake_in("{two_sidings}engine C") == "3: there's no track named C"
  expect mistake_in("engine A\nengine A") == "2: there's already an engine"
  expect mistake_in("title A\ntitle A") == "2: there's already a title"
  expect mistake_in("{two_sidings}siding A 1 east of P") == "3: there's already a track named A"
}

test "refuses tracks that don't make one layout" {
  start = "{two_sidings}engine A\n"
  expect mistake_in("{start}siding C 1 east of p") == "4: junction p has no track on its west side"
  expect mistake_in("{start}track C 1 from P to Q") == "4: junction Q has no track on its east side"
  expect mistake_in("{start}track C 1 from P to P") == "0: the tracks run in a circle through P"
  expect mistake_in("{start}siding C 1 east of Q\nsiding D 1 west of Q")
    == "4: C isn't joined to the engine's track"
}

test "takes 16 tracks and no more" {
  var text = "{two_sidings}engine A\n"
  for n in 0..14 { text.add("siding S{n} 20 east of P\n") }
  expect parse(text).layout.tracks.size == 16
  expect mistake_in("{text}siding X 1 east of P") == "18: a card can't show more than 16 tracks"
}

test "a car line may stand anywhere, and gives its color in lower case" {
  var lines = samples.mill_text.lines().map(line => "{line}")
  lines.insert(each(0..=lines.size), "\tcar  Z #C0ffEE ")
  file = parse(lines.join("\r\n"))
  expect file.layout == samples.mill()
  expect file.paint.given.size == 1 and file.paint.color_of('Z') == "#c0ffee"
}

test "a car line has just a letter and a color" {
  expect mistake_in(each("car", "car A", "car #ffcc00", "car A#ffcc00", "car A #ffcc00 # van"))
    == "1: expected: car LETTER #RRGGBB"
}

test "a car's letter is one capital" {
  expect mistake_in("car {each("a", "AB", "@", "[", "*", "1", "É")} #ffcc00")
    == "1: a car's letter has to be one capital from A to Z"
}

test "a color is # and exactly six hex digits" {
  wrong_sizes = ["#", "#fc0", "#fc0f", "#ffcc0", "#ffcc000", "#ffcc00ff", "ffcc00", "yellow"]
  wrong_characters = ["#ffcc0g", "#+fcc00", "#ff_c00", "##fcc00", "0ffcc00", "#ffccé", "magenta"]
  for word in wrong_sizes[..] + wrong_characters {
    expect mistake_in("car A {word}")
      == "1: a color has to be # and six hex digits, such as #ffcc00"
  }
}

test "a second line for a car is refused, even with the same color" {
  expect mistake_in("car H #ffcc00\ncar A #ffcc00\ncar H {each("#ffcc00", "#000000")}")
    == "3: there's already a color for car H"
}

test "a damaged file is read or refused, and never panics" (position: u16, byte: u8) {
  var bytes = concat([samples.mill_text, "car A #ffcc00\n"])
  bytes[Int(position) % bytes.size] = byte
  _ = mistake_in(bytes.utf8_lossy())
}
