// Reads the text in which a user describes a layout. README.md gives its form.
import graph
import ./color { Color }
import ./layout { Junction, Layout, Room, Track, max_room, max_tracks }
import ./paint { Paint }

pub data LayoutFile { layout: Layout, paint: Paint }

// `line` is none if no single line is at fault.
pub data Mistake { line: Int?, message: Text }

// A track as it's written, with the names of its junctions.
data Entry { line: Int, name: Text, room: Room, west: Text?, east: Text? }

type Draft {
  title: Text? = none,
  engine: (Int, Text)? = none,
  entries: List<Entry> = [],
  paint: Paint = Paint {},
}

table expected_form(first_word: Str) -> Str {
  "title"  => "expected: title WORDS"
  "siding" => "expected: siding NAME ROOM east|west of JUNCTION"
  "track"  => "expected: track NAME ROOM from JUNCTION to JUNCTION"
  "engine" => "expected: engine TRACK"
  "car"    => "expected: car LETTER #RRGGBB"
  else     => "a line has to begin with title, siding, track, engine or car"
}

fn Draft.add_track(edit self, line: Int, name: Str, digits: Str, west: Text?, east: Text?) {
  bad_room = Mistake { line, message: "the room has to be a number from 1 to {max_room}" }
  number = digits.to_int() else fail bad_room
  room = Room.of(number) else fail bad_room
  if @entries.any(entry => entry.name == name) {
    fail Mistake { line, message: "there's already a track named {name}" }
  }

  if @entries.size == max_tracks {
    fail Mistake { line, message: "a card can't show more than {max_tracks} tracks" }
  }

  @entries.push(Entry { line, name, room, west, east })
}

fn Draft.add_car(edit self, line: Int, letter: Str, hex: Str) {
  if letter.size != 1 or letter[0] is not 'A'..='Z' {
    fail Mistake { line, message: "a car's letter has to be one capital from A to Z" }
  }

  body = Color.of(hex.lower_ascii())
    else fail Mistake { line, message: "a color has to be # and six hex digits, such as #ffcc00" }
  if @paint.given.has(letter[0]) {
    fail Mistake { line, message: "there's already a color for car {letter}" }
  }

  @paint.given[letter[0]] = body
}

fn Draft.add_line(edit self, line: Int, text: Str) {
  // A car line gives its car that color, and leaves alone all that the puzzles come from.
  claim if succeeds and text.words().list() is ["car", letter, hex] {
    @paint.given.get(letter[0]) == hex.lower_ascii()
      and identical(self, Draft { ..old self, paint: @paint })
  }

  // No later line changes a color.
  claim every car, body in (old @paint).given { @paint.given.get(car) == body }

  words = text.words().list()
  if words.is_empty() or words[0].starts_with("#") { return }
  if words.any(word => word.char_list().any(c => c.is_unsafe_to_print())) {
    fail Mistake { line, message: "this line has a control character" }
  }

  match words {
    ["title", _, ..] => {
      if @title is not none { fail Mistake { line, message: "there's already a title" } }
      @title = words[1..].join(" ")
    }
    ["engine", track] => {
      if @engine is not none { fail Mistake { line, message: "there's already an engine" } }
      @engine = (line, track)
    }
    ["siding", name, room, "east", "of", junction] => @add_track(line, name, room, junction, none)
    ["siding", name, room, "west", "of", junction] => @add_track(line, name, room, none, junction)
    ["track", name, room, "from", west, "to", east] => @add_track(line, name, room, west, east)
    ["car", letter, hex] => @add_car(line, letter, hex)
    else => fail Mistake { line, message: expected_form(words[0]) }
  }
}

// A junction that leads nowhere is most likely a misspelled name.
fn check_junctions(entries: [Entry]) {
  for entry in entries {
    if entry.west is some(name) and not entries.any(other => other.east == name) {
      fail Mistake { line: entry.line, message: "junction {name} has no track on its west side" }
    }

    if entry.east is some(name) and not entries.any(other => other.west == name) {
      fail Mistake { line: entry.line, message: "junction {name} has no track on its east side" }
    }
  }
}

fn junctions_from_west(entries: [Entry]) -> List<Text> {
  var names = List<Text>(), edges = List<(Text, Text)>()
  for entry in entries {
    if entry.west is some(west) {
      names.push_unique(west)
      if entry.east is some(east) { edges.push((east, west)) }
    }
  }

  match graph.dependency_order(names, edges) {
    :sorted(order) => order
    :cycle(circle) => fail Mistake {
      line: none,
      message: "the tracks run in a circle through {circle.join(", ")}",
    }
  }
}

// Returns the first track that's no part of the same network as the home track.
fn find_stray_track(layout: Layout) -> Size? {
  count = layout.tracks.size
  var networks = graph.UnionFind.new()
  for id, track in layout.tracks {
    if track.west is some(junction) { _ = networks.union(id, count + junction) }
    if track.east is some(junction) { _ = networks.union(id, count + junction) }
  }

  labels = networks.labels(count)
  labels.find_where(label => label != labels[layout.home])
}

fn junction_number(junctions: [Text], name: Text?) -> Junction? {
  junctions.find(try name) else panic("every junction was put in order")
}

pub fn parse(text: Str) -> LayoutFile {
  var draft = Draft {}
  for index, line in text.trim_prefix("\u{feff}").lines() { draft.add_line(index + 1, line) }

  (line, engine) = draft.engine
    else fail Mistake { line: none, message: "say where the engine starts, with: engine TRACK" }
  home = draft.entries.find_where(entry => entry.name == engine)
    else fail Mistake { line, message: "there's no track named {engine}" }
  check_junctions(draft.entries)

  junctions = junctions_from_west(draft.entries)
  tracks = draft.entries.map(entry => Track {
    name: entry.name,
    room: entry.room,
    west: junction_number(junctions, entry.west),
    east: junction_number(junctions, entry.east),
  })

  layout = Layout { title: draft.title else "Shunting Puzzle", tracks, home }
  if find_stray_track(layout) is some(id) {
    stray = draft.entries[id]
    fail Mistake { line: stray.line, message: "{stray.name} isn't joined to the engine's track" }
  }

  LayoutFile { layout, paint: draft.paint }
}
