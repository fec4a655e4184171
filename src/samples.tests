// The layouts and helpers that the tests share.
import random
import ./layout { Layout }
import ./layout_file
import ./visitor { Position, Railway, Stretch }
import ./yard { Vehicle, Yard, engine }

pub const inglenook_text: Str = embed "../examples/inglenook.txt"
pub const wharf_text: Str = embed "../examples/wharf.txt"
pub const mill_text: Str = embed "../examples/mill.txt"

// Headshunt 4, and then Goods 5, Coal 3 and Cattle 3 to its east.
pub fn inglenook() -> Layout { layout_file.parse(inglenook_text).layout }

// Spur 3, and then Quay 3, Crane 2 and Shed 2 to its east.
pub fn wharf() -> Layout { layout_file.parse(wharf_text).layout }

// Branch, Dairy, Platform, Loop, Mill and Neck, each with room for 2.
pub fn mill() -> Layout { layout_file.parse(mill_text).layout }

// This has room for all 26 cars.
pub const roomy_text: Str =
  "siding Lead 3 east of P\nsiding Up 14 west of P\nsiding Down 14 west of P\nengine Lead"

// The three sidings are alike, so most of the puzzles here are twins.
pub const trio_text: Str = """
  siding Lead 2 west of Gate
  siding Coal 1 east of Gate
  siding Oil 1 east of Gate
  siding Milk 1 east of Gate
  engine Lead
  """

// Loop is drawn as long as Main, so it looks as if it could hold more than two.
pub const loop_text: Str = """
  siding Lead 4 west of A
  track Main 8 from A to B
  track Loop 2 from A to B
  siding Neck 2 east of B
  engine Lead
  """

// Four cars have nine starts here, and the hardest leaves the longest siding empty.
pub const nine_text: Str = """
  siding A 2 west of J
  siding B 2 west of K
  siding C 6 east of K
  track D 2 from J to K
  engine D
  """

// Three tracks in line have this much room between them.
pub type Length = Int where 3 <= it <= 60

pub fn long_text(length: Length) -> Text {
  """
    siding Lead {(length + 2) / 3} west of A
    track Main {(length + 1) / 3} from A to B
    siding Goods {length / 3} east of B
    siding Coal {length / 3} east of B
    engine Lead
    """
}

// Reads a yard such as "*A|BC||D", which has the rows between bars, and a star for the engine.
pub fn yard(text: Str) -> Yard {
  rows = text.split('|').map(row => copy row.bytes)
  Yard { rows, engine_track: rows.find_where(row => row.has(engine)) else panic("no engine") }
}

pub fn shown(yard: Yard) -> Text { yard.rows.map(row => row.utf8_lossy()).join("|") }

// A layout of up to five junctions, with from 2 to 16 tracks in any order, some of which may cross.
pub fn random_layout_text(seed: Int) -> Text {
  var rng = random.new(seed), lines = List<Text>()
  junctions = 1 + rng.below(5)
  for junction in 0..junctions {
    lines.push(
      if junction == 0 { "west of J0" } else { "from J{rng.below(junction)} to J{junction}" }
    )
    lines.push("east of J{junction}")
  }

  for _ in 0..rng.below(7) {
    (a, b) = (rng.below(junctions), rng.below(junctions))
    lines.push(
      if a < b { "from J{a} to J{b}" } else if a > b { "west of J{a}" } else { "east of J{a}" }
    )
  }

  rng.shuffle(edit lines)
  var text = "engine T0\n"
  for id, line in lines {
    kind = if line.starts_with("from") { "track" } else { "siding" }
    text.add("{kind} T{id} {1 + rng.below(4)} {line}\n")
  }

  text
}

pub fn random_layout(seed: Int) -> Layout { layout_file.parse(random_layout_text(seed)).layout }

// The engine and `cars` cars, or as many as fit, on any tracks and in any order.
pub fn random_yard(layout: Layout, cars: Size, seed: Int) -> Yard {
  var rng = random.new(seed), spaces = List<Int>()
  for id, track in layout.tracks { spaces.grow_by(track.room, id) }

  var rows = List.filled(layout.tracks.size, List<Vehicle>())
  places = rng.sample(spaces, cars + 1)
  for i, id in places {
    rows[id].push(if i == 0 { engine } else { 'A' + u8(i - 1) })
  }

  for edit row in rows { rng.shuffle(edit row) }
  Yard { rows, engine_track: places[0] }
}

// Every way to add `cars` to the rows, in order, from the track `first` on.
fn ways_to_add(layout: Layout, rows: List<Text>, cars: Str, first: Int) -> List<List<Text>> {
  if cars.is_empty() { return [rows] }

  var ways = List<List<Text>>()
  for id in first..rows.size {
    if id == layout.home or rows[id].size == layout.tracks[id].room { continue }
    var next = rows
    next[id].add(cars[..1])
    ways.append(ways_to_add(layout, next, cars[1..], id))
  }

  ways
}

// The rows of every start that a layout has.
pub fn every_start(layout: Layout, cars: Int) -> List<List<Text>> {
  var rows = List<Text>.filled(layout.tracks.size, "")
  rows[layout.home] = "*"
  ways_to_add(layout, rows, "ABCDEFGHIJKLMNOPQRSTUVWXYZ"[..cars], 0)
}

// The engine's Lead faces sidings S1, S2 and so on, which have these rooms.
pub fn fan_text(rooms: [Int], lead_room: Int = 4) -> Text {
  sidings = List.filled_by(rooms.size, i => "siding S{i + 1} {rooms[i]} east of J\n")
  "siding Lead {lead_room} west of J\n{sidings.join("")}engine Lead\n"
}

pub fn fan(rooms: [Int], lead_room: Int = 4) -> Layout {
  layout_file.parse(fan_text(rooms, lead_room)).layout
}

// A layout and a yard as a visitor sees them.
pub fn railway_of(layout: Layout) -> Railway {
  ids = List.filled_by(layout.tracks.size, id => id)
  tracks = layout.tracks.map(track => Stretch {
    name: track.name,
    room: track.room,
    joins: ids.filter(id => track.east is not none and track.east == layout.tracks[id].west),
  })

  Railway { tracks }
}

pub fn position_of(yard: Yard) -> Position {
  Position { rows: yard.rows.map(row => row.utf8_lossy()), must_return_to: yard.came_from }
}
