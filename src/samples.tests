// The layouts and helpers that the tests share.
import random
import ./layout { Layout }
import ./layout_file
import ./visitor { Position, Railway, Stretch }
import ./yard { Vehicle, Yard, engine }

pub const inglenook_text: Str = embed "../examples/inglenook.txt"
pub const wharf_text: Str = embed "../examples/wharf.txt"
pub const mill_text: Str = embed "../examples/mill.txt"

// Headshunt 4, and then Goods 5, Coal 3 and Cattle 3 to its east.
pub fn inglenook() -> Layout { layout_file.parse(inglenook_text).layout }

// Spur 3, and then Quay 3, Crane 2 and Shed 2 to its east.
pub fn wharf() -> Layout { layout_file.parse(wharf_text).layout }

// Branch, Dairy, Platform, Loop, Mill and Neck, each with room for 2.
pub fn mill() -> Layout { layout_file.parse(mill_text).layout }

// Reads a yard such as "*A|BC||D", which has the rows between bars, and a star for the engine.
pub fn yard(text: Str) -> Yard {
  rows = text.split('|').map(row => copy row.bytes)
  Yard { rows, engine_track: rows.find_where(row => row.has(engine)) else panic("no engine") }
}

pub fn shown(yard: Yard) -> Text { yard.rows.map(row => row.utf8_lossy()).join("|") }

// A layout of up to five junctions, with from 2 to 16 tracks in any order, some of which may cross.
pub fn random_layout_text(seed: Int) -> Text {
  var rng = random.new(seed), lines = List<Text>()
  junctions = 1 + rng.below(5)
  for junction in 0..junctions {
    lines.push(
      if junction == 0 { "west of J0" } else { "from J{rng.below(junction)} to J{junction}" }
    )
    lines.push("east of J{junction}")
  }

  for _ in 0..rng.below(7) {
    (a, b) = (rng.below(junctions), rng.below(junctions))
    lines.push(
      if a < b { "from J{a} to J{b}" } else if a > b { "west of J{a}" } else { "east of J{a}" }
    )
  }

  rng.shuffle(edit lines)
  var text = "engine T0\n"
  for id, line in lines {
    kind = if line.starts_with("from") { "track" } else { "siding" }
    text.add("{kind} T{id} {1 + rng.below(4)} {line}\n")
  }

  text
}

pub fn random_layout(seed: Int) -> Layout { layout_file.parse(random_layout_text(seed)).layout }

// The engine and `cars` cars, or as many as fit, on any tracks and in any order.
pub fn random_yard(layout: Layout, cars: Size, seed: Int) -> Yard {
  var rng = random.new(seed), spaces = List<Int>()
  for id, track in layout.tracks { spaces.grow_by(track.room, id) }

  var rows = List.filled(layout.tracks.size, List<Vehicle>())
  places = rng.sample(spaces, cars + 1)
  for i, id in places {
    rows[id].push(if i == 0 { engine } else { 'A' + u8(i - 1) })
  }

  for edit row in rows { rng.shuffle(edit row) }
  Yard { rows, engine_track: places[0] }
}

// A layout and a yard as a visitor sees them.
pub fn railway_of(layout: Layout) -> Railway {
  ids = List.filled_by(layout.tracks.size, id => id)
  tracks = layout.tracks.map(track => Stretch {
    name: track.name,
    room: track.room,
    joins: ids.filter(id => track.east is not none and track.east == layout.tracks[id].west),
  })

  Railway { tracks }
}

pub fn position_of(yard: Yard) -> Position {
  Position { rows: yard.rows.map(row => row.utf8_lossy()), must_return_to: yard.came_from }
}
