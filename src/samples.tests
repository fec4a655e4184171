// The layouts and helpers that the tests share.
import random
import ./layout { Layout }
import ./layout_file
import ./yard { Yard, engine }

pub const inglenook_text: Str = embed "../examples/inglenook.txt"
pub const wharf_text: Str = embed "../examples/wharf.txt"
pub const mill_text: Str = embed "../examples/mill.txt"

// Headshunt 4, and then Goods 5, Coal 3 and Cattle 3 to its east.
pub fn inglenook() -> Layout { layout_file.parse(inglenook_text) }

// Spur 3, and then Quay 3, Crane 2 and Shed 2 to its east.
pub fn wharf() -> Layout { layout_file.parse(wharf_text) }

// Branch, Dairy, Platform, Loop, Mill and Neck, each with room for 2.
pub fn mill() -> Layout { layout_file.parse(mill_text) }

// Reads a yard such as "*A|BC||D", which has the rows between bars, and a star for the engine.
pub fn yard(text: Str) -> Yard {
  rows = text.split('|').map(row => copy row.bytes)
  Yard { rows, engine_track: rows.find_where(row => row.has(engine)) else panic("no engine") }
}

pub fn shown(yard: Yard) -> Text { yard.rows.map(row => row.utf8_lossy()).join("|") }

// A layout of up to five junctions, with from 2 to 16 tracks in any order, some of which may cross.
pub fn random_layout(seed: Int) -> Layout {
  var rng = random.new(seed), lines = List<Text>()
  junctions = 1 + rng.below(5)
  for junction in 0..junctions {
    lines.push(
      if junction == 0 { "west of J0" } else { "from J{rng.below(junction)} to J{junction}" }
    )
    lines.push("east of J{junction}")
  }

  for _ in 0..rng.below(7) {
    (a, b) = (rng.below(junctions), rng.below(junctions))
    lines.push(
      if a < b { "from J{a} to J{b}" } else if a > b { "west of J{a}" } else { "east of J{a}" }
    )
  }

  rng.shuffle(edit lines)
  var text = "engine T0\n"
  for id, line in lines {
    kind = if line.starts_with("from") { "track" } else { "siding" }
    text.add("{kind} T{id} {1 + rng.below(4)} {line}\n")
  }

  layout_file.parse(text)
}
