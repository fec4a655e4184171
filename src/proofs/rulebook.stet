// Steps toward the rulebook's lemmas.
part of rulebook

// A way stays open if no car is put on a track that lies between its two junctions.
proof fn way_stays_open(layout: Layout, before: Yard, after: Yard, from: Junction, to: Junction) {
  require is_open(layout, before, from, to), after.rows.size == before.rows.size
  require every id, track in layout.tracks {
    if track.west is some(west)
        and track.east is some(east)
        and from <= west < to
        and from < east <= to {
      if id < before.rows.size and before.rows[id].size == 0 { after.rows[id].size == 0 }
    }
  }

  claim is_open(layout, after, from, to)
  decreases to - from

  prove every track in layout.tracks {
    if track.west == from
        and track.east is some(next)
        and from < next <= to
        and is_open(layout, before, next, to) {
      is_open(layout, after, next, to)
    }
  } by {
    if track.east is some(next) { way_stays_open(layout, before, after, next, to) }
  }
}
