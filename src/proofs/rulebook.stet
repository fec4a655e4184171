// Why the junctions' numbers lead a train along real, empty tracks.
part of rulebook

proof fn open_way_is_clear(
  layout: Layout,
  yard: Yard,
  west: TrackId,
  from: Junction,
  to: Junction,
  east: TrackId,
  most: Size,
) {
  require layout.tracks.get(west)?.east == from, layout.tracks.get(east)?.west == to
  require is_open(layout, yard, from, to), most >= to - from
  claim has_clear_way(layout, yard, west, east, most)
  decreases most

  prove every id, track in layout.tracks {
    if track.east is some(next) and from < next <= to and is_open(layout, yard, next, to) {
      has_clear_way(layout, yard, id, east, most - 1)
    }
  } by {
    open_way_is_clear(layout, yard, id, track.east else never, to, east, most - 1)
  }
}
