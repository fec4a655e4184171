// Works out where each track of a layout is drawn.
//
// Each junction has a column of its own, where its tracks curve in from both sides to meet at a
// hub. Tracks lie in level lanes across the gaps between the columns. Gap n is west of junction n.
import ./layout { Junction, Layout, Track, TrackId }
import ./line { Line, Point }

// The length of track that one vehicle takes.
pub const slot = 40.0

const lane_height = 54.0
const top_margin = 36.0  // This leaves room for the first lane's names.
const bottom_margin = 22.0
const side_margin = 14.0
const name_spacing = 4.0

pub data DrawnTrack {
  // From hub or buffer stop to hub or buffer stop, west to east.
  line: Line,
  // The west end of the straight part, where vehicles stand, and how far along `line` that is.
  origin: Point,
  lead_in: F64,
}

pub data Plan { tracks: List<DrawnTrack>, width: F64, height: F64 }

// The gaps that a track lies across. Its vehicles stand in the last, clear of any curve.
data Span { first: Int, last: Int }

fn Span.of(track: Track) -> Span {
  match (track.west, track.east) {
    (some(west), some(east)) => Span { first: west + 1, last: east }
    (some(west), none) => Span { first: west + 1, last: west + 1 }
    (none, some(east)) => Span { first: east, last: east }
    (none, none) => panic("every track has a junction")
  }
}

fn Span.overlaps(self, other: Span) -> Bool { @first <= other.last and other.first <= @last }

// The lanes of the tracks that a train can run onto from this one.
fn neighboring_lanes(layout: Layout, lanes: [Int], track: Track) -> List<Int> {
  var found = List<Int>()
  for id, other in layout.tracks {
    if (track.east is not none and track.east == other.west)
        or (track.west is not none and track.west == other.east) {
      found.push(lanes[id])
    }
  }

  found
}

fn median(numbers: [Int]) -> Int { numbers.sorted()[(numbers.size - 1) / 2] }

// Stacks the tracks that share a gap in the layout's order, and then lets each one sink toward its
// neighbors, so that the lines are straighter.
fn assign_lanes(layout: Layout) -> List<Int> {
  spans = layout.tracks.map(track => Span.of(track))
  var lanes = List<Int>(), lane_count = 0
  for id, span in spans {
    var lane = 0
    for above in 0..id {
      if spans[above].overlaps(span) { lane = max(lane, lanes[above] + 1) }
    }

    lanes.push(lane)
    lane_count = max(lane_count, lane + 1)
  }

  for id, track in reverse layout.tracks {
    var lowest = lane_count - 1
    for below in id + 1..spans.size {
      if spans[below].overlaps(spans[id]) { lowest = min(lowest, lanes[below] - 1) }
    }

    lanes[id] = median(neighboring_lanes(layout, lanes, track)).clamp(lanes[id], lowest)
  }

  lanes
}

fn lane_y(lane: Int) -> F64 { top_margin + F64(lane) * lane_height }
fn standing_length(track: Track) -> F64 { F64(track.room) * slot }

// Curves get longer as they cross more lanes, so that none is too steep.
fn fan_width(lanes: [Int], hub_lane: Int) -> F64 {
  var crossed = 0
  for lane in lanes { crossed = max(crossed, (lane - hub_lane).abs()) }
  if crossed == 0 { 10.0 } else { 50.0 + 30.0 * F64(crossed) }
}

// Where a junction's curves begin, meet and end.
data Column { west: F64, hub: Point, east: F64 }

fn place_column(layout: Layout, lanes: [Int], junction: Junction, start: F64) -> Column {
  var gap = 0.0, lanes_in = List<Int>(), lanes_out = List<Int>()
  for id, track in layout.tracks {
    if Span.of(track).last == junction { gap = max(gap, standing_length(track)) }
    if track.east == junction { lanes_in.push(lanes[id]) }
    if track.west == junction { lanes_out.push(lanes[id]) }
  }

  hub_lane = median(lanes_in + lanes_out)
  west = start + gap
  hub = Point { x: west + fan_width(lanes_in, hub_lane), y: lane_y(hub_lane) }
  Column { west, hub, east: hub.x + fan_width(lanes_out, hub_lane) }
}

fn gap_start(columns: [Column], gap: Int) -> F64 {
  if gap == 0 { side_margin } else { columns[gap - 1].east }
}

fn draw_track(track: Track, y: F64, columns: [Column]) -> DrawnTrack {
  length = standing_length(track)
  start = gap_start(columns, Span.of(track).last)
  east = if track.east is some(junction) { columns[junction].west } else { start + length }
  origin = Point {
    x: if track.west is none { east - length } else { (start + east - length) / 2.0 },
    y,
  }

  var line = Line(origin)
  if track.west is some(junction) {
    line = Line(columns[junction].hub)
    line.curve_to(Point { x: columns[junction].east, y })
    line.straight_to(origin)
  }

  lead_in = line.length()
  line.straight_to(Point { x: east, y })
  if track.east is some(junction) { line.curve_to(columns[junction].hub) }
  DrawnTrack { line, origin, lead_in }
}

pub fn Plan.new(layout: Layout) -> Plan {
  lanes = assign_lanes(layout)
  var columns = List<Column>()
  while layout.tracks.any(track => track.east == columns.size) {
    columns.push(place_column(layout, lanes, columns.size, gap_start(columns, columns.size)))
  }

  var plan = Plan { tracks: [], width: 0.0, height: 0.0 }
  for id, track in layout.tracks {
    drawn = draw_track(track, lane_y(lanes[id]), columns)
    plan.width = max(plan.width, drawn.line.end().x + side_margin)
    plan.height = max(plan.height, drawn.origin.y + bottom_margin)
    plan.tracks.push(drawn)
  }

  plan
}

// How wide the name above a track may be. It can overhang the track, but not the edge of the plan,
// and no more than halfway to the next track in its lane.
pub fn Plan.name_width(self, layout: Layout, id: TrackId) -> F64 {
  (origin, length) = (@tracks[id].origin, standing_length(layout.tracks[id]))
  var overhang = min(origin.x, @width - origin.x - length)
  for other_id, other in @tracks {
    if other_id == id or other.origin.y != origin.y { continue }
    other_end = other.origin.x + standing_length(layout.tracks[other_id])
    gap = max(other.origin.x - origin.x - length, origin.x - other_end)
    overhang = min(overhang, gap / 2.0)
  }

  min(length + 2.0 * overhang - name_spacing, max(length + 24.0, 80.0))
}
