// Works out where each vehicle stands on the plan, at the start and after every move.
//
// The rules only know the order of the vehicles on a track. A picture needs their places too, and
// a car mustn't shift from one picture to the next unless the engine has moved it.
import ./layout { Layout, Room, Track }
import ./line { Line, Point }
import ./plan { Plan, slot }
import ./puzzle { Puzzle }
import ./yard { Heading, Move, Vehicle, Yard, engine }

// A vehicle, and the ends and the middle of the stretch of track that it takes. One that doesn't
// fit on its track is waiting on the points, which its place alone may not show.
pub data Figure { vehicle: Vehicle, west: Point, center: Point, east: Point, is_waiting: Bool }

pub data Scene {
  // The figures on each track, from west to east.
  rows: List<List<Figure>>,
  // The way that the engine came, unless this is the start.
  trail: Line?,
}

// The line that a move follows, and how far along it the first slots of its two tracks are.
data Route { line: Line, departure: F64, arrival: F64 }

fn Route.of(plan: Plan, layout: Layout, before: Yard, move: Move) -> Route {
  way = before.way_to(layout, move.heading, move.to) else panic("a legal move has a clear way")
  (west, east) = match move.heading {
    :east => (plan.tracks[before.engine_track], plan.tracks[move.to])
    :west => (plan.tracks[move.to], plan.tracks[before.engine_track])
  }

  var line = west.line
  for id in way { line.extend(plan.tracks[id].line) }
  east_origin = line.length() + east.lead_in
  line.extend(east.line)

  match move.heading {
    :east => Route { line, departure: west.lead_in, arrival: east_origin }
    :west => Route { line, departure: east_origin, arrival: west.lead_in }
  }
}

// A train pushes on to the far end of its track. The slot is negative if its tail is on the points.
fn first_slot_on_arrival(room: Int, row: [Vehicle], heading: Heading) -> Int {
  if heading is :east { room - row.size } else { 0 }
}

fn first_slot_at_start(track: Track, row: [Vehicle]) -> Int {
  first_slot_on_arrival(track.room, row, if track.east is none { :east } else { :west })
}

spec fn count_standing(row: [Figure]) -> Int { row.count(figure => not figure.is_waiting) }

// Whether no track has more vehicles standing on it than it has room for.
spec fn keeps_to_room(layout: Layout, rows: [List<Figure>]) -> Bool {
  rows.size <= layout.tracks.size
    and every id, row in rows { count_standing(row) <= layout.tracks[id].room }
}

// `origin` is how far along `line` slot 0 begins.
fn figures(line: Line, origin: F64, room: Room, first_slot: Int, row: [Vehicle]) -> List<Figure> {
  claim count_standing(result) <= room

  List.filled_by(row.size, i => {
    distance = origin + F64(first_slot + i) * slot
    Figure {
      vehicle: row[i],
      west: line.point_at(distance),
      center: line.point_at(distance + slot / 2.0),
      east: line.point_at(distance + slot),
      is_waiting: not (0 <= first_slot + i < room),
    }
  })
}

fn engine_distance(origin: F64, first_slot: Int, row: [Vehicle]) -> F64 {
  place = row.find(engine) else panic("the engine is on its track")
  origin + (F64(first_slot + place) + 0.5) * slot
}

// Returns a scene for each of the puzzle's yards.
pub fn stage(plan: Plan, puzzle: Puzzle) -> List<Scene> {
  claim result.size == puzzle.yards.size
  claim every scene in result { keeps_to_room(puzzle.layout, scene.rows) }

  layout = puzzle.layout
  var rows = List<List<Figure>>()
  for id, row in puzzle.yards[0].rows {
    invariant rows.size == id and keeps_to_room(layout, rows)

    (track, drawn) = (layout.tracks[id], plan.tracks[id])
    rows.push(figures(drawn.line, drawn.lead_in, track.room, first_slot_at_start(track, row), row))
  }

  home = puzzle.yards[0].engine_track
  var train_slot = first_slot_at_start(layout.tracks[home], puzzle.yards[0].rows[home])
  var scenes: List<Scene> = [Scene { rows, trail: none }]
  for i, move in puzzle.moves {
    invariant keeps_to_room(layout, rows)
    invariant every scene in scenes { keeps_to_room(layout, scene.rows) }

    before = puzzle.yards[i]
    from = before.engine_track
    route = Route.of(plan, layout, before, move)
    set_off = engine_distance(route.departure, train_slot, before.rows[from])

    // The cars that are left behind keep the figures that they had.
    stays = puzzle.yards[i + 1].rows[from]
    rows[from].retain(figure => stays.has(figure.vehicle))

    arrived = puzzle.yards[i + 1].rows[move.to]
    room = layout.tracks[move.to].room
    train_slot = first_slot_on_arrival(room, arrived, move.heading)
    rows[move.to] = figures(route.line, route.arrival, room, train_slot, arrived)
    stopped = engine_distance(route.arrival, train_slot, arrived)
    scenes.push(Scene { rows, trail: route.line.between(set_off, stopped) })
  }

  scenes
}
