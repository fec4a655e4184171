// Works out where each vehicle stands on the plan, at the start and after every move.
//
// The rules only know the order of the vehicles on a track. A picture needs their places too, and
// a car mustn't shift from one picture to the next unless the engine has moved it.
import ./layout { Layout, Track }
import ./line { Line, Point }
import ./plan { Plan, slot }
import ./puzzle { Puzzle }
import ./yard { Heading, Move, Vehicle, Yard, engine }

// A vehicle, and the ends and the middle of the stretch of track that it takes.
pub data Figure { vehicle: Vehicle, west: Point, center: Point, east: Point }

pub data Scene {
  // The figures on each track, from west to east.
  rows: List<List<Figure>>,
  // The way that the engine came, unless this is the start.
  trail: Line?,
}

// The line that a move follows, and how far along it the first slots of its two tracks are.
data Route { line: Line, departure: F64, arrival: F64 }

fn Route.of(plan: Plan, layout: Layout, before: Yard, move: Move) -> Route {
  way = before.way_to(layout, move.heading, move.to) else panic("a legal move has a clear way")
  (west, east) = match move.heading {
    :east => (plan.tracks[before.engine_track], plan.tracks[move.to])
    :west => (plan.tracks[move.to], plan.tracks[before.engine_track])
  }

  var line = west.line
  for id in way { line.extend(plan.tracks[id].line) }
  east_origin = line.length() + east.lead_in
  line.extend(east.line)

  match move.heading {
    :east => Route { line, departure: west.lead_in, arrival: east_origin }
    :west => Route { line, departure: east_origin, arrival: west.lead_in }
  }
}

// A train pushes on to the far end of its track. The slot is negative if its tail is on the points.
fn first_slot_on_arrival(room: Int, row: [Vehicle], heading: Heading) -> Int {
  if heading is :east { room - row.size } else { 0 }
}

fn first_slot_at_start(track: Track, row: [Vehicle]) -> Int {
  first_slot_on_arrival(track.room, row, if track.east is none { :east } else { :west })
}

// `origin` is how far along `line` slot 0 begins.
fn figures(line: Line, origin: F64, first_slot: Int, row: [Vehicle]) -> List<Figure> {
  List.filled_by(row.size, i => {
    distance = origin + F64(first_slot + i) * slot
    Figure {
      vehicle: row[i],
      west: line.point_at(distance),
      center: line.point_at(distance + slot / 2.0),
      east: line.point_at(distance + slot),
    }
  })
}

fn engine_distance(origin: F64, first_slot: Int, row: [Vehicle]) -> F64 {
  place = row.find(engine) else panic("the engine is on its track")
  origin + (F64(first_slot + place) + 0.5) * slot
}

// Returns a scene for each of the puzzle's yards.
pub fn stage(plan: Plan, puzzle: Puzzle) -> List<Scene> {
  layout = puzzle.layout
  var rows = List<List<Figure>>()
  for id, row in puzzle.yards[0].rows {
    first_slot = first_slot_at_start(layout.tracks[id], row)
    rows.push(figures(plan.tracks[id].line, plan.tracks[id].lead_in, first_slot, row))
  }

  home = puzzle.yards[0].engine_track
  var train_slot = first_slot_at_start(layout.tracks[home], puzzle.yards[0].rows[home])
  var scenes: List<Scene> = [Scene { rows, trail: none }]
  for i, move in puzzle.moves {
    before = puzzle.yards[i]
    from = before.engine_track
    route = Route.of(plan, layout, before, move)
    set_off = engine_distance(route.departure, train_slot, before.rows[from])

    // The cars that are left behind keep the figures that they had.
    stays = puzzle.yards[i + 1].rows[from]
    rows[from].retain(figure => stays.has(figure.vehicle))

    arrived = puzzle.yards[i + 1].rows[move.to]
    train_slot = first_slot_on_arrival(layout.tracks[move.to].room, arrived, move.heading)
    rows[move.to] = figures(route.line, route.arrival, train_slot, arrived)
    stopped = engine_distance(route.arrival, train_slot, arrived)
    scenes.push(Scene { rows, trail: route.line.between(set_off, stopped) })
  }

  scenes
}
