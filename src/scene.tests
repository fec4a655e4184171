import ./deck { Request }
import ./plain_deck
import ./samples { inglenook, mill, random_layout, wharf, yard }
import ./survey { Limits, Survey }

fn is_inside_track(plan: Plan, layout: Layout, id: Int, figure: Figure) -> Bool {
  origin = plan.tracks[id].origin
  end = origin.x + F64(layout.tracks[id].room) * slot
  (figure.center.y - origin.y).abs() < 0.01
    and figure.west.x > origin.x - 0.01
    and figure.east.x < end + 0.01
}

fn engine_in(scene: Scene) -> Point {
  figures = scene.rows.flat_map(row => row)
  (figures.first_where(figure => figure.vehicle == engine) else panic("no engine")).center
}

// Every row is drawn as the yard has it, coupled up, and inside its track as far as there's room.
fn check_places(plan: Plan, layout: Layout, now: Yard, scene: Scene) {
  for id, row in scene.rows {
    expect row.map(figure => figure.vehicle) == now.rows[id]
    expect row.count(figure => is_inside_track(plan, layout, id, figure))
      == min(row.size, layout.tracks[id].room)
    expect row.all(figure => figure.west.distance_to(figure.east) > 0.9 * slot)
    for i in 1..row.size { expect row[i - 1].east.distance_to(row[i].west) < 0.01 }
  }

  all = scene.rows.flat_map(row => row)
  for i, figure in all {
    expect all[..i].all(other => other.center.distance_to(figure.center) > 0.85 * slot)
  }
}

// A car that isn't in the engine's row hasn't moved, and nothing has moved against the engine.
fn check_motion(move: Move, before: Scene, after: Scene) {
  earlier = Map.of(before.rows.flat_map(row => row), figure => (figure.vehicle, figure))
  forward = if move.heading is :east { 1.0 } else { -1.0 }
  for id, row in after.rows {
    for figure in row {
      expect id == move.to or figure == earlier[figure.vehicle]
      expect (figure.center.x - earlier[figure.vehicle].center.x) * forward > -0.01
    }
  }

  trail = after.trail else panic("no trail")
  expect trail.points[0].distance_to(engine_in(before)) < 0.01
  expect trail.end().distance_to(engine_in(after)) < 0.01
}

fn check_scenes(puzzle: Puzzle) {
  plan = Plan(puzzle.layout)
  scenes = stage(plan, puzzle)
  expect scenes.size == puzzle.par() + 1
  for i, scene in scenes { check_places(plan, puzzle.layout, puzzle.yards[i], scene) }
  for i, move in puzzle.moves { check_motion(move, scenes[i], scenes[i + 1]) }
}

const limits = Limits { max_moves: 16, max_positions: 300 }

test "the pictures keep the rules on the example layouts" {
  layout = [inglenook(), wharf(), mill()][each(0..3)]
  deck = plain_deck.deal(layout, Request { cars: 5, cards: 6, seed: 1, limits })
  expect deck.puzzles.any(puzzle => puzzle.yards.any(now => now.came_from is not none))
  for puzzle in deck.puzzles { check_scenes(puzzle) }
}

test "the pictures keep the rules on any layout" (seed: Int, choice: u16) {
  layout = random_layout(seed)
  var rows = List.filled(layout.tracks.size, List<Vehicle>())
  for id in 0..min(rows.size, 5) {
    rows[id].push(if id == 0 { engine } else { 'A' + u8(id) })
  }

  survey = Survey.explore(layout, Yard { rows, engine_track: 0 }, limits)
  goals = survey.distances.keys()
  check_scenes(Puzzle.new(survey, goals[goals.size - 1 - Int(choice) % goals.size]))
}
