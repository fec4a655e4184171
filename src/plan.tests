import ./samples { inglenook, mill, random_layout }

fn lanes_of(layout: Layout) -> List<F64> {
  Plan(layout).tracks.map(track => (track.origin.y - top_margin) / lane_height)
}

test "tracks keep their order from the top, and line up with their neighbors" {
  expect lanes_of(inglenook()) == [1.0, 0.0, 1.0, 2.0]
  expect lanes_of(mill()) == [1.0, 0.0, 1.0, 2.0, 3.0, 2.0]
}

fn check_joins(layout: Layout) {
  plan = Plan(layout)
  for a, first in layout.tracks {
    for b, second in layout.tracks {
      is_joined = first.east is not none and first.east == second.west
      expect (plan.tracks[a].line.end() == plan.tracks[b].line.points[0]) == is_joined
    }
  }
}

fn check_room(layout: Layout) {
  plan = Plan(layout)
  for id, drawn in plan.tracks {
    expect drawn.line.points.all(p => 0.0 < p.x < plan.width and 0.0 < p.y < plan.height)

    length = standing_length(layout.tracks[id])
    far_end = Point { x: drawn.origin.x + length, y: drawn.origin.y }
    expect drawn.line.point_at(drawn.lead_in + length).distance_to(far_end) < 0.001
    for other in plan.tracks {
      if other == drawn { continue }
      expect not other.line.points.any(p => {
        drawn.origin.x <= p.x <= far_end.x and (p.y - far_end.y).abs() < lane_height
      })
    }
  }
}

test "tracks meet just where the layout joins them" (seed: Int) { check_joins(random_layout(seed)) }

test "each track has its room to itself, inside the plan" (seed: Int) {
  check_room(random_layout(seed))
}

test "where tracks cross, junctions stay apart and no car stands on the crossing" {
  check_joins(random_layout(1000))
  check_room(random_layout(-9222083429435251571))
}
