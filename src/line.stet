// A line through the drawing, made of straight pieces, that vehicles can be placed along.
import math { pi }

const pieces_per_curve = 16

pub data Point { x: F64, y: F64 }

pub fn Point.distance_to(self, other: Point) -> F64 { (other.x - @x).hypot(other.y - @y) }

pub type Line { pub readonly points: List<Point> } where not points.is_empty()

pub fn Line.new(start: Point) -> Line { Line { points: [start] } }
pub fn Line.end(self) -> Point { @points[@points.size - 1] }

pub fn Line.straight_to(edit self, point: Point) {
  if point != @end() { @points.push(point) }
}

// Adds an S-shaped curve, which begins and ends level.
pub fn Line.curve_to(edit self, end: Point) {
  start = @end()
  if start.y != end.y {
    for piece in 1..pieces_per_curve {
      part = F64(piece) / F64(pieces_per_curve)
      rise = (1.0 - (part * pi).cos()) / 2.0
      @straight_to(Point {
        x: start.x + (end.x - start.x) * part,
        y: start.y + (end.y - start.y) * rise,
      })
    }
  }

  @straight_to(end)
}

pub fn Line.extend(edit self, other: Line) {
  for point in other.points { @straight_to(point) }
}

pub fn Line.length(self) -> F64 {
  var length = 0.0
  for i in 1..@points.size { length += @points[i - 1].distance_to(@points[i]) }
  length
}

// Returns the part of the line from its start to `distance` along it, or all of it if it's shorter.
fn Line.first_part(self, distance: F64) -> Line {
  var part = Line(@points[0]), remaining = distance
  for next in @points[1..] {
    last = part.end()
    length = last.distance_to(next)
    if remaining < length {
      share = remaining / length
      part.straight_to(Point {
        x: last.x + (next.x - last.x) * share,
        y: last.y + (next.y - last.y) * share,
      })

      break
    }

    part.straight_to(next)
    remaining -= length
  }

  part
}

pub fn Line.point_at(self, distance: F64) -> Point { @first_part(distance).end() }

// Returns the part between two distances along the line, running from the first to the second.
pub fn Line.between(self, from: F64, to: F64) -> Line {
  backward = Line { points: @first_part(max(from, to)).points.reversed() }
  part = backward.first_part((to - from).abs())
  if from > to { part } else { Line { points: part.points.reversed() } }
}

test "measures along the pieces" {
  var line = Line(Point { x: 0.0, y: 0.0 })
  line.straight_to(Point { x: 6.0, y: 8.0 })
  line.curve_to(Point { x: 14.0, y: 8.0 })
  expect line.length() == 18.0 and line.point_at(5.0) == Point { x: 3.0, y: 4.0 }

  points = [Point { x: 3.0, y: 4.0 }, Point { x: 6.0, y: 8.0 }, Point { x: 10.0, y: 8.0 }]
  expect line.between(5.0, 14.0).points == points
  expect line.between(14.0, 5.0).points == points.reversed()
}
