// Tells whether two puzzles are twins: the same, once like tracks trade places and the cars are
// relettered. Fifteen like tracks can trade places in a trillion ways, so none of them is tried.
// Instead, a puzzle is described without its letters or the positions of its tracks.
import ./layout { Layout, TrackId }
import ./yard { Vehicle, Yard }

// A track's room, the junctions at its ends (or -1), and how many vehicles start and finish on it.
type Label = (Int, Int, Int, Int, Int)

// A track's part in a puzzle. It has the vehicles that start on it, and then those that finish.
data Role { is_home: Bool, label: Label, vehicles: List<Vehicle> }

// The tracks that are reached from one track by following vehicles, and then those tracks'
// vehicles. Each vehicle is known by where in that list it first appears.
type Tour = (List<(Bool, Label)>, List<Int>)

// Two puzzles on one layout have the same shape just if they're twins, or the same puzzle.
pub type Shape { tours: List<Tour> }

fn role(layout: Layout, start: Yard, goal: Yard, id: TrackId) -> Role {
  (track, first, last) = (layout.tracks[id], start.rows[id], goal.rows[id])
  Role {
    is_home: id == layout.home,
    label: (track.room, track.west else -1, track.east else -1, first.size, last.size),
    vehicles: first + last,
  }
}

// A vehicle is on two tracks at most, so their order in the layout can't affect the tour.
fn tour(roles: [Role], first: TrackId) -> Tour {
  var visited: List<TrackId> = [first], vehicles = roles[first].vehicles, followed = 0
  while followed < vehicles.size {
    for id, other in roles {
      if other.vehicles.has(vehicles[followed]) and not visited.has(id) {
        visited.push(id)
        vehicles.extend(other.vehicles)
      }
    }

    followed += 1
  }

  (
    visited.map(id => (roles[id].is_home, roles[id].label)),
    vehicles.map(vehicle => vehicles.find(vehicle) else panic("it came from this list")),
  )
}

// The engine has to be alone at home in both yards, or it could pass for a car.
pub fn Shape.new(layout: Layout, start: Yard, goal: Yard) -> Shape {
  roles = List.filled_by(layout.tracks.size, id => role(layout, start, goal, id))
  Shape { tours: List.filled_by(roles.size, id => tour(roles, id)).sorted() }
}
