// Tells whether two puzzles are twins: the same, once like tracks trade places and the cars are
// relettered. Fifteen like tracks can trade places in a trillion ways, so none of them is tried.
// Instead, a puzzle is described without its letters or the positions of its tracks.
part proofs/twins

import ./layout { Layout, TrackId }
import ./puzzle { Puzzle }
import ./rulebook { count_in }
import ./yard { Vehicle, Yard }

spec fn are_alike(layout: Layout, first: Int, second: Int) -> Bool {
  layout.tracks.get(first) is some(a)
    and layout.tracks.get(second) is some(b)
    and a.room == b.room
    and a.west == b.west
    and a.east == b.east
    and first != layout.home
    and second != layout.home
}

// Returns a number for each track, which it shares with just the tracks that are like it.
pub fn kinds_of_track(layout: Layout) -> List<Int> {
  claim result.size == layout.tracks.size
  claim every i in 0..result.size {
    every j in 0..i { (result[i] == result[j]) == are_alike(layout, i, j) }
  }

  features = List.filled_by(layout.tracks.size, id => {
    track = layout.tracks[id]
    (id == layout.home, track.room, track.west, track.east)
  })

  features.map(each => Int(features.find(each) else never))
}

// A trade lists the place that each track goes to.
spec fn is_trade(layout: Layout, places: [Int]) -> Bool {
  is_permutation(places, range_list(0, layout.tracks.size))
    and every id, place in places { place == id or are_alike(layout, id, place) }
}

spec fn row_of(yard: Yard, id: Int) -> [Vehicle] {
  if 0 <= id < yard.rows.size { yard.rows[id] } else { [] }
}

// `letters` has the new letter for each old one.
spec fn becomes(before: Yard, after: Yard, places: [Int], letters: [Vehicle]) -> Bool {
  every id, place in places {
    row_of(after, place) == row_of(before, id).map(vehicle => letters.get(vehicle) else vehicle)
  }
}

// No track has to move and no letter has to change, so a puzzle is its own twin.
pub spec fn are_twins(first: Puzzle, second: Puzzle) -> Bool {
  opaque

  any places: List<Int> {
    any letters: List<Vehicle> {
      is_trade(first.layout, places)
        and becomes(first.yards[0], second.yards[0], places, letters)
        and becomes(first.yards[first.moves.size], second.yards[second.moves.size], places, letters)
    }
  }
}

// Whether a track is the engine's, its room, the junctions at its ends (or -1), and how many
// vehicles start on it.
type Label = (Bool, Int, Int, Int, Int)

// A track, and a position in its row.
type Spot = (Int, Int)

// A track's part in a puzzle. The spots are where the vehicles that start on it finish, and then
// where those that finish on it start.
type Role = (Label, List<Spot>)

// The roles of the tracks that are reached from one track by following those spots. Each track is
// known by when it was reached.
type Tour = List<Role>

// Two puzzles on one layout have the same shape just if they're twins, or the same puzzle.
pub type Shape { tours: List<Tour> }

fn find_spot(yard: Yard, vehicle: Vehicle) -> Spot {
  claim result == spot_of(yard, vehicle)

  for id, row in yard.rows {
    if row.find(vehicle) is some(at) { return (id, at) }
  }

  panic("a start and its goal have the same vehicles")
}

fn role(layout: Layout, start: Yard, goal: Yard, id: TrackId) -> Role {
  claim result == role_of(layout, start, goal, id)

  (track, first, last) = (layout.tracks[id], start.rows[id], goal.rows[id])
  (
    (id == layout.home, track.room, track.west else -1, track.east else -1, first.size),
    first.map(vehicle => find_spot(goal, vehicle)) + last.map(vehicle => find_spot(start, vehicle)),
  )
}

// Returns the tracks in the order in which they're reached from `first`.
fn reach(roles: [Role], first: TrackId) -> List<Int> {
  claim result == reached(roles, first, roles.size)

  var visited: List<Int> = [first]
  for at in 0..roles.size {
    // The spots of the first `at` tracks have been followed.
    invariant visited == reached(roles, first, at)

    id = visited.get(at) else continue
    spec before = visited
    for done, spot in roles[id].1 {
      invariant visited == with_tracks(before, roles[id].1[..done])

      visited.push_unique(spot.0)
    }
  }

  visited
}

fn tour(roles: [Role], first: TrackId) -> Tour {
  claim result == tour_of(roles, first)

  visited = reach(roles, first)
  visited.map(id => {
    (label, spots) = roles[id]
    (label, spots.map(spot => (visited.find(spot.0) else panic("it was reached"), spot.1)))
  })
}

fn in_order(take tours: List<Tour>) -> List<Tour> {
  claim is_permutation(result, old tours) and result.is_sorted()

  tours.sorted()
}

// The engine has to be alone at home in both yards, or it could pass for a car.
pub fn Shape.new(layout: Layout, start: Yard, goal: Yard) -> Shape {
  claim is_shape_of(result, layout, start, goal)

  roles = List.filled_by(layout.tracks.size, id => role(layout, start, goal, id))
  tours = List.filled_by(roles.size, id => tour(roles, id))
  prove tours == tours_of(roles)
  Shape { tours: in_order(tours) }
}
