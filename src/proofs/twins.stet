// Why twins have the same shape.
part of twins

// A role whose list has no limit on its size.
type SpecRole = (Label, [Spot])

// These say what the code works out, and have an answer for every input.

spec fn spot_of(yard: Yard, vehicle: Vehicle) -> (Int, Int) {
  id = yard.rows.find_where(row => row.has(vehicle)) else -1
  (id, row_of(yard, id).find(vehicle) else -1)
}

spec fn role_of(layout: Layout, start: Yard, goal: Yard, id: Int) -> SpecRole {
  track = layout.tracks.get(id) else return ((false, 0, 0, 0, 0), [])
  (first, last) = (row_of(start, id), row_of(goal, id))
  (
    (
      id == layout.home,
      Int(track.room),
      Int(track.west else -1),
      Int(track.east else -1),
      first.size,
    ),
    first.map(vehicle => spot_of(goal, vehicle)) + last.map(vehicle => spot_of(start, vehicle)),
  )
}

spec fn role_at(roles: [SpecRole], id: Int) -> SpecRole {
  if 0 <= id < roles.size { roles[id] } else { ((false, 0, 0, 0, 0), []) }
}

spec fn with_tracks(visited: [Int], spots: [Spot]) -> [Int] {
  last = spots.last() else return visited
  before = with_tracks(visited, spots[..spots.size - 1])
  if before.has(last.0) { before } else { before + [last.0] }
}

spec fn reached(roles: [SpecRole], first: Int, steps: Int) -> [Int] {
  if steps <= 0 { return [first] }

  before = reached(roles, first, steps - 1)
  if steps <= before.size {
    with_tracks(before, role_at(roles, before[steps - 1]).1)
  } else {
    before
  }
}

spec fn renumbered(role: SpecRole, visited: [Int]) -> SpecRole {
  (role.0, role.1.map(spot => (visited.find(spot.0) else -1, spot.1)))
}

spec fn tour_of(roles: [SpecRole], first: Int) -> [SpecRole] {
  visited = reached(roles, first, roles.size)
  visited.map(id => renumbered(role_at(roles, id), visited))
}

spec fn roles_of(layout: Layout, start: Yard, goal: Yard) -> [SpecRole] {
  range_list(0, layout.tracks.size).map(id => role_of(layout, start, goal, id))
}

spec fn tours_of(roles: [SpecRole]) -> [[SpecRole]] {
  range_list(0, roles.size).map(id => tour_of(roles, id))
}

pub spec fn is_shape_of(shape: Shape, layout: Layout, start: Yard, goal: Yard) -> Bool {
  opaque

  shape.tours.is_sorted() and is_permutation(shape.tours, tours_of(roles_of(layout, start, goal)))
}

// If two puzzles' roles match under a trade, so does each step of their tours.

spec fn is_shuffle(places: [Int]) -> Bool {
  (every place in places { 0 <= place < places.size }) and places.all_distinct(place => place)
}

// Whether `after` lists the places of the tracks in `before`.
spec fn tracks_match(before: [Int], after: [Int], places: [Int]) -> Bool {
  after.size == before.size
    and every i, id in before { 0 <= id < places.size and after[i] == places[id] }
}

spec fn spots_match(before: [Spot], after: [Spot], places: [Int]) -> Bool {
  after.size == before.size and every i, spot in before {
    0 <= spot.0 < places.size and after[i].0 == places[spot.0] and after[i].1 == spot.1
  }
}

spec fn roles_match(before: [SpecRole], after: [SpecRole], places: [Int]) -> Bool {
  before.size == places.size and after.size == places.size and every id, place in places {
    role_at(after, place).0 == before[id].0
      and spots_match(before[id].1, role_at(after, place).1, places)
  }
}

proof fn added_alike(before: [Int], after: [Int], spots: [Spot], moved: [Spot], places: [Int]) {
  require is_shuffle(places), tracks_match(before, after, places), spots_match(spots, moved, places)
  claim tracks_match(with_tracks(before, spots), with_tracks(after, moved), places)
  decreases spots.size

  if spots.size > 0 {
    last = spots.size - 1
    added_alike(before, after, spots[..last], moved[..last], places)
  }
}

proof fn reached_alike(
  before: [SpecRole],
  after: [SpecRole],
  places: [Int],
  first: Int,
  steps: Int,
) {
  require is_shuffle(places), roles_match(before, after, places), 0 <= first < places.size
  claim tracks_match(reached(before, first, steps), reached(after, places[first], steps), places)
  decreases steps

  if steps > 0 {
    reached_alike(before, after, places, first, steps - 1)
    (a, b) = (reached(before, first, steps - 1), reached(after, places[first], steps - 1))
    if steps <= a.size {
      added_alike(a, b, role_at(before, a[steps - 1]).1, role_at(after, b[steps - 1]).1, places)
    }
  }
}

proof fn renumbered_alike(
  role: SpecRole,
  moved: SpecRole,
  before: [Int],
  after: [Int],
  places: [Int],
) {
  require is_shuffle(places), tracks_match(before, after, places)
  require role.0 == moved.0, spots_match(role.1, moved.1, places)
  claim identical(renumbered(role, before), renumbered(moved, after))
}

proof fn toured_alike(before: [SpecRole], after: [SpecRole], places: [Int], first: Int) {
  require is_shuffle(places), roles_match(before, after, places), 0 <= first < places.size
  claim identical(tour_of(before, first), tour_of(after, places[first]))

  reached_alike(before, after, places, first, places.size)
  (a, b) = (reached(before, first, places.size), reached(after, places[first], places.size))
  prove every i in 0..a.size {
    identical(renumbered(role_at(before, a[i]), a), renumbered(role_at(after, b[i]), b))
  } by {
    renumbered_alike(role_at(before, a[i]), role_at(after, b[i]), a, b, places)
  }
}

proof fn trade_is_shuffle(places: [Int], size: Int) {
  require size >= 0, is_permutation(places, range_list(0, size))
  claim places.size == size and is_shuffle(places)
}

proof fn tours_only_change_order(before: [SpecRole], after: [SpecRole], places: [Int]) {
  require is_permutation(places, range_list(0, before.size)), roles_match(before, after, places)
  claim is_permutation(tours_of(before), tours_of(after))

  trade_is_shuffle(places, before.size)
  prove every id in 0..places.size {
    identical(tour_of(before, id), tour_of(after, places[id]))
  } by {
    toured_alike(before, after, places, id)
  }

  prove identical(tours_of(before), places.map(id => tour_of(after, id)))
}

// Twins' roles do match, since a vehicle has just one spot in a yard, whatever its letter.

proof fn has_one_spot(yard: Yard, id: Int, at: Int) {
  require 0 <= id < yard.rows.size,
    0 <= at < yard.rows[id].size,
    count_in(yard, yard.rows[id][at]) <= 1
  claim spot_of(yard, yard.rows[id][at]) == (id, at)
}

proof fn spot_moves(
  before: Yard,
  after: Yard,
  places: [Int],
  letters: [Vehicle],
  vehicle: Vehicle,
) {
  require becomes(before, after, places, letters), places.size == before.rows.size
  require count_in(before, vehicle) > 0, count_in(after, letters.get(vehicle) else vehicle) <= 1
  claim 0 <= spot_of(before, vehicle).0 < places.size
  claim spot_of(after, letters.get(vehicle) else vehicle)
    == (places[spot_of(before, vehicle).0], spot_of(before, vehicle).1)

  (id, at) = spot_of(before, vehicle)
  has_one_spot(after, places[id], at)
}

// `row` is one of another yard's, with the same vehicles as `before`.
proof fn spots_move(
  before: Yard,
  after: Yard,
  places: [Int],
  letters: [Vehicle],
  row: [Vehicle],
  moved: [Vehicle],
) {
  require becomes(before, after, places, letters), places.size == before.rows.size
  require moved == row.map(vehicle => letters.get(vehicle) else vehicle)
  require every vehicle in row { count_in(before, vehicle) > 0 }
  require every vehicle: Vehicle { count_in(after, vehicle) <= 1 }
  claim spots_match(
    row.map(vehicle => spot_of(before, vehicle)),
    moved.map(vehicle => spot_of(after, vehicle)),
    places,
  )

  prove every i in 0..row.size {
    0 <= spot_of(before, row[i]).0 < places.size
      and spot_of(after, moved[i]) == (places[spot_of(before, row[i]).0], spot_of(before, row[i]).1)
  } by {
    spot_moves(before, after, places, letters, row[i])
  }
}

spec fn has_each_once(layout: Layout, start: Yard, goal: Yard) -> Bool {
  start.rows.size == layout.tracks.size
    and goal.rows.size == layout.tracks.size
    and every vehicle: Vehicle {
      count_in(start, vehicle) == count_in(goal, vehicle) and count_in(start, vehicle) <= 1
    }
}

proof fn role_moves(
  layout: Layout,
  start: Yard,
  goal: Yard,
  twin_start: Yard,
  twin_goal: Yard,
  places: [Int],
  letters: [Vehicle],
  id: Int,
) {
  require has_each_once(layout, start, goal), has_each_once(layout, twin_start, twin_goal)
  require places.size == layout.tracks.size, 0 <= id < places.size
  require places[id] == id or are_alike(layout, id, places[id])
  require becomes(start, twin_start, places, letters), becomes(goal, twin_goal, places, letters)
  claim role_of(layout, start, goal, id).0 == role_of(layout, twin_start, twin_goal, places[id]).0
  claim spots_match(
    role_of(layout, start, goal, id).1,
    role_of(layout, twin_start, twin_goal, places[id]).1,
    places,
  )

  spots_move(goal, twin_goal, places, letters, row_of(start, id), row_of(twin_start, places[id]))
  spots_move(start, twin_start, places, letters, row_of(goal, id), row_of(twin_goal, places[id]))
}

proof fn roles_move(
  layout: Layout,
  start: Yard,
  goal: Yard,
  twin_start: Yard,
  twin_goal: Yard,
  places: [Int],
  letters: [Vehicle],
) {
  require has_each_once(layout, start, goal), has_each_once(layout, twin_start, twin_goal)
  require is_trade(layout, places)
  require becomes(start, twin_start, places, letters), becomes(goal, twin_goal, places, letters)
  claim is_permutation(
    tours_of(roles_of(layout, start, goal)),
    tours_of(roles_of(layout, twin_start, twin_goal)),
  )

  prove every id in 0..places.size {
    role_of(layout, start, goal, id).0 == role_of(layout, twin_start, twin_goal, places[id]).0
      and spots_match(
        role_of(layout, start, goal, id).1,
        role_of(layout, twin_start, twin_goal, places[id]).1,
        places,
      )
  } by {
    role_moves(layout, start, goal, twin_start, twin_goal, places, letters, id)
  }

  tours_only_change_order(
    roles_of(layout, start, goal),
    roles_of(layout, twin_start, twin_goal),
    places,
  )
}

proof fn has_one_order(first: List<Tour>, second: List<Tour>) {
  require is_permutation(first, second), first.is_sorted(), second.is_sorted()
  claim first == second

  permutation_sorted(first, second, (a, b) => a < b)
}

// Whether this is the puzzle's shape.
pub spec fn describes(shape: Shape, puzzle: Puzzle) -> Bool {
  (start, goal) = (puzzle.yards[0], puzzle.yards[puzzle.moves.size])
  is_shape_of(shape, puzzle.layout, start, goal) and has_each_once(puzzle.layout, start, goal)
}

pub proof fn twins_have_one_shape(first: Puzzle, second: Puzzle, shape: Shape, other: Shape) {
  require first.layout == second.layout, describes(shape, first), describes(other, second)
  claim if are_twins(first, second) { shape == other }

  (layout, start, goal) = (first.layout, first.yards[0], first.yards[first.moves.size])
  (twin_start, twin_goal) = (second.yards[0], second.yards[second.moves.size])
  (tours, twin_tours) =
    (tours_of(roles_of(layout, start, goal)), tours_of(roles_of(layout, twin_start, twin_goal)))
  prove every places: List<Int> {
    every letters: List<Vehicle> {
      if is_trade(layout, places)
          and becomes(start, twin_start, places, letters)
          and becomes(goal, twin_goal, places, letters) {
        is_permutation(tours, twin_tours)
      }
    }
  } by {
    roles_move(layout, start, goal, twin_start, twin_goal, places, letters)
  }

  if are_twins(first, second) { has_one_order(shape.tours, other.tours) }
}

// So a deck with no twins has no puzzle twice.
pub proof fn same_puzzles_are_twins(first: Puzzle, second: Puzzle) {
  require first.yards[0].rows == second.yards[0].rows
  require first.yards[first.moves.size].rows == second.yards[second.moves.size].rows
  claim are_twins(first, second)

  places = range_list(0, first.layout.tracks.size)
  prove becomes(first.yards[0], second.yards[0], places, [])
}
