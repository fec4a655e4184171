// Sets out the cars for the start of a puzzle.
import ./layout { Layout }
import ./rulebook { count_in }
import ./yard { Vehicle, Yard, engine }

// Each car has a letter.
pub type CarCount = Int where 1 <= it <= 26

// Whether the yard has the engine and the first `cars` letters, once each, and nothing else.
pub spec fn has_cars(yard: Yard, cars: Int) -> Bool {
  every vehicle: Vehicle {
    count_in(yard, vehicle) == Int(vehicle == engine or 0 <= Int(vehicle) - 'A' < cars)
  }
}

// Whether the engine has its home track to itself, and nothing is on the points.
pub spec fn is_at_rest(layout: Layout, yard: Yard) -> Bool {
  yard.engine_track == layout.home and yard.rows[layout.home] == [engine] and yard.came_from is none
}

pub spec fn is_start(layout: Layout, cars: Int, yard: Yard) -> Bool {
  yard.fits(layout) and is_at_rest(layout, yard) and has_cars(yard, cars)
}

// A share says how many of the cars stand on each track.
pub spec fn is_share(rooms: [Int], cars: Int, share: [Int]) -> Bool {
  share.size == rooms.size
    and share.sum() == cars
    and every id, count in share { 0 <= count <= rooms[id] }
}

pub spec fn has_share(layout: Layout, start: Yard, share: [Int]) -> Bool {
  start.rows.size == share.size
    and every id, count in share { id == layout.home or start.rows[id].size == count }
}

// How many cars may start on each track.
pub fn rooms_for_cars(layout: Layout) -> List<Int> {
  claim result.size == layout.tracks.size and result.sum() == layout.parking_room()
  claim every id, room in result {
    room == if id == layout.home { 0 } else { Int(layout.tracks[id].room) }
  }

  var rooms = layout.tracks.map(track => Int(track.room))
  rooms[layout.home] = 0
  rooms
}

// The cars are lettered in order, which makes a start quick to set out. It also means that two
// different puzzles are never the same one with its cars renamed.
pub fn set_out(layout: Layout, cars: CarCount, share: [Int]) -> Yard {
  proved require is_share(rooms_for_cars(layout), cars, share)
  claim is_start(layout, cars, result) and has_share(layout, result, share)

  var rows = List.filled(layout.tracks.size, List<Vehicle>()), placed = 0
  rows[layout.home].push(engine)
  for id, count in share {
    invariant rows.size == layout.tracks.size and rows[layout.home] == [engine]
    invariant 0 <= placed and placed + share[id..].sum() == cars
    invariant every i, row in rows {
      i == layout.home or row.size == if i < id { share[i] } else { 0 }
    }

    invariant has_letters(rows, placed)

    prove share[id + 1..].sum() >= 0
    for car in placed..placed + count {
      invariant rows.size == layout.tracks.size and rows[layout.home] == [engine]
      invariant every i, row in rows {
        i == layout.home
          or row.size == if i < id { share[i] } else if i == id { car - placed } else { 0 }
      }

      invariant has_letters(rows, car)

      rows[id].push('A' + u8(car))
    }

    placed += count
  }

  Yard { rows, engine_track: layout.home }
}

spec fn has_letters(rows: [List<Vehicle>], cars: Int) -> Bool {
  every vehicle: Vehicle {
    rows.sum(row => row.count_of(vehicle))
      == Int(vehicle == engine or 0 <= Int(vehicle) - 'A' < cars)
  }
}
