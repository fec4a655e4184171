// Sets out the cars for the start of a puzzle.
import random
import ./layout { Layout }
import ./rulebook { count_in }
import ./yard { Vehicle, Yard, engine }

// Each car has a letter.
pub type CarCount = Int where 1 <= it <= 26

const draws_for_starts = 200

// Whether the yard has the engine and the first `cars` letters, once each, and nothing else.
pub spec fn has_cars(yard: Yard, cars: Int) -> Bool {
  every vehicle: Vehicle {
    count_in(yard, vehicle) == Int(vehicle == engine or 0 <= Int(vehicle) - 'A' < cars)
  }
}

// Whether the engine has its home track to itself, and nothing is on the points.
pub spec fn is_at_rest(layout: Layout, yard: Yard) -> Bool {
  yard.engine_track == layout.home and yard.rows[layout.home] == [engine] and yard.came_from is none
}

pub spec fn is_start(layout: Layout, cars: Int, yard: Yard) -> Bool {
  yard.fits(layout) and is_at_rest(layout, yard) and has_cars(yard, cars)
}

// A share says how many of the cars stand on each track.
pub spec fn is_share(rooms: [Int], cars: Int, share: [Int]) -> Bool {
  share.size == rooms.size
    and share.sum() == cars
    and every id, count in share { 0 <= count <= rooms[id] }
}

spec fn has_share(layout: Layout, start: Yard, share: [Int]) -> Bool {
  start.rows.size == share.size
    and every id, count in share { id == layout.home or start.rows[id].size == count }
}

// Whether these starts have every way to share out the cars among the tracks.
pub spec fn is_every_start(layout: Layout, cars: Int, starts: [Yard]) -> Bool {
  every share: List<Int> {
    if is_share(rooms_for_cars(layout), cars, share) {
      any start in starts { has_share(layout, start, share) }
    }
  }
}

// Whether there are more than `count` of those ways.
pub spec fn has_more_starts(layout: Layout, cars: Int, count: Int) -> Bool {
  any shares: List<List<Int>> {
    shares.size > count
      and shares.all_distinct(share => share)
      and every share in shares { is_share(rooms_for_cars(layout), cars, share) }
  }
}

// How many cars may start on each track.
pub fn rooms_for_cars(layout: Layout) -> List<Int> {
  claim result.size == layout.tracks.size and result.sum() == layout.parking_room()
  claim every id, room in result {
    room == if id == layout.home { 0 } else { Int(layout.tracks[id].room) }
  }

  var rooms = layout.tracks.map(track => Int(track.room))
  rooms[layout.home] = 0
  rooms
}

// The cars are lettered in order, which makes a start quick to set out. It also means that two
// different puzzles are never the same one with its cars renamed.
pub fn set_out(layout: Layout, cars: CarCount, share: [Int]) -> Yard {
  proved require is_share(rooms_for_cars(layout), cars, share)
  claim is_start(layout, cars, result) and has_share(layout, result, share)

  var rows = List.filled(layout.tracks.size, List<Vehicle>()), placed = 0
  rows[layout.home].push(engine)
  for id, count in share {
    invariant rows.size == layout.tracks.size and rows[layout.home] == [engine]
    invariant 0 <= placed and placed + share[id..].sum() == cars
    invariant every i, row in rows {
      i == layout.home or row.size == if i < id { share[i] } else { 0 }
    }

    invariant has_letters(rows, placed)

    prove share[id + 1..].sum() >= 0
    for car in placed..placed + count {
      invariant rows.size == layout.tracks.size and rows[layout.home] == [engine]
      invariant every i, row in rows {
        i == layout.home
          or row.size == if i < id { share[i] } else if i == id { car - placed } else { 0 }
      }

      invariant has_letters(rows, car)

      rows[id].push('A' + u8(car))
    }

    placed += count
  }

  Yard { rows, engine_track: layout.home }
}

spec fn has_letters(rows: [List<Vehicle>], cars: Int) -> Bool {
  every vehicle: Vehicle {
    rows.sum(row => row.count_of(vehicle))
      == Int(vehicle == engine or 0 <= Int(vehicle) - 'A' < cars)
  }
}

// Numbers the spaces from the first track to the last, and draws a different one for each car.
fn random_share(rooms: [Int], cars: CarCount, edit rng: random.Rng) -> List<Int> {
  proved require cars <= rooms.sum() and every room in rooms { room >= 0 }
  claim is_share(rooms, cars, result)

  var taken = rng.sample(List.filled_by(rooms.sum(), space => space), cars)
  taken.sort()

  // No space is drawn twice, which is why no track gets more cars than it has room for.
  prove every i in 1..cars { taken[i - 1] < taken[i] }

  var share = List<Int>(), placed = 0, first_space = 0
  for id, room in rooms {
    invariant is_share(rooms[..id], placed, share) and first_space == rooms[..id].sum()

    var count = 0
    while placed + count < cars and taken[placed + count] < first_space + room {
      invariant 0 <= count <= room and placed + count <= cars
      invariant placed + count == cars or taken[placed + count] >= first_space + count

      count += 1
    }

    share.push(count)
    placed += count
    first_space += room
  }

  share
}

// Returns up to `most` starts, all different.
pub fn random_starts(
  layout: Layout,
  cars: CarCount,
  most: Size,
  edit rng: random.Rng,
) -> List<Yard> {
  proved require cars <= layout.parking_room()
  claim every start in result { is_start(layout, cars, start) }
  claim every j in 0..result.size {
    every i in 0..j { result[i] != result[j] }
  }

  rooms = rooms_for_cars(layout)
  var starts = List<Yard>()
  for _ in 0..draws_for_starts {
    if starts.size < most {
      starts.push_unique(set_out(layout, cars, random_share(rooms, cars, edit rng)))
    }
  }

  starts
}

// Returns every share, or the first `most` of them.
fn first_shares(rooms: [Int], cars: Int, most: Int) -> List<List<Int>> {
  proved require cars >= 0
  claim every share in result { is_share(rooms, cars, share) }
  claim result.all_distinct(share => share)
  claim result.size >= most or every share: List<Int> {
    if is_share(rooms, cars, share) { result.has(share) }
  }

  decreases rooms.size

  if most <= 0 or cars > rooms.sum() { return [] }
  if rooms.is_empty() { return [List<Int>()] }

  var shares = List<List<Int>>()
  for count in 0..min(cars, rooms[0]) + 1 {
    // Unless there are enough, these are all the shares with fewer cars on the first track.
    invariant every share in shares { is_share(rooms, cars, share) and share[0] < count }
    invariant shares.size >= most or every share: List<Int> {
      if is_share(rooms, cars, share) and share[0] < count { shares.has(share) }
    }

    rests = first_shares(rooms[1..], cars - count, most - shares.size)
    found = rests.map(rest => [count] + rest)
    prove every j, share in found { share[1..] == rests[j] }
    prove every share: List<Int> {
      if shares.size + rests.size < most and is_share(rooms, cars, share) and share[0] == count {
        found.has(share)
      }
    } by {
      prove is_share(rooms[1..], cars - count, share[1..])
      prove share == [count] + share[1..]
    }

    shares.append(found)
  }

  shares
}

// Returns every start, or the first `most` of them.
pub fn first_starts(layout: Layout, cars: CarCount, most: Size) -> List<Yard> {
  claim every start in result { is_start(layout, cars, start) }
  claim if result.size < most {
    is_every_start(layout, cars, result)
  } else {
    has_more_starts(layout, cars, most - 1)
  }

  first_shares(rooms_for_cars(layout), cars, most).map(share => set_out(layout, cars, share))
}
