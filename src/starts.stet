// Chooses the starts that a run tries, and their order. The first starts are always tried, and
// further ones are drawn from the rest for as long as they're wanted.
import random
import ./layout { Layout }
import ./parking { CarCount, has_share, is_share, is_start, rooms_for_cars, set_out }
import ./pool { Pool }
import ./yard { Yard }

// How widely to look. More would find slightly harder puzzles, more slowly.
const max_first_starts = 10

// A draw may repeat an earlier one, and a small layout never gives ten different starts.
const max_first_draws = 200

// Whether these starts have every way to share out the cars among the tracks.
pub spec fn is_every_start(layout: Layout, cars: Int, starts: [Yard]) -> Bool {
  every share: List<Int> {
    if is_share(rooms_for_cars(layout), cars, share) {
      any start in starts { has_share(layout, start, share) }
    }
  }
}

// Whether there are more than `count` of those ways.
pub spec fn has_more_starts(layout: Layout, cars: Int, count: Int) -> Bool {
  any shares: List<List<Int>> {
    shares.size > count
      and shares.all_distinct(share => share)
      and every share in shares { is_share(rooms_for_cars(layout), cars, share) }
  }
}

pub type Starts {
  pub readonly layout: Layout,
  pub readonly cars: CarCount,
  pub readonly first: List<Yard>,
  pub readonly tried: Set<Yard> = Set(),
  untried: Pool,
  // This draws the further starts, so their order depends on the seed and not on what's found.
  rng: random.Rng,
}
  claim every start in @first { is_start(@layout, @cars, start) }
  claim @first.all_distinct(start => start)
  claim has_more_starts(@layout, @cars, 10) or is_every_start(@layout, @cars, @first)
  claim @untried.layout == @layout and @untried.cars == @cars
  claim every start in @tried { @untried.has_removed(start) }

// With `trades_tracks`, a further start counts as tried if it's the same as a tried one once like
// tracks trade places.
pub fn Starts.new(
  layout: Layout,
  cars: CarCount,
  trades_tracks: Bool,
  edit rng: random.Rng,
) -> Starts {
  proved require cars <= layout.parking_room()
  claim result.layout == layout and result.cars == cars

  first = first_starts(layout, cars, edit rng)
  Starts { layout, cars, first, untried: Pool(layout, cars, trades_tracks), rng }
}

pub fn Starts.are_all_tried(self) -> Bool { @untried.size() == 0 }

// Returns another start, which then counts as tried.
pub fn Starts.next(edit self, wants_further: Bool) -> Yard? {
  claim @layout == old @layout and @cars == old @cars and @first == old @first
  claim every start in old @tried { @tried.has(start) }

  // No start is tried twice.
  claim if result is some(start) {
    is_start(@layout, @cars, start) and @tried.has(start) and not (old @tried).has(start)
  }

  claim if result is some(start) { wants_further or @first.has(start) }
  claim if result is none {
    every start in @first { @tried.has(start) }
  }

  start: Yard = if @first.first_where(each => not @tried.has(each)) is some(waiting) {
    waiting
  } else if wants_further and not @are_all_tried() {
    index = @rng.below(@untried.size())
    @untried.start_at(index)
  } else {
    return none
  }

  @untried.remove(start)
  @tried.add(start)
  start
}

fn first_starts(layout: Layout, cars: CarCount, edit rng: random.Rng) -> List<Yard> {
  proved require cars <= layout.parking_room()
  claim every start in result { is_start(layout, cars, start) }
  claim result.all_distinct(start => start)
  claim has_more_starts(layout, cars, 10) or is_every_start(layout, cars, result)

  rooms = rooms_for_cars(layout)
  var first = List<Yard>()
  for _ in 0..max_first_draws {
    if first.size < max_first_starts {
      first.push_unique(set_out(layout, cars, random_share(rooms, cars, edit rng)))
    }
  }

  // Chance can miss an unlikely start, even where there are few enough to try them all.
  listed = list_starts(layout, cars, max_first_starts + 1)
  if listed.size <= max_first_starts {
    for at, start in listed {
      invariant every earlier in listed[..at] { first.has(earlier) }

      first.push_unique(start)
    }
  }

  first
}

// Numbers the spaces from the first track to the last, and draws a different one for each car.
fn random_share(rooms: [Int], cars: CarCount, edit rng: random.Rng) -> List<Int> {
  proved require cars <= rooms.sum() and every room in rooms { room >= 0 }
  claim is_share(rooms, cars, result)

  var taken = rng.sample(List.filled_by(rooms.sum(), space => space), cars)
  taken.sort()

  // No space is drawn twice, which is why no track gets more cars than it has room for.
  prove every i in 1..cars { taken[i - 1] < taken[i] }

  var share = List<Int>(), placed = 0, first_space = 0
  for id, room in rooms {
    invariant is_share(rooms[..id], placed, share) and first_space == rooms[..id].sum()

    var count = 0
    while placed + count < cars and taken[placed + count] < first_space + room {
      invariant 0 <= count <= room and placed + count <= cars
      invariant placed + count == cars or taken[placed + count] >= first_space + count

      count += 1
    }

    share.push(count)
    placed += count
    first_space += room
  }

  share
}

// Returns every start, or `most` of them if there are more.
fn list_starts(layout: Layout, cars: CarCount, most: Size) -> List<Yard> {
  claim every start in result { is_start(layout, cars, start) }
  claim if result.size < most {
    is_every_start(layout, cars, result)
  } else {
    has_more_starts(layout, cars, most - 1)
  }

  list_shares(rooms_for_cars(layout), cars, most).map(share => set_out(layout, cars, share))
}

// Returns every share, or `most` of them if there are more.
fn list_shares(rooms: [Int], cars: Int, most: Int) -> List<List<Int>> {
  proved require cars >= 0
  claim every share in result { is_share(rooms, cars, share) }
  claim result.all_distinct(share => share)
  claim result.size >= most or every share: List<Int> {
    if is_share(rooms, cars, share) { result.has(share) }
  }

  decreases rooms.size

  if most <= 0 or cars > rooms.sum() { return [] }
  if rooms.is_empty() { return [List<Int>()] }

  var shares = List<List<Int>>()
  for count in 0..min(cars, rooms[0]) + 1 {
    // Unless there are enough, these are all the shares with fewer cars on the first track.
    invariant every share in shares { is_share(rooms, cars, share) and share[0] < count }
    invariant shares.size >= most or every share: List<Int> {
      if is_share(rooms, cars, share) and share[0] < count { shares.has(share) }
    }

    rests = list_shares(rooms[1..], cars - count, most - shares.size)
    found = rests.map(rest => [count] + rest)
    prove every j, share in found { share[1..] == rests[j] }
    prove every share: List<Int> {
      if shares.size + rests.size < most and is_share(rooms, cars, share) and share[0] == count {
        found.has(share)
      }
    } by {
      prove is_share(rooms[1..], cars - count, share[1..])
      prove share == [count] + share[1..]
    }

    shares.append(found)
  }

  shares
}
