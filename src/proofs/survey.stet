// Why a search by layers finds the fewest moves.
part of survey

// Whether all that's one move from `yard` has been found, at a distance of `limit` or less.
spec fn is_expanded(layout: Layout, distances: Map<Yard, Size>, yard: Yard, limit: Int) -> Bool {
  every move: Move {
    every next: Yard {
      if is_move(layout, yard, move, next) { distances.get(next) is some(d) and d <= limit }
    }
  }
}

spec fn only_adds(before: Map<Yard, Size>, after: Map<Yard, Size>, distance: Int) -> Bool {
  (every yard, d in before { after.get(yard) == d })
    and every yard, d in after { before.has(yard) or d == distance }
}

spec fn lists_all_at(yards: [Yard], distances: Map<Yard, Size>, distance: Int) -> Bool {
  every yard, d in distances { d != distance or yards.has(yard) }
}

spec fn are_all_at(yards: [Yard], distances: Map<Yard, Size>, distance: Int) -> Bool {
  every yard in yards { distances.get(yard) == distance }
}

// Every layer below `radius` has been expanded, and that one may be under way.
spec fn is_searched(layout: Layout, start: Yard, distances: Map<Yard, Size>, radius: Int) -> Bool {
  distances.get(start) == 0 and every yard, d in distances {
    d <= radius + 1 and (d >= radius or is_expanded(layout, distances, yard, d + 1))
  }
}

// Within the radius, no play gets ahead of the search. This follows one from its yard at `first`,
// which was found within `distance`, to its yard at `last`.
proof fn search_keeps_up(
  layout: Layout,
  distances: Map<Yard, Size>,
  radius: Int,
  yards: [Yard],
  moves: [Move],
  first: Int,
  distance: Int,
  last: Int,
) {
  require is_play(layout, yards, moves), is_searched(layout, yards[0], distances, radius)
  require 0 <= first <= last <= moves.size, distance + last - first <= radius
  require distances.get(yards[first]) is some(d) and d <= distance
  claim distances.get(yards[last]) is some(d) and d <= distance + last - first
  decreases last

  if last > first {
    search_keeps_up(layout, distances, radius, yards, moves, first, distance, last - 1)
  }
}

// If a yard on a shortest play were nearer than its place in it, the play's end would be too.
proof fn shortest_play_is_found(
  layout: Layout,
  distances: Map<Yard, Size>,
  radius: Int,
  yards: [Yard],
  moves: [Move],
  at: Int,
) {
  require is_play(layout, yards, moves), is_searched(layout, yards[0], distances, radius)
  require distances.get(yards[moves.size]) == moves.size, 0 <= at <= moves.size
  claim distances.get(yards[at]) == at

  if at < moves.size {
    search_keeps_up(layout, distances, radius, yards, moves, 0, 0, at)
    if distances.get(yards[at]) is some(d) and d < at {
      search_keeps_up(layout, distances, radius, yards, moves, at, d, moves.size)
    }
  }
}

proof fn stays_searched(
  layout: Layout,
  start: Yard,
  before: Map<Yard, Size>,
  after: Map<Yard, Size>,
  radius: Int,
) {
  require is_searched(layout, start, before, radius), only_adds(before, after, radius + 1)
  claim is_searched(layout, start, after, radius)
}

proof fn ways_back_remain(
  layout: Layout,
  start: Yard,
  before: Map<Yard, Size>,
  after: Map<Yard, Size>,
  distance: Int,
) {
  require leads_back_to(layout, start, before), only_adds(before, after, distance), distance > 0
  require every yard, _ in after {
    before.has(yard)
      or (is_possible(layout, yard) and has_move_to(layout, before, yard, distance - 1))
  }

  claim leads_back_to(layout, start, after)

  prove every yard, d in after {
    if has_move_to(layout, before, yard, d - 1) { has_move_to(layout, after, yard, d - 1) }
  }
}

proof fn distances_are_shortest(
  layout: Layout,
  start: Yard,
  distances: Map<Yard, Size>,
  radius: Int,
) {
  require is_searched(layout, start, distances, radius)
  claim every goal, distance in distances { cannot_be_beaten(layout, start, goal, distance) }
  claim has_every_shortest_play(layout, start, distances)

  prove every yards: List<Yard> {
    every moves: List<Move> {
      if is_play(layout, yards, moves) and yards[0] == start and moves.size <= radius {
        distances.get(yards[moves.size]) is some(d) and d <= moves.size
      }
    }
  } by {
    search_keeps_up(layout, distances, radius, yards, moves, 0, 0, moves.size)
  }

  prove every yards: List<Yard> {
    every moves: List<Move> {
      if is_play(layout, yards, moves)
          and yards[0] == start
          and distances.get(yards[moves.size]) == moves.size {
        every i, yard in yards { distances.get(yard) == i }
      }
    }
  } by {
    prove every i, yard in yards { distances.get(yard) == i } by {
      shortest_play_is_found(layout, distances, radius, yards, moves, i)
    }
  }
}
