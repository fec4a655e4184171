// Why a search by layers finds the fewest moves.
part of survey

// Whether all that's one move from `yard` has been found, at a distance of `limit` or less.
spec fn is_expanded(layout: Layout, distances: Map<Yard, Size>, yard: Yard, limit: Int) -> Bool {
  every move: Move {
    every next: Yard {
      if is_move(layout, yard, move, next) { distances.get(next) is some(d) and d <= limit }
    }
  }
}

spec fn only_adds(before: Map<Yard, Size>, after: Map<Yard, Size>, distance: Int) -> Bool {
  (every yard, d in before { after.get(yard) == d })
    and every yard, d in after { before.has(yard) or d == distance }
}

spec fn lists_all_at(yards: [Yard], distances: Map<Yard, Size>, distance: Int) -> Bool {
  every yard, d in distances { d != distance or yards.has(yard) }
}

// Every layer below `radius` has been expanded, and that one may be under way.
spec fn is_searched(layout: Layout, start: Yard, distances: Map<Yard, Size>, radius: Int) -> Bool {
  distances.get(start) == 0 and every yard, d in distances {
    d <= radius + 1 and (d >= radius or is_expanded(layout, distances, yard, d + 1))
  }
}

// Within the radius, no play gets ahead of the search.
proof fn search_keeps_up(
  layout: Layout,
  distances: Map<Yard, Size>,
  radius: Int,
  yards: [Yard],
  moves: [Move],
  count: Int,
) {
  require is_play(layout, yards, moves), is_searched(layout, yards[0], distances, radius)
  require 0 <= count <= moves.size, count <= radius
  claim distances.get(yards[count]) is some(d) and d <= count
  decreases count

  if count > 0 {
    search_keeps_up(layout, distances, radius, yards, moves, count - 1)
  }
}

proof fn distances_are_shortest(
  layout: Layout,
  start: Yard,
  distances: Map<Yard, Size>,
  radius: Int,
) {
  require is_searched(layout, start, distances, radius)
  claim every goal, distance in distances { cannot_be_beaten(layout, start, goal, distance) }

  prove every yards: List<Yard> {
    every moves: List<Move> {
      if is_play(layout, yards, moves) and yards[0] == start and moves.size <= radius {
        distances.get(yards[moves.size]) is some(d) and d <= moves.size
      }
    }
  } by {
    search_keeps_up(layout, distances, radius, yards, moves, moves.size)
  }
}
