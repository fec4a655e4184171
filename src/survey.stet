// Explores the yards that can be reached from one start, nearest first.
part proofs/survey

import ./layout { Layout }
import ./rulebook { cannot_be_beaten, is_move, is_play, is_possible }
import ./yard { Move, Yard }

// How far to explore. Each yard that's found counts as one position. A limit leaves distant yards
// out, and never makes a distance wrong.
pub data Limits { max_moves: Size, max_positions: Size }

pub type Survey {
  pub readonly layout: Layout,
  pub readonly start: Yard,
  // The fewest moves that lead to each yard that was found, nearest first.
  pub readonly distances: Map<Yard, Size>,
  // Whether `max_positions` ended the search.
  pub readonly was_cut_short: Bool,
}
  claim every goal, distance in @distances { cannot_be_beaten(@layout, @start, goal, distance) }
  claim is_possible(@layout, @start) and leads_back_to(@layout, @start, @distances)
  claim has_every_shortest_play(@layout, @start, @distances)

// Whether one move leads from `yard` to a yard that's at `distance`.
pub spec fn has_move_to(
  layout: Layout,
  distances: Map<Yard, Size>,
  yard: Yard,
  distance: Int,
) -> Bool {
  opaque

  any move: Move {
    any next: Yard {
      is_move(layout, yard, move, next) and distances.get(next) == distance
    }
  }
}

// Whether each yard is the start, or is one move from a yard that's nearer to it.
pub spec fn leads_back_to(layout: Layout, start: Yard, distances: Map<Yard, Size>) -> Bool {
  opaque

  every yard, distance in distances {
    is_possible(layout, yard)
      and if distance == 0 {
        yard == start
      } else {
        has_move_to(layout, distances, yard, distance - 1)
      }
  }
}

// Whether all the shortest ways to a yard were found, if that yard was.
pub spec fn has_every_shortest_play(
  layout: Layout,
  start: Yard,
  distances: Map<Yard, Size>,
) -> Bool {
  opaque

  every yards: List<Yard> {
    every moves: List<Move> {
      if is_play(layout, yards, moves)
          and yards[0] == start
          and distances.get(yards[moves.size]) == moves.size {
        every i, yard in yards { distances.get(yard) == i }
      }
    }
  }
}

// Gives `distance` to each yard that's one move from `yard` and is new, and adds it to `found`.
fn expand(
  layout: Layout,
  yard: Yard,
  distance: Size,
  edit distances: Map<Yard, Size>,
  edit found: List<Yard>,
) {
  proved require every _, d in distances { d <= distance }
  proved require is_possible(layout, yard) and distances.get(yard) == distance - 1
  claim only_adds(old distances, distances, distance)
  claim every next, _ in distances {
    (old distances).has(next)
      or (is_possible(layout, next) and has_move_to(layout, old distances, next, distance - 1))
  }

  claim if are_all_at(old found, old distances, distance) { are_all_at(found, distances, distance) }
  claim is_expanded(layout, distances, yard, distance)
  claim if lists_all_at(old found, old distances, distance) {
    lists_all_at(found, distances, distance)
  }

  moves = yard.moves(layout)
  for at, move in moves {
    invariant every i in 0..at {
      every next: Yard {
        if is_move(layout, yard, moves[i], next) { distances.has(next) }
      }
    }

    next = yard.after(layout, move)
    proof rulebook.any_move_can_be_undone(layout, yard, move, next)
    prove has_move_to(layout, old distances, next, distance - 1)
    if not distances.has(next) {
      distances[next] = distance
      found.push(next)
    }
  }
}

pub fn Survey.explore(layout: Layout, start: Yard, limits: Limits) -> Survey {
  proved require start.fits(layout) and start.came_from is none
  claim result.layout == layout and result.start == start
  claim every _, distance in result.distances { distance <= limits.max_moves }

  var distances = Map<Yard, Size>(), frontier: List<Yard> = [start], radius: Size = 0
  distances[start] = 0
  while radius < limits.max_moves and not frontier.is_empty() {
    invariant is_searched(layout, start, distances, radius)
    invariant every _, d in distances { d <= radius }
    invariant lists_all_at(frontier, distances, radius)
    invariant are_all_at(frontier, distances, radius) and radius <= limits.max_moves
    invariant leads_back_to(layout, start, distances)

    var found = List<Yard>()
    for at, yard in frontier {
      invariant is_searched(layout, start, distances, radius)
      invariant lists_all_at(frontier, distances, radius)
        and lists_all_at(found, distances, radius + 1)
      invariant every i in 0..at { is_expanded(layout, distances, frontier[i], radius + 1) }
      invariant are_all_at(frontier, distances, radius) and are_all_at(found, distances, radius + 1)
      invariant leads_back_to(layout, start, distances)

      if distances.size >= limits.max_positions {
        proof distances_are_shortest(layout, start, distances, radius)
        return Survey { layout, start, distances, was_cut_short: true }
      }

      spec before = distances
      expand(layout, yard, radius + 1, edit distances, edit found)
      proof ways_back_remain(layout, start, before, distances, radius + 1)
      proof stays_searched(layout, start, before, distances, radius)
    }

    frontier = found
    radius += 1
  }

  proof distances_are_shortest(layout, start, distances, radius)
  Survey { layout, start, distances, was_cut_short: false }
}
