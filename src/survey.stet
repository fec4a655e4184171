// Explores the yards that can be reached from one start, nearest first.
part proofs/survey

import ./layout { Layout }
import ./rulebook { cannot_be_beaten, is_move, is_play }
import ./yard { Move, Yard }

// How far to explore. A limit leaves distant yards out, and never makes a distance wrong.
pub data Limits { max_moves: Size, max_yards: Size }

pub type Survey {
  pub readonly layout: Layout,
  pub readonly start: Yard,
  // The fewest moves that lead to each yard that was found, nearest first.
  pub readonly distances: Map<Yard, Size>,
  // Whether `max_yards` ended the search.
  pub readonly was_cut_short: Bool,
}
  claim every goal, distance in @distances { cannot_be_beaten(@layout, @start, goal, distance) }

// Gives `distance` to each yard that's one move from `yard` and is new, and adds it to `found`.
fn expand(
  layout: Layout,
  yard: Yard,
  distance: Size,
  edit distances: Map<Yard, Size>,
  edit found: List<Yard>,
) {
  proved require every _, d in distances { d <= distance }
  claim only_adds(old distances, distances, distance)
  claim is_expanded(layout, distances, yard, distance)
  claim if lists_all_at(old found, old distances, distance) {
    lists_all_at(found, distances, distance)
  }

  moves = yard.moves(layout)
  for at, move in moves {
    invariant every i in 0..at {
      every next: Yard {
        if is_move(layout, yard, moves[i], next) { distances.has(next) }
      }
    }

    next = yard.after(layout, move)
    if not distances.has(next) {
      distances[next] = distance
      found.push(next)
    }
  }
}

pub fn Survey.explore(layout: Layout, start: Yard, limits: Limits) -> Survey {
  claim result.layout == layout and result.start == start

  var distances = Map<Yard, Size>(), frontier: List<Yard> = [start], radius: Size = 0
  distances[start] = 0
  while radius < limits.max_moves and not frontier.is_empty() {
    invariant is_searched(layout, start, distances, radius)
    invariant every _, d in distances { d <= radius }
    invariant lists_all_at(frontier, distances, radius)

    var found = List<Yard>()
    for at, yard in frontier {
      invariant is_searched(layout, start, distances, radius)
      invariant lists_all_at(frontier, distances, radius)
        and lists_all_at(found, distances, radius + 1)
      invariant every i in 0..at { is_expanded(layout, distances, frontier[i], radius + 1) }

      if distances.size >= limits.max_yards {
        proof distances_are_shortest(layout, start, distances, radius)
        return Survey { layout, start, distances, was_cut_short: true }
      }

      expand(layout, yard, radius + 1, edit distances, edit found)
    }

    frontier = found
    radius += 1
  }

  proof distances_are_shortest(layout, start, distances, radius)
  Survey { layout, start, distances, was_cut_short: false }
}
