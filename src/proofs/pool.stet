// Why `Pool.start_at` never returns a start that was removed.
//
// Its index always stays below the ways that are left, less those that are gone. At the last track
// there's one way left, so none is gone. But a removed start is counted as gone at every track.
part of pool

spec fn loads_of(kinds: [Int], home: Int, start: Yard) -> List<Load> {
  range_list(0, kinds.size).map(
    id => (
      kinds[id],
      if id == home or id >= start.rows.size { 0 } else { Int(start.rows[id].size) },
    )
  )
}

spec fn of_kind(loads: [Load], kind: Int) -> Int { loads.count(load => load.0 == kind) }

spec fn has_kinds(loads: [Load], kinds: [Int]) -> Bool {
  every kind: Int { of_kind(loads, kind) == kinds.count(other => other == kind) }
}

// How many orders the loads have, if only those of one kind trade places.
spec fn orders(loads: [Load]) -> Int {
  claim result >= 1

  first = loads.first() else return 1
  (orders(loads[1..]) * of_kind(loads, first.0)).ceil_div(loads.count_of(first))
}

spec fn stands_for(family: Family, loads: [Load]) -> Bool {
  is_permutation(family.loads, loads) and family.size >= orders(loads)
}

// The ways to share `cars`, with at least `count` on the first track. `later` has the ways for the
// tracks after it.
spec fn ways_from(later: [Int], room: Int, cars: Int, count: Int) -> Int {
  if 0 <= count <= min(room, cars) and cars < later.size {
    later[max(cars - room, 0)..cars - count + 1].sum()
  } else {
    0
  }
}

spec fn counts_ways(ways: [List<Int>], rooms: [Int], cars: Int) -> Bool {
  ways.size == rooms.size + 1
    and (every row in ways { row.size == cars + 1 })
    and (every n in 0..=cars { ways[rooms.size][n] == Int(n == 0) })
    and every id, room in rooms {
      every n in 0..=cars { ways[id][n] == ways_from(ways[id + 1], room, n, 0) }
    }
}

spec fn loads_in(removed: [Family], overlap: Overlap) -> [Load] {
  if 0 <= overlap.family < removed.size { removed[overlap.family].loads } else { [] }
}

spec fn total(overlaps: [Overlap]) -> Int { overlaps.sum(overlap => overlap.starts) }

// Whether `loads` has every load of `part`, at least as often.
spec fn is_within(part: [Load], loads: [Load]) -> Bool {
  every load in part { part.count_of(load) <= loads.count_of(load) }
}

// How many of an overlap's starts go on with `next`.
spec fn starts_with(loads: [Load], starts: Int, settled: [Load], next: Load) -> Int {
  opaque

  unused = loads.count_of(next) - settled.count_of(next)
  tracks_left = of_kind(loads, next.0) - of_kind(settled, next.0)
  if unused > 0 and tracks_left != 0 { starts * unused / tracks_left } else { 0 }
}

spec fn gone_with(removed: [Family], overlaps: [Overlap], settled: [Load], next: Load) -> Int {
  overlaps.sum(overlap => starts_with(loads_in(removed, overlap), overlap.starts, settled, next))
}

// Whether `kept` has just the overlaps that go on with `next`, each with the starts that do.
spec fn is_narrowed(
  removed: [Family],
  overlaps: [Overlap],
  settled: [Load],
  next: Load,
  kept: [Overlap],
) -> Bool {
  total(kept) == gone_with(removed, overlaps, settled, next)
    and (every after in kept {
      any before in overlaps {
        goes_on(removed, before, settled, next) and becomes(removed, before, settled, next, after)
      }
    })
    and every before in overlaps {
      if goes_on(removed, before, settled, next) {
        any after in kept { becomes(removed, before, settled, next, after) }
      }
    }
}

spec fn goes_on(removed: [Family], overlap: Overlap, settled: [Load], next: Load) -> Bool {
  loads_in(removed, overlap).count_of(next) > settled.count_of(next)
}

spec fn becomes(
  removed: [Family],
  before: Overlap,
  settled: [Load],
  next: Load,
  after: Overlap,
) -> Bool {
  after.family == before.family
    and after.starts == starts_with(loads_in(removed, before), before.starts, settled, next)
}

// Whether the overlap counts every order of `rest`, which follows `settled`.
spec fn covers(removed: [Family], overlap: Overlap, settled: [Load], rest: [Load]) -> Bool {
  is_permutation(loads_in(removed, overlap), settled + rest) and overlap.starts >= orders(rest)
}

spec fn are_possible(removed: [Family], overlaps: [Overlap], settled: [Load]) -> Bool {
  every overlap in overlaps {
    overlap.starts >= 0 and is_within(settled, loads_in(removed, overlap))
  }
}

// Whether the overlaps count every removed start that begins with `settled`.
spec fn are_overlaps(removed: [Family], overlaps: [Overlap], settled: [Load]) -> Bool {
  opaque

  are_possible(removed, overlaps, settled) and every rest: List<Load> {
    if any family in removed { stands_for(family, settled + rest) } {
      any overlap in overlaps { covers(removed, overlap, settled, rest) }
    }
  }
}

proof fn overlaps_begin_whole(removed: [Family], overlaps: [Overlap]) {
  require overlaps.size == removed.size
  require every at, overlap in overlaps {
    overlap.family == at and overlap.starts == removed[at].size and overlap.starts >= 0
  }

  claim are_overlaps(removed, overlaps, [])
  claim total(overlaps) == removed.sum(family => family.size)
}

proof fn a_part_has_fewer(part: [Load], loads: [Load], test: fn(Load) -> Bool) {
  require is_within(part, loads)
  claim part.count(test) <= loads.count(test)
  decreases part.size

  if part.last() is some(last) {
    if loads.find(last) is some(at) {
      a_part_has_fewer(part[..part.size - 1], loads.without(at), test)
    }
  }
}

proof fn orders_narrow(loads: [Load], starts: Int, settled: [Load], next: Load, rest: [Load]) {
  require is_permutation(loads, settled + ([next] + rest)), starts >= orders([next] + rest)
  claim loads.count_of(next) > settled.count_of(next)
  claim starts_with(loads, starts, settled, next) >= orders(rest)

  ahead = [next] + rest
  prove ahead[1..] == rest
  permutation_count_of(loads, settled + ahead, next)
  prove loads.count_of(next) - settled.count_of(next) == ahead.count_of(next)
  prove of_kind(loads, next.0) - of_kind(settled, next.0) == of_kind(ahead, next.0)
  prove starts * ahead.count_of(next) >= orders(rest) * of_kind(ahead, next.0)
}

proof fn overlaps_narrow(
  removed: [Family],
  overlaps: [Overlap],
  settled: [Load],
  next: Load,
  kept: [Overlap],
) {
  require are_overlaps(removed, overlaps, settled),
    is_narrowed(removed, overlaps, settled, next, kept)
  claim are_overlaps(removed, kept, settled + [next])

  prove every overlap in overlaps {
    starts_with(loads_in(removed, overlap), overlap.starts, settled, next) >= 0
  } by {
    a_part_has_fewer(settled, loads_in(removed, overlap), load => load.0 == next.0)
  }

  prove are_possible(removed, kept, settled + [next])
  prove every rest: List<Load> {
    if any family in removed { stands_for(family, settled + [next] + rest) } {
      any overlap in kept { covers(removed, overlap, settled + [next], rest) }
    }
  } by {
    prove settled + [next] + rest == settled + ([next] + rest)
    prove any overlap in overlaps { covers(removed, overlap, settled, [next] + rest) }
    if overlaps.first_where(overlap => covers(removed, overlap, settled, [next] + rest))
        is some(found) {
      orders_narrow(loads_in(removed, found), found.starts, settled, next, rest)
    }
  }
}

proof fn a_removed_start_is_counted(removed: [Family], overlaps: [Overlap], settled: [Load]) {
  require are_overlaps(removed, overlaps, settled)
  claim total(overlaps) >= Int(any family in removed { stands_for(family, settled) })
}

// How many of an overlap's starts have `count` or more cars on the next track.
spec fn starts_from(loads: [Load], starts: Int, settled: [Load], kind: Int, count: Int) -> Int {
  if count <= 0 { return starts }
  starts_from(loads, starts, settled, kind, count - 1)
    - starts_with(loads, starts, settled, (kind, count - 1))
}

spec fn gone_from(
  removed: [Family],
  overlaps: [Overlap],
  settled: [Load],
  kind: Int,
  count: Int,
) -> Int {
  overlaps.sum(
    overlap => starts_from(loads_in(removed, overlap), overlap.starts, settled, kind, count)
  )
}

// How many loads of this kind are left once those with from 0 to `count - 1` cars are skipped.
spec fn at_least(loads: [Load], kind: Int, count: Int) -> Int {
  loads.count(load => load.0 == kind and not (0 <= load.1 < count))
}

proof fn at_least_steps(loads: [Load], kind: Int, count: Int) {
  require count >= 0
  claim at_least(loads, kind, 0) == of_kind(loads, kind)
  claim at_least(loads, kind, count)
    == at_least(loads, kind, count + 1) + loads.count_of((kind, count))
}

// So skipping never uses up more starts than an overlap has.
proof fn starts_keep_their_portion(
  loads: [Load],
  starts: Int,
  settled: [Load],
  kind: Int,
  count: Int,
) {
  require is_within(settled, loads), starts >= 0, count >= 0
  claim starts_from(loads, starts, settled, kind, count)
      * (of_kind(loads, kind) - of_kind(settled, kind))
    >= starts * (at_least(loads, kind, count) - at_least(settled, kind, count))
  claim starts_from(loads, starts, settled, kind, count) >= 0
  decreases count

  at_least_steps(loads, kind, max(count - 1, 0))
  at_least_steps(settled, kind, max(count - 1, 0))
  if count > 0 {
    starts_keep_their_portion(loads, starts, settled, kind, count - 1)
    a_part_has_fewer(settled, loads, load => load.0 == kind)
    a_part_has_fewer(settled, loads, load => load.0 == kind and not (0 <= load.1 < count))
    next = (kind, count - 1)
    prove starts_with(loads, starts, settled, next)
        * (of_kind(loads, kind) - of_kind(settled, kind))
      <= starts * (loads.count_of(next) - settled.count_of(next))
  }
}

proof fn none_are_skipped(removed: [Family], overlaps: [Overlap], settled: [Load], kind: Int) {
  require are_overlaps(removed, overlaps, settled)
  claim gone_from(removed, overlaps, settled, kind, 0) == total(overlaps) and total(overlaps) >= 0
}

proof fn one_count_is_skipped(
  removed: [Family],
  overlaps: [Overlap],
  settled: [Load],
  kind: Int,
  count: Int,
) {
  require are_overlaps(removed, overlaps, settled), count >= 0
  claim gone_from(removed, overlaps, settled, kind, count + 1)
    == gone_from(removed, overlaps, settled, kind, count)
      - gone_with(removed, overlaps, settled, (kind, count))
  claim gone_from(removed, overlaps, settled, kind, count + 1) >= 0

  prove every overlap in overlaps {
    starts_from(loads_in(removed, overlap), overlap.starts, settled, kind, count + 1) >= 0
  } by {
    starts_keep_their_portion(loads_in(removed, overlap), overlap.starts, settled, kind, count + 1)
  }
}
