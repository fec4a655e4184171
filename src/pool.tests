import random
import ./samples { every_start, fan, position_of, random_layout }
import ./trades

fn Pool.starts(self) -> List<List<Text>> {
  List.filled_by(@size(), index => position_of(@start_at(index)).rows).sorted()
}

// Empties a pool, and expects each start to have exactly one index until it, or one that a trade
// turns into it, is removed.
fn check_pool(layout: Layout, cars: CarCount, trades_tracks: Bool, seed: Int) {
  if cars > layout.parking_room() { return }

  all_trades = trades.all(layout).filter(trade => trades_tracks or trade.is_sorted())
  starts = every_start(layout, cars).sorted()
  var left = starts.map(rows => (rows, trades.first_twin((rows, rows), all_trades)))
  var rng = random.new(seed), pool = Pool(layout, cars, trades_tracks)
  expect pool.starts() == starts
  while not left.is_empty() {
    gone = rng.sample(left, left.size / 4 + 1)
    for (rows, _) in gone { pool.remove(samples.yard(rows.join("|"))) }

    families = Set.of(gone.map(start => start.1))
    left.retain(start => not families.has(start.1))
    expect pool.starts() == left.map(start => start.0)
  }
}

type FewCars = Int where 1 <= it <= 3
type MoreCars = Int where 1 <= it <= 16

test "on any layout, each start has exactly one index until it's removed" (
  seed: Int,
  cars: FewCars,
) {
  check_pool(random_layout(seed), cars, each(false, true), seed)
}

test "with many like tracks, a start takes just its own family with it" (
  seed: Int,
  cars: MoreCars,
) {
  check_pool(fan([3, 2, 3, 3, 2, 3]), cars, trades_tracks: true, seed)
}

test "the largest layout's starts are counted" {
  // Of the C(40, 14) ways to share 26 cars, 15 × C(19, 14) put over 20 on one siding.
  pool = Pool(fan(List.filled(15, 20)), 26, trades_tracks: false)
  expect pool.size() == 23_206_929_840 - 15 * 11_628
  expect pool.start_at(pool.size() - 1).rows[..3].map(row => row.size) == [1, 20, 6]
}
