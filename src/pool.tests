import random
import ./samples { every_start, fan, position_of, random_layout }

fn Pool.starts(self) -> List<List<Text>> {
  List.filled_by(@size(), index => position_of(@start_at(index)).rows).sorted()
}

type FewCars = Int where 1 <= it <= 3

test "on any layout, each start has exactly one index until it's removed" (
  seed: Int,
  cars: FewCars,
) {
  layout = random_layout(seed)
  if cars > layout.parking_room() { return }

  var rng = random.new(seed), pool = Pool(layout, cars), left = every_start(layout, cars).sorted()
  expect pool.starts() == left
  while not left.is_empty() {
    gone = Set.of(rng.sample(left, left.size / 2 + 1))
    for rows in gone { pool.remove(samples.yard(rows.join("|"))) }
    left.retain(rows => not gone.has(rows))
    expect pool.starts() == left
  }
}

test "the largest layout's starts are counted" {
  // Of the C(40, 14) ways to share 26 cars, 15 × C(19, 14) put over 20 on one siding.
  pool = Pool(fan(List.filled(15, 20)), 26)
  expect pool.size() == 23_206_929_840 - 15 * 11_628
  expect pool.start_at(pool.size() - 1).rows[..3].map(row => row.size) == [1, 20, 6]
}
