import random
import ./samples { inglenook, mill, position_of, random_layout, random_yard, shown, wharf, yard }

fn outcomes(layout: Layout, from: Yard) -> List<Text> {
  from.moves(layout).map(move => shown(from.after(layout, move))).sorted()
}

test "the engine pushes every car that's ahead of it" {
  expect outcomes(wharf(), yard("*A|B||")) == ["|*AB||", "|B|*A|", "|B||*A"]
}

test "the engine pulls as many cars as it likes" {
  expect outcomes(wharf(), yard("|*AB||")) == ["*AB|||", "*A|B||", "*|AB||"]
}

test "a train that's too long waits on the points, and has to go back to where it fits" {
  across = yard("*A|BCD||").after(wharf(), Move { heading: :east, to: 1, left_behind: 0 })
  expect shown(across) == "|*ABCD||" and across.came_from == 0
  expect outcomes(wharf(), across) == ["*AB|CD||", "*A|BCD||"]
}

test "a train on the points can't go anywhere else" {
  across = yard("||*A|||BC").after(mill(), Move { heading: :east, to: 5, left_behind: 0 })
  expect outcomes(mill(), across) == ["||*A|||BC"]
}

test "a train runs through empty tracks, and never through a car" {
  expect outcomes(mill(), yard("*||A|||")) == ["|*|A|||", "||*A|||", "||A|*||", "||A|||*"]
  expect outcomes(mill(), yard("*||A|B||")) == ["|*|A|B||", "||*A|B||", "||A|*B||"]
}

test "the engine runs round a car" {
  var now = yard("*A|||||")
  for move in [
    Move { heading: :east, to: 2, left_behind: 0 },
    Move { heading: :west, to: 0, left_behind: 1 },
    Move { heading: :east, to: 5, left_behind: 0 },
    Move { heading: :west, to: 2, left_behind: 0 },
  ] {
    expect now.moves(mill()).has(move)
    now = now.after(mill(), move)
  }

  expect shown(now) == "||A*|||"
}

test "any move can be undone, and keeps every vehicle" (choices: List<u8>, has_loop: Bool) {
  layout = if has_loop { mill() } else { inglenook() }
  var now = yard(if has_loop { "*|A|B||CD|" } else { "*|ABCDE|FG|H" })
  vehicles = now.rows.flat_map(row => row).sorted()
  for choice in choices {
    moves = now.moves(layout)
    move = moves[Int(choice) % moves.size]
    next = now.after(layout, move)
    back = now.undoing(move)
    expect next.moves(layout).has(back) and next.after(layout, back) == now
    expect next.rows.flat_map(row => row).sorted() == vehicles
    now = next
  }
}

type Cars = Int where 1 <= it <= 12

test "on any layout, the moves are just those that a visitor can make" (seed: Int, cars: Cars) {
  layout = random_layout(seed)
  railway = samples.railway_of(layout)
  var now = random_yard(layout, cars, seed), rng = random.new(seed)
  for _ in 0..30 {
    moves = now.moves(layout)
    made = moves.map(move => (move.heading is :east, position_of(now.after(layout, move))))
    allowed = railway.runs(position_of(now)).map(run => (run.is_eastward, run.after))
    expect made.size == allowed.size and Set.of(made) == Set.of(allowed)

    now = now.after(layout, rng.choice(moves) else panic("the engine can always move"))
  }
}
