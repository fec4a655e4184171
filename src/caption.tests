import ./samples { mill, yard }

test "names the cars that are pushed and pulled" {
  east = Move { heading: :east, to: 5, left_behind: 0 }
  west = Move { heading: :west, to: 0, left_behind: 0 }
  expect of(mill(), yard("||*A|||"), east) == "Push A to Neck"
  expect of(mill(), yard("||*A|||"), west) == "Pull A to Branch"
  expect of(mill(), yard("||*A|||"), Move { ..west, left_behind: 1 }) == "Run alone to Branch"
  expect of(mill(), yard("||AB*C|||"), east) == "Push C and pull A B to Neck"
}
