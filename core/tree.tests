import ./sample_steps { step }

test "the check on every tree refuses a cycle, unless a rule permits the premise that closes it" {
  expect is_buildable([step([]), step([0, 0])])
  expect is_buildable([step([1], permits_cycles: true), step([0])])
  expect not is_buildable([step([0])])
  expect not is_buildable([step([1]), step([0], permits_cycles: true)])
}

test "it refuses a late premise that doesn't lead back to its step, whatever the rule permits" {
  expect not is_buildable([step([1], permits_cycles: true), step([])])
  expect not is_buildable([step([1, 2], permits_cycles: true), step([0]), step([])])
  expect not is_buildable([step([1], permits_cycles: true), step([1], permits_cycles: true)])
  expect is_buildable([step([2], permits_cycles: true), step([0]), step([1])])
}
