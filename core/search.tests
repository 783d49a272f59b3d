import ./sample_steps { step }

test "the check on a cycle that's found last refuses one that's open, broken or permitted" {
  steps = [step([1, 2]), step([0, 1]), step([0], permits_cycles: true)]
  expect is_forbidden_cycle(steps, [0, 1, 0]) and is_forbidden_cycle(steps, [1, 1])
  expect not is_forbidden_cycle(steps, [0]) and not is_forbidden_cycle(steps, [0, 1])
  expect not is_forbidden_cycle(steps, [0, 0]) and not is_forbidden_cycle(steps, [0, 2, 0])
}
