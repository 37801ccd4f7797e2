import sim
import tasks
import ./problems { rule }

// Check 1 needs check 0.
fn three_checks(urgent: List<Size> = []) -> Rules {
  Rules.new([rule(1), rule(1, [0]), rule(1)], [], urgent)
}

fn is_accepted(checks: List<Size>) -> Bool {
  rules = three_checks()
  _ = tasks.isolated(() => Order.new(Frozen.of(rules), checks).checks.size) catch _ { return false }
  true
}

test "an order can't drop a check, repeat one or put one before its prerequisite" {
  sim.allow_panics(4)
  expect is_accepted([0, 1, 2]) and is_accepted([2, 0, 1])
  expect not is_accepted([0, 1])
  expect not is_accepted([0, 1, 1])
  expect not is_accepted([0, 1, 3])
  expect not is_accepted([1, 0, 2])
}

fn is_kept(checks: List<Size>, urgent: List<Size>) -> Bool {
  Order.checked(Frozen.of(three_checks(urgent)), checks) is not none
}

test "a saved order can't put an urgent check later than it could be" {
  expect is_kept([0, 1, 2], urgent: [1, 2]) and is_kept([2, 0, 1], urgent: [2, 1])
  expect not is_kept([0, 2, 1], urgent: [1])
  expect not is_kept([2, 0, 1], urgent: [1, 2])
  expect not is_kept([0, 1, 2], urgent: [2])
}
