import ./problems { rule }
import ./rules { Rules }

// Check 1 needs check 0 and lookup 0. Check 2 needs both lookups, and check 3 needs check 1.
fn start(checks: [Size], skipping: [Size] = []) -> Progress {
  rules = Rules.new([rule(1), rule(1, [0], [0]), rule(1, [], [1, 0]), rule(1, [1])], [10, 20])

  order = Order.new(Frozen.of(rules), checks)
  Progress.new(Frozen.of(order), List.filled_by(4, check => skipping.has(check)))
}

fn Progress.answer(edit self, outcome: Outcome) -> Request {
  request = @next() else panic("the test expects another check")
  @report(outcome)
  request
}

test "a shared lookup is requested by whichever check comes first" {
  var progress = start([0, 1, 2, 3])
  expect progress.answer(:passed) == Request { check: 0, lookups: [] }
  expect progress.answer(:passed) == Request { check: 1, lookups: [0] }
  expect progress.answer(:passed) == Request { check: 2, lookups: [1] }
  expect progress.answer(:passed) == Request { check: 3, lookups: [] }
  expect progress.next() is none and progress.state == :accepted

  progress = start([2, 0, 1, 3])
  expect progress.answer(:passed) == Request { check: 2, lookups: [1, 0] }
  expect progress.answer(:passed) == Request { check: 0, lookups: [] }
  expect progress.answer(:passed) == Request { check: 1, lookups: [] }
}

test "one failure rejects the record, and nothing more is handed out" {
  var progress = start([2, 0, 1, 3])
  _ = progress.answer(:failed)
  expect progress.next() is none and progress.state == :rejected and progress.current() == 2
  expect progress.statuses == [:unreached, :unreached, :reported(:failed), :unreached]
}

test "a skipped check takes those that depend on it along" {
  var progress = start([0, 1, 3, 2])
  _ = progress.answer(:skipped)
  expect progress.answer(:passed) == Request { check: 2, lookups: [1, 0] }
  expect progress.next() is none and progress.state == :accepted
  expect progress.statuses == [:reported(:skipped), :left_out, :reported(:passed), :left_out]
}

test "a check that's in `skipping` doesn't have its lookups requested" {
  var progress = start([2, 0, 1, 3], skipping: [1, 2])
  expect progress.answer(:passed).check == 0
  expect progress.next() is none and progress.state == :accepted
  expect progress.is_requested == [false, false]
}
