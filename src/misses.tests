import ./order { Order }
import ./problems { rule }
import ./progress { Outcome }
import ./rules { Rules }

// Runs the checks as they're numbered, until one of the outcomes ends the record.
fn judged(rules: Rules, outcomes: [Outcome], skipping: Size? = none) -> Progress {
  checks = List<Size>.filled_by(rules.checks.size, check => check)
  order = Frozen.of(Order.new(Frozen.of(rules), checks))
  var done = Progress.new(order, checks.map(check => check == skipping))
  while done.next() is some(request) { done.report(outcomes[request.check]) }
  done
}

fn missed_by(done: Progress, take before: List<History>) -> List<F64> {
  var histories = before
  count(edit histories, done)
  histories.map(history => history.missed)
}

fn missed_when_new(done: Progress) -> List<F64> {
  missed_by(done, done.statuses.map(_ => History.new()))
}

fn history_of(passes: Int, skips: Int) -> History {
  var history = History.new()
  for at in 0..passes + skips {
    history.add(:reported(if at < passes { :passed } else { :skipped }), prerequisites_passed: true)
  }

  history
}

test "a record is missed by the checks that would have cost less, given the lookups it fetched" {
  checks = [rule(10, [], [0]), rule(50), rule(200), rule(1, [], [0]), rule(1, [], [1])]
  done = judged(Rules.new(checks, [100, 500]), [:failed])
  expect missed_when_new(done) == [0.0, 1.0, 0.0, 1.0, 0.0]
}

test "it isn't missed by a check that doesn't apply to it" {
  checks = [rule(0), rule(100), rule(1, [0]), rule(1, [1]), rule(1, [3]), rule(1), rule(1)]
  done = judged(Rules.new(checks, []), [:skipped, :failed], skipping: 5)
  expect missed_when_new(done) == [0.0, 0.0, 0.0, 0.0, 0.0, 0.0, 1.0]
}

test "nor by one that has to wait for the urgent check that rejected it" {
  done = judged(Rules.new([rule(100), rule(1)], [], urgent: [0]), [:failed])
  expect missed_when_new(done) == [0.0, 0.0]
}

test "nor by one whose recent results show that it wouldn't have been worth it" {
  done = judged(Rules.new([rule(100), rule(10), rule(10)], []), [:failed])
  expect missed_by(done, [History.new(), history_of(60, 0), history_of(80, 0)]) == [0.0, 1.0, 0.0]
}

test "behind a prerequisite that wasn't reached, a check misses the share that would have passed" {
  done = judged(Rules.new([rule(100), rule(1), rule(1, [1])], []), [:failed])
  expect missed_by(done, [History.new(), history_of(1, 6), History.new()]) == [0.0, 1.0, 0.25]
}
