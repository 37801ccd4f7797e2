fn history_of(statuses: [Status]) -> History {
  var history = History.new()
  for status in statuses { history.add(status, prerequisites_passed: true) }
  history
}

// Fades it as a check that's been handed every record.
fn History.fade_as_usual(edit self) { @fade(all: @recent.total() / 2.0, half_life: 1) }

test "the rate is of passes and failures alone" (statuses: List<Status>) {
  passed = statuses.count(status => status is :reported(:passed))
  failed = statuses.count(status => status is :reported(:failed))
  history = history_of(statuses)
  expect history.tally.passed == passed and history.tally.failed == failed
  if passed + failed == 0 {
    expect history.failure_rate() is none
  } else {
    expect history.failure_rate() == F64(failed) / F64(passed + failed)
  }
}

test "fading keeps the rate and the tally, and gives later results more weight" {
  var history = history_of([:reported(:passed), :reported(:passed)])
  history.fade_as_usual()
  expect history.failure_rate() == 0.0
  history.add(:reported(:failed), prerequisites_passed: true)
  expect history.failure_rate() == 0.5
  expect history.tally == Tally { passed: 2, failed: 1 }
}

test "fading halves the weight of every kind of result" {
  once: List<Status> = [:reported(:passed), :reported(:failed), :reported(:skipped), :left_out]
  var twice = history_of(once + once)
  twice.fade_as_usual()
  expect twice.hopeful_odds() == history_of(once).hopeful_odds()
}

fn repeated(outcome: Outcome, count: Size) -> List<Status> {
  List<Status>.filled(count, :reported(outcome))
}

test "the baseline's results fade too, while there are plenty of them" {
  var history = history_of(repeated(:failed, 16_000))
  for _ in 0..20 { history.fade_as_usual() }
  expect history.for_baseline == Results { failed: 2_000.0 }
}

// Finishes the records after `from`, which take these statuses in turn.
fn History.follow(edit self, from: Int, to: Int, statuses: [Status], half_life: Int) {
  for record in from + 1..=to {
    status = statuses[record % statuses.size]
    @add(status, prerequisites_passed: true)
    if status is :unreached { @miss(0.25) }
    if record % half_life == 0 {
      @fade(Span { from: 0, to: record }.weight(half_life), half_life)
    }

    @fade_trails(trail.levels_due(record))
  }
}

fn is_near(a: F64, b: F64) -> Bool { (a - b).abs() <= 0.03 * b }

test "a check keeps about a half-life of its own results, and none if it's handed every record" {
  gap = each(1, 2, 10, 100)
  var history = History.new()
  history.follow(0, 1_000 * gap, repeated(:passed, 1) + List.filled(gap - 1, Status.left_out), 100)
  expect is_near(history.recent.plus(history.for_order.results).total(), 100.0)
  expect gap > 1 or history.for_order.results.total() < 1e-9
}

test "the order's faded results are gone once a check has missed a half-life's records" {
  var history = history_of(repeated(:passed, 64))
  history.fade(all: 1e9, half_life: 1_000)
  expect is_near(history.hopeful_odds().rejects, 4.0 / 68.0)
  history.miss(1_000.0)
  history.fade(all: 1e9, half_life: 1_000)
  expect history.hopeful_odds().rejects == 4.0 / 20.0
}

test "the baseline's results outlast the order's, which can rule them out too" {
  var history = history_of(repeated(:passed, 8_000))
  for _ in 0..20 { history.fade(all: 1e9, half_life: 1_000) }
  expect history.for_baseline == Results { passed: 8_000.0 }

  history.for_baseline = Results { passed: 90_000.0, failed: 10_000.0 }
  expect history.likely_rejects() == 0.0
}
