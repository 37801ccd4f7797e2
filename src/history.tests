import random

fn history_of(statuses: [Status]) -> History {
  var history = History.new()
  for status in statuses { history.add(status, prerequisites_passed: true) }
  history
}

// Fades it as a check that's been handed every record.
fn History.fade_as_usual(edit self) { @fade(all: @recent.total() / 2.0, half_life: 1) }

test "the rate is of passes and failures alone" (statuses: List<Status>) {
  passed = statuses.count(status => status is :reported(:passed))
  failed = statuses.count(status => status is :reported(:failed))
  history = history_of(statuses)
  expect history.tally.passed == passed and history.tally.failed == failed
  if passed + failed == 0 {
    expect history.failure_rate() is none
  } else {
    expect history.failure_rate() == F64(failed) / F64(passed + failed)
  }
}

test "fading keeps the rate and the tally, and gives later results more weight" {
  var history = history_of([:reported(:passed), :reported(:passed)])
  history.fade_as_usual()
  expect history.failure_rate() == 0.0
  history.add(:reported(:failed), prerequisites_passed: true)
  expect history.failure_rate() == 0.5
  expect history.tally == Tally { passed: 2, failed: 1 }
}

test "the hopeful odds start at certainty, and close in on the rate from above" {
  var history = History.new()
  expect history.hopeful_odds() == Odds { asked: 1.0, rejects: 1.0 }
  for record in 0..10_000 {
    history.add(
      :reported(if record % 10 == 0 { :failed } else { :passed }),
      prerequisites_passed: true,
    )
    history.add(:left_out, prerequisites_passed: true)
    history.add(:unreached, prerequisites_passed: true)
  }

  odds = history.hopeful_odds()
  expect 0.105 < odds.rejects < 0.107 and 0.5 < odds.asked < 0.501
}

test "a check's odds are for the records on which its prerequisites passed" {
  var history =
    history_of([:reported(:passed), :reported(:skipped), :reported(:skipped), :left_out])
  odds = history.hopeful_odds()
  expect odds.asked == 0.8 and odds.passes_otherwise == 0.5

  history.add(:left_out, prerequisites_passed: false)
  expect history.hopeful_odds() == odds and history.tally.left_out == 2
}

test "the hopeful odds are chances, however the results have faded" (seed: Int) {
  var history = History.new(), rng = random.new(each(424, seed))
  for record in 0..400 {
    status: Status = if record < 5 { :reported(:passed) } else { :reported(:failed) }
    history.add(status, prerequisites_passed: true)
    if rng.chance(0.4) { history.fade_as_usual() }
    expect 0.0 < history.hopeful_odds().rejects <= 1.0
  }
}

test "fading halves the weight of every kind of result" {
  once: List<Status> = [:reported(:passed), :reported(:failed), :reported(:skipped), :left_out]
  var twice = history_of(once + once)
  twice.fade_as_usual()
  expect twice.hopeful_odds() == history_of(once).hopeful_odds()
}

test "the likely odds are the results' shares, with a skip as work that didn't reject the record" {
  expect History.new().likely_rejects() == 0.5 and History.new().likely_passes_otherwise() == 1.0

  skips = List<Status>.filled(3, :reported(:skipped))
  history = history_of(skips + [:reported(:passed), :reported(:failed), :left_out, :unreached])
  expect history.likely_rejects() == 0.2 and history.likely_passes_otherwise() == 0.25
}

fn repeated(outcome: Outcome, count: Size) -> List<Status> {
  List<Status>.filled(count, :reported(outcome))
}

test "the likely odds go by the lasting results too, until the recent ones rule those out" {
  var history = history_of(repeated(:passed, 500) + repeated(:failed, 500))
  for _ in 0..20 { history.fade_as_usual() }
  outcome = each(Outcome.passed, :failed, :skipped)
  history.add(:reported(outcome), prerequisites_passed: true)
  expect 0.49 < history.likely_rejects() < 0.51 and history.likely_passes_otherwise() > 0.99

  for status in repeated(outcome, 10) { history.add(status, prerequisites_passed: true) }
  expect (history.likely_rejects() - F64(Int(outcome is :failed))).abs() < 0.01
  expect (history.likely_passes_otherwise() < 0.01) == (outcome is :skipped)
}

test "the lasting results fade too, while there are plenty of them" {
  var history = history_of(repeated(:failed, 16_000))
  for _ in 0..20 { history.fade_as_usual() }
  expect history.lasting == Results { failed: 2_000.0 }
}

// Finishes the records after `from`, which take these statuses in turn.
fn History.follow(edit self, from: Int, to: Int, statuses: [Status], half_life: Int) {
  for record in from + 1..=to {
    status = statuses[record % statuses.size]
    @add(status, prerequisites_passed: true)
    if status is :unreached { @miss(0.25) }
    if record % half_life == 0 {
      @fade(Span { from: 0, to: record }.weight(half_life), half_life)
    }

    @fade_trails(trail.levels_due(record))
  }
}

fn is_near(a: F64, b: F64) -> Bool { (a - b).abs() <= 0.03 * b }

test "a check keeps about a half-life of its own results, and none if it's handed every record" {
  gap = each(1, 2, 10, 100)
  var history = History.new()
  history.follow(0, 1_000 * gap, repeated(:passed, 1) + List.filled(gap - 1, Status.left_out), 100)
  expect is_near(history.recent.plus(history.older.results).total(), 100.0)
  expect gap > 1 or history.older.results.total() < 1e-9
}

test "the older results are gone once a check has missed a half-life's records" {
  var history = history_of(repeated(:passed, 64))
  history.fade(all: 1e9, half_life: 1_000)
  expect is_near(history.hopeful_odds().rejects, 4.0 / 68.0)
  history.miss(1_000.0)
  history.fade(all: 1e9, half_life: 1_000)
  expect history.hopeful_odds().rejects == 4.0 / 20.0
}

test "the hopeful odds go by the older counts too, until the recent ones rule those out" {
  var history = history_of(repeated(:passed, 1_000) + List.filled(9_000, Status.left_out))
  for _ in 0..20 { history.fade(all: 1e9, half_life: 1_000) }
  expect history.hopeful_odds().rejects < 0.005 and history.hopeful_odds().asked < 0.11

  outcome = each(Outcome.passed, :failed, :skipped)
  for status in repeated(outcome, 5) { history.add(status, prerequisites_passed: true) }
  odds = history.hopeful_odds()
  expect odds.asked > 0.99 and (odds.rejects > 0.99) == (outcome is :failed)
  expect (odds.passes_otherwise < 0.2) == (outcome is :skipped)
}

test "the lasting results outlast the older ones, which can rule them out too" {
  var history = history_of(repeated(:passed, 8_000))
  for _ in 0..20 { history.fade(all: 1e9, half_life: 1_000) }
  expect history.lasting == Results { passed: 8_000.0 }

  history.lasting = Results { passed: 90_000.0, failed: 10_000.0 }
  expect history.likely_rejects() == 0.0
}
