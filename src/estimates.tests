import random

test "the hopeful odds start at certainty, and close in on the rate from above" {
  var history = History.new()
  expect history.hopeful_odds() == Odds { asked: 1.0, rejects: 1.0 }
  for record in 0..10_000 {
    history.add(
      :reported(if record % 10 == 0 { :failed } else { :passed }),
      prerequisites_passed: true,
    )
    history.add(:left_out, prerequisites_passed: true)
    history.add(:unreached, prerequisites_passed: true)
  }

  odds = history.hopeful_odds()
  expect 0.105 < odds.rejects < 0.107 and 0.5 < odds.asked < 0.501
}

test "a check's odds are for the records on which its prerequisites passed" {
  var history =
    history_of([:reported(:passed), :reported(:skipped), :reported(:skipped), :left_out])
  odds = history.hopeful_odds()
  expect odds.asked == 0.8 and odds.passes_otherwise == 0.5

  history.add(:left_out, prerequisites_passed: false)
  expect history.hopeful_odds() == odds and history.tally.left_out == 2
}

test "the hopeful odds are chances, however the results have faded" (seed: Int) {
  var history = History.new(), rng = random.new(each(424, seed))
  for record in 0..400 {
    status: Status = if record < 5 { :reported(:passed) } else { :reported(:failed) }
    history.add(status, prerequisites_passed: true)
    if rng.chance(0.4) { history.fade_as_usual() }
    expect 0.0 < history.hopeful_odds().rejects <= 1.0
  }
}

test "the hopeful odds go by the faded counts too, until the recent ones rule those out" {
  var history = history_of(repeated(:passed, 1_000) + List.filled(9_000, Status.left_out))
  for _ in 0..20 { history.fade(all: 1e9, half_life: 1_000) }
  expect history.hopeful_odds().rejects < 0.005 and history.hopeful_odds().asked < 0.11

  outcome = each(Outcome.passed, :failed, :skipped)
  for status in repeated(outcome, 5) { history.add(status, prerequisites_passed: true) }
  odds = history.hopeful_odds()
  expect odds.asked > 0.99 and (odds.rejects > 0.99) == (outcome is :failed)
  expect (odds.passes_otherwise < 0.2) == (outcome is :skipped)
}

test "the likely odds are the results' shares, with a skip as work that didn't reject the record" {
  expect History.new().likely_rejects() == 0.5 and History.new().likely_passes_otherwise() == 1.0

  skips = List<Status>.filled(3, :reported(:skipped))
  history = history_of(skips + [:reported(:passed), :reported(:failed), :left_out, :unreached])
  expect history.likely_rejects() == 0.2 and history.likely_passes_otherwise() == 0.25
}

test "the likely odds go by the baseline's results too, until the recent ones rule those out" {
  var history = history_of(repeated(:passed, 500) + repeated(:failed, 500))
  for _ in 0..20 { history.fade_as_usual() }
  outcome = each(Outcome.passed, :failed, :skipped)
  history.add(:reported(outcome), prerequisites_passed: true)
  expect 0.49 < history.likely_rejects() < 0.51 and history.likely_passes_otherwise() > 0.99

  for status in repeated(outcome, 10) { history.add(status, prerequisites_passed: true) }
  expect (history.likely_rejects() - F64(Int(outcome is :failed))).abs() < 0.01
  expect (history.likely_passes_otherwise() < 0.01) == (outcome is :skipped)
}
