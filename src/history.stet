// What's been seen of one check, and the chances that follow from it.

import bytes { Bytes }
import ./forecast { Odds }
import ./progress { Outcome, Status }
import ./trail { HalfLife, Round, Trail, sum_of }

// The baseline's results don't fade to less than this weight. The order puts a check that has been
// lucky lately at the back, where few records correct that, so a few results err on the low side.
const enough_results = 2_000.0

// Results that have faded to this weight are too faint for a pool to work out a rate from.
const faint = 1e-30

// How many finished records a check has had in each state.
pub data Tally {
  passed: Int = 0,
  failed: Int = 0,
  // It was handed out, and reported as skipped.
  skipped: Int = 0,
  // Its turn came, but it was known not to apply, so it wasn't handed out.
  left_out: Int = 0,
  // The record was rejected before its turn.
  unreached: Int = 0,
}

// Counts of what was reported, which can fade.
data Results { passed: F64 = 0.0, failed: F64 = 0.0, skipped: F64 = 0.0 }

fn Results.total(self) -> F64 { @passed + @failed + @skipped }

fn Results.add(edit self, outcome: Outcome) {
  match outcome {
    :passed => @passed += 1.0
    :failed => @failed += 1.0
    :skipped => @skipped += 1.0
  }
}

fn Results.halved(self) -> Results { @times(0.5) }

fn Results.times(self, factor: F64) -> Results {
  Results { passed: @passed * factor, failed: @failed * factor, skipped: @skipped * factor }
}

fn Results.plus(self, other: Results) -> Results {
  Results {
    passed: @passed + other.passed,
    failed: @failed + other.failed,
    skipped: @skipped + other.skipped,
  }
}

data Trails {
  passed: Trail = Trail {},
  failed: Trail = Trail {},
  skipped: Trail = Trail {},
  excluded: Trail = Trail {},
}

pub type History {
  pub readonly tally: Tally = Tally {},
  recent: Results = Results {},
  // The same results, but these only fade while there are plenty of them.
  lasting: Results = Results {},
  // How often it was lately left out though its prerequisites had passed.
  excluded: F64 = 0.0,
  // The failure rate as of its last pass or failure. Counts that have almost faded away can't give
  // it.
  rate: F64? = none,
  // When the recent results and exclusions happened. Only pooling reads these.
  trails: Trails = Trails {},
}
  claim @tally.passed >= 0 and @tally.failed >= 0 and @tally.skipped >= 0
  claim @tally.left_out >= 0 and @tally.unreached >= 0

pub History is Bytes

pub fn History.new() -> History { History {} }

// Adds records that were finished while the check wasn't declared.
internal fn History.with_unreached(self, records: Int) -> History {
  proved require records >= 0 and records_in(@tally) + records <= Int.max_value()

  History { ..self, tally: Tally { ..@tally, unreached: @tally.unreached + records } }
}

pub spec fn records_in(tally: Tally) -> Int {
  tally.passed + tally.failed + tally.skipped + tally.left_out + tally.unreached
}

// Names one of a tally's counts, for claims about all of them.
pub type Count = passed | failed | skipped | left_out | unreached

pub spec fn Count.of(self, tally: Tally) -> Int {
  match self {
    :passed => tally.passed
    :failed => tally.failed
    :skipped => tally.skipped
    :left_out => tally.left_out
    :unreached => tally.unreached
  }
}

// The same as `records_in`, for a contract.
pub fn History.has_records(self, records: Int) -> Bool {
  claim result == (records_in(@tally) == records)

  Tally { passed, failed, skipped, left_out, unreached } = @tally
  i128(passed) + failed + skipped + left_out + unreached == records
}

pub fn is_at_least(tally: Tally, other: Tally) -> Bool {
  claim result == every count: Count { count.of(tally) >= count.of(other) }

  tally.passed >= other.passed
    and tally.failed >= other.failed
    and tally.skipped >= other.skipped
    and tally.left_out >= other.left_out
    and tally.unreached >= other.unreached
}

// There's one more record, in the count for its status.
pub spec fn is_counted(status: Status, before: Tally, after: Tally) -> Bool {
  after.passed == before.passed + Int(status is :reported(:passed))
    and after.failed == before.failed + Int(status is :reported(:failed))
    and after.skipped == before.skipped + Int(status is :reported(:skipped))
    and after.left_out == before.left_out + Int(status is :left_out)
    and after.unreached == before.unreached + Int(status is :unreached)
}

// The same of a history, whose failure rate only a pass or a failure changes.
pub spec fn is_added(status: Status, before: History, after: History) -> Bool {
  is_counted(status, before.tally, after.tally)
    and (status is :reported(:passed | :failed)
      or identical(after.failure_rate(), before.failure_rate()))
}

pub fn History.add(edit self, status: Status, prerequisites_passed: Bool) {
  claim @tally.passed == old @tally.passed + Int(status is :reported(:passed))
  claim @tally.failed == old @tally.failed + Int(status is :reported(:failed))
  claim if status is not :reported(:passed | :failed) {
    identical(@failure_rate(), (old self).failure_rate())
  }

  claim is_added(status, old self, self)

  match status {
    :reported(outcome) => {
      match outcome {
        :passed => {
          @tally.passed += 1
          @trails.passed.add()
        }
        :failed => {
          @tally.failed += 1
          @trails.failed.add()
        }
        :skipped => {
          @tally.skipped += 1
          @trails.skipped.add()
        }
      }

      @recent.add(outcome)
      @lasting.add(outcome)
      if outcome is not :skipped { @rate = @recent.failed / (@recent.passed + @recent.failed) }
    }
    :left_out => {
      @tally.left_out += 1
      if prerequisites_passed {
        @excluded += 1.0
        @trails.excluded.add()
      }
    }
    :unreached => @tally.unreached += 1
  }
}

// Halves the weight of all that's been seen so far, so that the rate follows a change in the
// records.
pub fn History.fade(edit self) {
  claim @tally == old @tally and identical(@failure_rate(), (old self).failure_rate())

  @recent = @recent.halved()
  @excluded /= 2.0
  if @lasting.total() >= 2.0 * enough_results { @lasting = @lasting.halved() }
}

pub fn History.fade_trails(edit self, due: Size) {
  require due <= trail.levels

  claim @tally == old @tally and identical(@failure_rate(), (old self).failure_rate())

  @trails.passed.fade(due)
  @trails.failed.fade(due)
  @trails.skipped.fade(due)
  @trails.excluded.fade(due)
}

// This history, and what each worker has added to it.
internal fn History.pooled(self, workers: [History], round: Round, half_life: HalfLife) -> History {
  proved require workers.size == round.workers.size and can_pool(@tally, workers)

  claim is_pooled(result.tally, @tally, workers)

  tally = pooled_tally(@tally, workers)
  passes = workers.map(worker => worker.trails.passed)
  failures = workers.map(worker => worker.trails.failed)
  skips = workers.map(worker => worker.trails.skipped)
  exclusions = workers.map(worker => worker.trails.excluded)
  added = Results {
    passed: round.added(@trails.passed, passes, half_life),
    failed: round.added(@trails.failed, failures, half_life),
    skipped: round.added(@trails.skipped, skips, half_life),
  }

  kept = round.pooled.kept(half_life)
  recent = @recent.times(kept).plus(added)
  unfaded = @lasting.plus(results_between(@tally, tally))
  History {
    tally,
    recent,
    lasting: if kept < 1.0 { unfaded.faded_to(recent) } else { unfaded },
    excluded: @excluded * kept + round.added(@trails.excluded, exclusions, half_life),
    rate: if added.passed + added.failed > faint {
      recent.failed / (recent.passed + recent.failed)
    } else {
      @last_rate(workers)
    },
    trails: Trails {
      passed: round.trail(@trails.passed, passes),
      failed: round.trail(@trails.failed, failures),
      skipped: round.trail(@trails.skipped, skips),
      excluded: round.trail(@trails.excluded, exclusions),
    },
  }
}

pub spec fn can_pool(start: Tally, workers: [History]) -> Bool {
  (every worker in workers { is_at_least(worker.tally, start) })
    and pooled_records(start, workers) <= Int.max_value()
}

pub spec fn pooled_records(start: Tally, workers: [History]) -> Int {
  records_in(start) + workers.sum(worker => records_in(worker.tally) - records_in(start))
}

pub spec fn is_pooled(tally: Tally, start: Tally, workers: [History]) -> Bool {
  is_at_least(tally, start)
    and records_in(tally) == pooled_records(start, workers)
    and every count: Count {
      count.of(tally)
        == count.of(start) + workers.sum(worker => count.of(worker.tally) - count.of(start))
    }
}

fn pooled_tally(start: Tally, workers: [History]) -> Tally {
  proved require is_at_least(start, Tally {}) and can_pool(start, workers)

  claim is_pooled(result, start, workers)

  var tally = start
  for at, worker in workers {
    invariant is_pooled(tally, start, workers[..at])

    prove pooled_records(start, workers[..at + 1]) <= pooled_records(start, workers)
    tally.passed += worker.tally.passed - start.passed
    tally.failed += worker.tally.failed - start.failed
    tally.skipped += worker.tally.skipped - start.skipped
    tally.left_out += worker.tally.left_out - start.left_out
    tally.unreached += worker.tally.unreached - start.unreached
  }

  tally
}

fn results_between(before: Tally, after: Tally) -> Results {
  proved require is_at_least(before, Tally {}) and is_at_least(after, Tally {})

  Results {
    passed: F64(after.passed - before.passed),
    failed: F64(after.failed - before.failed),
    skipped: F64(after.skipped - before.skipped),
  }
}

// Fades lasting results as far as the recent ones, but keeps enough of them.
fn Results.faded_to(self, recent: Results) -> Results {
  if @total() < 2.0 * enough_results { return self }
  recent.plus(@times(max(enough_results - recent.total(), 0.0) / @total()))
}

// The workers' own rates, by how many passes and failures each added, or else the start's.
fn History.last_rate(self, workers: [History]) -> F64? {
  rates = workers.filter_map(worker => {
    added = results_between(@tally, worker.tally)
    (added.passed + added.failed, try worker.rate)
  })

  tries = sum_of(rates.map(((count, _)) => count))
  if tries > 0.0 { sum_of(rates.map(((count, rate)) => count * rate)) / tries } else { @rate }
}

// The failures' share of the passes and failures, or none if there have been neither. Dividing by
// all the records instead would make a check look safer just for being late in the order.
pub fn History.failure_rate(self) -> F64? { @rate }

// The odds to plan by. A check is taken to reject as often as its results leave plausible (Wilson's
// upper bound, at two standard deviations). So one that's seldom reached moves forward until it's
// been tried, if it could be worth it, and isn't stuck at the back on a few early passes.
pub fn History.hopeful_odds(self) -> Odds {
  // A reported skip isn't a pass, but it's work that didn't reject the record.
  Results { passed, failed, skipped } = @recent
  asked = @recent.total()
  variance = if asked > 0.0 { failed * (passed + skipped) / asked } else { 0.0 }
  Odds {
    asked: (asked + 1.0) / (asked + @excluded + 1.0),
    // Rounding can take the bound just past 1.
    rejects: min((failed + 2.0 + 2.0 * (variance + 1.0).sqrt()) / (asked + 4.0), 1.0),
    passes_otherwise: (passed + 1.0) / (passed + skipped + 1.0),
  }
}

// The best guess at the chance that the check rejects a record that it's handed. It's a half until
// there are results, and then they alone count, since any leaning would add up over many checks.
pub fn History.likely_rejects(self) -> F64 {
  results = @best_evidence()
  if results.total() > 0.0 { results.failed / results.total() } else { 0.5 }
}

// The best guess at the chance that, if it doesn't reject the record, it passes and isn't skipped.
pub fn History.likely_passes_otherwise(self) -> F64 {
  Results { passed, skipped, .. } = @best_evidence()
  if skipped > 0.0 { passed / (passed + skipped) } else { 1.0 }
}

// The lasting results, unless the recent ones show that the records have changed.
fn History.best_evidence(self) -> Results {
  (few, many) = (@recent.total(), @lasting.total())
  has_changed = many > 0.0
    and (is_unlikely(@recent.failed, few, @lasting.failed / many)
      or is_unlikely(@recent.skipped, few, @lasting.skipped / many))

  if has_changed { @recent } else { @lasting }
}

// Whether a count is more than two standard deviations, and one result, from what's expected.
fn is_unlikely(count: F64, tries: F64, chance: F64) -> Bool {
  expected = tries * chance
  (count - expected).abs() > 2.0 * (expected * (1.0 - chance)).sqrt() + 1.0
}
