// What's been seen of one check, and the chances that follow from it.

import ./forecast { Odds }
import ./progress { Status }

// How many finished records a check has had in each state.
pub data Tally {
  passed: Int = 0,
  failed: Int = 0,
  // It was handed out, and reported as skipped.
  skipped: Int = 0,
  // Its turn came, but it was known not to apply, so it wasn't handed out.
  left_out: Int = 0,
  // The record was rejected before its turn.
  unreached: Int = 0,
}

// The floats are the same counts as the tally's, except that they fade.
pub type History {
  pub readonly tally: Tally = Tally {},
  passed: F64 = 0.0,
  failed: F64 = 0.0,
  skipped: F64 = 0.0,
  // This counts only the times that it was left out though its prerequisites had passed.
  excluded: F64 = 0.0,
}
  claim @tally.passed >= 0 and @tally.failed >= 0 and @tally.skipped >= 0
  claim @tally.left_out >= 0 and @tally.unreached >= 0

pub fn History.new() -> History { History {} }

pub spec fn records_in(tally: Tally) -> Int {
  tally.passed + tally.failed + tally.skipped + tally.left_out + tally.unreached
}

// There's one more record, in the count for its status.
pub spec fn is_counted(status: Status, before: Tally, after: Tally) -> Bool {
  after.passed == before.passed + Int(status is :reported(:passed))
    and after.failed == before.failed + Int(status is :reported(:failed))
    and after.skipped == before.skipped + Int(status is :reported(:skipped))
    and after.left_out == before.left_out + Int(status is :left_out)
    and after.unreached == before.unreached + Int(status is :unreached)
}

// The same of a history, whose failure rate only a pass or a failure changes.
pub spec fn is_added(status: Status, before: History, after: History) -> Bool {
  is_counted(status, before.tally, after.tally)
    and (status is :reported(:passed | :failed)
      or identical(after.failure_rate(), before.failure_rate()))
}

pub fn History.add(edit self, status: Status, prerequisites_passed: Bool) {
  claim @tally.passed == old @tally.passed + Int(status is :reported(:passed))
  claim @tally.failed == old @tally.failed + Int(status is :reported(:failed))
  claim if status is not :reported(:passed | :failed) {
    identical(@failure_rate(), (old self).failure_rate())
  }

  claim is_added(status, old self, self)

  match status {
    :reported(:passed) => {
      @tally.passed += 1
      @passed += 1.0
    }
    :reported(:failed) => {
      @tally.failed += 1
      @failed += 1.0
    }
    :reported(:skipped) => {
      @tally.skipped += 1
      @skipped += 1.0
    }
    :left_out => {
      @tally.left_out += 1
      if prerequisites_passed { @excluded += 1.0 }
    }
    :unreached => @tally.unreached += 1
  }
}

// Halves the weight of all that's been seen so far, so that the rate follows a change in the
// records.
pub fn History.fade(edit self) {
  claim @tally == old @tally

  @passed /= 2.0
  @failed /= 2.0
  @skipped /= 2.0
  @excluded /= 2.0
}

// The failures' share of the passes and failures, or none if there have been neither. Dividing by
// all the records instead would make a check look safer just for being late in the order.
pub fn History.failure_rate(self) -> F64? {
  answers = @passed + @failed
  if answers > 0.0 { @failed / answers } else { none }
}

// The odds to plan by. A check is taken to reject as often as its results leave plausible (Wilson's
// upper bound, at two standard deviations). So one that's seldom reached moves forward until it's
// been tried, if it could be worth it, and isn't stuck at the back on a few early passes.
pub fn History.hopeful_odds(self) -> Odds {
  // A reported skip isn't a pass, but it's work that didn't reject the record.
  asked = @passed + @failed + @skipped
  variance = if asked > 0.0 { @failed * (@passed + @skipped) / asked } else { 0.0 }
  Odds {
    asked: (asked + 1.0) / (asked + @excluded + 1.0),
    // Rounding can take the bound just past 1.
    rejects: min((@failed + 2.0 + 2.0 * (variance + 1.0).sqrt()) / (asked + 4.0), 1.0),
    passes_otherwise: (@passed + 1.0) / (@passed + @skipped + 1.0),
  }
}

// The best guess at the chance that the check rejects a record that it's handed. It's a half until
// there are results, and then they alone count, since any leaning would add up over many checks.
pub fn History.likely_rejects(self) -> F64 {
  asked = @passed + @failed + @skipped
  if asked > 0.0 { @failed / asked } else { 0.5 }
}

// The best guess at the chance that, if it doesn't reject the record, it passes and isn't skipped.
pub fn History.likely_passes_otherwise(self) -> F64 {
  if @skipped > 0.0 { @passed / (@passed + @skipped) } else { 1.0 }
}
