// A check's exact counts, which never fade, and the terms for claims about them.

import ./progress { Status }

// How many finished records a check has had with each status.
pub data Tally {
  passed: Int = 0,
  failed: Int = 0,
  // It was handed out, and reported as skipped.
  skipped: Int = 0,
  // Its turn came, but it wasn't handed out. Either it was in `skipping`, or one of its
  // prerequisites was skipped or left out.
  left_out: Int = 0,
  // The record was rejected before its turn.
  unreached: Int = 0,
}

pub spec fn records_in(tally: Tally) -> Int {
  tally.passed + tally.failed + tally.skipped + tally.left_out + tally.unreached
}

// The same as `records_in`, for a contract.
pub fn has_records(tally: Tally, records: Int) -> Bool {
  claim result == (records_in(tally) == records)

  Tally { passed, failed, skipped, left_out, unreached } = tally
  i128(passed) + failed + skipped + left_out + unreached == records
}

// Names one of a tally's counts, for claims about all of them.
pub type Count = passed | failed | skipped | left_out | unreached

pub spec fn Count.of(self, tally: Tally) -> Int {
  match self {
    :passed => tally.passed
    :failed => tally.failed
    :skipped => tally.skipped
    :left_out => tally.left_out
    :unreached => tally.unreached
  }
}

pub fn is_at_least(tally: Tally, other: Tally) -> Bool {
  claim result == every count: Count { count.of(tally) >= count.of(other) }

  tally.passed >= other.passed
    and tally.failed >= other.failed
    and tally.skipped >= other.skipped
    and tally.left_out >= other.left_out
    and tally.unreached >= other.unreached
}

// There's one more record, in the count for its status.
pub spec fn is_counted(status: Status, before: Tally, after: Tally) -> Bool {
  after.passed == before.passed + Int(status is :reported(:passed))
    and after.failed == before.failed + Int(status is :reported(:failed))
    and after.skipped == before.skipped + Int(status is :reported(:skipped))
    and after.left_out == before.left_out + Int(status is :left_out)
    and after.unreached == before.unreached + Int(status is :unreached)
}
