// One record's way through its checks. The rules about acceptance, prerequisites and lookups are
// all kept here, and hold for any Order, so they don't depend on how the order was chosen.

import ./order { Order }

// What the user reports of a check. It's skipped if it turned out not to apply to the record.
pub type Outcome = passed | failed | skipped

// A check is left out, and never handed to the user, if it's known beforehand not to apply: the
// user excluded it, or one of its prerequisites was skipped or left out.
pub type Status = unreached | left_out | reported(Outcome)

// A check to run, and those of its lookups that no earlier check has requested.
pub data Request { check: Size, lookups: List<Size> }

pub type Stage = ready | waiting | accepted | rejected

pub type Progress {
  pub readonly order: Frozen<Order>,
  pub readonly is_excluded: List<Bool>,
  pub readonly statuses: List<Status>,
  pub readonly is_requested: List<Bool>,
  pub readonly stage: Stage,
  // How many checks of the order are behind us. The next is the one that's awaited, or that failed.
  pub readonly place: Size,
}

pub fn Progress.new(take order: Frozen<Order>, take is_excluded: List<Bool>) -> Progress {
  require is_excluded.size == order.checks.size

  statuses = List.filled(order.checks.size, Status.unreached)
  is_requested = List.filled(order.rules.lookup_costs.size, false)
  Progress { order, is_excluded, statuses, is_requested, stage: :ready, place: 0 }
}

// The check that's awaited, or that rejected the record.
pub fn Progress.current(self) -> Size {
  require @stage is :waiting | :rejected

  @order.checks[@place]
}

// Hands out the next check that applies, or returns none if the record has its verdict.
pub fn Progress.next(edit self) -> Request? {
  require @stage is not :waiting

  if @stage is not :ready { return none }
  while @place < @order.checks.size {
    check = @order.checks[@place]
    rule = @order.rules.checks[check]
    is_due = not @is_excluded[check]
      and rule.prerequisites.all(prerequisite => @statuses[prerequisite] is :reported(:passed))

    if is_due {
      @stage = :waiting
      return Request { check, lookups: request(edit @is_requested, rule.lookups) }
    }

    @statuses[check] = :left_out
    @place += 1
  }

  @stage = :accepted
  none
}

// Marks the lookups as requested, and returns those that weren't already.
fn request(edit is_requested: [Bool], lookups: [Size]) -> List<Size> {
  var fresh = List<Size>()
  for lookup in lookups {
    if not is_requested[lookup] {
      is_requested[lookup] = true
      fresh.push(lookup)
    }
  }

  fresh
}

// Records the outcome of the check that's awaited.
pub fn Progress.report(edit self, outcome: Outcome) {
  require @stage is :waiting

  check = @current()
  @statuses[check] = :reported(outcome)
  if outcome is :failed {
    @stage = :rejected
  } else {
    @stage = :ready
    @place += 1
  }
}
