// One record's way through its checks. The rules about acceptance, prerequisites and lookups are
// all kept here, and hold for any Order, so they don't depend on how the order was chosen.

import ./order { Order }
import ./rules { Rule }

// What the user reports of a check. It's skipped if it turned out not to apply to the record.
pub type Outcome = passed | failed | skipped

// A check is left out, and never handed to the user, if it's known beforehand not to apply: the
// user named it in `skipping`, or one of its prerequisites was skipped or left out.
pub type Status = unreached | left_out | reported(Outcome)

// A check to run, and those of its lookups that no earlier check has requested.
pub data Request { check: Size, lookups: List<Size> }

// How far a run has got. It's ready to hand out a check, is waiting for a report, or has a verdict.
pub type State = ready | waiting | accepted | rejected

pub type Progress {
  pub readonly order: Frozen<Order>,
  // Whether the user named each check in `skipping`, which is one of the ways to be left out.
  pub readonly is_in_skipping: List<Bool>,
  pub readonly statuses: List<Status>,
  pub readonly is_requested: List<Bool>,
  pub readonly state: State,
  // How many checks of the order are behind us. The next is the one that's awaited, or that failed.
  pub readonly place: Size,
}
  claim @is_in_skipping.size == @order.checks.size and @statuses.size == @order.checks.size
  claim @is_requested.size == @order.rules.lookup_costs.size
  claim match @state {
    :ready => @place <= @order.checks.size
    :waiting | :rejected => @place < @order.checks.size
    :accepted => @place == @order.checks.size
  }

  // A check that's behind us was left out exactly if it wasn't due, and didn't fail.
  claim every check, status in @statuses {
    is_due = is_due_given(@order.rules.checks[check], @is_in_skipping[check], @statuses)
    if @order.places[check] < @place {
      if is_due { status is :reported(:passed | :skipped) } else { status is :left_out }
    } else if @order.places[check] == @place and @state is :waiting {
      is_due and status is :unreached
    } else if @order.places[check] == @place and @state is :rejected {
      is_due and status is :reported(:failed)
    } else {
      status is :unreached
    }
  }

pub spec fn is_due_given(rule: Rule, is_in_skipping: Bool, statuses: [Status]) -> Bool {
  not is_in_skipping and every prerequisite in rule.prerequisites {
    statuses.get(prerequisite) is some(:reported(:passed))
  }
}

pub fn Progress.new(take order: Frozen<Order>, take is_in_skipping: List<Bool>) -> Progress {
  require is_in_skipping.size == order.checks.size

  statuses = List.filled(order.checks.size, Status.unreached)
  is_requested = List.filled(order.rules.lookup_costs.size, false)
  Progress { order, is_in_skipping, statuses, is_requested, state: :ready, place: 0 }
}

// The check that's awaited, or that rejected the record.
pub fn Progress.current(self) -> Size {
  require @state is :waiting | :rejected

  @order.checks[@place]
}

// Hands out the next check that applies, or returns none if the record has its verdict.
pub fn Progress.next(edit self) -> Request? {
  require @state is not :waiting

  claim identical(@order, old @order) and @is_in_skipping == old @is_in_skipping
  claim if old @state is not :ready { result is none and identical(self, old self) }
  claim if result is none {
    @state is :accepted | :rejected and @is_requested == old @is_requested
  }

  claim @place >= old @place
  claim every check, status in @statuses {
    status == (old @statuses)[check]
      or (status is :left_out and (old @statuses)[check] is :unreached)
  }

  claim if result is some(handed) {
    @state is :waiting
      and handed.check == @order.checks[@place]
      and requests_once(
        @order.rules.checks[handed.check].lookups,
        old @is_requested,
        handed.lookups,
        @is_requested,
      )
  }

  if @state is not :ready { return none }
  while @place < @order.checks.size {
    check = @order.checks[@place]
    rule = @order.rules.checks[check]
    is_due = not @is_in_skipping[check]
      and rule.prerequisites.all(prerequisite => @statuses[prerequisite] is :reported(:passed))

    if is_due {
      @state = :waiting
      return Request { check, lookups: request(edit @is_requested, rule.lookups) }
    }

    @statuses[check] = :left_out
    @place += 1
  }

  @state = :accepted
  none
}

// The fresh lookups are the needed ones that hadn't been requested, once each, and now they have.
pub spec fn requests_once(needed: [Size], before: [Bool], fresh: [Size], after: [Bool]) -> Bool {
  after.size == before.size
    and (every lookup in needed { lookup < after.size and after[lookup] })
    and (every lookup in fresh { needed.has(lookup) })
    and every lookup in 0..after.size {
      fresh.count(each => each == lookup) == Int(after[lookup]) - Int(before[lookup])
    }
}

// Marks the lookups as requested, and returns those that weren't already.
fn request(edit is_requested: [Bool], lookups: [Size]) -> List<Size> {
  proved require every lookup in lookups { lookup < is_requested.size }

  claim requests_once(lookups, old is_requested, result, is_requested)

  var fresh = List<Size>()
  for lookup in lookups {
    if not is_requested[lookup] {
      is_requested[lookup] = true
      fresh.push(lookup)
    }
  }

  fresh
}

// Records the outcome of the check that's awaited.
pub fn Progress.report(edit self, outcome: Outcome) {
  require @state is :waiting

  check = @current()
  @statuses[check] = :reported(outcome)
  if outcome is :failed {
    @state = :rejected
  } else {
    @state = :ready
    @place += 1
  }
}
