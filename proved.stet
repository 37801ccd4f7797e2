// This file is only here for its proofs, which are about a record's whole way through its checks.
// They hold for any checks, any valid order, and any outcomes that the user might report.

import ./src/order { Order }
import ./src/progress { Outcome, Progress }
import ./src/rules { Rules }

// The checks that the user excludes, and what each check would report if it were run.
pub data Record { is_excluded: List<Bool>, outcomes: List<Outcome> }

spec fn Record.fits(self, rules: Rules) -> Bool {
  @is_excluded.size == rules.checks.size and @outcomes.size == rules.checks.size
}

// A check applies unless it's excluded or skipped, or one of its prerequisites doesn't apply.
spec fn applies(rules: Rules, record: Record, check: Int) -> Bool {
  decreases max(check, 0)

  record.fits(rules)
    and 0 <= check < rules.checks.size
    and not record.is_excluded[check]
    and record.outcomes[check] is not :skipped
    and every each in rules.checks[check].prerequisites { applies(rules, record, each) }
}

// All that the user was asked for, in order.
pub data Transcript { checks: List<Size>, lookups: List<Size>, is_accepted: Bool }

pub fn judge(order: Frozen<Order>, record: Record) -> Transcript {
  require record.is_excluded.size == order.checks.size, record.outcomes.size == order.checks.size

  claim terminates
  claim never panics

  // The right side doesn't mention the order, so reordering never changes acceptance.
  claim result.is_accepted == every check, outcome in record.outcomes {
    if applies(order.rules, record, check) { outcome is :passed }
  }

  // An accepted record has really had each check that applies.
  claim if result.is_accepted {
    every check in 0..order.checks.size {
      if applies(order.rules, record, check) { result.checks.has(check) }
    }
  }

  // No check runs before its prerequisites have passed, and none runs twice or after a failure.
  claim every at, check in result.checks {
    check < order.checks.size
      and not record.is_excluded[check]
      and not result.checks[..at].has(check)
      and (record.outcomes[check] is not :failed or at == result.checks.size - 1)
      and every each in order.rules.checks[check].prerequisites {
        result.checks[..at].has(each) and record.outcomes[each] is :passed
      }
  }

  // No lookup is requested twice.
  claim every lookup in result.lookups { result.lookups.count(each => each == lookup) == 1 }

  var run = Progress.new(order, record.is_excluded), checks = List<Size>(), lookups = List<Size>()
  loop {
    decreases order.checks.size - run.place + Int(run.stage is :ready)
    invariant identical(run.order, order) and run.is_excluded == record.is_excluded
    invariant run.stage is :ready | :rejected
    invariant matches(run, record, checks)
    invariant every lookup in lookups { lookup < run.is_requested.size }
    invariant every lookup, is_requested in run.is_requested {
      lookups.count(each => each == lookup) == Int(is_requested)
    }

    invariant every at, check in checks {
      check < order.checks.size
        and not record.is_excluded[check]
        and not checks[..at].has(check)
        and (record.outcomes[check] is not :failed
          or (at == checks.size - 1 and run.stage is :rejected))
        and every each in order.rules.checks[check].prerequisites {
          checks[..at].has(each) and record.outcomes[each] is :passed
        }
    }

    request = run.next() else break
    checks.push(request.check)
    lookups.extend(request.lookups)
    run.report(record.outcomes[request.check])
  }

  prove every check in 0..order.checks.size {
    (if run.statuses[check] is :reported(:passed | :failed) { applies(order.rules, record, check) })
      and if run.stage is :accepted and applies(order.rules, record, check) {
        run.statuses[check] is :reported(:passed)
      }
  } by {
    status_follows_record(run, record, checks, check)
  }

  prove if run.stage is :rejected {
    failed = order.checks[run.place]
    run.statuses[failed] is :reported(:failed)
      and record.outcomes[failed] is :failed
      and applies(order.rules, record, failed)
  }

  prove every lookup in lookups { run.is_requested[lookup] }

  Transcript { checks, lookups, is_accepted: run.stage is :accepted }
}

// The run holds the record's outcomes for just the checks that were handed out.
spec fn matches(run: Progress, record: Record, checks: [Size]) -> Bool {
  record.fits(run.order.rules)
    and run.is_excluded == record.is_excluded
    and every check, status in run.statuses {
      if checks.has(check) {
        status == :reported(record.outcomes[check])
      } else {
        status is not :reported(_)
      }
    }
}

proof fn status_follows_record(run: Progress, record: Record, checks: [Size], check: Size) {
  require matches(run, record, checks), check < run.statuses.size
  decreases check

  claim if run.statuses[check] is :reported(:passed | :failed) {
    applies(run.order.rules, record, check)
  }

  claim if run.stage is :accepted and applies(run.order.rules, record, check) {
    run.statuses[check] is :reported(:passed)
  }

  prove every each in run.order.rules.checks[check].prerequisites {
    (if run.statuses[each] is :reported(:passed) { applies(run.order.rules, record, each) })
      and if run.stage is :accepted and applies(run.order.rules, record, each) {
        run.statuses[each] is :reported(:passed)
      }
  } by {
    status_follows_record(run, record, checks, each)
  }
}
