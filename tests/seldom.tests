// Checks that few records reach.

import checkorder { Outcome }
import random
import ./model { Rates, Record, Setup, Trial }

const business = 0

// What keeps a private customer from the businesses' checks.
type Barrier = left_out | skipped | failed | left_out_together

// Declares `business`, the owner's check, and some more that never fail.
fn businesses(others: Size = 8, prerequisites: [Int] = [business]) -> Setup {
  var setup = Setup { checks: [], lookups: [], rates: [] }
  if prerequisites.has(business) { setup.add(0, Rates {}) }
  setup.add(1_000, Rates { failed: 0.9 }, prerequisites)
  for _ in 0..others { setup.add(100, Rates {}, prerequisites) }
  setup
}

fn Setup.private_record(self, barrier: Barrier) -> Record {
  rest = List.filled(@checks.size - 1, Outcome.passed)
  match barrier {
    :left_out => Record { outcomes: [Outcome.passed] + rest, skipping: [business] }
    :skipped => Record { outcomes: [Outcome.skipped] + rest }
    :failed => Record { outcomes: [Outcome.failed] + rest }
    :left_out_together => Record {
      outcomes: [Outcome.passed] + rest,
      skipping: @checks.map(check => check.name),
    }
  }
}

fn Setup.one_in_500(self, barrier: Barrier = :left_out) -> Trial {
  var rng = random.new(1)
  private = @private_record(barrier)
  @trial(1_000_000, number => if number % 500 == 0 { @random_record(edit rng) } else { private })
}

test "one business in 500 costs at most 5% more than the cheapest order" {
  set_time_limit(120s)
  barrier = each(Barrier.all)
  setup = if barrier is :left_out_together { businesses(prerequisites: []) } else { businesses() }
  trial = setup.one_in_500(barrier)
  expect trial.checker.savings.spent <= 1.05 * F64(trial.declared_cost)
}

test "with thirty checks that never fail, it costs at most 10% more" {
  set_time_limit(120s)
  trial = businesses(others: 30).one_in_500()
  expect trial.checker.savings.spent <= 1.1 * F64(trial.declared_cost)
}

test "it makes no difference if the owner's check is declared last" {
  set_time_limit(120s)
  var setup = businesses(others: 8)
  setup.rates.swap(1, 9)
  (setup.checks[1].cost, setup.checks[9].cost) = (100, 1_000)
  expect setup.one_in_500().checker.savings.spent <= 1.05 * 2_160_000.0
}

test "one of the businesses' checks that begins to fail is moved up" {
  set_time_limit(120s)
  var setup = businesses(), checker = setup.one_in_500().checker, rng = random.new(2)
  (before, private) = (checker.savings.spent, setup.private_record(:left_out))
  setup.rates[9].failed = 0.9
  var declared_cost = 0
  for number in 0..1_000_000 {
    record = if number % 500 == 0 { setup.random_record(edit rng) } else { private }
    model.finish(edit checker, record)
    declared_cost += setup.declared_cost(record)
  }

  expect checker.savings.spent - before < 0.5 * F64(declared_cost)
  expect checker.order()[..2] == [business, 9]
}
