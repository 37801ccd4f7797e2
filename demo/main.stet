// Screens a shop's orders, which are made up here, and shows what the checker has learned.

import checkorder { Check, Checker, Lookup, Outcome, Verdict }
import random

type Test = well_formed | fraud_score | credit_limit | in_stock | not_blocked | vat_number
type Source = customer | warehouse | fraud_service

data Order { quantity: Int, is_business: Bool }
data Customer { is_blocked: Bool, has_vat_number: Bool, credit: Int? }

// What's been fetched for one order.
data Fetched { customer: Customer? = none, stock: Int? = none, fraud_score: F64? = none }

fn new_checker() -> Checker<Test, Source> {
  Checker<Test, Source>.new(
    [
      Check { name: :well_formed, cost: 1 },
      Check {
        name: :fraud_score,
        cost: 2,
        prerequisites: [:not_blocked],
        lookups: [:fraud_service],
      },
      Check { name: :credit_limit, cost: 1, prerequisites: [:well_formed], lookups: [:customer] },
      Check { name: :in_stock, cost: 1, prerequisites: [:well_formed], lookups: [:warehouse] },
      Check { name: :not_blocked, cost: 1, lookups: [:customer] },
      Check { name: :vat_number, cost: 5, lookups: [:customer] },
    ],
    [
      Lookup { name: :customer, cost: 20 },
      Lookup { name: :warehouse, cost: 35 },
      Lookup { name: :fraud_service, cost: 250 },
    ],
  )
}

fn screen(
  edit checker: Checker<Test, Source>,
  order: Order,
  edit rng: random.Rng,
) -> Verdict<Test> {
  // Only a business has a VAT number, and we know that without a lookup.
  var run = checker.start(skipping: if order.is_business { [] } else { [:vat_number] })
  var fetched = Fetched {}
  while run.next() is some(task) {
    for source in task.lookups { fetched.fetch(source, edit rng) }
    run.report(task.check, outcome(task.check, order, fetched))
  }

  checker.finish(run)
}

// A real program would ask its database and services here.
fn Fetched.fetch(edit self, source: Source, edit rng: random.Rng) {
  match source {
    :customer => @customer = Customer {
      is_blocked: rng.chance(0.03),
      has_vat_number: rng.chance(0.9),
      credit: if rng.chance(0.4) { rng.below(60) } else { none },
    }
    :warehouse => @stock = rng.below(30)
    :fraud_service => @fraud_score = rng.float()
  }
}

fn outcome(check: Test, order: Order, fetched: Fetched) -> Outcome {
  passes = match check {
    :well_formed => order.quantity > 0
    :fraud_score => known(fetched.fraud_score) < 0.98
    :in_stock => known(fetched.stock) >= order.quantity
    :not_blocked => not known(fetched.customer).is_blocked
    :vat_number => known(fetched.customer).has_vat_number
    :credit_limit => {
      // Only the lookup shows that this doesn't apply to a customer who pays in advance.
      credit = known(fetched.customer).credit else return :skipped
      credit >= order.quantity
    }
  }

  if passes { :passed } else { :failed }
}

fn known<T: Copy>(value: T?) -> T { value else panic("the check hasn't declared this lookup") }

fn main() {
  var checker = new_checker(), rng = random.new(1), accepted = 0
  for _ in 0..10_000 {
    order = Order { quantity: rng.below(20), is_business: rng.chance(0.3) }
    if screen(edit checker, order, edit rng) is :accepted { accepted += 1 }
  }

  Console.print("Accepted {accepted} of {checker.records} orders. The checks now go in this order:")
  for check in checker.order() {
    tally = checker.tally(check)
    rate = checker.failure_rate(check).map(share => "{(100.0 * share).to_fixed(1)}%") else "?"
    counts = "{tally.skipped + tally.left_out} didn't apply, {tally.unreached} not reached"
    Console.print("  {check.name.pad_end(12)} fails {rate.pad_start(5)}  ({counts})")
  }

  savings = checker.savings
  Console.print("Spent {savings.spent}, and saved about {savings.saved().round()}.")
}
