// Orders that are too long to be the cheapest, against the order that was declared.

import checkorder { Lookup }
import random
import ./model { Rates, Setup }

// What the package spends, as a multiple of what the declared order would have.
fn Setup.spent_ratio(self, edit rng: random.Rng) -> F64 {
  trial = @trial(20_000, _ => @random_record(edit rng))
  trial.checker.savings.spent / F64(trial.declared_cost)
}

// Each field has to be present before it's compared with the customer's record.
test "a costly check doesn't go ahead of fifty fields that share a lookup" {
  set_time_limit(120s)
  var setup = Setup { checks: [], lookups: [Lookup { name: 0, cost: 1_000 }], rates: [] }
  for field in 0..50 {
    setup.add(10, Rates {})
    setup.add(1, Rates { failed: 0.03 }, prerequisites: [2 * field], lookups: [0])
  }

  setup.add(3_000, Rates { failed: 0.5 })
  var rng = random.new(1)
  expect setup.spent_ratio(edit rng) < 1.02
}
