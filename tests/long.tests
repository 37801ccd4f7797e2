// Orders that are too long to be the cheapest, against the order that was declared.

import checkorder { Lookup, Options }
import random
import ./model
import ./setups { Rates, Setup }

// What the package spends, as a multiple of what the declared order would have.
fn Setup.spent_ratio(self, edit rng: random.Rng) -> F64 {
  trial = @trial(20_000, _ => @random_record(edit rng))
  trial.checker.savings.spent / F64(trial.declared_cost)
}

// Each field has to be present before it's compared with the customer's record.
test "a costly check doesn't go ahead of fifty fields that share a lookup" {
  set_time_limit(120s)
  var setup = Setup.new(lookup_costs: [1_000])
  for field in 0..50 {
    setup.add(10, Rates {})
    setup.add(1, Rates { failed: 0.03 }, prerequisites: [2 * field], lookups: [0])
  }

  setup.add(3_000, Rates { failed: 0.5 })
  var rng = random.new(1)
  expect setup.spent_ratio(edit rng) < 1.02
}

// Only the urgent check makes the lookup worth using, and the declared order is no help.
test "a long order makes use of the lookup that an urgent check has fetched" {
  set_time_limit(120s)
  var setup = Setup.new(lookup_costs: [100_000])
  for _ in 0..20 { setup.add(100, Rates { failed: 0.02 }) }
  for _ in 0..20 { setup.add(1, Rates { failed: 0.02 }, lookups: [0]) }
  setup.add(1_000, Rates {}, lookups: [0])
  setup.declared.checks[40].is_urgent = true
  var rng = random.new(1)
  order = setup.trial(2_000, _ => setup.random_record(edit rng)).checker.order()
  expect order[0] == 40 and order[1..21].all(name => name >= 20)
}

// Dozens of weak checks share one cost, a lookup or a prerequisite, that's only worth paying for
// all of them. Each is behind some cheap checks of its own. A rival is worth less than all of them
// together, and more than a few, and is declared before or after them.
fn hidden_bargains(edit rng: random.Rng) -> Setup {
  var setup = Setup.new(lookup_costs: [1_000])
  is_lookup = rng.chance(0.5)
  setup.add(if is_lookup { 1 } else { 1_000 }, Rates { skipped: 0.5 * F64(rng.below(2)) })
  (rival_cost, is_rival_first) = (rng.between(1_800, 3_000), rng.chance(0.25))
  if is_rival_first { setup.add(rival_cost, Rates { failed: 0.5 }) }

  count = rng.between(30, 60)
  for _ in 0..count {
    setup.add(rng.between(5, 10), Rates {}, prerequisites: [0])
    if rng.chance(0.3) {
      setup.add(1, Rates {}, prerequisites: [setup.declared.checks.size - 1])
    }

    lookups = List.filled(Int(is_lookup), 0)
    setup.add(1, Rates { failed: 1.5 / F64(count) }, [setup.declared.checks.size - 1], lookups)
  }

  if not is_rival_first { setup.add(rival_cost, Rates { failed: 0.5 }) }
  setup
}

// The 2% is for trying the checks out.
test "a long order costs no more than the declared one" {
  set_time_limit(120s)
  var rng = random.new(each(0..12))
  setup = if each(true, false) {
    hidden_bargains(edit rng)
  } else {
    model.often_skipped(edit rng, rng.between(11, 60))
  }

  expect setup.spent_ratio(edit rng) < 1.02
}

// slow/long_list.sh runs this for millions of records, and with the default options.
test "202 checks behind a gate that's often skipped cost about what the declared order does" {
  set_time_limit(120s)
  setup = setups.pairs_behind_gate(Options { half_life: 10_000_000, reorder_every: 5_000 })
  var rng = random.new(1)
  trial = setup.trial(100_000, _ => setup.random_record(edit rng))
  expect trial.checker.savings.spent <= 1.05 * F64(trial.declared_cost)
}
