// Compares the baseline with what the declared order really costs, on drawn checks and records.

import checkorder { Check, Lookup, Options }
import random
import ./declarations { Declarations }
import ./model
import ./setups { Rates, Setup }

// The declared order ends with a free check that fails half of the time. The package moves it to
// the front, and so has to estimate all of the others on the records that it rejects.
fn Setup.with_form(take self) -> Setup {
  var setup = self
  setup.declared.checks.push(Check { name: setup.declared.checks.size, cost: 0 })
  setup.rates.push(Rates { failed: 0.5 })
  setup
}

test "the baseline is within 3%, however the prerequisites are tangled and skipped" {
  set_time_limit(120s)
  var rng = random.new(each(0..6))
  setup = model.often_skipped(edit rng, each(5, 10, 25)).with_form()
  expect setup.trial(20_000, _ => setup.random_record(edit rng)).baseline_error() < 0.03
}

test "the baseline is within 3%, however many checks come before the costly one" {
  set_time_limit(120s)
  size = each(3, 30, 300)
  checks = List<Check<Int, Int>>.filled_by(size, name => {
    Check { name, cost: 1, lookups: if name == size - 1 { [0] } else { [] } }
  })

  lookups = [Lookup { name: 0, cost: 1_000 }]
  setup = Setup {
    declared: Declarations { checks, lookups },
    rates: List.filled(size, Rates {}),
  }.with_form()

  var rng = random.new(size)
  expect setup.trial(3_000, _ => setup.random_record(edit rng)).baseline_error() < 0.03
}

// Each is reached more than 1,500 times, but only now and then, and they keep changing places.
// This isn't a rule: on 16 of 24 seeds the baseline was over 3% out, and about 7% at worst. So if a
// change to the order fails it, compare many seeds before and after.
test "on one seed, the baseline is within 3% where checks of the same worth are seldom reached" {
  set_time_limit(120s)
  var setup = Setup.new(), rng = random.new(1)
  for _ in 0..8 { setup.add(15, Rates { failed: 0.4 }) }
  setup.add(10_000, Rates { failed: 0.01 })
  setup.add(10, Rates { failed: 0.9 })
  expect setup.trial(1_000_000, _ => setup.random_record(edit rng)).baseline_error() < 0.03
}

// Some checks of about the same worth guard a costly one. The last, the form, goes before them all,
// so they're reached on only some of the records.
fn rivals(edit rng: random.Rng, half_life: Int) -> Setup {
  var setup = Setup.new(options: Options { half_life })
  count = rng.between(3, 12)
  skipped = 0.3 * F64(rng.below(2))
  for _ in 0..count {
    setup.add(rng.between(14, 16), Rates {
      skipped,
      failed: (1.5 + 0.2 * rng.float()) / F64(count),
    })
  }

  setup.add(1_000, Rates { failed: 0.01 }, prerequisites: List.filled(rng.below(2), 0))
  setup.add(1, Rates { failed: 0.8 })
  setup
}

test "the baseline is within 3%, however quickly results fade and the checks change places" {
  set_time_limit(120s)
  var rng = random.new(each(0..4))
  setup = rivals(edit rng, half_life: each(1, 30, 300, 3_000))
  expect setup.trial(300_000, _ => setup.random_record(edit rng)).baseline_error() < 0.03
}

test "the baseline follows a change in the records, which a short half-life is for" {
  set_time_limit(120s)
  var before = Setup.new(options: Options { half_life: 300 })
  for (cost, failed) in [(10, 0.9), (1_000, 0.01), (10, 0.1)] { before.add(cost, Rates { failed }) }
  var after = Setup { ..before, rates: before.rates.reversed() }, rng = random.new(1)
  trial = before.trial(120_000, number => {
    if number < 60_000 { before.random_record(edit rng) } else { after.random_record(edit rng) }
  })

  expect trial.baseline_error() < 0.03
}

test "the same calls give the same figures" (seed: Int) {
  trials = List.filled_by(2, _ => {
    var rng = random.new(seed)
    setup = model.often_skipped(edit rng, 5).with_form()
    setup.trial(30, _ => setup.random_record(edit rng))
  })

  expect trials[0].checker.savings.baseline == trials[1].checker.savings.baseline
  expect trials[0].checker.order() == trials[1].checker.order()
}
