// Prices the order that the package ends with, by following every way that a record could go.

import checkorder { Check, Lookup }
import random
import ./model
import ./setups { Rates, Setup }

fn Setup.cost(self, order: [Int], passed: List<Int> = [], fetched: List<Int> = []) -> F64 {
  name = order.first() else return 0.0
  check = @declared.checks[name]
  if not check.prerequisites.all(each => passed.has(each)) {
    return @cost(order[1..], passed, fetched)
  }

  Rates { in_skipping, skipped, failed } = @rates[name]
  fresh = Set.of(check.lookups).keys().filter(lookup => not fetched.has(lookup))
  var cost = F64(check.cost + fresh.sum(lookup => @declared.lookups[lookup].cost))
  cost += (1.0 - skipped) * (1.0 - failed) * @cost(order[1..], passed + [name], fetched + fresh)
  if skipped > 0.0 { cost += skipped * @cost(order[1..], passed, fetched + fresh) }
  if in_skipping > 0.0 {
    cost += in_skipping * (@cost(order[1..], passed, fetched) - cost)
  }

  cost
}

// Tries every valid order that begins with these checks.
fn Setup.lowest_cost(self, first: List<Int> = []) -> F64 {
  if not model.honors_marks(self, first) { return F64.infinity() }
  if first.size == @declared.checks.size { return @cost(first) }
  var lowest = F64.infinity()
  for name, check in @declared.checks {
    if not first.has(name) and check.prerequisites.all(each => first.has(each)) {
      lowest = min(lowest, @lowest_cost(first + [name]))
    }
  }

  lowest
}

// Each family has two checks that often don't apply, and then some that need either or both of
// those and share a lookup. The last check is their rival, which needs nothing.
fn families(edit rng: random.Rng, count: Size, readers: Size) -> Setup {
  var setup = Setup.new()
  for family in 0..count {
    setup.declared.lookups.push(Lookup { name: family, cost: 1_000 })
    (first, second) = (setup.declared.checks.size, setup.declared.checks.size + 1)
    for prerequisites in [List<Int>(), List.filled(rng.below(2), first)] {
      setup.declared.checks.push(Check { name: setup.declared.checks.size, cost: 1, prerequisites })
      setup.rates.push(Rates {
        in_skipping: 0.3 * F64(rng.below(2)),
        skipped: 0.2 + 0.5 * rng.float(),
      })
    }

    for _ in 0..readers {
      prerequisites = rng.sample([first, second], rng.between(1, 2))
      setup.declared.checks.push(Check {
        name: setup.declared.checks.size,
        cost: 1,
        prerequisites,
        lookups: [family],
      })

      setup.rates.push(Rates { failed: (1.0 + rng.float()) / F64(readers) })
    }
  }

  setup.declared.checks.push(Check {
    name: setup.declared.checks.size,
    cost: rng.between(400, 1_000),
  })

  setup.rates.push(Rates { failed: 0.4 })
  setup
}

fn Setup.learned_order(self, edit rng: random.Rng) -> List<Int> {
  @trial(10_000, _ => @random_record(edit rng)).checker.order()
}

// These are the true rates, which the learned ones are only near. So an order can be a shade
// dearer.
test "no valid order is cheaper, however the prerequisites are tangled and skipped" {
  set_time_limit(120s)
  var rng = random.new(each(0..30))
  setup = if each(true, false) {
    families(edit rng, 1, 3)
  } else {
    model.often_skipped(edit rng, 6)
  }

  expect setup.cost(setup.learned_order(edit rng)) <= 1.01 * setup.lowest_cost()
}

test "no valid order that honors the marks is cheaper" {
  set_time_limit(120s)
  var rng = random.new(each(0..12))
  var setup = model.random_setup(edit rng, 7, is_shuffled: true)
  setup.mark(0.25, edit rng)
  order = setup.learned_order(edit rng)
  expect model.honors_marks(setup, order) and setup.cost(order) <= 1.01 * setup.lowest_cost()
}

test "a long order has the rival in a good place" {
  set_time_limit(120s)
  var rng = random.new(each(0..8))
  (count, readers) = each((1, 12), (2, 5))
  setup = families(edit rng, count, readers)
  order = setup.learned_order(edit rng)
  cost = setup.cost(order)
  rival = order.size - 1
  others = order.filter(name => name != rival)
  for place in 0..order.size {
    expect cost <= 1.02 * setup.cost(others[..place] + [rival] + others[place..])
  }
}
