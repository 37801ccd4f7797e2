// Checks that few records reach. They're for businesses, and most records are private customers.

import checkorder { Checker, Lookup, Options, Outcome }
import random
import ./declarations { Declarations }
import ./setups { Rates, Record, Setup, Trial }

const business = 0

// What keeps a private customer from the businesses' checks.
type Barrier = in_skipping | skipped | failed | all_in_skipping

// Declares `business`, the owner's check, and some more that never fail.
fn businesses(others: Size = 8, prerequisites: [Int] = [business]) -> Setup {
  var setup = Setup.new()
  if prerequisites.has(business) { setup.add(0, Rates {}) }
  setup.add(1_000, Rates { failed: 0.9 }, prerequisites)
  for _ in 0..others { setup.add(100, Rates {}, prerequisites) }
  setup
}

fn Setup.private_record(self, barrier: Barrier) -> Record {
  rest = List.filled(@declared.checks.size - 1, Outcome.passed)
  match barrier {
    :in_skipping => Record { outcomes: [Outcome.passed] + rest, skipping: [business] }
    :skipped => Record { outcomes: [Outcome.skipped] + rest }
    :failed => Record { outcomes: [Outcome.failed] + rest }
    :all_in_skipping => Record {
      outcomes: [Outcome.passed] + rest,
      skipping: @declared.checks.map(check => check.name),
    }
  }
}

fn Setup.one_in_500(self, barrier: Barrier = :in_skipping) -> Trial {
  var rng = random.new(1)
  private = @private_record(barrier)
  @trial(1_000_000, number => if number % 500 == 0 { @random_record(edit rng) } else { private })
}

test "one business in 500 costs at most 5% more than the cheapest order" {
  set_time_limit(120s)
  barrier = each(Barrier.all)
  setup = if barrier is :all_in_skipping { businesses(prerequisites: []) } else { businesses() }
  trial = setup.one_in_500(barrier)
  expect trial.checker.savings.spent <= 1.05 * F64(trial.declared_cost)
}

test "with thirty checks that never fail, it costs at most 10% more" {
  set_time_limit(120s)
  trial = businesses(others: 30).one_in_500()
  expect trial.checker.savings.spent <= 1.1 * F64(trial.declared_cost)
}

test "it makes no difference if the owner's check is declared last" {
  set_time_limit(120s)
  var setup = businesses(others: 8)
  setup.rates.swap(1, 9)
  (setup.declared.checks[1].cost, setup.declared.checks[9].cost) = (100, 1_000)
  expect setup.one_in_500().checker.savings.spent <= 1.05 * 2_160_000.0
}

test "one of the businesses' checks that begins to fail is moved up" {
  set_time_limit(120s)
  var setup = businesses(), checker = setup.one_in_500().checker, rng = random.new(2)
  (before, private) = (checker.savings.spent, setup.private_record(:in_skipping))
  setup.rates[9].failed = 0.9
  var declared_cost = 0
  for number in 0..1_000_000 {
    record = if number % 500 == 0 { setup.random_record(edit rng) } else { private }
    setups.feed(edit checker, record)
    declared_cost += setup.declared_cost(record)
  }

  expect checker.savings.spent - before < 0.5 * F64(declared_cost)
  expect checker.order()[..2] == [business, 9]
}

// The first check is all that the other records meet, and is a prerequisite, or urgent, or cheap.
// One of the rest is dear and often fails, and the others seldom do.
fn drawn_businesses(edit rng: random.Rng, barrier: Barrier) -> Setup {
  var setup = Setup.new(lookup_costs: [200])
  is_needed = barrier is :in_skipping | :skipped or (barrier is :failed and rng.chance(0.4))
  is_urgent = not is_needed and rng.chance(0.5)
  setup.add(if is_needed or is_urgent { 500 * rng.below(2) } else { 1 }, Rates {})
  setup.declared.checks[business].is_urgent = is_urgent

  gate = List.filled(Int(is_needed), business)
  setup.add(1_000, Rates { failed: 0.5 + 0.5 * rng.float() }, gate)
  for name in 2..rng.between(5, 12) {
    rates = Rates { in_skipping: 0.3 * F64(rng.below(2)), failed: 0.05 * rng.float().powi(3) }
    prerequisites = if name > 2 and rng.chance(0.2) { [name - 1][..] } else { gate[..] }
    setup.add(rng.between(50, 300), rates, prerequisites, List.filled(Int(rng.chance(0.3)), 0))
  }

  setup
}

// What 500 businesses cost, if each is followed by some private customers. Two workers share them
// if there's more than one round, and are pooled after each.
fn Setup.cost_of_businesses(self, barrier: Barrier, customers: Int, rounds: Int) -> F64 {
  declared = Declarations {
    ..@declared,
    options: Options { half_life: 1_000, reorder_every: 1 + customers },
  }

  private = @private_record(barrier)
  var checker = declared.fresh(), rng = random.new(1), cost = 0.0
  for _ in 0..rounds {
    var workers = List.filled(min(rounds, 2), checker)
    for number in 0..500 / rounds {
      edit worker = workers[number % workers.size]
      before = worker.savings.spent
      setups.feed(edit worker, @random_record(edit rng))
      cost += worker.savings.spent - before
      for _ in 0..customers { setups.feed(edit worker, private) }
    }

    saves = workers.map(worker => worker.save())
    checker = declared.pool(checker.save(), saves)
  }

  cost
}

test "checks that few records reach cost about what they would if those were the only records" {
  set_time_limit(120s)
  seed = each(0..24)
  var rng = random.new(seed)
  barrier = Barrier.all[seed % Barrier.all.size]
  setup = drawn_businesses(edit rng, barrier)
  (customers, rounds) = (rng.between(20, 400), each(1, 50))
  expect setup.cost_of_businesses(barrier, customers, rounds)
    <= 1.03 * setup.cost_of_businesses(barrier, 0, rounds)
}

// The owner's check stops every business, so nothing shows that the other has begun to.
test "a check that none of those records reaches is tried again within a half-life or two of them" {
  set_time_limit(120s)
  var setup = businesses(others: 1), rng = random.new(1)
  setup.rates[1].failed = 1.0
  (private, gap) =
    (setup.private_record(each(Barrier.in_skipping, :skipped, :failed)), each(1, 9, 200))
  setup.declared.options = Options { half_life: 200, reorder_every: gap }
  var checker = setup.declared.fresh()
  for number in 0..700 * gap {
    if number == 300 * gap { setup.rates[2].failed = 0.9 }
    record = if number % gap == 0 { setup.random_record(edit rng) } else { private }
    setups.feed(edit checker, record)
  }

  expect checker.order() == [business, 2, 1] and checker.tally(2).failed > 100
}

// Each limit is what this takes if the order goes by the recent results alone.
test "where the records are common, the faded results don't hold back a check that begins to fail" {
  set_time_limit(120s)
  (owner, gap, limit) = each((0.5, 1, 900), (0.9, 1, 1_400), (0.9, 3, 1_500), (1.0, 1, 15_100))
  var setup = businesses(others: 1), rng = random.new(1)
  setup.rates[1].failed = owner
  private = setup.private_record(:in_skipping)
  var checker = setup.declared.fresh()
  for number in 0..55_000 + limit {
    if number == 55_000 { setup.rates[2].failed = 0.9 }
    record = if number % gap == 0 { setup.random_record(edit rng) } else { private }
    setups.feed(edit checker, record)
  }

  expect checker.order() == [business, 2, 1]
}
