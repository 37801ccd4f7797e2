// Compares the package with a plain model of SPEC.md, on random checks and records.

import checkorder { Check, Checker, Lookup, Options, Outcome, Tally }
import random
import ./declarations { Declarations }
import ./judging { do_tasks }
import ./setups { Rates, Record, Setup }

pub fn random_setup(edit rng: random.Rng, size: Size, is_shuffled: Bool) -> Setup {
  var names = List.filled_by(size, i => i)
  if is_shuffled { rng.shuffle(edit names) }
  lookups = List.filled_by(3, name => Lookup { name, cost: rng.below(200) })
  checks = List.filled_by(size, name => {
    earlier = names[..names.find(name) else panic("every name is listed")]
    Check<Int, Int> {
      name,
      cost: rng.below(30),
      prerequisites: rng.sample(earlier, min(earlier.size, rng.below(3))),
      lookups: List.filled_by(rng.below(3), _ => rng.below(3)),
    }
  })

  rates =
    checks.map(_ => Rates { in_skipping: 0.05, skipped: 0.1, failed: 0.5 * rng.float().powi(3) })
  Setup { declared: Declarations { checks, lookups }, rates }
}

// Checks mostly follow a few cheap ones that often don't apply, and share costly lookups.
pub fn often_skipped(edit rng: random.Rng, size: Size) -> Setup {
  lookups = List.filled_by(1 + size / 5, name => Lookup { name, cost: rng.between(200, 1_000) })
  var checks = List<Check<Int, Int>>(), rates = List<Rates>(), cheap = List<Int>()
  for name in 0..size {
    others = List.filled_by(name, other => other)
    prerequisites = rng.sample(if rng.chance(0.8) { cheap } else { others }, rng.below(3))
    if name == 0 or rng.chance(0.2) {
      cheap.push(name)
      checks.push(Check { name, cost: 1, prerequisites })
      rates.push(Rates { in_skipping: 0.2 * rng.float(), skipped: 0.7 * rng.float() })
    } else {
      reads = List.filled_by(Int(rng.chance(0.8)), _ => rng.below(lookups.size))
      cost = rng.below(if reads.is_empty() { 600 } else { 10 })
      checks.push(Check { name, cost, prerequisites, lookups: reads })
      rates.push(Rates { skipped: 0.1 * rng.float(), failed: 0.5 * rng.float().powi(2) })
    }
  }

  Setup { declared: Declarations { checks, lookups }, rates }
}

fn Setup.accepts(self, record: Record) -> Bool {
  @declared.checks.all(
    check => not @applies(record, check.name) or record.outcomes[check.name] == :passed
  )
}

// Only what an urgent check needs comes between it and the last one that's declared before it, or
// else the start of the order.
pub fn honors_marks(setup: Setup, order: [Int]) -> Bool {
  for place, name in order {
    if not setup.declared.checks[name].is_urgent { continue }
    for other in reverse order[..place] {
      if setup.declared.checks[other].is_urgent and other < name { break }
      if not setup.needs(name, other) { return false }
    }
  }

  true
}

// Takes a record through the package, holds each task to the rules, and returns the cost.
pub fn judge_strictly(
  setup: Setup,
  edit checker: Checker<Int, Int>,
  record: Record,
  edit ran: [List<Outcome>],
) -> Int {
  var run = checker.start(record.skipping), done = List<Int>(), fetched = List<Int>(), cost = 0
  do_tasks(edit run, task => {
    check = setup.declared.checks[task.check]
    expect not done.has(check.name) and not record.skipping.has(check.name)
    expect done.all(name => record.outcomes[name] != :failed)
    expect check.prerequisites.all(name => done.has(name) and record.outcomes[name] == :passed)
    for lookup in task.lookups {
      expect check.lookups.has(lookup) and not fetched.has(lookup)
      fetched.push(lookup)
      cost += setup.declared.lookups[lookup].cost
    }

    expect check.lookups.all(lookup => fetched.has(lookup))
    ran[check.name].push(record.outcomes[check.name])
    done.push(check.name)
    cost += check.cost
    record.outcomes[check.name]
  })

  expect done == checker.order().filter(name => done.has(name))
    and honors_marks(setup, checker.order())
  match checker.finish(run) {
    :accepted => expect setup.accepts(record)
      and setup.declared.checks.all(
        check => done.has(check.name) or not setup.applies(record, check.name)
      )
    :rejected(name) =>
      expect not setup.accepts(record) and done.last() == name and record.outcomes[name] == :failed
  }

  cost
}

// Gives each check up to seven prerequisites and lookups, some of them listed twice.
fn Setup.crowded(take self, edit rng: random.Rng) -> Setup {
  var setup = self
  for name in 3..8 {
    setup.declared.lookups.push(Lookup { name, cost: rng.below(200) })
  }

  for name in 0..setup.declared.checks.size {
    for _ in 0..rng.below(6) {
      setup.declared.checks[name].lookups.push(rng.below(8))
      other = rng.below(setup.declared.checks.size)
      if not setup.needs(other, name) { setup.declared.checks[name].prerequisites.push(other) }
    }
  }

  setup
}

fn Setup.needs(self, name: Int, other: Int) -> Bool {
  name == other or @declared.checks[name].prerequisites.any(each => @needs(each, other))
}

type Count = Int where 0 <= it <= 13

test "every record gets the model's verdict, by the rules, as the order changes" (
  seed: Int,
  size: Count,
) {
  set_time_limit(120s)
  var rng = random.new(seed), spent = 0, ran = List.filled(size, List<Outcome>())
  var setup = random_setup(edit rng, size, is_shuffled: true)
  if each(false, true) { setup = setup.crowded(edit rng) }
  if each(false, true) { setup.mark(rng.float(), edit rng) }
  var checker = setup.declared.fresh()
  for _ in 0..25 {
    spent += judge_strictly(setup, edit checker, setup.random_record(edit rng), edit ran)
  }

  expect checker.savings.spent == F64(spent)
  for name, outcomes in ran {
    Tally { passed, failed, skipped, left_out, unreached } = checker.tally(name)
    expect passed == outcomes.count(outcome => outcome == :passed)
    expect failed == outcomes.count(outcome => outcome == :failed)
    expect skipped == outcomes.count(outcome => outcome == :skipped)
    expect outcomes.size + left_out + unreached == 25
  }
}

test "the estimate of the declared order's cost is within 3% of what it would really have been" {
  set_time_limit(120s)
  var rng = random.new(each(0..8)), baseline = 0, ran = List.filled(7, List<Outcome>())
  var setup = random_setup(edit rng, 7, is_shuffled: false)
  is_marked = each(false, true)
  if is_marked { setup.declared.checks[rng.between(3, 6)].is_urgent = true }
  var checker = setup.declared.fresh()
  for _ in 0..3_000 {
    record = setup.random_record(edit rng)
    _ = judge_strictly(setup, edit checker, record, edit ran)
    baseline += setup.declared_cost(record)
  }

  expect (checker.savings.baseline / F64(baseline) - 1.0).abs() < 0.03
  expect is_marked or checker.savings.spent < 1.01 * F64(baseline)
}
