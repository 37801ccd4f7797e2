// Compares the package with a plain model of SPEC.md, on random checks and records.

import checkorder { Check, Checker, Lookup, Options, Outcome, Tally }
import random
import ./declarations { Declarations }
import ./judging { do_tasks, judge }

// Declarations, and how their checks behave. Each name is its own position.
pub data Setup { declared: Declarations<Int>, rates: List<Rates> }

// It has no checks until they're added.
pub fn Setup.new(lookup_costs: [Int] = [], options: Options = Options {}) -> Setup {
  lookups =
    List.filled_by(lookup_costs.size, name => Lookup<Int> { name, cost: lookup_costs[name] })
  Setup { declared: Declarations { lookups, options }, rates: [] }
}

// How often the caller leaves a check out, how often it's otherwise skipped, and how often it
// otherwise fails.
pub data Rates { in_skipping: F64 = 0.0, skipped: F64 = 0.0, failed: F64 = 0.0 }

// What each check would report, were it run.
pub data Record { outcomes: List<Outcome>, skipping: List<Int> = [] }

pub fn random_setup(edit rng: random.Rng, size: Size, is_shuffled: Bool) -> Setup {
  var names = List.filled_by(size, i => i)
  if is_shuffled { rng.shuffle(edit names) }
  lookups = List.filled_by(3, name => Lookup { name, cost: rng.below(200) })
  checks = List.filled_by(size, name => {
    earlier = names[..names.find(name) else panic("every name is listed")]
    Check<Int, Int> {
      name,
      cost: rng.below(30),
      prerequisites: rng.sample(earlier, min(earlier.size, rng.below(3))),
      lookups: List.filled_by(rng.below(3), _ => rng.below(3)),
    }
  })

  rates =
    checks.map(_ => Rates { in_skipping: 0.05, skipped: 0.1, failed: 0.5 * rng.float().powi(3) })
  Setup { declared: Declarations { checks, lookups }, rates }
}

// Makes each check urgent with this chance.
pub fn Setup.mark(edit self, chance: F64, edit rng: random.Rng) {
  for edit check in @declared.checks { check.is_urgent = rng.chance(chance) }
}

// Declares the next check.
pub fn Setup.add(
  edit self,
  cost: Int,
  rates: Rates,
  prerequisites: [Int] = [],
  lookups: [Int] = [],
) {
  @declared.checks.push(Check { name: @declared.checks.size, cost, prerequisites, lookups })
  @rates.push(rates)
}

// Checks mostly follow a few cheap ones that often don't apply, and share costly lookups.
pub fn often_skipped(edit rng: random.Rng, size: Size) -> Setup {
  lookups = List.filled_by(1 + size / 5, name => Lookup { name, cost: rng.between(200, 1_000) })
  var checks = List<Check<Int, Int>>(), rates = List<Rates>(), cheap = List<Int>()
  for name in 0..size {
    others = List.filled_by(name, other => other)
    prerequisites = rng.sample(if rng.chance(0.8) { cheap } else { others }, rng.below(3))
    if name == 0 or rng.chance(0.2) {
      cheap.push(name)
      checks.push(Check { name, cost: 1, prerequisites })
      rates.push(Rates { in_skipping: 0.2 * rng.float(), skipped: 0.7 * rng.float() })
    } else {
      reads = List.filled_by(Int(rng.chance(0.8)), _ => rng.below(lookups.size))
      cost = rng.below(if reads.is_empty() { 600 } else { 10 })
      checks.push(Check { name, cost, prerequisites, lookups: reads })
      rates.push(Rates { skipped: 0.1 * rng.float(), failed: 0.5 * rng.float().powi(2) })
    }
  }

  Setup { declared: Declarations { checks, lookups }, rates }
}

pub fn Setup.random_record(self, edit rng: random.Rng) -> Record {
  outcomes = @rates.map(rates => {
    if rng.chance(rates.skipped) { return Outcome.skipped }
    if rng.chance(rates.failed) { :failed } else { :passed }
  })

  names = @declared.checks.map(check => check.name)
  Record { outcomes, skipping: names.filter(name => rng.chance(@rates[name].in_skipping)) }
}

fn Setup.applies(self, record: Record, name: Int) -> Bool {
  not record.skipping.has(name)
    and record.outcomes[name] != :skipped
    and @declared.checks[name].prerequisites.all(each => @applies(record, each))
}

fn Setup.accepts(self, record: Record) -> Bool {
  @declared.checks.all(
    check => not @applies(record, check.name) or record.outcomes[check.name] == :passed
  )
}

// Runs the checks from first to last, which needs them not to be shuffled.
pub fn Setup.declared_cost(self, record: Record) -> Int {
  var cost = 0, fetched = Set<Int>()
  for name, check in @declared.checks {
    if record.skipping.has(name) or not check.prerequisites.all(each => @applies(record, each)) {
      continue
    }

    cost += check.cost
    fetched.extend(check.lookups)
    if record.outcomes[name] == :failed { break }
  }

  cost + fetched.keys().sum(name => @declared.lookups[name].cost)
}

// Only what an urgent check needs comes between it and the last one that's declared before it, or
// else the start of the order.
pub fn Setup.honors_marks(self, order: [Int]) -> Bool {
  for place, name in order {
    if not @declared.checks[name].is_urgent { continue }
    for other in reverse order[..place] {
      if @declared.checks[other].is_urgent and other < name { break }
      if not @needs(name, other) { return false }
    }
  }

  true
}

// Takes a record through the package, holds each task to the rules, and returns the cost.
pub fn Setup.judge_strictly(
  self,
  edit checker: Checker<Int, Int>,
  record: Record,
  edit ran: [List<Outcome>],
) -> Int {
  var run = checker.start(record.skipping), done = List<Int>(), fetched = List<Int>(), cost = 0
  do_tasks(edit run, task => {
    check = @declared.checks[task.check]
    expect not done.has(check.name) and not record.skipping.has(check.name)
    expect done.all(name => record.outcomes[name] != :failed)
    expect check.prerequisites.all(name => done.has(name) and record.outcomes[name] == :passed)
    for lookup in task.lookups {
      expect check.lookups.has(lookup) and not fetched.has(lookup)
      fetched.push(lookup)
      cost += @declared.lookups[lookup].cost
    }

    expect check.lookups.all(lookup => fetched.has(lookup))
    ran[check.name].push(record.outcomes[check.name])
    done.push(check.name)
    cost += check.cost
    record.outcomes[check.name]
  })

  expect done == checker.order().filter(name => done.has(name)) and @honors_marks(checker.order())
  match checker.finish(run) {
    :accepted => expect @accepts(record)
      and @declared.checks.all(check => done.has(check.name) or not @applies(record, check.name))
    :rejected(name) =>
      expect not @accepts(record) and done.last() == name and record.outcomes[name] == :failed
  }

  cost
}

pub fn feed(edit checker: Checker<Int, Int>, record: Record) {
  _ = judge(edit checker, record.skipping, task => record.outcomes[task.check])
}

// A checker that has seen some records, and what the declared order really costs on them.
pub data Trial { checker: Checker<Int, Int>, declared_cost: Int }

pub fn Setup.trial(self, records: Size, record_at: fn(Int) -> Record) -> Trial {
  var checker = @declared.fresh(), declared_cost = 0
  for number in 0..records {
    record = record_at(number)
    feed(edit checker, record)
    declared_cost += @declared_cost(record)
  }

  Trial { checker, declared_cost }
}

pub fn Trial.baseline_error(self) -> F64 {
  (@checker.savings.baseline / F64(@declared_cost) - 1.0).abs()
}

// Gives each check up to seven prerequisites and lookups, some of them listed twice.
fn Setup.crowded(take self, edit rng: random.Rng) -> Setup {
  var setup = self
  for name in 3..8 {
    setup.declared.lookups.push(Lookup { name, cost: rng.below(200) })
  }

  for name in 0..setup.declared.checks.size {
    for _ in 0..rng.below(6) {
      setup.declared.checks[name].lookups.push(rng.below(8))
      other = rng.below(setup.declared.checks.size)
      if not setup.needs(other, name) { setup.declared.checks[name].prerequisites.push(other) }
    }
  }

  setup
}

fn Setup.needs(self, name: Int, other: Int) -> Bool {
  name == other or @declared.checks[name].prerequisites.any(each => @needs(each, other))
}

type Count = Int where 0 <= it <= 13

test "every record gets the model's verdict, by the rules, as the order changes" (
  seed: Int,
  size: Count,
) {
  set_time_limit(120s)
  var rng = random.new(seed), spent = 0, ran = List.filled(size, List<Outcome>())
  var setup = random_setup(edit rng, size, is_shuffled: true)
  if each(false, true) { setup = setup.crowded(edit rng) }
  if each(false, true) { setup.mark(rng.float(), edit rng) }
  var checker = setup.declared.fresh()
  for _ in 0..25 {
    spent += setup.judge_strictly(edit checker, setup.random_record(edit rng), edit ran)
  }

  expect checker.savings.spent == F64(spent)
  for name, outcomes in ran {
    Tally { passed, failed, skipped, left_out, unreached } = checker.tally(name)
    expect passed == outcomes.count(outcome => outcome == :passed)
    expect failed == outcomes.count(outcome => outcome == :failed)
    expect skipped == outcomes.count(outcome => outcome == :skipped)
    expect outcomes.size + left_out + unreached == 25
  }
}

test "the estimate of the declared order's cost is within 3% of what it would really have been" {
  set_time_limit(120s)
  var rng = random.new(each(0..8)), baseline = 0, ran = List.filled(7, List<Outcome>())
  var setup = random_setup(edit rng, 7, is_shuffled: false)
  is_marked = each(false, true)
  if is_marked { setup.declared.checks[rng.between(3, 6)].is_urgent = true }
  var checker = setup.declared.fresh()
  for _ in 0..3_000 {
    record = setup.random_record(edit rng)
    _ = setup.judge_strictly(edit checker, record, edit ran)
    baseline += setup.declared_cost(record)
  }

  expect (checker.savings.baseline / F64(baseline) - 1.0).abs() < 0.03
  expect is_marked or checker.savings.spent < 1.01 * F64(baseline)
}
