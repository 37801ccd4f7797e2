// Made-up checks and records, and what the declared order really costs on them, for the tests and
// the benchmarks. That cost is part of the plain model, so it uses none of the package's code.

import checkorder { Check, Checker, Lookup, Options, Outcome }
import random
import ./declarations { Declarations }
import ./judging { judge }

// Declarations, and how their checks behave. Each name is its own position.
pub data Setup { declared: Declarations<Int>, rates: List<Rates> }

// How often the caller leaves a check out, how often it's otherwise skipped, and how often it
// otherwise fails.
pub data Rates { in_skipping: F64 = 0.0, skipped: F64 = 0.0, failed: F64 = 0.0 }

// What each check would report, were it run.
pub data Record { outcomes: List<Outcome>, skipping: List<Int> = [] }

// It has no checks until they're added.
pub fn Setup.new(lookup_costs: [Int] = [], options: Options = Options {}) -> Setup {
  lookups =
    List.filled_by(lookup_costs.size, name => Lookup<Int> { name, cost: lookup_costs[name] })
  Setup { declared: Declarations { lookups, options }, rates: [] }
}

// Declares the next check.
pub fn Setup.add(
  edit self,
  cost: Int,
  rates: Rates,
  prerequisites: [Int] = [],
  lookups: [Int] = [],
) {
  @declared.checks.push(Check { name: @declared.checks.size, cost, prerequisites, lookups })
  @rates.push(rates)
}

// Makes each check urgent with this chance.
pub fn Setup.mark(edit self, chance: F64, edit rng: random.Rng) {
  for edit check in @declared.checks { check.is_urgent = rng.chance(chance) }
}

pub fn Setup.random_record(self, edit rng: random.Rng) -> Record {
  outcomes = @rates.map(rates => {
    if rng.chance(rates.skipped) { return Outcome.skipped }
    if rng.chance(rates.failed) { :failed } else { :passed }
  })

  names = @declared.checks.map(check => check.name)
  Record { outcomes, skipping: names.filter(name => rng.chance(@rates[name].in_skipping)) }
}

// allow(may-not-terminate): a checker refuses declarations that have a cycle.
pub fn Setup.applies(self, record: Record, name: Int) -> Bool {
  not record.skipping.has(name)
    and record.outcomes[name] != :skipped
    and @declared.checks[name].prerequisites.all(each => @applies(record, each))
}

// Runs the checks from first to last, which needs them not to be shuffled.
pub fn Setup.declared_cost(self, record: Record) -> Int {
  var cost = 0, fetched = Set<Int>()
  for name, check in @declared.checks {
    if record.skipping.has(name) or not check.prerequisites.all(each => @applies(record, each)) {
      continue
    }

    cost += check.cost
    fetched.extend(check.lookups)
    if record.outcomes[name] == :failed { break }
  }

  cost + fetched.keys().sum(name => @declared.lookups[name].cost)
}

pub fn feed(edit checker: Checker<Int, Int>, record: Record) {
  _ = judge(edit checker, record.skipping, task => record.outcomes[task.check])
}

// A checker that has seen some records, and what the declared order really costs on them.
pub data Trial { checker: Checker<Int, Int>, declared_cost: Int }

pub fn Setup.trial(self, records: Size, record_at: fn(Int) -> Record) -> Trial {
  var checker = @declared.fresh(), declared_cost = 0
  for number in 0..records {
    record = record_at(number)
    feed(edit checker, record)
    declared_cost += @declared_cost(record)
  }

  Trial { checker, declared_cost }
}

pub fn Trial.baseline_error(self) -> F64 {
  (@checker.savings.baseline / F64(@declared_cost) - 1.0).abs()
}

// A gate that's mostly skipped, then 100 pairs whose second checks share a lookup, and then a dear
// check. They're declared in a cheap order.
pub fn pairs_behind_gate(options: Options) -> Setup {
  var setup = Setup.new([1_000], options)
  setup.add(1, Rates { skipped: 0.9 })
  for pair in 0..100 {
    setup.add(1, Rates { skipped: 0.8 }, prerequisites: [0])
    setup.add(1, Rates { failed: 0.2 }, prerequisites: [2 * pair + 1], lookups: [0])
  }

  setup.add(2_000, Rates { failed: 0.9 }, prerequisites: [0])
  setup
}
