// The baseline and the order, where several checks share a lookup behind a gate. A gate is a
// prerequisite that's often skipped or left out.

import checkorder { Check, Lookup, Outcome }
import random
import ./declarations { Declarations }
import ./setups { Rates, Record, Setup, Trial }

const records = 20_000
const gate = 0
const registry = 0

// A check's prerequisites and lookups.
type Needs = (List<Int>, List<Int>)

// Declares the gate, then these checks, and then one that needs nothing.
fn setup(middle: [Needs], last_cost: Int = 1) -> Setup {
  var checks: List<Check<Int, Int>> = [Check { name: gate, cost: 1 }]
  for (prerequisites, lookups) in middle {
    checks.push(Check { name: checks.size, cost: 1, prerequisites, lookups })
  }

  checks.push(Check { name: checks.size, cost: last_cost })
  Setup {
    declared: Declarations { checks, lookups: [Lookup { name: registry, cost: 1_000 }] },
    rates: [],
  }
}

fn readers(count: Size, prerequisite: Int = gate) -> List<Needs> {
  List<Needs>.filled(count, ([prerequisite], [registry]))
}

// The first checks pass or are skipped as given, and the last, the form, fails on odd records.
fn Setup.record(self, number: Int, passes: [Bool]) -> Record {
  var outcomes = passes.map(does_pass => if does_pass { Outcome.passed } else { :skipped })
  outcomes.grow_to(@declared.checks.size - 1, :passed)
  outcomes.push(if number % 2 == 1 { :failed } else { :passed })
  Record { outcomes }
}

fn Setup.one_in_ten_through(self) -> Trial {
  @trial(records, number => @record(number, [number % 20 < 2]))
}

test "the baseline pays for the registry once for each record past the gate, however many read it" {
  set_time_limit(120s)
  (count, cost) = each((5, 2_050_000), (30, 2_100_000))
  trial = setup(readers(count)).one_in_ten_through()
  expect trial.declared_cost == cost and trial.baseline_error() < 0.03
}

test "the baseline follows prerequisites that are two deep" {
  set_time_limit(120s)
  inner_gate: Needs = ([gate], [])
  made = setup([inner_gate] + readers(3, prerequisite: 1))
  trial = made.trial(records, number => made.record(number, [number % 40 < 4, number % 40 < 2]))
  expect trial.declared_cost == 1_045_000 and trial.baseline_error() < 0.03
}

test "the baseline follows two prerequisites that apply together" {
  set_time_limit(120s)
  trial = setup([([gate], []), ([gate], []), ([1, 2], [registry])]).one_in_ten_through()
  expect trial.declared_cost == 2_046_000 and trial.baseline_error() < 0.03
}

test "the baseline follows a prerequisite that the caller leaves out" {
  set_time_limit(120s)
  made = setup(readers(5))
  trial = made.trial(records, number => Record {
    ..made.record(number, []),
    skipping: if number % 20 < 2 { [] } else { [gate] },
  })

  expect trial.declared_cost == 2_032_000 and trial.baseline_error() < 0.03
}

// Three records in ten pass the gate, and each other check fails on four in ten. The last of them
// is the fraud check.
fn screen(fraud_cost: Int) -> Trial {
  var made = setup(readers(4), fraud_cost), rng = random.new(1)
  made.rates = [Rates { skipped: 0.7 }] + List.filled(5, Rates { failed: 0.4 })
  made.trial(records, _ => made.random_record(edit rng))
}

test "a costly fraud check stays behind the checks that share the registry" {
  set_time_limit(120s)
  trial = screen(fraud_cost: 600)
  expect trial.checker.order().last() == 5 and trial.baseline_error() < 0.03
}

test "a cheaper fraud check goes before them" {
  set_time_limit(120s)
  trial = screen(fraud_cost: 300)
  expect trial.checker.order()[..2].has(5) and trial.checker.order()[..2].has(gate)
  expect trial.baseline_error() < 0.03
}

test "the order is the same if the caller leaves out the prerequisite, with or without the rest" {
  set_time_limit(120s)
  skipping = each(List<Int>.filled(1, gate), List<Int>.filled_by(5, name => name))
  var made = setup(readers(4), last_cost: 600), rng = random.new(1)
  made.rates = [Rates {}] + List.filled(5, Rates { failed: 0.4 })
  trial = made.trial(records, _ => Record {
    ..made.random_record(edit rng),
    skipping: if rng.chance(0.3) { [] } else { skipping },
  })

  expect trial.checker.order().last() == 5 and trial.baseline_error() < 0.03
}
