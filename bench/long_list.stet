// Compares what 202 checks behind a gate cost with what their declared order does. It fails if
// that's over 5% more.

import checkorder { Check, Checker, Lookup, Options, Outcome }
import random

// A gate, then 100 pairs whose second checks share a lookup, and then a dear check.
fn declared() -> List<Check<Int, Int>> {
  List.filled_by(202, name => match name {
    0 => Check<Int, Int> { name, cost: 1 }
    201 => Check<Int, Int> { name, cost: 2_000, prerequisites: [0] }
    _ if name % 2 == 1 => Check<Int, Int> { name, cost: 1, prerequisites: [0] }
    else => Check<Int, Int> { name, cost: 1, prerequisites: [name - 1], lookups: [0] }
  })
}

fn draw_outcome(name: Int, edit rng: random.Rng) -> Outcome {
  match name {
    0 => if rng.chance(0.1) { :passed } else { :skipped }
    201 => if rng.chance(0.9) { :failed } else { :passed }
    _ if name % 2 == 1 => if rng.chance(0.2) { :passed } else { :skipped }
    else => if rng.chance(0.2) { :failed } else { :passed }
  }
}

fn declared_cost(checks: [Check<Int, Int>], outcomes: [Outcome]) -> Int {
  var cost = 0, is_fetched = false
  for check in checks {
    if check.prerequisites.any(each => outcomes[each] != :passed) { continue }
    cost += check.cost
    if not check.lookups.is_empty() { is_fetched = true }
    if outcomes[check.name] == :failed or outcomes[0] == :skipped { break }
  }

  if is_fetched { cost + 1_000 } else { cost }
}

fn is_cheap(records: Int, options: Options) -> Bool {
  checks = declared()
  var checker = Checker.new(checks, [Lookup { name: 0, cost: 1_000 }], options)
  var rng = random.new(1), baseline = 0
  for _ in 0..records {
    outcomes = checks.map(check => draw_outcome(check.name, edit rng))
    var run = checker.start()
    while run.next() is some(task) { run.report(task.check, outcomes[task.check]) }
    _ = checker.finish(run)
    baseline += declared_cost(checks, outcomes)
  }

  ratio = checker.savings.spent / F64(baseline)
  Console.print(
    "{records} records: {ratio.to_fixed(3)} times the declared {baseline / records} each"
  )
  ratio <= 1.05
}

fn main() -> u8 {
  are_cheap = [
    is_cheap(500_000, Options {}),
    is_cheap(2_000_000, Options { half_life: 10_000_000, reorder_every: 5_000 }),
  ]

  if are_cheap.has(false) { 1 } else { 0 }
}
