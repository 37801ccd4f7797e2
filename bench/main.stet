// Times the package's own work for each record, with random prerequisites and shared lookups.

import checkorder { Check, Checker, Lookup, Outcome }
import random
import ../tests/judging { judge }

const records = 5_000

fn measure(size: Size, skip_rate: F64) {
  var rng = random.new(size)
  lookups = List.filled_by(1 + size / 5, name => Lookup { name, cost: rng.below(1_000) })
  checks = List.filled_by(size, name => Check<Int, Int> {
    name,
    cost: rng.between(1, 30),
    prerequisites: List.filled_by(min(name, rng.below(3)), _ => rng.below(name)),
    lookups: List.filled_by(rng.below(3), _ => rng.below(lookups.size)),
  })

  // About half of the records are rejected, mostly by a few of the checks.
  rates = List.filled_by(size, _ => 4.0 * rng.float().powi(4) / F64(size))
  start = Clock.monotonic()
  var checker = Checker.new(checks, lookups)
  for _ in 0..records {
    _ = judge(edit checker, [], task => {
      outcome: Outcome = if rng.chance(rates[task.check]) { :failed } else { :passed }
      if rng.chance(skip_rate) { :skipped } else { outcome }
    })
  }

  micros = F64((Clock.monotonic() - start).micros()) / F64(records)
  saved = 100.0 * checker.savings.saved() / checker.savings.baseline
  Console.print("{size} checks: {micros.to_fixed(1)} us a record, about {saved.round()}% saved")
}

fn main() {
  for skip_rate in [0.0, 0.2] {
    Console.print("With {100.0 * skip_rate}% of the tasks skipped:")
    for size in [10, 30, 100, 300, 1_000] { measure(size, skip_rate) }
  }
}
