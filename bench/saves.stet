// Times saving, restoring and pooling 100 workers with a thousand checks. It fails if one is far
// too slow.

import checkorder { Check, Checker, Lookup, Options, Outcome }
import random
import ../tests/judging { judge }

const size = 1_000
const limit = 10s

fn feed(edit checker: Checker<Int, Int>, records: Int, edit rng: random.Rng) {
  for _ in 0..records {
    skipping = List.filled_by(3, _ => rng.below(size))
    _ = judge(edit checker, skipping, _ => {
      outcome: Outcome = if rng.chance(0.001) { :failed } else { :passed }
      if rng.chance(0.01) { :skipped } else { outcome }
    })
  }
}

fn is_in_time<E>(what: Str, call: fn() -> Int fails E) -> Bool {
  start = Clock.monotonic()
  figure = call()
  took = Clock.monotonic() - start
  Console.print("{what}: {figure} in {took.ms()} ms")
  took <= limit
}

fn main() -> u8 {
  var rng = random.new(1)
  lookups = List.filled_by(20, name => Lookup { name, cost: 1_000 })
  checks = List.filled_by(size, name => Check<Int, Int> {
    name,
    cost: rng.between(1, 30),
    prerequisites: List.filled_by(min(name, rng.below(3)), _ => rng.below(name)),
    lookups: [rng.below(20)],
  })

  // The pool passes several half-lives, which is more work.
  options = Options { half_life: 2_000, reorder_every: 1_000 }
  var checker = Checker.new(checks, lookups, options)
  feed(edit checker, 1_000, edit rng)
  start = checker.save()
  workers = List.filled_by(100, _ => {
    feed(edit checker, 10, edit rng)
    checker.save()
  })

  are_in_time = [
    is_in_time("Bytes saved", () => checker.save().size),
    is_in_time("Records restored", () => Checker.restore(start, checks, lookups, options).records),
    is_in_time("The same after a release", () => Checker.restore(start, checks, lookups).records),
    is_in_time(
      "Records pooled",
      () => Checker.pool(start, workers, checks, lookups, options).records,
    ),
  ]

  if are_in_time.has(false) { 1 } else { 0 }
}
