// Times the slowest call for a thousand checks, and fails if that's far too slow.

import checkorder { Check, Checker, Lookup }
import random

const size = 1_000
const records = 20
const limit = 10s

// Each check reads the one lookup, and applies to one record in fifty.
fn slowest_call() -> Duration {
  var rng = random.new(1)
  checks = List.filled_by(size, name => {
    Check<Int, Int> { name, cost: rng.between(1, 30), lookups: [0] }
  })

  start = Clock.monotonic()
  var checker = Checker.new(checks, [Lookup { name: 0, cost: 1_000 }])
  var slowest = Clock.monotonic() - start
  while checker.records < records and slowest <= limit {
    var run = checker.start(checker.order().filter(_ => rng.chance(0.98)))
    while run.next() is some(task) {
      run.report(task.check, if rng.chance(0.001) { :failed } else { :passed })
    }

    before = Clock.monotonic()
    _ = checker.finish(run)
    slowest = max(slowest, Clock.monotonic() - before)
  }

  slowest
}

fn main() -> u8 {
  slowest = slowest_call()
  Console.print("The slowest call took {slowest.ms()} ms.")
  if slowest > limit { 1 } else { 0 }
}
