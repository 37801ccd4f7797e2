// Times a thousand checks that each read several lookups. It fails if a call is far too slow.

import checkorder { Check, Checker, Lookup }
import random

const size = 1_000
const limit = 5s
const limit_in_all = 60s

// Each check reads `reads` of the lookups, and is left out with the chance that's given.
data Shape { reads: Size, lookups: Size, left_out: F64 }

fn Shape.is_in_time(self, records: Int) -> Bool {
  var rng = random.new(1)
  lookups = List.filled_by(@lookups, name => Lookup { name, cost: 100 })
  checks = List.filled_by(size, name => Check<Int, Int> {
    name,
    cost: 1,
    lookups: List.filled_by(@reads, _ => rng.below(@lookups)),
  })

  start = Clock.monotonic()
  var checker = Checker.new(checks, lookups)
  var slowest = Clock.monotonic() - start
  while checker.records < records and slowest <= limit {
    var run = checker.start(checker.order().filter(_ => rng.chance(@left_out)))
    while run.next() is some(task) { run.report(task.check, :passed) }

    before = Clock.monotonic()
    _ = checker.finish(run)
    slowest = max(slowest, Clock.monotonic() - before)
  }

  in_all = Clock.monotonic() - start
  Console.print("{self}: {slowest.ms()} ms at most, {in_all.ms()} ms in all")
  slowest <= limit and in_all < limit_in_all
}

fn main() -> u8 {
  shapes = [
    Shape { reads: 5, lookups: 300, left_out: 0.95 },
    Shape { reads: 20, lookups: 300, left_out: 0.95 },
    Shape { reads: 20, lookups: 2_000, left_out: 0.0 },
  ]

  if shapes.all(shape => shape.is_in_time(records: 100)) { 0 } else { 1 }
}
