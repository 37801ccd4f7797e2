// Times a thousand checks that each read several lookups. It fails if a call is far too slow.
// Given a number, it draws that many shapes in place of its own three.

import checkorder { Check, Checker, Lookup }
import random

const size = 1_000
const limit = 5s
const limit_in_all = 60s

// Where a check's prerequisites come from: the first few checks, or the few just before it.
type Source = first(Size) | nearest(Size)

data Shape {
  // How many of the lookups each check reads.
  reads: Size,
  lookups: Size,
  // The chance that a check is left out.
  in_skipping: F64,
  // The most prerequisites that a check has.
  needs: Size = 0,
  source: Source = :first(0),
  most_cost: Size = 1,
}

fn draw_shape(seed: Int) -> Shape {
  var rng = random.new(seed)
  among = rng.choice([1, 6, 20, 300, size]) else never
  Shape {
    reads: rng.choice([2, 5, 20, 20]) else never,
    lookups: rng.choice([20, 60, 300, 2_000]) else never,
    in_skipping: rng.choice([0.0, 0.05, 0.5, 0.95]) else never,
    needs: rng.choice([0, 1, 4, size]) else never,
    source: if rng.chance(0.5) { :first(among) } else { :nearest(among) },
    most_cost: rng.choice([1, 30]) else never,
  }
}

fn Shape.prerequisites(self, name: Size, edit rng: random.Rng) -> List<Int> {
  choices = match @source {
    :first(count) => List.filled_by(if name < count { 0 } else { count }, other => other)
    :nearest(count) => List.filled_by(min(name, count), back => name - 1 - back)
  }

  rng.sample(choices, min(choices.size, @needs))
}

fn Shape.is_in_time(self, records: Int) -> Bool {
  var rng = random.new(1)
  lookups = List.filled_by(@lookups, name => Lookup { name, cost: 100 })
  checks = List.filled_by(size, name => Check<Int, Int> {
    name,
    cost: rng.between(1, @most_cost),
    prerequisites: @prerequisites(name, edit rng),
    lookups: List.filled_by(@reads, _ => rng.below(@lookups)),
  })

  start = Clock.monotonic()
  var checker = Checker.new(checks, lookups)
  var slowest = Clock.monotonic() - start
  while checker.records < records and slowest <= limit {
    var run = checker.start(checker.order().filter(_ => rng.chance(@in_skipping)))
    while run.next() is some(task) { run.report(task.check, :passed) }

    before = Clock.monotonic()
    _ = checker.finish(run)
    slowest = max(slowest, Clock.monotonic() - before)
  }

  in_all = Clock.monotonic() - start
  Console.print("{self}: {slowest.ms()} ms at most, {in_all.ms()} ms in all")
  slowest <= limit and in_all < limit_in_all
}

fn main() -> u8 {
  if Env.args() is [arg] and arg.to_int() is some(count) and count >= 0 {
    drawn = List.filled_by(count, draw_shape)
    return if drawn.all(shape => shape.is_in_time(records: 3)) { 0 } else { 1 }
  }

  shapes = [
    Shape { reads: 5, lookups: 300, in_skipping: 0.95 },
    Shape { reads: 20, lookups: 300, in_skipping: 0.95 },
    Shape { reads: 20, lookups: 2_000, in_skipping: 0.0 },
  ]

  if shapes.all(shape => shape.is_in_time(records: 100)) { 0 } else { 1 }
}
