// Times the slowest call for a thousand checks, in each way that they can be tied together. It
// fails if one is far too slow.

import checkorder { Check, Checker, Lookup }
import random

const size = 1_000
const records = 12
const limit = 5s

type Ties = none_needed | chain | pairs | few_gates | two_stages | drawn

fn Ties.prerequisites(self, name: Size, edit rng: random.Rng) -> List<Int> {
  match self {
    :none_needed => []
    :chain => List.filled(min(name, 1), name - 1)
    :pairs => List.filled(name % 2, name - 1)
    :few_gates => if name < 20 { [] } else { [name % 20] }
    :two_stages => if name < 300 { [] } else { List.filled_by(300, earlier => earlier) }
    :drawn => List.filled_by(min(name, rng.below(3)), _ => rng.below(name))
  }
}

// Each check reads one of the lookups, and is left out with the chance that's given. The last
// `urgent` checks are marked.
fn slowest_call(ties: Ties, lookup_count: Size, in_skipping: F64, urgent: Size = 0) -> Duration {
  var rng = random.new(1)
  lookups = List.filled_by(lookup_count, name => Lookup { name, cost: 1_000 })
  checks = List.filled_by(size, name => Check<Int, Int> {
    name,
    cost: rng.between(1, 30),
    prerequisites: ties.prerequisites(name, edit rng),
    lookups: [rng.below(lookup_count)],
    is_urgent: name >= size - urgent,
  })

  start = Clock.monotonic()
  var checker = Checker.new(checks, lookups)
  var slowest = Clock.monotonic() - start
  while checker.records < records and slowest <= limit {
    var run = checker.start(checker.order().filter(_ => rng.chance(in_skipping)))
    while run.next() is some(task) {
      run.report(task.check, if rng.chance(0.001) { :failed } else { :passed })
    }

    before = Clock.monotonic()
    _ = checker.finish(run)
    slowest = max(slowest, Clock.monotonic() - before)
  }

  slowest
}

fn main() -> u8 {
  var is_too_slow = false
  for ties in Ties.all {
    for lookup_count in [1, 20] {
      for in_skipping in [0.0, 0.98] {
        slowest = slowest_call(ties, lookup_count, in_skipping)
        Console.print("{ties}, {lookup_count} lookups, {in_skipping} left out: {slowest.ms()} ms")
        if slowest > limit { is_too_slow = true }
      }
    }

    for urgent in [1, size] {
      slowest = slowest_call(ties, 20, 0.0, urgent)
      Console.print("{ties}, {urgent} urgent: {slowest.ms()} ms")
      if slowest > limit { is_too_slow = true }
    }
  }

  if is_too_slow { 1 } else { 0 }
}
