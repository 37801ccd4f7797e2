// Times the slowest call for a thousand checks, in shapes that are hard on the search. It fails if
// one is far too slow. Each argument is a set of shapes: `ties`, `lookups`, or a number to draw.

import checkorder { Check, Checker, Lookup }
import random
import ../tests/judging { do_tasks }

const size = 1_000
const limit = 5s
const limit_in_all = 60s

// How the checks are tied together by their prerequisites.
type Ties =
  | none_needed
  | chain
  | pairs
  | few_gates
  | two_layers
  | scattered
  // Each check needs some of the first few checks, or of the few just before it.
  | first(Picks)
  | nearest(Picks)

data Picks { most: Size, among: Size }

fn Ties.prerequisites(self, name: Size, edit rng: random.Rng) -> List<Int> {
  match self {
    :none_needed => []
    :chain => List.filled(min(name, 1), name - 1)
    :pairs => List.filled(name % 2, name - 1)
    :few_gates => if name < 20 { [] } else { [name % 20] }
    :two_layers => if name < 300 { [] } else { List.filled_by(300, earlier => earlier) }
    :scattered => List.filled_by(min(name, rng.below(3)), _ => rng.below(name))
    :first(Picks { most, among }) => {
      choices = List.filled_by(if name < among { 0 } else { among }, other => other)
      rng.sample(choices, min(choices.size, most))
    }
    :nearest(Picks { most, among }) => {
      choices = List.filled_by(min(name, among), back => name - 1 - back)
      rng.sample(choices, min(choices.size, most))
    }
  }
}

data Shape {
  records: Int,
  ties: Ties = :none_needed,
  most_cost: Size = 1,
  lookups: Size,
  lookup_cost: Int = 100,
  // How many of the lookups each check reads.
  reads: Size = 1,
  // How many of the last checks are marked.
  urgent: Size = 0,
  // The chance that a record leaves a check out, and that one that's handed out fails.
  in_skipping: F64 = 0.0,
  failed: F64 = 0.0,
}

// Each check reads one lookup, and they're tied together in each way.
fn tied_shapes() -> List<Shape> {
  var shapes = List<Shape>()
  for ties in [Ties.none_needed, :chain, :pairs, :few_gates, :two_layers, :scattered] {
    plain = Shape {
      records: 12,
      ties,
      most_cost: 30,
      lookups: 20,
      lookup_cost: 1_000,
      failed: 0.001,
    }

    for lookups in [1, 20] {
      for in_skipping in [0.0, 0.98] { shapes.push(Shape { ..plain, lookups, in_skipping }) }
    }

    for urgent in [1, size] { shapes.push(Shape { ..plain, urgent }) }
  }

  shapes
}

// Each check reads several lookups.
fn lookup_shapes() -> List<Shape> {
  [
    Shape { records: 100, reads: 5, lookups: 300, in_skipping: 0.95 },
    Shape { records: 100, reads: 20, lookups: 300, in_skipping: 0.95 },
    Shape { records: 100, reads: 20, lookups: 2_000 },
  ]
}

fn draw_shape(seed: Int) -> Shape {
  var rng = random.new(seed)
  among = rng.choice([1, 6, 20, 300, size]) else never
  reads = rng.choice([2, 5, 20, 20]) else never
  lookups = rng.choice([20, 60, 300, 2_000]) else never
  in_skipping = rng.choice([0.0, 0.05, 0.5, 0.95]) else never
  picks = Picks { most: rng.choice([0, 1, 4, size]) else never, among }
  ties: Ties = if rng.chance(0.5) { :first(picks) } else { :nearest(picks) }
  Shape { records: 3, ties, most_cost: rng.choice([1, 30]) else never, lookups, reads, in_skipping }
}

fn Shape.is_in_time(self) -> Bool {
  var rng = random.new(1)
  lookups = List.filled_by(@lookups, name => Lookup { name, cost: @lookup_cost })
  checks = List.filled_by(size, name => Check<Int, Int> {
    name,
    cost: rng.between(1, @most_cost),
    prerequisites: @ties.prerequisites(name, edit rng),
    lookups: List.filled_by(@reads, _ => rng.below(@lookups)),
    is_urgent: name >= size - @urgent,
  })

  start = Clock.monotonic()
  var checker = Checker.new(checks, lookups)
  var slowest = Clock.monotonic() - start
  while checker.records < @records and slowest <= limit {
    var run = checker.start(checker.order().filter(_ => rng.chance(@in_skipping)))
    do_tasks(edit run, _ => if rng.chance(@failed) { :failed } else { :passed })

    before = Clock.monotonic()
    _ = checker.finish(run)
    slowest = max(slowest, Clock.monotonic() - before)
  }

  in_all = Clock.monotonic() - start
  Console.print("{self}: {slowest.ms()} ms at most, {in_all.ms()} ms in all")
  slowest <= limit and in_all < limit_in_all
}

fn shapes_named(set: Str) -> List<Shape>? {
  match set {
    "ties" => tied_shapes()
    "lookups" => lookup_shapes()
    else => List.filled_by(try Size.of(try set.to_int()), draw_shape)
  }
}

fn main() -> u8 {
  sets = Env.args().map(arg => shapes_named("{arg}"))
  if sets.is_empty() or sets.any(set => set is none) {
    Log.line("give one or more of: ties, lookups, a number of shapes to draw")
    return 2
  }

  shapes = sets.flat_map(set => set else never)
  if shapes.all(shape => shape.is_in_time()) { 0 } else { 1 }
}
