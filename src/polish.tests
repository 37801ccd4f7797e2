import random
import ./greedy
import ./order { Order }
import ./problems { Few, Problem, problem, rule }

fn Problem.solve(self, width: Width?) -> List<Size> {
  var checks = greedy.order(@rules, @odds)
  if width is some(w) { improve(edit checks, @rules, @odds, w) }
  Order.new(Frozen.of(@rules), checks).checks
}

test "an order that fits in a window is the cheapest of all" (seed: Int, size: Few) {
  made = problem(seed, size)
  expect made.cost(made.solve(10)) <= made.lowest_cost() * (1.0 + 1e-12)
}

test "with marks, it's the cheapest that honors them" (seed: Int, size: Few, marks: Few) {
  made = problem(seed, size).marked(seed, marks)
  expect made.honoring_orders().has(made.solve(10))
  expect made.cost(made.solve(10)) <= made.lowest_cost() * (1.0 + 1e-12)
}

// With seed 8, among others, a window that's one check narrower than the order misses the cheapest.
test "an order of seven to ten checks is the cheapest too, at the default width" {
  set_time_limit(120s)
  seed = each(0..25)
  made = problem(seed, each(7..=10)).marked(seed, each(0, 1, 3))
  var checks = made.solve(none)
  improve(edit checks, made.rules, made.odds)
  expect made.cost(checks) <= made.lowest_cost_by_sets() * (1.0 + 1e-12)
}

// The plain model is too slow for long orders, so they're priced by the forecast.
test "a long order stays valid, and gets no dearer" (seed: Int, size: Few) {
  gated = problem(seed, 10 + 5 * size).marked(seed, each(0, 3))
  expect gated.solve(5).size == gated.odds.size

  made = gated.without_gates()
  expect made.forecast(made.solve(5)) <= made.forecast(made.solve(none)) * (1.0 + 1e-12)
}

// What the polished order really costs, as a multiple of what the greedy one does.
fn Problem.polish_ratio(self) -> F64 { @cost(@solve(10)) / @cost(@solve(none)) }

test "with skipped prerequisites, polishing makes drawn orders cheaper, and none 2.5% dearer" {
  set_time_limit(120s)
  size = each(11, 12, 14, 16, 20)

  // Of 8,000 seeds, these include the worst for each size.
  worst = [4921, 7823, 1361, 875, 449, 4378]
  ratios =
    (worst + List.filled_by(100, seed => seed)).map(seed => problem(seed, size).polish_ratio())
  expect ratios.all(ratio => ratio < 1.025)
  expect ratios.sum() < F64(ratios.size)
}

// A search for the forecast's weak spots found this. Most readers of each lookup are behind check
// 0, and it takes their chances of having fetched that for another reader to be independent.
test "polishing makes an order that misleads the forecast at most 10% dearer" {
  checks = [
    (rule(0), 0.7, 0.01),
    (rule(0, [0]), 1.0, 0.01),
    (rule(0, [], [0]), 1.0, 0.06),
    (rule(0), 1.0, 0.02),
    (rule(0), 1.0, 0.16),
    (rule(0, [0], [0]), 0.9, 0.01),
    (rule(7, [0], [0, 1]), 0.9, 0.01),
    (rule(0, [2, 0]), 0.3, 0.01),
    (rule(8, [0], [1, 0]), 1.0, 0.01),
    (rule(0, [5, 2]), 1.0, 0.08),
    (rule(0, [0, 2], [1]), 1.0, 0.26),
  ]

  rules = Rules.new(checks.map(check => check.0), [203, 457])
  odds = checks.map(((_, asked, rejects)) => Odds { asked, rejects })
  expect Problem { rules, odds }.polish_ratio() < 1.1
}

test "orders of 14 checks are close to the cheapest" {
  set_time_limit(120s)
  marks = each(0, 1, 3)
  ratios = List.filled_by(40, seed => {
    made = problem(seed, 14).marked(seed, marks)
    made.cost(made.solve(10)) / made.cost(made.solve(14))
  })

  expect ratios.all(ratio => ratio < 1.05) and ratios.sum() / 40.0 < 1.002
}

// Results that have almost faded away leave chances that are a rounding error from certainty.
test "chances that are all but certain give a valid order and a finite forecast" (seed: Int) {
  var made = problem(seed, 13), rng = random.new(seed)
  near = [1.0, 1.0 - F64.epsilon() / 2.0, 1.0 - F64.epsilon(), 0.3]
  for edit odds in made.odds {
    chances = List.filled_by(3, _ => near[rng.below(near.size)])
    odds = Odds { asked: chances[0], rejects: chances[1], passes_otherwise: chances[2] }
  }

  expect made.forecast(made.solve(5)).is_finite()
}

test "the windows overlap, so a check can cross from one to the next" {
  rules = Rules.new(List.filled_by(15, check => rule(if check == 10 { 1 } else { 10 + check })), [])
  var checks = List<Size>.filled_by(15, check => check)
  improve(edit checks, rules, List.filled(15, Odds { asked: 1.0, rejects: 0.1 }))
  expect checks.find(10) == 5
}

test "the order is valid even if the odds are zero, or aren't numbers" {
  var made = problem(each(0..5), each(6, 13)).marked(0, each(0, 2))
  rejects = each(0.0, 0.0 / 0.0, F64.infinity())
  for edit odds in made.odds { odds.rejects = rejects }
  expect made.solve(10).size == made.odds.size
}
