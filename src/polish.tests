import random
import ./greedy
import ./order { Order }
import ./rules { Rule }

type Problem { rules: Rules, odds: List<Odds> }

// Costs and rates range over a few powers of ten, and some checks seldom apply.
fn problem(seed: Int, size: Size) -> Problem {
  var rng = random.new(seed), checks = List<Rule>(), odds = List<Odds>()
  lookup_costs = List<Size>.filled_by(1 + size / 3, _ => rng.below(10.pow(rng.between(2, 3))))
  for check in 0..size {
    checks.push(Rule {
      cost: rng.below(10.pow(rng.between(1, 2))),
      prerequisites: rng.sample(List<Size>.filled_by(check, i => i), min(check, rng.below(3))),
      lookups: rng.sample(
        List<Size>.filled_by(lookup_costs.size, i => i),
        min(lookup_costs.size, rng.below(3)),
      ),
    })

    asked = if rng.chance(0.3) { 1.0 - rng.float() } else { 1.0 }
    passes_otherwise = if rng.chance(0.3) { 1.0 - rng.float() } else { 1.0 }
    odds.push(Odds { asked, rejects: 0.5 * 0.01.pow(rng.float()), passes_otherwise })
  }

  Problem { rules: Rules.new(checks, lookup_costs.map(cost => cost)), odds }
}

// The plain model follows every way that a record could go.
fn Problem.cost(self, checks: [Size], passed: List<Size> = [], fetched: List<Size> = []) -> F64 {
  check = checks.first() else return 0.0
  rule = @rules.checks[check]
  rest = checks[1..]
  if not rule.prerequisites.all(each => passed.has(each)) { return @cost(rest, passed, fetched) }

  Odds { asked, rejects, passes_otherwise } = @odds[check]
  fresh = rule.lookups.filter(lookup => not fetched.has(lookup))
  var later = passes_otherwise * @cost(rest, passed + [check], fetched + fresh)
  if passes_otherwise < 1.0 {
    later += (1.0 - passes_otherwise) * @cost(rest, passed, fetched + fresh)
  }

  paid = rule.cost + fresh.sum(lookup => @rules.lookup_costs[lookup])
  if_asked = F64(paid) + (1.0 - rejects) * later
  if asked == 1.0 {
    if_asked
  } else {
    asked * if_asked + (1.0 - asked) * @cost(rest, passed, fetched)
  }
}

// Tries every valid order that begins with these checks.
fn Problem.lowest_cost(self, first: List<Size> = []) -> F64 {
  if first.size == @odds.size { return @cost(first) }
  var lowest = F64.infinity()
  for check, rule in @rules.checks {
    if not first.has(check) and rule.prerequisites.all(each => first.has(each)) {
      lowest = min(lowest, @lowest_cost(first + [check]))
    }
  }

  lowest
}

fn Problem.solve(self, width: Width?) -> List<Size> {
  var checks = greedy.order(@rules, @odds)
  if width is some(w) { improve(edit checks, @rules, @odds, w) }
  Order.new(Frozen.of(@rules), checks).checks
}

type Few = Int where 0 <= it <= 6

test "an order that fits in a window is the cheapest of all" (seed: Int, size: Few) {
  made = problem(seed, size)
  expect made.cost(made.solve(10)) <= made.lowest_cost() * (1.0 + 1e-12)
}

// Makes each prerequisite always apply. The forecast is then exact.
fn Problem.without_gates(self) -> Problem {
  var odds = copy @odds
  for rule in @rules.checks {
    for each in rule.prerequisites {
      odds[each] = Odds { asked: 1.0, rejects: odds[each].rejects }
    }
  }

  Problem { rules: @rules, odds }
}

// It's also exact with gates that branch like a tree, if no lookup is shared.
fn Problem.untangled(self) -> Problem {
  checks = @rules.checks.map(rule => {
    Rule { cost: rule.cost, prerequisites: rule.prerequisites.first_items(1), lookups: [] }
  })

  Problem { rules: Rules.new(checks, []), odds: @odds }
}

// The plain model is too slow for long orders, so they're priced by the forecast that it checks
// here.
fn Problem.forecast(self, checks: [Size]) -> F64 {
  var forecast = Forecast.new(@rules, @odds)
  for check in checks { forecast.add(@rules, check, @odds[check]) }
  forecast.cost
}

test "the forecast agrees with the plain model" (seed: Int, size: Few) {
  made = each(problem(seed, size).without_gates(), problem(seed, size).untangled())
  checks = made.solve(none)
  expect (made.forecast(checks) - made.cost(checks)).abs() <= 1e-12 * made.cost(checks)
}

test "the forecast pays once for a lookup whose readers are behind the same gates" {
  readers = List.filled(6, Rule { cost: 1, prerequisites: [0, 1], lookups: [0] })
  gates = List.filled(2, Rule { cost: 1, prerequisites: [], lookups: [] })
  rules =
    Rules.new(gates + readers + [Rule { cost: 600, prerequisites: [], lookups: [0] }], [1_000])
  var odds = List.filled(9, Odds { asked: 1.0, rejects: 0.4 })
  (odds[0].passes_otherwise, odds[1].asked) = (0.3, 0.5)
  made = Problem { rules, odds }
  checks = List<Size>.filled_by(9, check => check)
  expect (made.forecast(checks) - made.cost(checks)).abs() <= 1e-12 * made.cost(checks)
}

test "a long order stays valid, and gets no dearer" (seed: Int, size: Few) {
  gated = problem(seed, 10 + 5 * size)
  expect gated.solve(5).size == gated.odds.size

  made = gated.without_gates()
  expect made.forecast(made.solve(5)) <= made.forecast(made.solve(none)) * (1.0 + 1e-12)
}

test "orders of 14 checks are close to the cheapest" {
  set_time_limit(120s)
  ratios = List.filled_by(40, seed => {
    made = problem(seed, 14)
    made.cost(made.solve(10)) / made.cost(made.solve(14))
  })

  expect ratios.all(ratio => ratio < 1.05) and ratios.sum() / 40.0 < 1.002
}

// Results that have almost faded away leave chances that are a rounding error from certainty.
test "chances that are all but certain give a valid order and a finite forecast" (seed: Int) {
  var made = problem(seed, 13), rng = random.new(seed)
  near = [1.0, 1.0 - F64.epsilon() / 2.0, 1.0 - F64.epsilon(), 0.3]
  for edit odds in made.odds {
    chances = List.filled_by(3, _ => near[rng.below(near.size)])
    odds = Odds { asked: chances[0], rejects: chances[1], passes_otherwise: chances[2] }
  }

  expect made.forecast(made.solve(5)).is_finite()
}
