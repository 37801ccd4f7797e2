import random
import ./greedy
import ./order { Order }
import ./rules { Rule }

type Problem { rules: Rules, odds: List<Odds> }

// Costs and rates range over a few powers of ten, and some checks seldom apply.
fn problem(seed: Int, size: Size) -> Problem {
  var rng = random.new(seed), checks = List<Rule>(), odds = List<Odds>()
  lookup_costs = List<Size>.filled_by(1 + size / 3, _ => rng.below(10.pow(rng.between(2, 3))))
  for check in 0..size {
    checks.push(Rule {
      cost: rng.below(10.pow(rng.between(1, 2))),
      prerequisites: rng.sample(List<Size>.filled_by(check, i => i), min(check, rng.below(3))),
      lookups: rng.sample(
        List<Size>.filled_by(lookup_costs.size, i => i),
        min(lookup_costs.size, rng.below(3)),
      ),
    })

    asked = if rng.chance(0.3) { 1.0 - rng.float() } else { 1.0 }
    odds.push(Odds { asked, rejects: 0.5 * 0.01.pow(rng.float()) })
  }

  Problem { rules: Rules.new(checks, lookup_costs.map(cost => cost)), odds }
}

// The plain model follows every way that a record could go.
fn Problem.cost(self, checks: [Size], fetched: Set<Size> = Set()) -> F64 {
  check = checks.first() else return 0.0
  rule = @rules.checks[check]
  Odds { asked, rejects } = @odds[check]
  paid = rule.cost + rule.lookups.filter(l => not fetched.has(l)).sum(l => @rules.lookup_costs[l])
  if_asked = F64(paid) + (1.0 - rejects) * @cost(checks[1..], fetched.union(Set.of(rule.lookups)))
  if asked == 1.0 {
    if_asked
  } else {
    asked * if_asked + (1.0 - asked) * @cost(checks[1..], fetched)
  }
}

// Tries every valid order that begins with these checks.
fn Problem.lowest_cost(self, first: List<Size> = []) -> F64 {
  if first.size == @odds.size { return @cost(first) }
  var lowest = F64.infinity()
  for check, rule in @rules.checks {
    if not first.has(check) and rule.prerequisites.all(each => first.has(each)) {
      lowest = min(lowest, @lowest_cost(first + [check]))
    }
  }

  lowest
}

fn Problem.solve(self, width: Width?) -> List<Size> {
  var checks = greedy.order(@rules, @odds)
  if width is some(w) { improve(edit checks, @rules, @odds, w) }
  Order.new(Frozen.of(@rules), checks).checks
}

type Few = Int where 0 <= it <= 6

test "an order that fits in a window is the cheapest of all" (seed: Int, size: Few) {
  made = problem(seed, size)
  expect made.cost(made.solve(10)) <= made.lowest_cost() * (1.0 + 1e-12)
}

// The plain model is too slow for long orders, so they're priced by the forecast that it checks
// here.
fn Problem.forecast(self, checks: [Size]) -> F64 {
  var forecast = Forecast.new(@rules)
  for check in checks { forecast.add(@rules, check, @odds[check]) }
  forecast.cost
}

test "the forecast agrees with the plain model" (seed: Int, size: Few) {
  made = problem(seed, size)
  checks = made.solve(none)
  expect (made.forecast(checks) - made.cost(checks)).abs() <= 1e-12 * made.cost(checks)
}

test "a long order stays valid, and gets no dearer" (seed: Int, size: Few) {
  made = problem(seed, 10 + 5 * size)
  expect made.forecast(made.solve(5)) <= made.forecast(made.solve(none)) * (1.0 + 1e-12)
}

test "orders of 14 checks are close to the cheapest" {
  set_time_limit(120s)
  ratios = List.filled_by(40, seed => {
    made = problem(seed, 14)
    made.forecast(made.solve(10)) / made.forecast(made.solve(14))
  })

  expect ratios.all(ratio => ratio < 1.05) and ratios.sum() / 40.0 < 1.002
}
