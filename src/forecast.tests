import random
import ./greedy
import ./problems { Few, Problem, problem, rule }
import ./rules { Rule }

fn Forecast.add_all(edit self, made: Problem, checks: [Size]) {
  for check in checks { @add(made.rules, check, made.odds[check]) }
}

fn first_checks(count: Size) -> List<Size> { List<Size>.filled_by(count, check => check) }

// The forecast is exact with gates that branch like a tree, if no lookup is shared.
fn Problem.untangled(self) -> Problem {
  checks = @rules.checks.map(rule => {
    Rule { cost: rule.cost, prerequisites: rule.prerequisites.first_items(1), lookups: [] }
  })

  Problem { rules: Rules.new(checks, []), odds: @odds }
}

test "the forecast agrees with the plain model" (seed: Int, size: Few) {
  made = each(problem(seed, size).without_gates(), problem(seed, size).untangled())
  checks = greedy.order(made.rules, made.odds)
  expect (made.forecast(checks) - made.cost(checks)).abs() <= 1e-12 * made.cost(checks)
}

test "the forecast pays once for a lookup whose readers are behind the same gates" {
  readers = List.filled(6, rule(1, [0, 1], [0]))
  gates = List.filled(2, rule(1))
  rules = Rules.new(gates + readers + [rule(600, [], [0])], [1_000])
  var odds = List.filled(9, Odds { asked: 1.0, rejects: 0.4 })
  (odds[0].passes_otherwise, odds[1].asked) = (0.3, 0.5)
  made = Problem { rules, odds }
  checks = first_checks(9)
  expect (made.forecast(checks) - made.cost(checks)).abs() <= 1e-12 * made.cost(checks)
}

test "taking checks back gives the forecast that a copy would" (seed: Int) {
  made = problem(seed, 30)
  var start = Forecast.new(made.rules, made.odds), rng = random.new(seed)
  placed = rng.below(30)
  start.add_all(made, first_checks(placed))

  var trial = start.from_here()
  trial.add_all(made, first_checks(30)[placed..])
  trial.take_back(made.rules, first_checks(30)[placed..], start)
  expect trial == start.from_here()
}

test "readers that are too many to follow still count toward fetching their lookup" {
  readers = List.filled(9, rule(0, [], [0]))
  odds = List.filled(9, Odds { asked: 0.1, rejects: 0.2 })
  made = Problem { rules: Rules.new(readers, [1_000]), odds }
  expect (made.forecast(first_checks(9)) - made.cost(first_checks(9))).abs() < 1e-9
}

test "of too many gates, those that pass the least are followed" {
  gates = List.filled(6, rule(0))
  rules = Rules.new(gates + [rule(1, first_checks(6))], [])
  expect find_gates(rules, [0.9, 0.1, 0.3, 0.8, 0.2, 0.4, 1.0])[6] == [1, 2, 4, 5]
}

test "too many readers behind one gate count toward their lookup on the records that pass it" {
  gate = rule(0)
  readers = List.filled(9, rule(0, [0], [0]))
  odds = [Odds { asked: 0.01, rejects: 0.1 }] + List.filled(9, Odds { asked: 0.3, rejects: 0.2 })
  made = Problem { rules: Rules.new([gate] + readers, [1_000]), odds }
  expect (made.forecast(first_checks(10)) - made.cost(first_checks(10))).abs() < 1e-9
}
