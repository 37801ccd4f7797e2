import random
import ./problems { Problem, problem }
import ./rules { Rule }

fn Forecast.add_all(edit self, made: Problem, checks: [Size]) {
  for check in checks { @add(made.rules, check, made.odds[check]) }
}

fn first_checks(count: Size) -> List<Size> { List<Size>.filled_by(count, check => check) }

test "taking checks back gives the forecast that a copy would" (seed: Int) {
  made = problem(seed, 30)
  var start = Forecast.new(made.rules, made.odds), rng = random.new(seed)
  placed = rng.below(30)
  start.add_all(made, first_checks(placed))

  var trial = start.from_here()
  trial.add_all(made, first_checks(30)[placed..])
  trial.take_back(made.rules, first_checks(30)[placed..], start)
  expect trial == start.from_here()
}

test "readers that are too many to follow still count toward fetching their lookup" {
  readers = List.filled(9, Rule { cost: 0, prerequisites: [], lookups: [0] })
  odds = List.filled(9, Odds { asked: 0.1, rejects: 0.2 })
  made = Problem { rules: Rules.new(readers, [1_000]), odds }
  var forecast = Forecast.new(made.rules, odds)
  forecast.add_all(made, first_checks(9))
  expect (forecast.cost - made.cost(first_checks(9))).abs() < 1e-9
}

test "of too many gates, those that pass the least are followed" {
  gates = List.filled(6, Rule { cost: 0, prerequisites: [], lookups: [] })
  rules = Rules.new(gates + [Rule { cost: 1, prerequisites: first_checks(6), lookups: [] }], [])
  expect find_gates(rules, [0.9, 0.1, 0.3, 0.8, 0.2, 0.4, 1.0])[6] == [1, 2, 4, 5]
}

test "too many readers behind one gate count toward their lookup on the records that pass it" {
  gate = Rule { cost: 0, prerequisites: [], lookups: [] }
  readers = List.filled(9, Rule { cost: 0, prerequisites: [0], lookups: [0] })
  odds = [Odds { asked: 0.01, rejects: 0.1 }] + List.filled(9, Odds { asked: 0.3, rejects: 0.2 })
  made = Problem { rules: Rules.new([gate] + readers, [1_000]), odds }
  var forecast = Forecast.new(made.rules, odds)
  forecast.add_all(made, first_checks(10))
  expect (forecast.cost - made.cost(first_checks(10))).abs() < 1e-9
}
