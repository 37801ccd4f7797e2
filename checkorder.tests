// These tests look at a checker's estimates, which its users can't. The others are in tests/.

import random
import ./src/problems { Problem, problem }
import ./tests/judging { judge }

// Declares a problem's checks, with their numbers for names.
fn checker_for(made: Problem, options: Options) -> Checker<Int, Int> {
  checks = List<Check<Int, Int>>.filled_by(made.odds.size, name => {
    rule = made.rules.checks[name]
    Check {
      name,
      cost: rule.cost,
      prerequisites: rule.prerequisites.map(each => Int(each)),
      lookups: rule.lookups.map(each => Int(each)),
      is_urgent: made.rules.urgent.has(name),
    }
  })

  costs = made.rules.lookup_costs
  lookups = List.filled_by(costs.size, name => Lookup<Int> { name, cost: costs[name] })
  Checker.new(checks, lookups, options)
}

// Finishes a record whose outcomes are drawn at the problem's odds.
fn feed(edit checker: Checker<Int, Int>, made: Problem, edit rng: random.Rng) {
  skipping = checker.order().filter(name => not rng.chance(made.odds[name].asked))
  _ = judge(edit checker, skipping, task => {
    odds = made.odds[task.check]
    outcome: Outcome = if rng.chance(odds.passes_otherwise) { :passed } else { :skipped }
    if rng.chance(odds.rejects) { :failed } else { outcome }
  })
}

test "with up to ten checks, no order is cheaper for the estimates that have been learned" {
  set_time_limit(120s)
  seed = each(0..25)
  made = problem(seed, each(7..=10)).marked(seed, each(0, 2))
  var checker = checker_for(made, Options { reorder_every: 1 }), rng = random.new(seed)
  for _ in 0..each(0, 60) { feed(edit checker, made, edit rng) }

  odds = checker.histories.map(history => history.hopeful_odds())
  learned = Problem { rules: checker.catalog.rules, odds }
  order = checker.order().map(name => Size(name))
  expect learned.cost(order) <= learned.lowest_cost_by_sets() * (1.0 + 1e-12)
}
