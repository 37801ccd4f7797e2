// Drawn checks and odds, and a plain model of what an order of them costs.

import random
import ./forecast { Forecast, Odds }
import ./rules { Rule, Rules }

pub fn rule(cost: Size, prerequisites: [Size] = [], lookups: [Size] = []) -> Rule {
  Rule { cost, prerequisites, lookups }
}

pub data Problem { rules: Rules, odds: List<Odds> }

// Costs and rates range over a few powers of ten, and some checks seldom apply.
pub fn problem(seed: Int, size: Size) -> Problem {
  var rng = random.new(seed), checks = List<Rule>(), odds = List<Odds>()
  lookup_costs = List<Size>.filled_by(1 + size / 3, _ => rng.below(10.pow(rng.between(2, 3))))
  for check in 0..size {
    checks.push(Rule {
      cost: rng.below(10.pow(rng.between(1, 2))),
      prerequisites: rng.sample(List<Size>.filled_by(check, i => i), min(check, rng.below(3))),
      lookups: rng.sample(
        List<Size>.filled_by(lookup_costs.size, i => i),
        min(lookup_costs.size, rng.below(3)),
      ),
    })

    asked = if rng.chance(0.3) { 1.0 - rng.float() } else { 1.0 }
    passes_otherwise = if rng.chance(0.3) { 1.0 - rng.float() } else { 1.0 }
    odds.push(Odds { asked, rejects: 0.5 * 0.01.pow(rng.float()), passes_otherwise })
  }

  Problem { rules: Rules.new(checks, lookup_costs.map(cost => cost)), odds }
}

// Marks up to this many of the checks as urgent, as if they'd been declared in any order.
pub fn Problem.marked(self, seed: Int, count: Size) -> Problem {
  var rng = random.stream(seed, 1)
  urgent = rng.sample(List<Size>.filled_by(@odds.size, check => check), min(count, @odds.size))
  Problem { rules: Rules.new(@rules.checks, @rules.lookup_costs, urgent), odds: @odds }
}

// Puts all the checks behind a chain of free gates, which let this share of the records through.
pub fn Problem.behind(self, gates: Size, share: F64) -> Problem {
  chain = List.filled_by(gates, gate => Rule {
    cost: 0,
    prerequisites: if gate == 0 { [] } else { [gate - 1] },
    lookups: [],
  })

  checks = @rules.checks.map(rule => Rule {
    ..rule,
    prerequisites: rule.prerequisites.map(each => Size(each + gates)) + [Size(gates - 1)],
  })

  urgent = @rules.urgent.map(check => Size(check + gates))
  passes = share.pow(0.5 / F64(gates))
  odds = List.filled(gates, Odds { asked: passes, rejects: 1e-9, passes_otherwise: passes })
  Problem { rules: Rules.new(chain + checks, @rules.lookup_costs, urgent), odds: odds + @odds }
}

// Leaves those gates out of an order, and numbers the rest as they were.
pub fn past_gates(checks: [Size], gates: Size) -> List<Size> {
  checks.filter_map(check => Size.of(check - gates))
}

// Makes each prerequisite always apply. The forecast is then exact.
pub fn Problem.without_gates(self) -> Problem {
  var odds = copy @odds
  for rule in @rules.checks {
    for each in rule.prerequisites {
      odds[each] = Odds { asked: 1.0, rejects: odds[each].rejects }
    }
  }

  Problem { rules: @rules, odds }
}

// What the package's own forecast makes of an order. It's no part of the plain model, which
// forecast.tests compares it with.
pub fn Problem.forecast(self, checks: [Size]) -> F64 {
  var forecast = Forecast.new(@rules, @odds)
  for check in checks { forecast.add(@rules, check, @odds[check]) }
  forecast.cost
}

// For orders that are too long for `cost`. Each is priced on the same drawn records.
pub fn Problem.sampled_cost(self, checks: [Size]) -> F64 {
  var rng = random.new(1), cost = 0.0
  for _ in 0..2_000 {
    draws = @odds.map(odds => (rng.chance(odds.asked), rng.chance(odds.passes_otherwise)))
    var has_passed = @odds.map(_ => false), fetched = List<Size>(), going = 1.0
    for check in checks {
      (rule, (is_asked, passes)) = (@rules.checks[check], draws[check])
      if not is_asked or rule.prerequisites.any(each => not has_passed[each]) { continue }
      fresh = rule.lookups.filter(lookup => not fetched.has(lookup))
      cost += going * F64(rule.cost + fresh.sum(lookup => @rules.lookup_costs[lookup]))
      fetched.extend(fresh)
      going *= 1.0 - @odds[check].rejects
      has_passed[check] = passes
    }
  }

  cost / 2_000.0
}

// The plain model follows every way that a record could go.
pub fn Problem.cost(
  self,
  checks: [Size],
  passed: List<Size> = [],
  fetched: List<Size> = [],
) -> F64 {
  check = checks.first() else return 0.0
  rule = @rules.checks[check]
  rest = checks[1..]
  if not rule.prerequisites.all(each => passed.has(each)) { return @cost(rest, passed, fetched) }

  Odds { asked, rejects, passes_otherwise } = @odds[check]
  fresh = rule.lookups.filter(lookup => not fetched.has(lookup))
  var later = passes_otherwise * @cost(rest, passed + [check], fetched + fresh)
  if passes_otherwise < 1.0 {
    later += (1.0 - passes_otherwise) * @cost(rest, passed, fetched + fresh)
  }

  paid = rule.cost + fresh.sum(lookup => @rules.lookup_costs[lookup])
  if_asked = F64(paid) + (1.0 - rejects) * later
  if asked == 1.0 {
    if_asked
  } else {
    asked * if_asked + (1.0 - asked) * @cost(rest, passed, fetched)
  }
}

// Every order that begins with these checks, and has each check after its prerequisites.
fn Problem.orders(self, first: List<Size> = []) -> List<List<Size>> {
  if first.size == @odds.size { return [first] }
  var orders = List<List<Size>>()
  for check, rule in @rules.checks {
    if not first.has(check) and rule.prerequisites.all(each => first.has(each)) {
      orders.append(@orders(first + [check]))
    }
  }

  orders
}

// Keeps the orders that have the first urgent check earliest, then of those the second, and so on.
pub fn Problem.honoring_orders(self) -> List<List<Size>> {
  var orders = @orders()
  for urgent in @rules.urgent {
    earliest = orders.filter_map(order => order.find(urgent)).min()
    orders.retain(order => order.find(urgent) == earliest)
  }

  orders
}

pub fn Problem.lowest_cost(self) -> F64 {
  @honoring_orders().map(order => @cost(order)).min() else panic("there's always an order")
}

// The same, for more checks than every order can be tried of. What the later checks cost doesn't
// depend on the order of the first ones, so it keeps only the cheapest start for each set of them.
pub fn Problem.lowest_cost_by_sets(self) -> F64 {
  var starts: List<Start> = [Start { checks: [], cost: 0.0 }]
  for _ in @odds {
    var longer = Map<List<Size>, Start>()
    for start in starts {
      for check, rule in @rules.checks {
        if start.checks.has(check) or not start.has_all(rule.prerequisites) { continue }
        if @rules.stages.count(stage => stage < @rules.stages[check]) > start.checks.size {
          continue
        }

        checks = start.checks + [check]
        found = Start { checks, cost: @cost(checks) }
        edit best = longer.get_or_insert(checks.sorted(), found)
        if found.cost < best.cost { best = found }
      }
    }

    starts = longer.values()
  }

  starts[0].cost
}

data Start { checks: List<Size>, cost: F64 }

fn Start.has_all(self, checks: [Size]) -> Bool { checks.all(check => @checks.has(check)) }

pub type Few = Int where 0 <= it <= 6

test "going by sets finds the same lowest cost as trying every order" (seed: Int, size: Few) {
  made = problem(seed, size).marked(seed, each(0, 2))
  expect (made.lowest_cost_by_sets() - made.lowest_cost()).abs() <= 1e-12 * made.lowest_cost()
}

test "the orders that keep to the stages are just those that honor the marks" (
  seed: Int,
  size: Few,
  marks: Few,
) {
  made = problem(seed, size).marked(seed, marks)
  staged = made.orders().filter(order => order.is_sorted_by(check => made.rules.stages[check]))
  expect staged == made.honoring_orders()
}
