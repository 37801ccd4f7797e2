// Estimates how much work was saved, against running the checks in their declared order.

import ./forecast { Forecast, Odds }
import ./history { History }
import ./progress { Progress }

// Totals over the finished records, in the unit of the declared costs.
pub type Savings {
  // The cost of all the checks that were handed out, and all the lookups that were requested.
  pub readonly spent: F64 = 0.0,
  // An estimate of the same in the declared order, which would also have stopped at the first
  // failure and shared its lookups.
  pub readonly baseline: F64 = 0.0,
}

// It's negative if the declared order would have done better.
pub fn Savings.saved(self) -> F64 { @baseline - @spent }

pub fn none_yet() -> Savings { Savings {} }

pub fn add(edit savings: Savings, done: Progress, histories: [History]) {
  spent = cost_of(done)
  savings.spent += spent

  // An accepted record needs the same work in any order.
  savings.baseline += if done.stage is :accepted { spent } else { declared_cost(done, histories) }
}

fn cost_of(done: Progress) -> F64 {
  rules = done.order.rules
  var cost = 0.0
  for check, rule in rules.checks {
    if done.statuses[check] is :reported(_) { cost += F64(rule.cost) }
  }

  for lookup, lookup_cost in rules.lookup_costs {
    if done.is_requested[lookup] { cost += F64(lookup_cost) }
  }

  cost
}

// Replays the record in the declared order. Where a check's result isn't known, its history stands
// in.
fn declared_cost(done: Progress, histories: [History]) -> F64 {
  rules = done.order.rules
  var forecast = Forecast.new(rules)

  // For each check so far, the chance that it passed, given that the record got past its turn.
  var passes = List<F64>()
  for check, rule in rules.checks {
    var asked = if done.is_excluded[check] { 0.0 } else { 1.0 }
    for prerequisite in rule.prerequisites { asked *= passes[prerequisite] }
    (rejects, passes_otherwise) = match done.statuses[check] {
      :reported(:passed) => (0.0, 1.0)
      :reported(:failed) => (1.0, 0.0)
      :reported(:skipped) | :left_out => (0.0, 0.0)
      :unreached => (histories[check].likely_rejects(), histories[check].likely_passes_otherwise())
    }

    odds = Odds { asked, rejects }
    forecast.add(rules, check, odds)
    passes.push((1.0 - odds.was_left_out()) * passes_otherwise)
  }

  forecast.cost
}
