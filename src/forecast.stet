// The expected cost of running some checks in turn, if each one's result is independent of the
// rest.

import ./rules { Rules }

pub data Odds {
  // The chance that a check is handed out when its turn comes.
  asked: F64,
  // The chance that it then rejects the record.
  rejects: F64,
}

// The chance that a check's turn is the record's last.
pub fn Odds.stops(self) -> F64 { @asked * @rejects }

// The chance that a check was left out, given that the record got past its turn.
pub fn Odds.was_left_out(self) -> F64 {
  if @asked == 1.0 { 0.0 } else { (1.0 - @asked) / (1.0 - @stops()) }
}

pub type Forecast {
  // For each lookup, the chance that it hasn't been requested for a record that's still going.
  pub readonly unfetched: List<F64>,
  pub readonly cost: F64 = 0.0,
  // The chance that the record has been rejected.
  pub readonly rejected: F64 = 0.0,
}

pub fn Forecast.new(rules: Rules) -> Forecast {
  Forecast { unfetched: List.filled(rules.lookup_costs.size, 1.0) }
}

// Starts counting again, for the records that get this far.
pub fn Forecast.from_here(self) -> Forecast { Forecast { unfetched: @unfetched } }

// What a check's turn would cost if it came next, for a record that gets that far.
pub fn Forecast.turn_cost(self, rules: Rules, check: Size, odds: Odds) -> F64 {
  rule = rules.checks[check]
  var cost = F64(rule.cost)
  for lookup in rule.lookups { cost += @unfetched[lookup] * F64(rules.lookup_costs[lookup]) }
  odds.asked * cost
}

pub fn Forecast.add(edit self, rules: Rules, check: Size, odds: Odds) {
  reached = 1.0 - @rejected
  @cost += reached * @turn_cost(rules, check, odds)
  @rejected += reached * odds.stops()
  for lookup in rules.checks[check].lookups { @unfetched[lookup] *= odds.was_left_out() }
}

// The cost of each rejection. Of two runs of checks that share nothing, the one with the lower
// price should go first.
pub fn Forecast.price(self) -> F64 { @cost / @rejected }
