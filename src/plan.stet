// Chooses the order, from what's been learned.

import ./forecast { Forecast, Odds }
import ./greedy
import ./history { History }
import ./order { Order }
import ./polish
import ./rules { Rules }
import ./sampling

// The share of the cost that the declared order has to save, to be clearly cheaper. With none, it
// would take the longest sample to rule out an order that costs about the same.
const clearly = 0.01

pub fn choose_order(rules: Frozen<Rules>, histories: [History]) -> Frozen<Order> {
  require histories.size == rules.checks.size

  claim terminates
  claim never panics
  claim result.rules == rules

  Frozen.of(Order.new(rules, search(rules, histories.map(each => each.hopeful_odds()))))
}

fn search(rules: Rules, odds: [Odds]) -> List<Size> {
  proved require odds.size == rules.checks.size

  claim terminates
  claim rules.is_order(result)

  found = polished(greedy.order(rules, odds), rules, odds)

  // An order that fits in one window is already the cheapest.
  if found.size <= polish.usual_width { return found }

  // The search can miss what the user knew, such as that dozens of checks pay for one lookup. But
  // polishing the declared order too takes time, so there has to be a sign that it could win. The
  // forecast is quick and sees a small gain, and the sample sees one that the forecast misses.
  declared = declared_order(rules)
  could_win = is_forecast_cheaper(declared, found, rules, odds)
    or sampling.is_surely_cheaper(declared, found, rules, odds, clearly)

  if not could_win { return found }

  // The forecast is only near, so it takes a sample to replace what was found.
  rival = polished(declared, rules, odds)
  best = if sampling.is_surely_cheaper(rival, found, rules, odds) { rival } else { found }

  // Polishing goes by the forecast too, and can have spoiled the declared order.
  if sampling.is_surely_cheaper(declared, best, rules, odds, clearly) { declared } else { best }
}

// The order that the user declared, as far as the marks allow.
fn declared_order(rules: Rules) -> List<Size> {
  claim rules.is_order(result)

  var checks = List<Size>.filled_by(rules.checks.size, check => check)
  checks.sort_by_int(check => rules.stages[check])
  checks
}

fn polished(take checks: List<Size>, rules: Rules, odds: [Odds]) -> List<Size> {
  proved require rules.is_order(checks) and odds.size == rules.checks.size

  var improved = checks
  polish.improve(edit improved, rules, odds)
  improved
}

fn is_forecast_cheaper(rival: [Size], checks: [Size], rules: Rules, odds: [Odds]) -> Bool {
  proved require rules.has_all(rival) and rules.has_all(checks) and odds.size == rules.checks.size

  start = Forecast.new(rules, odds)
  start.cost_of(rules, rival, odds) < start.cost_of(rules, checks, odds)
}
