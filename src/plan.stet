// Chooses the order, from what's been learned.

import ./forecast { Forecast, Odds }
import ./greedy
import ./history { History }
import ./order { Order }
import ./polish
import ./rules { Rules }
import ./sampling

// The share of the cost that the declared order has to save, to be clearly cheaper. With none, it
// would take the longest sample to rule out an order that costs about the same.
const clearly = 0.01

pub fn choose_order(rules: Frozen<Rules>, histories: [History]) -> Frozen<Order> {
  require histories.size == rules.checks.size

  claim terminates
  claim never panics
  claim result.rules == rules

  Frozen.of(Order.new(rules, search(rules, histories.map(each => each.hopeful_odds()))))
}

fn search(rules: Rules, odds: [Odds]) -> List<Size> {
  proved require odds.size == rules.checks.size

  claim terminates
  claim rules.is_order(result)

  var checks = greedy.order(rules, odds)
  polish.improve(edit checks, rules, odds)
  if checks.size <= polish.usual_width { return checks }

  // The search can miss what the user knew, such as that dozens of checks pay for one lookup. The
  // forecast is only near, so it's a sample that has the last word, whatever the forecast says.
  var declared = List<Size>.filled_by(odds.size, check => check)
  declared.sort_by_int(check => rules.stages[check])
  start = Forecast.new(rules, odds)
  if start.cost_of(rules, declared, odds) < start.cost_of(rules, checks, odds)
      or sampling.is_surely_cheaper(declared, checks, rules, odds, clearly) {
    var polished = copy declared
    polish.improve(edit polished, rules, odds)
    if sampling.is_surely_cheaper(polished, checks, rules, odds) { checks = polished }
    if sampling.is_surely_cheaper(declared, checks, rules, odds, clearly) { checks = declared }
  }

  checks
}
