// Chooses the order, from what's been learned.

import ./forecast { Forecast, Odds }
import ./greedy
import ./history { History }
import ./order { Order }
import ./polish
import ./rules { Rules }
import ./sampling

pub fn choose_order(rules: Frozen<Rules>, histories: [History]) -> Frozen<Order> {
  require histories.size == rules.checks.size

  claim terminates
  claim never panics
  claim result.rules == rules

  Frozen.of(Order.new(rules, search(rules, histories.map(each => each.hopeful_odds()))))
}

fn search(rules: Rules, odds: [Odds]) -> List<Size> {
  proved require odds.size == rules.checks.size

  claim terminates
  claim rules.is_order(result)

  var checks = greedy.order(rules, odds)
  polish.improve(edit checks, rules, odds)

  // The search can miss what the user knew, such as that dozens of checks pay for one lookup. The
  // forecast is only near, so it takes a sample as well to overrule the search.
  var declared = List<Size>.filled_by(odds.size, check => check)
  declared.sort_by_int(check => rules.stages[check])
  start = Forecast.new(rules, odds)
  if start.cost_of(rules, declared, odds) < start.cost_of(rules, checks, odds) {
    polish.improve(edit declared, rules, odds)
    if sampling.is_surely_cheaper(declared, checks, rules, odds) { checks = declared }
  }

  checks
}
