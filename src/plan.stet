// Chooses the order, from what's been learned.

import ./greedy
import ./history { History }
import ./order { Order }
import ./polish
import ./rules { Rules }

pub fn choose_order(rules: Frozen<Rules>, histories: [History]) -> Frozen<Order> {
  require histories.size == rules.checks.size

  claim terminates
  claim never panics
  claim result.rules == rules

  odds = histories.map(each => each.hopeful_odds())
  var checks = greedy.order(rules, odds)
  polish.improve(edit checks, rules, odds)
  Frozen.of(Order.new(rules, checks))
}
