// A check misses a record that's rejected before its turn, if trying it sooner might have cost
// less. Those are the records that pay for trying it out again, so they set how soon that's done.
// One that it doesn't apply to isn't missed, and nor is one that was rejected too cheaply for it to
// help.

import ./history { History }
import ./progress { Progress }
import ./savings

pub fn count(edit histories: [History], done: Progress) {
  require histories.size == done.statuses.size

  claim every check, now in histories {
    then = (old histories)[check]
    now.tally == then.tally and identical(now.failure_rate(), then.failure_rate())
  }

  if done.state is not :rejected { return }
  rules = done.order.rules
  (spent, stage) = (savings.cost_of(done), rules.stages[done.current()])

  // Where a prerequisite wasn't reached either, a check misses only a share of the record.
  var passes = List.filled(histories.size, 0.0)
  for check, rule in rules.checks {
    if done.statuses[check] is :reported(:passed) { passes[check] = 1.0 }
    if done.statuses[check] is not :unreached or done.is_in_skipping[check] { continue }
    if rules.stages[check] > stage { continue }

    var due = 1.0, cost = F64(rule.cost)
    for prerequisite in rule.prerequisites { due = min(due, passes[prerequisite]) }
    if due == 0.0 { continue }
    for lookup in rule.lookups {
      if not done.is_requested[lookup] { cost += F64(rules.lookup_costs[lookup]) }
    }

    edit history = histories[check]
    passes[check] = due * history.likely_passes()
    if history.is_worth_trying(cost, spent) { history.miss(due) }
  }
}
