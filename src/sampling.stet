// Compares two orders on drawn records. That's slower than the forecast, but tangled gates don't
// mislead it. Only which checks apply is drawn, so it's exact if they always do.

import random
import ./forecast { Odds }
import ./rules { Rules }

const draws = 1_000

// What becomes of a check on one record, if it's due and doesn't reject it.
type Fate = left_out | skipped | passed

// Whether the rival costs less than `checks`, by three times the error of the sample.
internal fn is_surely_cheaper(rival: [Size], checks: [Size], rules: Rules, odds: [Odds]) -> Bool {
  proved require rules.has_all(rival) and rules.has_all(checks) and odds.size == rules.checks.size

  var rng = random.new(0), sum = 0.0, squares = 0.0
  for _ in 0..draws {
    fates = odds.map(each => draw_fate(edit rng, each))
    gain = cost_of(checks, fates, rules, odds) - cost_of(rival, fates, rules, odds)
    sum += gain
    squares += gain * gain
  }

  sum > 0.0 and sum * sum > 9.0 * (squares - sum * sum / F64(draws))
}

fn draw_fate(edit rng: random.Rng, odds: Odds) -> Fate {
  if rng.float() >= odds.asked { return :left_out }
  if rng.float() < odds.passes_otherwise { :passed } else { :skipped }
}

fn cost_of(checks: [Size], fates: [Fate], rules: Rules, odds: [Odds]) -> F64 {
  proved require rules.has_all(checks)
    and fates.size == odds.size
    and odds.size == rules.checks.size

  var has_passed = List.filled(odds.size, false)
  var is_fetched = List.filled(rules.lookup_costs.size, false)
  var going = 1.0, cost = 0.0
  for check in checks {
    rule = rules.checks[check]
    if fates[check] is :left_out or not rule.prerequisites.all(each => has_passed[each]) {
      continue
    }

    cost += going * F64(rule.cost)
    for lookup in rule.lookups {
      if not is_fetched[lookup] { cost += going * F64(rules.lookup_costs[lookup]) }
      is_fetched[lookup] = true
    }

    going *= 1.0 - odds[check].rejects
    has_passed[check] = fates[check] is :passed
  }

  cost
}
