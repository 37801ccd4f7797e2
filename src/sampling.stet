// Compares two orders on drawn records. That's slower than the forecast, but tangled gates don't
// mislead it. Only which checks apply is drawn, so it's exact if they always do.
//
// Most of the cost can come from checks that hardly ever apply, which plain draws would miss. So
// half of the draws pick a check, by its share of the cost, and make it apply. Each record then
// counts for less by as much as that has made it likelier.

import random
import ./forecast { Forecast, Odds }
import ./rules { Rules }
import ./dependencies

// It stops after any batch that leaves no doubt.
const batches = 32
const draws_in_batch = 32

// What becomes of a check on one record, if no check rejects it.
type Fate = left_out | skipped | passed

// Whether the rival costs less than `checks`, by three times the error of the sample. It has to
// save more than `margin`, which is a share of the cost.
internal fn is_surely_cheaper(
  rival: [Size],
  checks: [Size],
  rules: Rules,
  odds: [Odds],
  margin: F64 = 0.0,
) -> Bool {
  proved require rules.has_all(rival) and rules.has_all(checks) and odds.size == rules.checks.size

  // A check's stake is about what it costs in the two orders, on a record that it applies to.
  start = Forecast.new(rules, odds)
  var stakes = List.filled(odds.size, 0.0)
  add_stakes(edit stakes, rival, rules, odds, start)
  add_stakes(edit stakes, checks, rules, odds, start)
  var mean_stake = 0.0, shares = List<F64>()
  for check, stake in stakes {
    mean_stake += stake * chance_applies(check, rules, odds)
    shares.push(mean_stake)
  }

  var rng = random.new(0), sum = 0.0, squares = 0.0, error = 0.0
  for batch in 1..=batches {
    for _ in 0..draws_in_batch {
      point = 2.0 * mean_stake * rng.float()
      fates = draw_fates(edit rng, shares.find_where(share => share > point), rules, odds)
      to_beat = (1.0 - margin) * cost_of(checks, fates, rules, odds)
      gain = (to_beat - cost_of(rival, fates, rules, odds)) / (mean_stake + stake_in(fates, stakes))
      sum += gain
      squares += gain * gain
    }

    error = max(squares - sum * sum / F64(batch * draws_in_batch), 0.0).sqrt()
    if sum.abs() >= 4.0 * error { break }
  }

  sum > 3.0 * error
}

fn add_stakes(edit stakes: [F64], checks: [Size], rules: Rules, odds: [Odds], start: Forecast) {
  proved require rules.has_all(checks) and start.fits(rules)
  proved require stakes.size == odds.size and odds.size == rules.checks.size

  var forecast = start.from_here()
  for check in checks {
    before = forecast.cost
    forecast.add(rules, check, odds[check])
    applies = start.chance_due(check, _ => false) * odds[check].asked
    if applies > 0.0 { stakes[check] += (forecast.cost - before) / applies }
  }
}

// The stakes of the checks that apply to a record.
fn stake_in(fates: [Fate], stakes: [F64]) -> F64 {
  proved require fates.size == stakes.size

  var sum = 0.0
  for check, fate in fates {
    if fate is not :left_out { sum += stakes[check] }
  }

  sum
}

fn chance_applies(check: Size, rules: Rules, odds: [Odds]) -> F64 {
  proved require check < odds.size and odds.size == rules.checks.size

  var chance = odds[check].asked
  for other, is_needed in dependencies.needed_by(check, rules.checks) {
    if is_needed { chance *= odds[other].asked * odds[other].passes_otherwise }
  }

  chance
}

// Draws from the records that the picked check applies to, or else from all of them.
fn draw_fates(edit rng: random.Rng, picked: Size?, rules: Rules, odds: [Odds]) -> List<Fate> {
  proved require odds.size == rules.checks.size and if picked is some(check) { check < odds.size }

  claim result.size == odds.size

  var fates = odds.map(each => draw_fate(edit rng, each))
  if picked is some(check) {
    fates[check] = draw_fate(edit rng, Odds { ..odds[check], asked: 1.0 })
    for other, is_needed in dependencies.needed_by(check, rules.checks) {
      if is_needed { fates[other] = :passed }
    }
  }

  for check, rule in rules.checks {
    if not rule.prerequisites.all(each => fates[each] is :passed) { fates[check] = :left_out }
  }

  fates
}

fn draw_fate(edit rng: random.Rng, odds: Odds) -> Fate {
  point = rng.float()
  if point >= odds.asked { return :left_out }
  if point < odds.asked * odds.passes_otherwise { :passed } else { :skipped }
}

fn cost_of(checks: [Size], fates: [Fate], rules: Rules, odds: [Odds]) -> F64 {
  proved require rules.has_all(checks)
    and fates.size == odds.size
    and odds.size == rules.checks.size

  var is_fetched = List.filled(rules.lookup_costs.size, false)
  var going = 1.0, cost = 0.0
  for check in checks {
    if fates[check] is :left_out { continue }
    rule = rules.checks[check]
    cost += going * F64(rule.cost)
    for lookup in rule.lookups {
      if not is_fetched[lookup] { cost += going * F64(rules.lookup_costs[lookup]) }
      is_fetched[lookup] = true
    }

    going *= 1.0 - odds[check].rejects
  }

  cost
}
