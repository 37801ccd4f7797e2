// Improves an order by finding the cheapest arrangement of each window of a few neighbors. What a
// check costs depends on which checks came before it, and not on their order, so that can't make
// the rest of the order dearer. An order that fits in one window becomes the cheapest of all.

import ./forecast { Forecast, Odds }
import ./rules { Rules }

// The work for a window doubles with each check in it.
pub type Width = Int where 2 <= it <= 20

// A check in a window. Sets of the window's checks are kept as bits.
type Member { check: Size, odds: Odds, cost: F64, prerequisites: Int, lookups: List<Shared> }

// A lookup, its expected cost at the start of the window, and the members that read it.
type Shared { cost: F64, readers: Int }

pub fn improve(edit checks: [Size], rules: Rules, odds: [Odds], width: Width = 10) {
  var before = Forecast.new(rules), start = 0
  loop {
    end = min(start + width, checks.size)
    checks[start..end].copy_from(cheapest(members(checks[start..end], rules, odds, before)))
    if end == checks.size { return }

    // The windows overlap by half, so that a check can cross from one to the next.
    next_start = start + width / 2
    for check in checks[start..next_start] { before.add(rules, check, odds[check]) }
    start = next_start
  }
}

fn members(window: [Size], rules: Rules, odds: [Odds], before: Forecast) -> List<Member> {
  window.map(check => {
    rule = rules.checks[check]
    Member {
      check,
      odds: odds[check],
      cost: F64(rule.cost),
      prerequisites: set_where(window, other => rule.prerequisites.has(other)),
      lookups: rule.lookups.map(lookup => Shared {
        cost: before.unfetched[lookup] * F64(rules.lookup_costs[lookup]),
        readers: set_where(window, other => rules.checks[other].lookups.has(lookup)),
      }),
    }
  })
}

fn set_where(window: [Size], is_in: fn(Size) -> Bool) -> Int {
  var set = 0
  for at, check in window {
    if is_in(check) { set |= 1 << at }
  }

  set
}

// Works back from the full set, finding the cheapest way to finish once each set has had its turn.
fn cheapest(members: [Member]) -> List<Size> {
  everyone = (1 << members.size) - 1
  none_asked = chances_that_none_is_asked(members)
  var rest_cost = List.filled(everyone + 1, F64.infinity()), next = List.filled(everyone + 1, 0)
  rest_cost[everyone] = 0.0
  for done in reverse 0..everyone {
    for at, member in members {
      after = done | (1 << at)
      if after == done or (member.prerequisites & ~done) != 0 { continue }
      var turn = member.cost
      for lookup in member.lookups { turn += lookup.cost * none_asked[done & lookup.readers] }
      cost = member.odds.asked * turn + (1.0 - member.odds.stops()) * rest_cost[after]
      if cost < rest_cost[done] { (rest_cost[done], next[done]) = (cost, at) }
    }
  }

  var checks = List<Size>(), placed = 0
  for _ in members {
    checks.push(members[next[placed]].check)
    placed |= 1 << next[placed]
  }

  checks
}

// For each set of members, the chance that all were left out of a record that got past them.
fn chances_that_none_is_asked(members: [Member]) -> List<F64> {
  var chances: List<F64> = [1.0]
  for member in members {
    chances.append(chances.map(chance => chance * member.odds.was_left_out()))
  }

  chances
}
