// Improves an order by finding the cheapest arrangement of each window of a few neighbors. What a
// check costs depends on which checks came before it, and not on their order, so that can't make
// the rest of the order dearer. An order that fits in one window becomes the cheapest of all. A
// later window goes by the forecast, and where that's only near, the window itself can get dearer.

import ./forecast { Forecast, Odds }
import ./rules { Rules }

// The work for a window doubles with each check in it.
pub type Width = Int where 2 <= it <= 20

// A check in a window. Sets of the window's checks are kept as bits.
type Member { check: Size, odds: Odds, cost: F64, prerequisites: Int, lookups: List<Shared> }

// A lookup, its expected cost to a member at the start of the window, and the members that read it.
type Shared { cost: F64, readers: Int }

pub fn improve(edit checks: [Size], rules: Rules, odds: [Odds], width: Width = 10) {
  var before = Forecast.new(rules, odds), start = 0
  loop {
    end = min(start + width, checks.size)
    proposed = cheapest(members(checks[start..end], rules, odds, before))

    // Only the first window is exact. A later one doesn't see that its members share earlier gates.
    is_better = start == 0
      or cost_after(before, proposed, rules, odds)
        < cost_after(before, checks[start..end], rules, odds)

    if is_better { checks[start..end].copy_from(proposed) }
    if end == checks.size { return }

    // The windows overlap by half, so that a check can cross from one to the next.
    next_start = start + width / 2
    for check in checks[start..next_start] { before.add(rules, check, odds[check]) }
    start = next_start
  }
}

fn cost_after(before: Forecast, window: [Size], rules: Rules, odds: [Odds]) -> F64 {
  var forecast = before.from_here()
  for check in window { forecast.add(rules, check, odds[check]) }
  forecast.cost
}

fn members(window: [Size], rules: Rules, odds: [Odds], before: Forecast) -> List<Member> {
  window.map(check => {
    rule = rules.checks[check]

    // The gates that its prerequisites in the window don't answer for count as leaving it out.
    inside = rule.prerequisites.filter(prerequisite => window.has(prerequisite))
    due = before.chance_due(check, gate => {
      window.has(gate) or inside.any(prerequisite => before.is_behind(prerequisite, gate))
    })

    Member {
      check,
      odds: Odds { ..odds[check], asked: due * odds[check].asked },
      cost: F64(rule.cost),
      prerequisites: set_where(window, other => rule.prerequisites.has(other)),
      lookups: rule.lookups.map(lookup => Shared {
        cost: before.unfetched(lookup, check) * F64(rules.lookup_costs[lookup]),
        readers: set_where(window, other => rules.checks[other].lookups.has(lookup)),
      }),
    }
  })
}

fn set_where(window: [Size], is_in: fn(Size) -> Bool) -> Int {
  var set = 0
  for at, check in window {
    if is_in(check) { set |= 1 << at }
  }

  set
}

// Works back from the full set, finding the cheapest way to finish once each set has had its turn.
fn cheapest(members: [Member]) -> List<Size> {
  everyone = (1 << members.size) - 1
  turn_costs = turn_costs_of(members)
  var rest_cost = List.filled(everyone + 1, F64.infinity()), next = List.filled(everyone + 1, 0)
  rest_cost[everyone] = 0.0
  for done in reverse 0..everyone {
    for at, member in members {
      after = done | (1 << at)
      if after == done or (member.prerequisites & ~done) != 0 { continue }
      cost = turn_costs[at][done] + rest_cost[after]
      if cost < rest_cost[done] { (rest_cost[done], next[done]) = (cost, at) }
    }
  }

  var checks = List<Size>(), placed = 0
  for _ in members {
    checks.push(members[next[placed]].check)
    placed |= 1 << next[placed]
  }

  checks
}

// For each member, and each set that it could follow, the expected cost of its turn.
fn turn_costs_of(members: [Member]) -> List<List<F64>> {
  going = chances_of_getting_past(members, unasked: 0)
  var unfetched_by_readers = Map<Int, List<F64>>(), turn_costs = List<List<F64>>()
  for at, member in members {
    bit = 1 << at

    // The records that stop at its turn are a known share of those that it's handed.
    unshared = member.lookups.filter(lookup => lookup.readers == bit).sum(lookup => lookup.cost)
    price = (member.cost + unshared) / member.odds.rejects
    var costs = List.filled_by(going.size, done => price * (going[done] - going[done | bit]))

    // It pays for a shared lookup on the records that have it unfetched before its turn, less those
    // that still do after it.
    for Shared { cost, readers } in member.lookups {
      if readers == bit { continue }
      unfetched = unfetched_by_readers.get_or_insert_by(readers, () => {
        chances_of_getting_past(members, unasked: readers)
      })

      for done in 0..costs.size {
        costs[done] += cost * (unfetched[done] - unfetched[done | bit])
      }
    }

    turn_costs.push(costs)
  }

  turn_costs
}

// For each set of members that includes its own prerequisites, the chance that a record gets past
// their turns, and that none of `unasked` is handed out on the way.
//
// It takes in the members from last to first. In an index, the bit of one that's been taken in says
// whether it's in the set, and the bit of an earlier one says whether it's supposed to have passed.
fn chances_of_getting_past(members: [Member], unasked: Int) -> List<F64> {
  var chances = List.filled(1 << members.size, 1.0)
  for at, member in reverse members {
    bit = 1 << at
    Odds { asked, rejects, passes_otherwise } = member.odds
    answers = if (unasked & bit) == 0 { asked * (1.0 - rejects) } else { 0.0 }
    passes = answers * passes_otherwise
    does_not_apply = (1.0 - asked) + answers * (1.0 - passes_otherwise)
    for block in 0..chances.size by 2 * bit {
      for index in block..block + bit {
        (if_not, if_passed) = (chances[index], chances[index + bit])
        is_due = (member.prerequisites & ~index) == 0
        chances[index + bit] = if is_due {
          passes * if_passed + does_not_apply * if_not
        } else {
          if_not
        }
      }
    }
  }

  chances
}
