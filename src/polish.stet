// Improves an order by finding the cheapest arrangement of each window of a few neighbors. What a
// check costs depends on which checks came before it, and not on their order, so that can't make
// the rest of the order dearer. An order that fits in one window becomes the cheapest of all. A
// later window goes by the forecast, and where that's only near, the window itself can get dearer.

import ./forecast { Forecast, Odds }
import ./rules { Rules }

// The work for a window doubles with each check in it.
const widest = 20

pub type Width = Int where 2 <= it <= widest

pub const usual_width = 10

// A check in a window. Sets of the window's checks are kept as bits.
type Member { check: Size, odds: Odds, cost: F64, prerequisites: Int, lookups: List<Shared> }

// A lookup, its expected cost to a member at the start of the window, and the members that read it.
type Shared { cost: F64, readers: Int }

internal fn improve(edit checks: [Size], rules: Rules, odds: [Odds], width: Width = usual_width) {
  proved require rules.is_order(checks) and odds.size == rules.checks.size

  claim terminates
  claim rules.is_order(checks)

  var before = Forecast.new(rules, odds), start = 0
  loop {
    decreases checks.size - start
    invariant rules.is_order(checks) and before.fits(rules) and 0 <= start <= checks.size

    end = min(start + width, checks.size)
    proposed = cheapest(checks[start..end], rules, odds, before)

    // Only the first window is exact. A later one doesn't see that its members share earlier gates.
    is_better = start == 0
      or before.cost_of(rules, proposed, odds) < before.cost_of(rules, checks[start..end], odds)

    if is_better { rearrange(edit checks, start, proposed, rules) }
    if end == checks.size { return }

    // The windows overlap by half, so that a check can cross from one to the next.
    next_start = start + width / 2
    for check in checks[start..next_start] { before.add(rules, check, odds[check]) }
    start = next_start
  }
}

// Replaces the window at `start` with another arrangement of its checks.
fn rearrange(edit checks: [Size], start: Size, window: [Size], rules: Rules) {
  proved require rules.is_order(checks) and start + window.size <= checks.size
  proved require is_arrangement(window, checks[start..start + window.size], rules)

  claim rules.is_order(checks)

  checks[start..start + window.size].copy_from(window)
}

// It has the same checks as the window, in an order that the rules allow.
spec fn is_arrangement(checks: [Size], window: [Size], rules: Rules) -> Bool {
  rules.allows(checks)
    and checks.size == window.size
    and (every check in checks { window.has(check) })
    and every check in window { checks.has(check) }
}

fn members_of(window: [Size], rules: Rules, odds: [Odds], before: Forecast) -> List<Member> {
  proved require before.fits(rules) and rules.has_all(window) and odds.size == rules.checks.size
  proved require window.size <= widest

  claim result.size == window.size

  window.map(check => {
    rule = rules.checks[check]

    // The gates that its prerequisites in the window don't answer for count as leaving it out. One
    // that the whole window is behind doesn't, as the records that it stops cost the same in any
    // order.
    inside = rule.prerequisites.filter(prerequisite => window.has(prerequisite))
    due = before.chance_due(check, gate => {
      window.has(gate)
        or inside.any(prerequisite => before.is_behind(prerequisite, gate))
        or window.all(other => before.is_behind(other, gate))
    })

    Member {
      check,
      odds: Odds { ..odds[check], asked: due * odds[check].asked },
      cost: F64(rule.cost),
      prerequisites: set_where(window, other => rule.prerequisites.has(other)),
      lookups: rule.lookups.map(lookup => Shared {
        cost: before.unfetched(lookup, check) * F64(rules.lookup_costs[lookup]),
        readers: set_where(window, other => rules.checks[other].lookups.has(lookup)),
      }),
    }
  })
}

fn set_where(window: [Size], is_in: fn(Size) -> Bool) -> Int {
  proved require window.size <= widest

  var set = 0
  for at, check in window {
    if is_in(check) { set |= 1 << at }
  }

  set
}

// Works back from the full set, finding the cheapest way to finish once each set has had its turn.
fn cheapest(window: [Size], rules: Rules, odds: [Odds], before: Forecast) -> List<Size> {
  proved require before.fits(rules) and rules.allows(window) and odds.size == rules.checks.size
  proved require window.size <= widest

  claim is_arrangement(result, window, rules)

  members = members_of(window, rules, odds, before)
  awaited = window.map(check => set_where(window, other => rules.waits_for(check, other)))
  everyone = (1 << members.size) - 1
  turn_costs = turn_costs_of(members)
  var rest_cost = List.filled(everyone + 1, F64.infinity())
  rest_cost[everyone] = 0.0
  for done in reverse 0..everyone {
    // A member that's already done needs no test, since this set's own cost is still infinite.
    var lowest = F64.infinity()
    for at, earlier in awaited {
      if (earlier & ~done) != 0 { continue }
      cost = turn_costs[at][done] + rest_cost[done | (1 << at)]
      if cost < lowest { lowest = cost }
    }

    rest_cost[done] = lowest
  }

  arrange(window, rules, turn_costs, rest_cost)
}

// Takes the cheapest way on at each turn. The costs only choose among the checks that are ready, so
// the order is valid even if they've overflowed or aren't numbers.
fn arrange(window: [Size], rules: Rules, turn_costs: [List<F64>], rest_cost: [F64]) -> List<Size> {
  proved require rules.allows(window) and window.size <= widest
  proved require is_table(turn_costs, window.size) and rest_cost.size == 1 << window.size

  claim is_arrangement(result, window, rules)

  var checks = List<Size>(), done = 0
  var waiting = List<Size>.filled_by(window.size, at => at)
  while not waiting.is_empty() {
    decreases waiting.size
    invariant 0 <= done < rest_cost.size and checks.size + waiting.size == window.size
    invariant every place, at in waiting {
      at < window.size and every earlier in 0..place { waiting[earlier] < at }
    }

    // What has been placed is a valid start, made of the window's checks.
    invariant rules.allows(checks) and every check in checks { window.has(check) }
    invariant every at, check in window { checks.has(check) != waiting.has(at) }
    invariant every check in checks {
      every at in waiting { not rules.waits_for(check, window[at]) }
    }

    // The first is always ready, since the window was in a valid order.
    var best = 0, lowest = F64.infinity()
    for place, at in waiting {
      cost = turn_costs[at][done] + rest_cost[done | (1 << at)]
      if cost < lowest and not waiting.any(other => rules.waits_for(window[at], window[other])) {
        (best, lowest) = (place, cost)
      }
    }

    at = waiting.remove(best)
    checks.push(window[at])
    done |= 1 << at
  }

  checks
}

// There's a row for each member, with a figure for each set of them.
spec fn is_table(rows: [List<F64>], members: Int) -> Bool {
  0 <= members <= widest and rows.size == members and every row in rows { row.size == 1 << members }
}

// For each member, and each set that it could follow, the expected cost of its turn.
fn turn_costs_of(members: [Member]) -> List<List<F64>> {
  proved require members.size <= widest

  claim is_table(result, members.size)

  going = chances_of_getting_past(members, unasked: 0)
  var unfetched_by_readers = Map<Int, List<F64>>(), turn_costs = List<List<F64>>()
  for at, member in members {
    invariant every _, row in unfetched_by_readers { row.size == going.size }

    bit = 1 << at

    // The records that stop at its turn are a known share of those that it's handed.
    unshared = member.lookups.filter(lookup => lookup.readers == bit).sum(lookup => lookup.cost)
    price = (member.cost + unshared) / member.odds.rejects
    var costs = List.filled_by(going.size, done => price * (going[done] - going[done | bit]))

    // It pays for a shared lookup on the records that have it unfetched before its turn, less those
    // that still do after it.
    for Shared { cost, readers } in member.lookups {
      invariant costs.size == going.size
      invariant every _, row in unfetched_by_readers { row.size == going.size }

      if readers == bit { continue }
      unfetched = unfetched_by_readers.get_or_insert_by(readers, () => {
        chances_of_getting_past(members, unasked: readers)
      })

      for done in 0..costs.size {
        costs[done] += cost * (unfetched[done] - unfetched[done | bit])
      }
    }

    turn_costs.push(costs)
  }

  turn_costs
}

// For each set of members that includes its own prerequisites, the chance that a record gets past
// their turns, and that none of `unasked` is handed out on the way.
//
// It takes in the members from last to first. In an index, the bit of one that's been taken in says
// whether it's in the set, and the bit of an earlier one says whether it's supposed to have passed.
fn chances_of_getting_past(members: [Member], unasked: Int) -> List<F64> {
  proved require members.size <= widest

  claim result.size == 1 << members.size

  var chances = List.filled(1 << members.size, 1.0)
  for at, member in reverse members {
    bit = 1 << at
    Odds { asked, rejects, passes_otherwise } = member.odds
    answers = if (unasked & bit) == 0 { asked * (1.0 - rejects) } else { 0.0 }
    passes = answers * passes_otherwise
    does_not_apply = (1.0 - asked) + answers * (1.0 - passes_otherwise)
    for block in 0..chances.size by 2 * bit {
      proof block_fits(block, at, members.size)
      for index in block..block + bit {
        (if_not, if_passed) = (chances[index], chances[index + bit])
        is_due = (member.prerequisites & ~index) == 0
        chances[index + bit] = if is_due {
          passes * if_passed + does_not_apply * if_not
        } else {
          if_not
        }
      }
    }
  }

  chances
}

proof fn block_fits(block: Int, at: Int, members: Int) {
  require 0 <= at < members <= widest, 0 <= block < 1 << members, block % (2 * (1 << at)) == 0

  claim block + 2 * (1 << at) <= 1 << members
}
