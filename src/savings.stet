// Estimates how much work was saved, against running the checks in their declared order.

import bytes { Bytes }
import random
import ./history { History }
import ./progress { Progress }
import ./trail { sum_of }

// Totals over the finished records, in the unit of the declared costs.
pub type Savings {
  // The cost of all the checks that were handed out, and all the lookups that were requested.
  pub readonly spent: F64 = 0.0,
  // An estimate of the same in the declared order, which would also have stopped at the first
  // failure and shared its lookups.
  pub readonly baseline: F64 = 0.0,
}

pub Savings is Bytes

// It's negative if the declared order would have done better.
pub fn Savings.saved(self) -> F64 { @baseline - @spent }

pub fn none_yet() -> Savings { Savings {} }

// These savings, and what each worker has added to them.
internal fn Savings.pooled(self, workers: [Savings]) -> Savings {
  Savings {
    spent: @spent + sum_of(workers.map(worker => worker.spent - @spent)),
    baseline: @baseline + sum_of(workers.map(worker => worker.baseline - @baseline)),
  }
}

// Each record needs a number of its own, which seeds the draws for its estimate.
pub fn add(edit savings: Savings, done: Progress, histories: [History], number: Int) {
  require histories.size == done.statuses.size

  spent = cost_of(done)
  savings.spent += spent

  // An accepted record needs the same work in any order.
  savings.baseline += if done.state is :accepted {
    spent
  } else {
    declared_cost(done, histories, number)
  }
}

pub fn cost_of(done: Progress) -> F64 {
  rules = done.order.rules
  var cost = 0.0
  for check, rule in rules.checks {
    if done.statuses[check] is :reported(_) { cost += F64(rule.cost) }
  }

  for lookup, lookup_cost in rules.lookup_costs {
    if done.is_requested[lookup] { cost += F64(lookup_cost) }
  }

  cost
}

// A record is replayed many times side by side. A set of those replays has one bit for each.
type Replays = u64

const replays = 64

// Replays the record in the declared order, and returns the mean cost. Where a check's outcome
// isn't known, each replay draws one from its history. Multiplying chances instead would miss that
// checks with a prerequisite in common apply to the same records, and allowing for that exactly can
// take exponential time.
fn declared_cost(done: Progress, histories: [History], number: Int) -> F64 {
  proved require histories.size == done.statuses.size

  rules = done.order.rules
  var rng = random.stream(0, number), going = ~Replays(0), cost = 0.0
  var passed = List<Replays>.filled(rules.checks.size, 0)
  var fetched = List<Replays>.filled(rules.lookup_costs.size, 0)
  for check, rule in rules.checks {
    var asked = if done.is_in_skipping[check] { 0 } else { going }
    for prerequisite in rule.prerequisites { asked &= passed[prerequisite] }
    if asked == 0 { continue }

    cost += F64(asked.count_ones()) * F64(rule.cost)
    for lookup in rule.lookups {
      cost += F64((asked & ~fetched[lookup]).count_ones()) * F64(rules.lookup_costs[lookup])
      fetched[lookup] |= asked
    }

    match done.statuses[check] {
      :reported(:passed) => passed[check] = asked
      :reported(:failed) => going &= ~asked
      :reported(:skipped) | :left_out => {}
      :unreached => {
        going &= ~(asked & draw(edit rng, histories[check].likely_rejects()))
        passed[check] = asked & going & draw(edit rng, histories[check].likely_passes_otherwise())
      }
    }
  }

  cost / F64(replays)
}

// Picks replays at random, each with this chance. Their number is as near to that share of them as
// it can be, which makes the mean steadier than a toss for each would.
fn draw(edit rng: random.Rng, chance: F64) -> Replays {
  count = (F64(replays) * min(chance, 1.0 - chance) + rng.float()).floor()
  var fewer = Replays(0)
  while F64(fewer.count_ones()) < count { fewer |= 1 << rng.below(replays) }
  if chance > 0.5 { ~fewer } else { fewer }
}
