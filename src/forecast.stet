// The expected cost of running some checks in turn, if each one's own outcome is independent of the
// rest.
//
// Whether they apply isn't independent. A gate is a check that's sometimes skipped or left out, and
// all the checks behind it apply to the same records. Allowing for that exactly can take
// exponential time, so where gates are tangled the forecast is only near.

import ./rules { Rules }

// How many gates are followed for a check, and how many readers for a lookup. It keeps the work
// for a turn from growing with the number of checks.
const most_followed = 4

pub data Odds {
  // The chance that a check is handed out when its turn comes, if its prerequisites have passed.
  asked: F64,
  // The chance that it then rejects the record.
  rejects: F64,
  // The chance that, if it doesn't, it passes and isn't skipped.
  passes_otherwise: F64 = 1.0,
}

// The chance that a check's turn is the record's last.
pub fn Odds.stops(self) -> F64 { @asked * @rejects }

// The chance that a check was in `skipping`, given that the record got past its turn.
fn Odds.was_in_skipping(self) -> F64 {
  if @asked == 1.0 { 0.0 } else { (1.0 - @asked) / (1.0 - @stops()) }
}

// The chance that it passed, given the same.
fn Odds.has_passed(self) -> F64 { (1.0 - @was_in_skipping()) * @passes_otherwise }

// The readers of one lookup that have had their turns.
type Readers {
  followed: List<Reader> = [],
  // Of the rest, those behind one gate are kept together, since they apply to the same records.
  group: Group? = none,
  // The chance that none of the others was asked.
  none_asked: F64 = 1.0,
}

// A gate, and the chance that none of the group's readers was asked if it passed.
type Group { gate: Size, none_asked: F64 = 1.0 }

// A check, and the chance that it was asked if its gates passed.
type Reader { check: Size, was_asked: F64 }

// Apart from `rejected`, its chances are for a record that's still going.
pub type Forecast {
  // For each check, the gates that it's behind, at any depth, in rising order.
  gates: Frozen<List<List<Size>>>,
  // For each check, the chance that it has passed once it's had its turn, if its own gates did.
  has_passed: List<F64>,
  readers: List<Readers>,
  pub readonly cost: F64 = 0.0,
  // The chance that the record has been rejected.
  pub readonly rejected: F64 = 0.0,
}
  claim @gates.size == @has_passed.size and are_below(@gates, @gates.size)
  claim every readers in @readers {
    (every reader in readers.followed { reader.check < @gates.size })
      and if readers.group is some(group) { group.gate < @gates.size }
  }

spec fn are_below(gates: [List<Size>], limit: Int) -> Bool {
  every listed in gates {
    every gate in listed { gate < limit }
  }
}

pub spec fn Forecast.fits(self, rules: Rules) -> Bool {
  @gates.size == rules.checks.size and @readers.size == rules.lookup_costs.size
}

internal fn Forecast.new(rules: Rules, odds: [Odds]) -> Forecast {
  proved require odds.size == rules.checks.size

  claim result.fits(rules)

  has_passed = odds.map(each => each.has_passed())
  Forecast {
    gates: Frozen.of(find_gates(rules, has_passed)),
    has_passed,
    readers: List.filled(rules.lookup_costs.size, Readers {}),
  }
}

// Of too many gates, it keeps those that pass the least.
fn find_gates(rules: Rules, has_passed: [F64]) -> List<List<Size>> {
  proved require has_passed.size == rules.checks.size

  claim result.size == has_passed.size and are_below(result, has_passed.size)

  var gates = List<List<Size>>()
  for check, rule in rules.checks {
    invariant gates.size == check and are_below(gates, has_passed.size)

    var found = rule.prerequisites.filter(prerequisite => has_passed[prerequisite] < 1.0)
    for prerequisite in rule.prerequisites {
      invariant every gate in found { gate < has_passed.size }

      found.extend(gates[prerequisite])
    }

    found.sort_by(gate => (has_passed[gate], -gate))
    found.dedup()
    found.truncate(most_followed)
    found.sort()
    gates.push(found)
  }

  gates
}

// Starts counting again, for the records that get this far.
pub fn Forecast.from_here(self) -> Forecast { Forecast { ..self, cost: 0.0, rejected: 0.0 } }

// Goes back to `start.from_here()`, after these checks were added to that. It's quicker than a
// copy.
internal fn Forecast.take_back(edit self, rules: Rules, checks: [Size], start: Forecast) {
  proved require @fits(rules) and start.fits(rules) and rules.has_all(checks)

  claim @fits(rules)

  (@cost, @rejected) = (0.0, 0.0)
  for check in checks {
    for gate in @gates[check] { @has_passed[gate] = start.has_passed[gate] }
    for lookup in rules.checks[check].lookups {
      @readers[lookup].none_asked = start.readers[lookup].none_asked
      @readers[lookup].group = start.readers[lookup].group
      @readers[lookup].followed.clear()
      @readers[lookup].followed.extend(start.readers[lookup].followed)
    }
  }
}

// The chance that a check's gates have all passed, given that those for which `is_known` holds
// have.
internal fn Forecast.chance_due(self, check: Size, is_known: fn(Size) -> Bool) -> F64 {
  proved require check < @gates.size

  var chance = 1.0
  for gate in @gates[check] {
    if not is_known(gate) { chance *= @has_passed[gate] }
  }

  chance
}

internal fn Forecast.is_behind(self, check: Size, gate: Size) -> Bool {
  proved require check < @gates.size

  @gates[check].has(gate)
}

// The chance that a lookup hasn't been requested, for a record that this check is handed.
internal fn Forecast.unfetched(self, lookup: Size, check: Size) -> F64 {
  proved require lookup < @readers.size and check < @gates.size

  var chance = @readers[lookup].none_asked
  if @readers[lookup].group is some(group) {
    due = if @is_behind(check, group.gate) { 1.0 } else { @has_passed[group.gate] }
    chance *= 1.0 - due * (1.0 - group.none_asked)
  }

  for reader in @readers[lookup].followed {
    if @is_behind(check, reader.check) { return 0.0 }
    chance *= 1.0 - reader.was_asked * @chance_due(reader.check, gate => @is_behind(check, gate))
  }

  chance
}

// What a check would cost if it came next, for a record that it's handed.
internal fn Forecast.task_cost(self, rules: Rules, check: Size) -> F64 {
  proved require @fits(rules) and check < rules.checks.size

  rule = rules.checks[check]
  var cost = F64(rule.cost)
  for lookup in rule.lookups {
    cost += @unfetched(lookup, check) * F64(rules.lookup_costs[lookup])
  }

  cost
}

// How many of the gates that a check is behind are followed.
internal fn Forecast.gate_count(self, check: Size) -> Size {
  proved require check < @gates.size

  @gates[check].size
}

internal fn Forecast.add(edit self, rules: Rules, check: Size, odds: Odds) {
  proved require @fits(rules) and check < rules.checks.size

  claim @fits(rules)

  rule = rules.checks[check]
  var cost = F64(rule.cost)
  for lookup in rule.lookups {
    unfetched = @unfetched(lookup, check)
    cost += unfetched * F64(rules.lookup_costs[lookup])
    if unfetched > 0.0 {
      @follow(lookup, Reader { check, was_asked: 1.0 - odds.was_in_skipping() })
    }
  }

  asked = (1.0 - @rejected) * @chance_due(check, _ => false) * odds.asked
  @cost += asked * cost
  @rejected += asked * odds.rejects

  // The records that it rejects had passed its gates, so fewer of those that are left have.
  var stops = odds.stops()
  for gate in reverse @gates[check] {
    passed = @has_passed[gate]
    @has_passed[gate] = passed * (1.0 - stops) / (1.0 - passed * stops)
    stops *= passed
  }
}

// What these checks would cost if they came next, for a record that gets this far.
internal fn Forecast.cost_of(self, rules: Rules, checks: [Size], odds: [Odds]) -> F64 {
  proved require @fits(rules) and rules.has_all(checks) and odds.size == rules.checks.size

  var forecast = @from_here()
  for check in checks { forecast.add(rules, check, odds[check]) }
  forecast.cost
}

fn Forecast.follow(edit self, lookup: Size, reader: Reader) {
  proved require lookup < @readers.size and reader.check < @gates.size

  claim @gates.size == old @gates.size and @readers.size == old @readers.size

  @readers[lookup].followed.push(reader)
  if @readers[lookup].followed.size <= most_followed { return }
  oldest = @readers[lookup].followed.remove(0)
  if @readers[lookup].group is none {
    shared = @gates[oldest.check].filter(gate => @is_behind(reader.check, gate))
    @readers[lookup].group = shared.min_by(gate => @has_passed[gate]).map(gate => Group { gate })
  }

  if @readers[lookup].group is some(group) and @is_behind(oldest.check, group.gate) {
    was_asked = oldest.was_asked * @chance_due(oldest.check, gate => gate == group.gate)
    @readers[lookup].group = Group { ..group, none_asked: group.none_asked * (1.0 - was_asked) }
  } else {
    @readers[lookup].none_asked *= 1.0 - oldest.was_asked * @chance_due(oldest.check, _ => false)
  }
}

// The cost of each rejection. Of two runs of checks that share nothing, the one with the lower
// price should go first.
pub fn Forecast.price(self) -> F64 { @cost / @rejected }

// Whether the price would be no lower than this one, even if free checks went on to reject every
// record that this check applies to.
internal fn Forecast.cannot_beat(self, price: F64, check: Size) -> Bool {
  proved require check < @gates.size

  spared = (1.0 - @rejected) * (1.0 - @chance_due(check, _ => false))
  @cost >= price * (1.0 - spared)
}
