// Turns a user's declarations into numbered rules, and remembers the name of each number.

import ./rules { Cost, Rule, Rules }
import ./sorting

// A test that a record has to pass. Its cost leaves out its lookups, and can be in any unit, as
// long as all the costs use the same one.
pub data Check<C: Owned, L: Owned> {
  name: C,
  cost: Int,
  // The checks that have to pass before this one runs.
  prerequisites: List<C> = [],
  // The lookups whose results it reads.
  lookups: List<L> = [],
  // Whether it goes as early as it can, whatever it costs. Urgent checks keep their declared order,
  // except that prerequisites still come first.
  is_urgent: Bool = false,
}

// Something that's fetched at most once for a record, and then shared by the checks that read it.
pub data Lookup<L: Owned> { name: L, cost: Int }

pub type BadDeclaration =
  | duplicate_check(Text)
  | duplicate_lookup(Text)
  | negative_cost(Text)
  | unknown_prerequisite(Text)
  | unknown_lookup(Text)
  | cycle(List<Text>)

BadDeclaration is Shown {
  fn text(self) -> Text {
    match self {
      :duplicate_check(name) => "the check {name} is declared twice"
      :duplicate_lookup(name) => "the lookup {name} is declared twice"
      :negative_cost(name) => "{name} has a negative cost"
      :unknown_prerequisite(name) => "the prerequisite {name} isn't a declared check"
      :unknown_lookup(name) => "the lookup {name} isn't declared"
      :cycle(names) => "these checks are their own prerequisites: {names.join(", ")}"
    }
  }
}

pub type Catalog<C: Key + Copy + Owned + Shown, L: Key + Copy + Owned + Shown> {
  pub readonly rules: Frozen<Rules>,
  pub readonly check_names: List<C>,
  pub readonly lookup_names: List<L>,
  check_numbers: Map<C, Size>,
}
  claim @check_names.size == @rules.checks.size and @lookup_names.size == @rules.lookup_costs.size

  // Each number has a name of its own, and a check's name leads back to its number.
  claim are_inverse(@check_names, @check_numbers)
  claim @lookup_names.all_distinct(name => name)

spec fn are_inverse<Name: Key + Copy + Owned>(names: [Name], numbers: Map<Name, Size>) -> Bool {
  (every number, name in names { numbers.get(name) is some(found) and found == number })
    and every name, number in numbers { number < names.size and names[number] == name }
}

// The catalog has just these checks and lookups, as they were declared.
pub spec fn Catalog.describes(self, checks: [Check<C, L>], lookups: [Lookup<L>]) -> Bool {
  @check_names.size == checks.size
    and (every name in @check_names {
      any check in checks { check.name == name }
    })
    and (every check in checks {
      @number_of(check.name) is some(number)
        and is_rule_for(@rules.checks[number], check, @check_names, @lookup_names)
    })
    and @lookup_names == lookups.map(lookup => lookup.name)
    and every number, lookup in lookups { @rules.lookup_costs[number] == lookup.cost }
    and @marks(urgent_names(checks))
}

// In their declared order.
pub spec fn urgent_names<C: Key + Copy + Owned, L: Key + Copy + Owned>(
  checks: [Check<C, L>],
) -> [C] {
  checks.filter(check => check.is_urgent).map(check => check.name)
}

pub spec fn Catalog.marks(self, names: [C]) -> Bool {
  @rules.urgent.size == names.size
    and every rank, number in @rules.urgent { @check_names.get(number) == names[rank] }
}

pub spec fn is_rule_for<C: Key + Copy + Owned, L: Key + Copy + Owned>(
  rule: Rule,
  check: Check<C, L>,
  check_names: [C],
  lookup_names: [L],
) -> Bool {
  rule.cost == check.cost
    and stand_for(rule.prerequisites, check.prerequisites, check_names)
    and stand_for(rule.lookups, check.lookups, lookup_names)
}

// The numbers are those of the listed names, in any order.
spec fn stand_for<Name: Key + Copy + Owned>(
  numbers: [Size],
  listed: [Name],
  names: [Name],
) -> Bool {
  (every number in numbers { number < names.size and listed.has(names[number]) })
    and every name in listed {
      any number in numbers { number < names.size and names[number] == name }
    }
}

// Checks are numbered in the order that they're declared, except that a prerequisite is moved up to
// just before the first check that needs it.
pub fn Catalog.new(checks: [Check<C, L>], lookups: [Lookup<L>]) -> Catalog<C, L> {
  claim never panics
  claim if succeeds { result.describes(checks, lookups) }

  lookup_names = lookups.map(lookup => lookup.name)
  var lookup_numbers = Map<L, Size>()
  for number, name in lookup_names {
    invariant are_inverse(lookup_names[..number], lookup_numbers)

    if lookup_numbers.has(name) { fail BadDeclaration.duplicate_lookup("{name}") }
    lookup_numbers[name] = number
  }

  var rules = List<Rule>(), check_names = List<C>(), check_numbers = Map<C, Size>()
  positions = prerequisites_first(checks)
  for number, position in positions {
    invariant rules.size == number and check_names.size == number
    invariant are_inverse(check_names, check_numbers)
    invariant every at in 0..number { check_names[at] == checks[positions[at]].name }
    invariant every at, made in rules {
      is_rule_for(made, checks[positions[at]], check_names[..at], lookup_names)
    }

    check = checks[position]
    prove every name in check.prerequisites { check_numbers.has(name) }
    rule = rule_for(check, check_numbers, lookup_numbers)
    prove is_rule_for(rule, check, check_names, lookup_names)
    rules.push(rule)
    check_numbers[check.name] = number
    check_names.push(check.name)
  }

  lookup_costs = lookups.map(lookup => checked_cost(lookup.cost, lookup.name))
  prove every number, lookup in lookups { lookup_costs[number] == lookup.cost }
  urgent = checks.filter(check => check.is_urgent).map(check => check_numbers[check.name])
  Catalog {
    rules: Frozen.of(Rules.new(rules, lookup_costs, urgent)),
    check_names,
    lookup_names,
    check_numbers,
  }
}

pub fn Catalog.number_of(self, check: C) -> Size? {
  claim (result is not none) == @check_names.has(check)
  claim if result is some(number) { number < @check_names.size and @check_names[number] == check }

  try @check_numbers.get(check)
}

fn rule_for<C: Key + Copy + Owned + Shown, L: Key + Copy + Owned + Shown>(
  check: Check<C, L>,
  check_numbers: Map<C, Size>,
  lookup_numbers: Map<L, Size>,
) -> Rule {
  proved require every name in check.prerequisites { check_numbers.has(name) }

  claim never panics
  claim if succeeds {
    result.cost == check.cost
      and are_found(result.prerequisites, check.prerequisites, check_numbers)
      and are_found(result.lookups, check.lookups, lookup_numbers)
  }

  cost = checked_cost(check.cost, check.name)
  distinct = Set.of(check.lookups).keys()
  lookups = distinct.map(name => {
    lookup_numbers.get(name) else fail BadDeclaration.unknown_lookup("{name}")
  })

  // This step is only needed if the lookups' type has just one value.
  prove every at, number in lookups {
    check.lookups.find(distinct[at]) is some(place)
      and lookup_numbers.get(check.lookups[place]) == number
  }

  Rule { cost, prerequisites: check.prerequisites.map(name => check_numbers[name]), lookups }
}

spec fn are_found<Name: Key + Copy + Owned>(
  found: [Size],
  listed: [Name],
  numbers: Map<Name, Size>,
) -> Bool {
  (every number in found {
    any name in listed { numbers.get(name) == number }
  }) and every name in listed { numbers.get(name) is some(number) and found.has(number) }
}

fn checked_cost<Name: Shown>(cost: Int, name: Name) -> Cost {
  claim fails == (cost < 0)
  claim if succeeds { result == cost }

  Cost.of(cost) else fail BadDeclaration.negative_cost("{name}")
}

// Returns the checks' positions, with each after those of its prerequisites.
fn prerequisites_first<C: Key + Copy + Owned + Shown, L: Owned>(
  checks: [Check<C, L>],
) -> List<Size> {
  claim if succeeds { checks.all_distinct(check => check.name) }
  claim if succeeds {
    result.size == checks.size and result.all_distinct(position => position)
  }

  claim if succeeds {
    every position in 0..checks.size {
      any found in result { found == position }
    }
  }

  claim if succeeds {
    every at, position in result {
      position < checks.size and every name in checks[position].prerequisites {
        any before in 0..at {
          result[before] < checks.size and checks[result[before]].name == name
        }
      }
    }
  }

  spec names = checks.map(check => check.name)
  var positions = Map<C, Size>()
  for position, check in checks {
    invariant are_inverse(names[..position], positions)

    if positions.has(check.name) { fail BadDeclaration.duplicate_check("{check.name}") }
    positions[check.name] = position
  }

  needs = checks.map(check => check.prerequisites.map(name => {
    positions.get(name) else fail BadDeclaration.unknown_prerequisite("{name}")
  }))

  match sorting.needs_first(needs) {
    :sorted(order) => order
    :cycle(members) => fail BadDeclaration.cycle(members.map(position => "{checks[position].name}"))
  }
}
