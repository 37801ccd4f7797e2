// Turns a user's declarations into numbered rules, and remembers the name of each number.

import graph { Graph }
import ./rules { Cost, Rule, Rules }

// A test that a record has to pass. Its cost leaves out its lookups, and can be in any unit, as
// long as all the costs use the same one.
pub data Check<C: Owned, L: Owned> {
  name: C,
  cost: Int,
  // The checks that have to pass before this one runs.
  prerequisites: List<C> = [],
  // The lookups whose results it reads.
  lookups: List<L> = [],
}

// Something that's fetched at most once for a record, and then shared by the checks that read it.
pub data Lookup<L: Owned> { name: L, cost: Int }

pub type BadDeclaration =
  | duplicate_check(Text)
  | duplicate_lookup(Text)
  | negative_cost(Text)
  | unknown_prerequisite(Text)
  | unknown_lookup(Text)
  | cycle(List<Text>)

BadDeclaration is Shown {
  fn text(self) -> Text {
    match self {
      :duplicate_check(name) => "the check {name} is declared twice"
      :duplicate_lookup(name) => "the lookup {name} is declared twice"
      :negative_cost(name) => "{name} has a negative cost"
      :unknown_prerequisite(name) => "the prerequisite {name} isn't a declared check"
      :unknown_lookup(name) => "the lookup {name} isn't declared"
      :cycle(names) => "these checks are their own prerequisites: {names.join(", ")}"
    }
  }
}

pub type Catalog<C: Key + Copy + Owned + Shown, L: Key + Copy + Owned + Shown> {
  pub readonly rules: Frozen<Rules>,
  pub readonly check_names: List<C>,
  pub readonly lookup_names: List<L>,
  check_numbers: Map<C, Size>,
}

// Checks are numbered in the order that they're declared, except that a prerequisite is moved up to
// just before the first check that needs it.
pub fn Catalog.new(checks: [Check<C, L>], lookups: [Lookup<L>]) -> Catalog<C, L> {
  var lookup_numbers = Map<L, Size>()
  for number, lookup in lookups {
    if lookup_numbers.has(lookup.name) { fail BadDeclaration.duplicate_lookup("{lookup.name}") }
    lookup_numbers[lookup.name] = number
  }

  var rules = List<Rule>(), check_names = List<C>(), check_numbers = Map<C, Size>()
  for position in prerequisites_first(checks) {
    check = checks[position]
    rules.push(Rule {
      cost: checked_cost(check.cost, check.name),
      prerequisites: check.prerequisites.map(name => {
        check_numbers.get(name) else panic("a prerequisite is numbered first")
      }),
      lookups: Set.of(check.lookups).keys().map(name => {
        lookup_numbers.get(name) else fail BadDeclaration.unknown_lookup("{name}")
      }),
    })

    check_numbers[check.name] = check_names.size
    check_names.push(check.name)
  }

  lookup_costs = lookups.map(lookup => checked_cost(lookup.cost, lookup.name))
  Catalog {
    rules: Frozen.of(Rules.new(rules, lookup_costs)),
    check_names,
    lookup_names: lookups.map(lookup => lookup.name),
    check_numbers,
  }
}

pub fn Catalog.number_of(self, check: C) -> Size? { try @check_numbers.get(check) }

fn checked_cost<Name: Shown>(cost: Int, name: Name) -> Cost {
  Cost.of(cost) else fail BadDeclaration.negative_cost("{name}")
}

// Returns the checks' positions, with each after those of its prerequisites.
fn prerequisites_first<C: Key + Copy + Owned + Shown, L: Owned>(
  checks: [Check<C, L>],
) -> List<u32> {
  var positions = Map<C, Int>()
  for position, check in checks {
    if positions.has(check.name) { fail BadDeclaration.duplicate_check("{check.name}") }
    positions[check.name] = position
  }

  prerequisites = checks.map(check => check.prerequisites.map(name => {
    positions.get(name) else fail BadDeclaration.unknown_prerequisite("{name}")
  }))

  Graph.of_lists(prerequisites).reverse_toposort() catch cycle {
    fail BadDeclaration.cycle(cycle.nodes.map(position => "{checks[position].name}"))
  }
}
