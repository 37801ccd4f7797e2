fn check(name: Str, prerequisites: [Str] = [], lookups: [Str] = []) -> Check<Text, Text> {
  Check {
    name,
    cost: 1,
    prerequisites: prerequisites.map(each => "{each}"),
    lookups: lookups.map(each => "{each}"),
  }
}

fn catalog(checks: [Check<Text, Text>], lookups: [Lookup<Text>] = []) -> Catalog<Text, Text> {
  Catalog.new(checks, lookups)
}

test "checks keep their declared order, with a prerequisite moved up to where it's needed" {
  made = catalog([check("a"), check("b", ["d"]), check("c"), check("d")])
  expect made.check_names == ["a", "d", "b", "c"]
  expect made.rules.checks[2].prerequisites == [1]
  expect made.number_of("b") == 2 and made.number_of("e") is none
}

test "a lookup that a check lists twice counts once" {
  lookups = [Lookup<Text> { name: "x", cost: 5 }, Lookup { name: "y", cost: 7 }]
  made = catalog([check("a", lookups: ["y", "x", "y"])], lookups)
  expect made.rules.checks[0].lookups == [1, 0] and made.rules.lookup_costs == [5, 7]
}

test "a name is declared exactly once" {
  x = Lookup<Text> { name: "x", cost: 0 }
  expect catalog([check("a"), check("a")]) fails :duplicate_check("a")
  expect catalog([], [x, x]) fails :duplicate_lookup("x")
  expect catalog([check("a", ["b"])]) fails :unknown_prerequisite("b")
  expect catalog([check("a", lookups: ["y"])], [x]) fails :unknown_lookup("y")
}

test "a cost can't be negative" {
  expect catalog([Check { name: "a", cost: -1 }]) fails :negative_cost("a")
  expect catalog([], [Lookup { name: "x", cost: -1 }]) fails :negative_cost("x")
}

test "a cycle is refused, and only its members are named" {
  expect catalog([check("a", ["a"])]) fails :cycle(["a"])
  expect catalog([check("a", ["b"]), check("b", ["c"]), check("c", ["b"])]) fails :cycle(["b", "c"])
}
