// The checks of each stage, given each check's prerequisites.
fn staged(prerequisites: [List<Size>], urgent: [Size]) -> List<List<Size>> {
  checks = prerequisites.map(each => Rule { cost: 1, prerequisites: each, lookups: [] })
  stages = stages_of(checks, urgent)
  numbers = List<Size>.filled_by(checks.size, check => check)
  Set.of(stages).keys().sorted().map(stage => numbers.filter(check => stages[check] == stage))
}

test "with no marks, there's one stage" { expect staged([[], [0], []], urgent: []) == [[0, 1, 2]] }

test "urgent checks come first, as they're listed" {
  expect staged([[], [], [], []], urgent: [3, 1]) == [[3], [1], [0, 2]]
}

test "an urgent check follows just what it needs, at any depth" {
  expect staged([[], [], [1], [], [2, 3], [1]], urgent: [4]) == [[1, 2, 3], [4], [0, 5]]
}

test "a later urgent check waits for an earlier one, and then for what it still needs" {
  expect staged([[], [], [0], [0, 1], []], urgent: [2, 3, 4]) == [[0], [2], [1], [3], [4]]
}

test "urgent checks that an earlier one needs go first among its prerequisites, as they're listed" {
  expect staged([[], [], [], [0, 1, 2], []], urgent: [3, 4, 2, 1]) == [[2], [1], [0], [3], [4]]
}
