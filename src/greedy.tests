import ./problems { rule }

fn failing(rates: [F64]) -> List<Odds> { rates.map(rate => Odds { asked: 1.0, rejects: rate }) }

test "unrelated checks go by their cost for each rejection, and ties by their numbers" {
  rules = Rules.new([rule(10), rule(1), rule(5), rule(5)], [])
  expect order(rules, failing([0.5, 0.01, 0.5, 0.5])) == [2, 3, 0, 1]
}

test "a prerequisite that hardly fails is worth running for the check behind it" {
  rules = Rules.new([rule(10), rule(2), rule(1, [1])], [])
  expect order(rules, failing([0.5, 0.001, 0.9])) == [1, 2, 0]
}

test "a prerequisite that's too dear for any one check is worth it for all that need it" {
  rules = Rules.new([rule(30), rule(100), rule(1, [1]), rule(1, [1]), rule(1, [1])], [])
  expect order(rules, failing([0.1, 0.001, 0.2, 0.2, 0.2])) == [1, 2, 3, 4, 0]
}

test "a lookup that's too dear for any one check is worth it for all that share it" {
  rules = Rules.new([rule(30), rule(1, [], [0]), rule(1, [], [0]), rule(1, [], [0])], [100])
  expect order(rules, failing([0.1, 0.2, 0.2, 0.2])) == [1, 2, 3, 0]
}

test "a check that seldom applies doesn't pay for another's lookup" {
  rules = Rules.new([rule(1, [], [0]), rule(1, [], [0]), rule(20)], [100])
  var odds = failing([0.9, 0.01, 0.1])
  expect order(rules, odds) == [0, 1, 2]
  odds[0].asked = 0.1
  expect order(rules, odds) == [0, 2, 1]
}

test "the checks after an urgent one don't pay for its lookup" {
  checks = [rule(10), rule(3, [], [0]), rule(40, [], [0])]
  odds = failing([0.1, 0.1, 0.001])
  expect order(Rules.new(checks, [50]), odds) == [0, 1, 2]
  expect order(Rules.new(checks, [50], urgent: [2]), odds) == [2, 1, 0]
}

test "an urgent check's prerequisite gets no credit for a check that has to wait" {
  rules = Rules.new([rule(10), rule(10), rule(1, [0]), rule(1, [0, 1])], [], urgent: [3])
  expect order(rules, failing([0.01, 0.1, 0.9, 0.001])) == [1, 0, 3, 2]
}
