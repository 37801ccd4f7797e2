import ./greedy
import ./problems { problem }
import ./rules { Rule }

test "an order that's surely cheaper is cheaper, and one that's 10% cheaper surely is" {
  set_time_limit(120s)
  made = problem(each(0..200), 8)
  var orders = [List<Size>.filled_by(8, check => check), greedy.order(made.rules, made.odds)]
  if each(false, true) { orders.reverse() }
  ratio = made.cost(orders[0]) / made.cost(orders[1])
  is_sure = is_surely_cheaper(orders[0], orders[1], made.rules, made.odds)
  expect if is_sure { ratio < 1.0 } else { ratio > 0.9 }
}

test "that's so however seldom the checks apply" {
  set_time_limit(120s)
  (made, gates) = (problem(each(0..100), 8), each(1, 7))
  gated = made.behind(gates, share: 1e-6)
  var orders = [
    List<Size>.filled_by(8 + gates, check => check),
    greedy.order(gated.rules, gated.odds),
  ]
  if each(false, true) { orders.reverse() }
  ratio = gated.cost(orders[0]) / gated.cost(orders[1])
  is_sure = is_surely_cheaper(orders[0], orders[1], gated.rules, gated.odds)
  expect if is_sure { ratio < 1.0 } else { ratio > 0.9 }
}

// The forecast takes such a gate never to have passed.
test "a gate that's taken to reject every record that it's handed doesn't spoil the sample" {
  checks = [(100, List<Size>()), (1, []), (1, []), (1, [2])].map(((cost, prerequisites)) => {
    Rule { cost, prerequisites, lookups: [] }
  })

  odds =
    [1.0, 1.0, 0.5, 1.0].map(asked => Odds { asked, rejects: if asked < 1.0 { 1.0 } else { 0.5 } })
  expect is_surely_cheaper([1, 2, 3, 0], [0, 1, 2, 3], Rules.new(checks, []), odds)
}
