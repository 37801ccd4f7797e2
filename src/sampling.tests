import ./greedy
import ./problems { problem }

test "an order that's surely cheaper is cheaper, and one that's 10% cheaper surely is" {
  set_time_limit(120s)
  made = problem(each(0..200), 8)
  var orders = [List<Size>.filled_by(8, check => check), greedy.order(made.rules, made.odds)]
  if each(false, true) { orders.reverse() }
  ratio = made.cost(orders[0]) / made.cost(orders[1])
  is_sure = is_surely_cheaper(orders[0], orders[1], made.rules, made.odds)
  expect if is_sure { ratio < 1.0 } else { ratio > 0.9 }
}
