// An order in which the checks may be run. Whatever proposes one, it's checked here.

import ./rules { Rules }

// Each check comes exactly once, after its prerequisites, and after those of earlier stages.
pub type Order {
  pub readonly rules: Frozen<Rules>,
  pub readonly checks: List<Size>,
  // Where each check is in `checks`.
  pub readonly places: List<Size>,
}
  where checks.size == rules.checks.size and places.size == checks.size,
    every place, check in checks { check < places.size and places[check] == place },
    every check, place in places { place < checks.size and checks[place] == check },
    every check, rule in rules.checks {
      every prerequisite in rule.prerequisites { places[prerequisite] < places[check] }
    }
  claim every place, check in @checks {
    every earlier in 0..place { @rules.stages[@checks[earlier]] <= @rules.stages[check] }
  }

// Panics unless the checks are in a valid order.
internal fn Order.new(take rules: Frozen<Rules>, take checks: List<Size>) -> Order {
  proved require rules.is_order(checks)

  var places = List<Size>.filled(checks.size, 0)
  proof pigeonhole_in_range(checks, check => check, 0, rules.checks.size)
  proof pigeonhole(
    range_list(0, rules.checks.size),
    check => check,
    checks.map(check => Int(check)),
  )
  for place, check in checks {
    invariant places.size == checks.size and every done in 0..place { places[checks[done]] == done }

    places[check] = place
  }

  // allow(slow-guard): the test is a second line of defense, and costs far less than the search.
  Order { rules, checks, places }
}

// Returns none unless the checks are in a valid order.
pub fn Order.checked(take rules: Frozen<Rules>, take checks: List<Size>) -> Order? {
  claim never panics
  claim if result is some(order) { order.rules == rules and order.checks == checks }
  claim every order: Order {
    if order.rules == rules and order.checks == checks { result == order }
  }

  if checks.size != rules.checks.size or checks.any(check => check >= checks.size) { return none }
  var places = List<Size>.filled(checks.size, 0)
  for place, check in checks {
    invariant every done in 0..place { checks[places[checks[done]]] == checks[done] }

    places[check] = place
  }

  for check, rule in rules.checks {
    invariant every done in 0..check {
      checks[places[done]] == done
        and places[checks[done]] == done
        and every each in rules.checks[done].prerequisites { places[each] < places[done] }
    }

    if checks[places[check]] != check or places[checks[check]] != check { return none }
    if rule.prerequisites.any(each => places[each] >= places[check]) { return none }
  }

  if not checks.is_sorted_by(check => rules.stages[check]) { return none }
  Order { rules, checks, places }
}
