// The checks and lookups by number, which is how the rest of the package knows them.

import ./urgency

pub type Cost = Int where 0 <= it

pub data Rule { cost: Cost, prerequisites: List<Size>, lookups: List<Size> }

// A check's prerequisites have lower numbers than it does, so there are no cycles, and counting up
// from 0 is a valid order if no check is urgent.
pub type Rules {
  pub readonly checks: List<Rule>,
  pub readonly lookup_costs: List<Cost>,
  // The urgent checks, as they were declared. Their numbers may be in another order.
  pub readonly urgent: List<Size>,
  // Each check's stage, as urgency.stet describes.
  pub readonly stages: List<Int>,
}
  where stages.size == checks.size,
    every check, rule in checks {
      (every prerequisite in rule.prerequisites { prerequisite < check })
        and every lookup in rule.lookups { lookup < lookup_costs.size }
    }
  claim urgency.can_be_kept(@stages, @checks) and urgency.honors(@stages, @checks, @urgent)

internal fn Rules.new(
  take checks: List<Rule>,
  take lookup_costs: List<Cost>,
  take urgent: List<Size> = [],
) -> Rules {
  proved require every check, rule in checks {
    (every prerequisite in rule.prerequisites { prerequisite < check })
      and every lookup in rule.lookups { lookup < lookup_costs.size }
  }

  proved require every check in urgent { check < checks.size }

  stages = urgency.stages_of(checks, urgent)

  // allow(slow-guard): it runs once for each checker, and is only proved for some types of name.
  Rules { checks, lookup_costs, urgent, stages }
}

// Whether the other check has to come first, as a prerequisite or to honor the marks.
internal fn Rules.waits_for(self, check: Size, other: Size) -> Bool {
  // A user's build couldn't prove this inside the search's closures, so it isn't `proved`.
  require check < @checks.size and other < @checks.size

  @stages[other] < @stages[check] or @checks[check].prerequisites.has(other)
}

pub spec fn Rules.has_all(self, checks: [Size]) -> Bool {
  every check in checks { check < @checks.size }
}

// No check comes twice, or before one that it waits for.
pub spec fn Rules.allows(self, checks: [Size]) -> Bool {
  @has_all(checks) and every at, check in checks {
    every later in at + 1..checks.size {
      checks[later] != check and not @waits_for(check, checks[later])
    }
  }
}

// The same, and none is missing.
pub spec fn Rules.is_order(self, checks: [Size]) -> Bool {
  @allows(checks) and every check in 0..@checks.size { checks.has(check) }
}
