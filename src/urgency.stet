// Works out what the marks fix of the order. Each check gets a stage, and an order honors the marks
// if it never goes back to a lower one. An urgent check has a stage to itself. The others, even its
// prerequisites, share theirs, and are left for the search to arrange.

import ./rules { Rule }
import ./dependencies { are_numbered, needed_by, needs }

// Each urgent check in turn goes as early as those before it in the list leave room for.
internal fn stages_of(checks: [Rule], urgent: [Size]) -> List<Int> {
  proved require are_numbered(checks) and every check in urgent { check < checks.size }

  claim can_be_kept(result, checks) and honors(result, checks, urgent)

  var stages = List.filled(checks.size, 0)
  for rank, check in urgent {
    invariant can_be_kept(stages, checks) and honors(stages, checks, urgent[..rank])
    invariant every stage in stages { 0 <= stage <= 2 * rank }
    invariant every stage in stages {
      every other in stages {
        if stage < other { is_between(stages, urgent[..rank], stage, other) }
      }
    }

    stages = split_at(check, stages, checks)
  }

  stages
}

// Splits an urgent check's stage in three: what it needs, the check itself, and the rest.
fn split_at(urgent: Size, stages: [Int], checks: [Rule]) -> List<Int> {
  proved require are_numbered(checks) and urgent < checks.size and can_be_kept(stages, checks)
  proved require every stage in stages { stage <= Int.max_value() - 2 }

  claim can_be_kept(result, checks)
  claim every check, stage in stages {
    if check == urgent {
      result[check] == stage + 1
    } else if stage < stages[urgent] {
      result[check] == stage
    } else {
      result[check] == stage + 2
        or (result[check] == stage and stage == stages[urgent] and needs(checks, urgent, check))
    }
  }

  is_needed = needed_by(urgent, checks)
  List.filled_by(stages.size, check => {
    stage = stages[check]
    is_before = stage < stages[urgent] or (stage == stages[urgent] and is_needed[check])
    if check == urgent { stage + 1 } else if is_before { stage } else { stage + 2 }
  })
}

// No check is in an earlier stage than one of its prerequisites.
pub spec fn can_be_kept(stages: [Int], checks: [Rule]) -> Bool {
  stages.size == checks.size and every check, rule in checks {
    every each in rule.prerequisites { each < stages.size and stages[each] <= stages[check] }
  }
}

// Each urgent check is alone in its stage. Whatever is in an earlier one is something that it
// needs, or else comes no later than an urgent check that's listed and staged before it.
pub spec fn honors(stages: [Int], checks: [Rule], urgent: [Size]) -> Bool {
  every rank, check in urgent {
    check < stages.size and every other, stage in stages {
      if other != check and stage <= stages[check] {
        stage < stages[check]
          and (needs(checks, check, other)
            or is_between(stages, urgent[..rank], stage, stages[check]))
      }
    }
  }
}

pub spec fn is_between(stages: [Int], urgent: [Size], low: Int, high: Int) -> Bool {
  any check in urgent { check < stages.size and low <= stages[check] <= high }
}
