// Works out what the marks fix of the order. Each check gets a stage, and an order honors the marks
// if it never goes back to a lower one. An urgent check has a stage to itself. The others, even its
// prerequisites, share theirs, and are left for the search to arrange.

import ./rules { Rule }

// Each urgent check in turn goes as early as those before it in the list leave room for.
internal fn stages_of(checks: [Rule], urgent: [Size]) -> List<Int> {
  var stages = List.filled(checks.size, 0)
  for check in urgent { stages = split_at(check, stages, checks) }
  stages
}

// Splits an urgent check's stage in three: what it needs, the check itself, and the rest.
fn split_at(urgent: Size, stages: [Int], checks: [Rule]) -> List<Int> {
  is_needed = needed_by(urgent, checks)
  List.filled_by(stages.size, check => {
    stage = stages[check]
    is_before = stage < stages[urgent] or (stage == stages[urgent] and is_needed[check])
    if check == urgent { stage + 1 } else if is_before { stage } else { stage + 2 }
  })
}

// For each check, whether it's a prerequisite of this one, at any depth.
fn needed_by(urgent: Size, checks: [Rule]) -> List<Bool> {
  var is_needed = List.filled(checks.size, false)
  for check in reverse 0..urgent + 1 {
    if check == urgent or is_needed[check] {
      for prerequisite in checks[check].prerequisites { is_needed[prerequisite] = true }
    }
  }

  is_needed
}
