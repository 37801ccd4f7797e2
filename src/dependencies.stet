// Which checks a check needs, directly or through others.

import ./rules { Rule }

// For each check, whether it's a prerequisite of this one, at any depth.
internal fn needed_by(check: Size, checks: [Rule]) -> List<Bool> {
  proved require are_numbered(checks) and check < checks.size

  claim result.size == checks.size
  claim every other, is_needed in result {
    if is_needed { needs(checks, check, other) }
  }

  claim every other, rule in checks {
    if other == check or result[other] {
      every each in rule.prerequisites { result[each] }
    }
  }

  var is_needed = List.filled(checks.size, false)
  for other in reverse 0..check + 1 {
    if other == check or is_needed[other] {
      for prerequisite in checks[other].prerequisites { is_needed[prerequisite] = true }
    }
  }

  is_needed
}

// Each check has a higher number than its prerequisites.
pub spec fn are_numbered(checks: [Rule]) -> Bool {
  every check, rule in checks {
    every prerequisite in rule.prerequisites { prerequisite < check }
  }
}

// Whether the other is a prerequisite of this check, at any depth.
pub spec fn needs(checks: [Rule], check: Size, other: Size) -> Bool {
  claim if result { other < check }
  decreases max(check - other, 0)

  any next: Size {
    other < next <= check < checks.size
      and checks[next].prerequisites.has(other)
      and (next == check or needs(checks, check, next))
  }
}
