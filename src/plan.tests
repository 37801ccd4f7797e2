import random
import ./problems { Problem, past_gates, problem, rule }
import ./rules { Rule }

// Dozens of checks pay for one lookup between them, and each has a prerequisite that may not apply.
// The last check is their rival, which may be worth more or less than all of them together.
fn pairs(seed: Int) -> Problem {
  var rng = random.new(seed), checks = List<Rule>(), odds = List<Odds>()
  (count, applies) = (rng.between(20, 60), 0.1 + 0.9 * rng.float().powi(2))
  for pair in 0..count {
    checks.push(rule(1))
    odds.push(Odds { asked: 1.0, rejects: 1e-4, passes_otherwise: applies })
    checks.push(rule(1, [2 * pair], [0]))
    odds.push(Odds { asked: 1.0, rejects: min(3.0 / (applies * F64(count)), 0.9) })
  }

  checks.push(rule(rng.between(500, 4_000)))
  odds.push(Odds { asked: 1.0, rejects: 0.9 })
  Problem { rules: Rules.new(checks, [1_000]), odds }
}

test "a long order is never clearly dearer than the declared one, however seldom its gates pass" {
  set_time_limit(120s)
  seed = each(0..40)
  var rng = random.new(seed)
  drawn = if seed % 4 == 0 { problem(seed, rng.between(11, 60)) } else { pairs(seed) }
  made = drawn.marked(seed, Int(rng.chance(0.3)))
  gates = each(1, rng.between(2, 12))
  gated = made.behind(gates, share: 0.1.pow(6.0 * rng.float()))

  declared = List<Size>.filled_by(made.odds.size, check => check)
  allowed = declared.sorted_by(check => made.rules.stages[check])
  found = past_gates(search(gated.rules, gated.odds), gates)
  expect made.sampled_cost(found) <= 1.03 * made.sampled_cost(allowed)
}

// Many checks that seldom apply share two lookups, and three dear ones are their rivals.
fn readers(seed: Int) -> Problem {
  var rng = random.new(seed)
  rivals = List.filled_by(3, _ => rule(rng.between(500, 3_000)))
  checks = List.filled_by(rng.between(20, 80), _ => rule(1, [], [rng.below(2)]))

  odds = List.filled(3, Odds { asked: 1.0, rejects: 0.6 })
    + checks.map(_ => Odds { asked: 0.2, rejects: 0.01 + 0.6 * rng.float() })

  Problem { rules: Rules.new(rivals + checks, [1_000, 1_000]), odds }
}

test "a long list is ordered as cheaply behind a gate that seldom passes as it is alone" {
  set_time_limit(120s)
  seed = each(0..20)
  made = each(readers(seed), problem(seed, 40))
  gated = made.behind(1, share: 0.002)
  found = past_gates(search(gated.rules, gated.odds), 1)
  expect made.sampled_cost(found) <= 1.01 * made.sampled_cost(search(made.rules, made.odds))
}
