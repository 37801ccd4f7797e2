// Finds a cheap order for any number of checks. Finding the cheapest is NP-hard.
//
// Ranking the checks one by one goes wrong in two ways. A prerequisite that never fails hides a
// good check behind it, and a costly lookup looks too dear for each of the checks that would share
// it. So each check is priced as a bundle, with the prerequisites that it still needs and the
// checks that would be bargains after it, and the bundle with the lowest price goes next.

import ./forecast { Forecast, Odds }
import ./rules { Rules }

// Once a lookup is this unlikely to be still unfetched, another reader hardly helps the rest.
const negligible = 0.01

type Problem {
  rules: read Rules,
  odds: [Odds],
  // For each check, those that have it as a prerequisite.
  dependents: List<List<Size>>,
  // For each lookup, the checks that read it.
  readers: List<List<Size>>,
}

// The start of an order, or a trial of how it might go on.
type Draft { forecast: Forecast, is_placed: List<Bool>, added: List<Size> = [] }

// Every one of the odds has to be above 0.
pub fn order(rules: Rules, odds: [Odds]) -> List<Size> {
  require odds.size == rules.checks.size

  problem = Problem.new(rules, odds)
  var draft = Draft {
    forecast: Forecast.new(rules, odds),
    is_placed: List.filled(odds.size, false),
  }

  var waiting = List<Size>.filled_by(odds.size, check => check)
  waiting.sort_by(check => problem.lowest_price(check))
  while not waiting.is_empty() {
    for check in draft.with_prerequisites(rules, draft.best_next(problem, waiting)) {
      draft.place(problem, check)
    }

    waiting.retain(check => not draft.is_placed[check])
  }

  draft.added
}

fn Problem.new(rules: Rules, odds: [Odds]) -> Problem {
  var dependents = List.filled(rules.checks.size, List<Size>())
  var readers = List.filled(rules.lookup_costs.size, List<Size>())
  for check, rule in rules.checks {
    for prerequisite in rule.prerequisites { dependents[prerequisite].push(check) }
    for lookup in rule.lookups { readers[lookup].push(check) }
  }

  Problem { rules, odds, dependents, readers }
}

// A check's price once its prerequisites and lookups have been paid for.
fn Problem.lowest_price(self, check: Size) -> F64 {
  F64(@rules.checks[check].cost) / @odds[check].rejects
}

// Returns the check with the cheapest bundle. The waiting checks are sorted by their lowest prices.
fn Draft.best_next(self, problem: Problem, waiting: [Size]) -> Size {
  // Starting from the best check by itself keeps the search for each bundle's bargains short.
  var best = waiting.min_by(check => @next_price(problem, check)) else panic("a check is waiting")
  var best_price = @next_price(problem, best)
  var trial = Draft { forecast: @forecast.from_here(), is_placed: @is_placed }
  for check in waiting {
    if problem.lowest_price(check) >= best_price { break }
    price = trial.bundle_price(problem, check, best_price)
    trial.take_back(problem.rules, self)
    if price < best_price { (best, best_price) = (check, price) }
  }

  best
}

// Places a check's bundle in a trial. A bargain is a check whose price is below both the bundle's
// so far and the one to beat. Only those that the bundle has helped can be, as the rest cost what
// they would by themselves.
fn Draft.bundle_price(edit self, problem: Problem, check: Size, to_beat: F64) -> F64 {
  var helped = List<Size>()
  for needed in @with_prerequisites(problem.rules, check) {
    @add_helped(problem, needed, edit helped)
    @place(problem, needed)

    // Even if it went on to reject every record that the check applies to, it would be too dear.
    spared = (1.0 - @forecast.rejected) * (1.0 - @forecast.chance_due(check, _ => false))
    if @forecast.cost >= to_beat * (1.0 - spared) { return F64.infinity() }
  }

  while helped.pop() is some(other) {
    limit = min(@forecast.price(), to_beat)
    if problem.lowest_price(other) < limit and @next_price(problem, other) < limit {
      @add_helped(problem, other, edit helped)
      @place(problem, other)
    }
  }

  @forecast.price()
}

// Lists the checks that placing this one would make cheaper, or bring nearer to being ready.
fn Draft.add_helped(self, problem: Problem, check: Size, edit helped: List<Size>) {
  helped.extend(problem.dependents[check])
  for lookup in problem.rules.checks[check].lookups {
    if @forecast.unfetched(lookup, check) > negligible { helped.extend(problem.readers[lookup]) }
  }
}

// A check's own price if it came next, which is infinite if it can't.
fn Draft.next_price(self, problem: Problem, check: Size) -> F64 {
  can_be_next = not @is_placed[check]
    and problem.rules.checks[check].prerequisites.all(prerequisite => @is_placed[prerequisite])

  if not can_be_next { return F64.infinity() }
  @forecast.task_cost(problem.rules, check) / problem.odds[check].rejects
}

// Returns a check after all that it depends on, apart from what's been placed.
fn Draft.with_prerequisites(self, rules: Rules, check: Size) -> List<Size> {
  var is_covered = copy @is_placed, needed: List<Size> = [check], at = 0
  while at < needed.size {
    for prerequisite in rules.checks[needed[at]].prerequisites {
      if not replace(edit is_covered[prerequisite], true) { needed.push(prerequisite) }
    }

    at += 1
  }

  needed.sort()
  needed
}

fn Draft.place(edit self, problem: Problem, check: Size) {
  @forecast.add(problem.rules, check, problem.odds[check])
  @is_placed[check] = true
  @added.push(check)
}

// Empties a trial that began at `start`, for the next bundle.
fn Draft.take_back(edit self, rules: Rules, start: Draft) {
  @forecast.take_back(rules, @added, start.forecast)
  for check in @added { @is_placed[check] = false }
  @added.clear()
}
