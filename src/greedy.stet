// Finds a cheap order for any number of checks. Finding the cheapest is NP-hard.
//
// Ranking the checks one by one goes wrong in two ways. A prerequisite that never fails hides a
// good check behind it, and a costly lookup looks too dear for each of the checks that would share
// it. So each check is priced as a bundle, with the prerequisites that it still needs and the
// checks that would be bargains after it, and the bundle with the lowest price goes next. Each
// stage is finished before the next is begun. This file builds the order, and bundles.stet prices
// the bundles.

part bundles

import ./effort { Effort }
import ./forecast { Forecast, Odds }
import ./rules { Rules }

// What the search goes by, which is the same in every turn.
type Search {
  rules: read Rules,
  odds: [Odds],
  // For each check, those that have it as a prerequisite.
  dependents: List<List<Size>>,
  // For each lookup, the checks that read it.
  readers: List<List<Size>>,
}
  claim @odds.size == @rules.checks.size and @dependents.size == @rules.checks.size
  claim @readers.size == @rules.lookup_costs.size
  claim every checks in @dependents { @rules.has_all(checks) }
  claim every checks in @readers { @rules.has_all(checks) }

// The start of an order, or a trial of how it might go on.
type Draft { forecast: Forecast, is_placed: List<Bool>, added: List<Size> = [] }

spec fn Draft.fits(self, rules: Rules) -> Bool {
  @forecast.fits(rules) and @is_placed.size == rules.checks.size and rules.has_all(@added)
}

// It has just the checks that it marks as placed, each of them once and after its prerequisites.
// None of the rest is of an earlier stage.
spec fn Draft.is_start(self, rules: Rules) -> Bool {
  @fits(rules) and rules.allows(@added) and every check, is_placed in @is_placed {
    is_placed == @added.has(check)
      and if is_placed {
        @is_due(rules, check)
          and every each in rules.checks[check].prerequisites { @is_placed[each] }
      }
  }
}

// Every check of an earlier stage has been placed.
spec fn Draft.is_due(self, rules: Rules, check: Size) -> Bool {
  require @fits(rules) and check < rules.checks.size

  every other, is_placed in @is_placed { is_placed or rules.stages[check] <= rules.stages[other] }
}

// Every one of the odds has to be above 0.
pub fn order(rules: Rules, odds: [Odds]) -> List<Size> {
  require odds.size == rules.checks.size

  claim terminates
  claim rules.is_order(result)

  search = Search.new(rules, odds)
  var draft = Draft {
    forecast: Forecast.new(rules, odds),
    is_placed: List.filled(odds.size, false),
  }

  // It takes two sorts, since one would put a price that isn't a number last, whatever its stage.
  var waiting = List<Size>.filled_by(odds.size, check => check)
  waiting.sort_by(check => search.lowest_price(check))
  waiting.sort_by_int(check => rules.stages[check])
  var effort = Effort.new(odds.size)
  while not waiting.is_empty() {
    decreases waiting.size
    invariant draft.is_start(rules) and rules.has_all(waiting)
    invariant every check, is_placed in draft.is_placed { is_placed != waiting.has(check) }
    invariant waiting.sorted((a, b) => rules.stages[a] < rules.stages[b])

    stage = rules.stages[waiting[0]]
    end = waiting.find_where(check => rules.stages[check] > stage) else waiting.size
    effort.begin_turn()
    draft.place_with_prerequisites(search, draft.best_next(search, waiting[..end], edit effort))
    waiting.retain(check => not draft.is_placed[check])
  }

  draft.added
}

fn Search.new(rules: Rules, odds: [Odds]) -> Search {
  proved require odds.size == rules.checks.size

  claim identical(result.rules, rules)

  var dependents = List.filled(rules.checks.size, List<Size>())
  var readers = List.filled(rules.lookup_costs.size, List<Size>())
  for check, rule in rules.checks {
    for prerequisite in rule.prerequisites { dependents[prerequisite].push(check) }
    for lookup in rule.lookups { readers[lookup].push(check) }
  }

  Search { rules, odds, dependents, readers }
}

// A check's price once its prerequisites and lookups have been paid for.
fn Search.lowest_price(self, check: Size) -> F64 {
  proved require check < @odds.size

  F64(@rules.checks[check].cost) / @odds[check].rejects
}

// A check's own price if it came next, which is infinite if it can't.
fn Draft.next_price(self, search: Search, check: Size) -> F64 {
  proved require @fits(search.rules) and check < search.odds.size

  can_be_next = not @is_placed[check]
    and search.rules.checks[check].prerequisites.all(prerequisite => @is_placed[prerequisite])

  if not can_be_next { return F64.infinity() }
  @forecast.task_cost(search.rules, check) / search.odds[check].rejects
}

// Returns a check after all that it depends on, apart from what's been placed.
fn Draft.with_prerequisites(self, rules: Rules, check: Size) -> List<Size> {
  proved require @fits(rules) and check < rules.checks.size

  claim rules.has_all(result) and result.has(check)
  claim result.is_sorted() and result.all_distinct(each => each)
  claim every each in result { each == check or not @is_placed[each] }
  claim every each in result { rules.stages[each] <= rules.stages[check] }
  claim every each in result {
    every prerequisite in rules.checks[each].prerequisites {
      @is_placed[prerequisite] or result.has(prerequisite)
    }
  }

  var is_covered = copy @is_placed, needed: List<Size> = [check], at = 0
  while at < needed.size {
    decreases is_covered.count(is_done => not is_done) + needed.size - at
    invariant @is_gathering(check, needed, is_covered) and 0 <= at <= needed.size
    invariant every each in needed { rules.stages[each] <= rules.stages[check] }

    spec room = is_covered.count(is_done => not is_done) + needed.size
    for done, prerequisite in rules.checks[needed[at]].prerequisites {
      invariant is_covered.count(is_done => not is_done) + needed.size == room
      invariant every each in rules.checks[needed[at]].prerequisites[..done] { is_covered[each] }

      if not replace(edit is_covered[prerequisite], true) { needed.push(prerequisite) }
    }

    at += 1
  }

  needed.sort()
  needed
}

// `needed` has the check, and lower ones that aren't placed. Those and the placed ones are covered.
spec fn Draft.is_gathering(self, check: Size, needed: [Size], is_covered: [Bool]) -> Bool {
  is_covered.size == @is_placed.size
    and check < is_covered.size
    and needed.has(check)
    and needed.all_distinct(each => each)
    and (every each in needed { each == check or (each < check and not @is_placed[each]) })
    and every each, is_placed in @is_placed {
      is_covered[each] == (is_placed or (each != check and needed.has(each)))
    }
}

fn Draft.place_with_prerequisites(edit self, search: Search, check: Size) {
  proved require @is_start(search.rules) and check < search.odds.size and not @is_placed[check]
  proved require @is_due(search.rules, check)

  claim @is_start(search.rules) and @is_placed[check]
  claim every each, was_placed in old @is_placed {
    if was_placed { @is_placed[each] }
  }

  needed = @with_prerequisites(search.rules, check)
  for at, each in needed {
    invariant every other, was_placed in old @is_placed {
      @is_placed[other] == (was_placed or needed[..at].has(other))
    }

    prove not @is_placed[each]
    prove every prerequisite in search.rules.checks[each].prerequisites { @is_placed[prerequisite] }

    @place(search, each)
  }
}

fn Draft.place(edit self, search: Search, check: Size) {
  proved require @fits(search.rules) and check < search.odds.size

  claim @fits(search.rules)
  claim @added == old @added + [check] and @is_placed == (old @is_placed).with_item_at(check, true)

  @forecast.add(search.rules, check, search.odds[check])
  @is_placed[check] = true
  @added.push(check)
}
