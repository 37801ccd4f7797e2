// Finds a cheap order for any number of checks. Finding the cheapest is NP-hard.
//
// Ranking the checks one by one goes wrong in two ways. A prerequisite that never fails hides a
// good check behind it, and a costly lookup looks too dear for each of the checks that would share
// it. So each check is priced as a bundle, with the prerequisites that it still needs and the
// checks that would be bargains after it, and the bundle with the lowest price goes next. Each
// stage is finished before the next is begun.

import ./forecast { Forecast, Odds }
import ./rules { Rules }

// Once a lookup is this unlikely to be still unfetched, another reader hardly helps the rest.
const negligible = 0.01

// In one turn, a prerequisite or a lookup stops listing the checks that it helps once it has listed
// this many. Bundles that share it are much alike, and with hundreds of checks that all help each
// other, searching every one of those bundles would take minutes.
const most_listed = 4_000

// Checks that read several lookups help so many others that it takes a limit on the whole search
// too. Effort is counted in lookups priced, of about 10 ns each. An order has this much for each
// pair of checks, which few use up.
const effort_for_pair = 40.0

// Once it has, each later turn has this much for each check, and takes the best that it has found.
const effort_for_turn = 15.0

// A list that's shorter than this has as much effort as one of this size.
const long_list = 1_000

// What the search goes by, which is the same in every turn.
type Search {
  rules: read Rules,
  odds: [Odds],
  // For each check, those that have it as a prerequisite.
  dependents: List<List<Size>>,
  // For each lookup, the checks that read it.
  readers: List<List<Size>>,
}
  claim @odds.size == @rules.checks.size and @dependents.size == @rules.checks.size
  claim @readers.size == @rules.lookup_costs.size
  claim every checks in @dependents { @rules.has_all(checks) }
  claim every checks in @readers { @rules.has_all(checks) }

// How many checks have been listed in this turn, from each of the search's lists.
type Listed { dependents: List<Int>, readers: List<Int> }

spec fn Listed.fits(self, rules: Rules) -> Bool {
  @dependents.size == rules.checks.size and @readers.size == rules.lookup_costs.size
}

// The start of an order, or a trial of how it might go on.
type Draft { forecast: Forecast, is_placed: List<Bool>, added: List<Size> = [] }

spec fn Draft.fits(self, rules: Rules) -> Bool {
  @forecast.fits(rules) and @is_placed.size == rules.checks.size and rules.has_all(@added)
}

// It has just the checks that it marks as placed, each of them once and after its prerequisites.
// None of the rest is of an earlier stage.
spec fn Draft.is_start(self, rules: Rules) -> Bool {
  @fits(rules) and rules.allows(@added) and every check, is_placed in @is_placed {
    is_placed == @added.has(check)
      and if is_placed {
        @is_due(rules, check)
          and every each in rules.checks[check].prerequisites { @is_placed[each] }
      }
  }
}

// Every check of an earlier stage has been placed.
spec fn Draft.is_due(self, rules: Rules, check: Size) -> Bool {
  require @fits(rules) and check < rules.checks.size

  every other, is_placed in @is_placed { is_placed or rules.stages[check] <= rules.stages[other] }
}

// Every one of the odds has to be above 0.
pub fn order(rules: Rules, odds: [Odds]) -> List<Size> {
  require odds.size == rules.checks.size

  claim terminates
  claim rules.is_order(result)

  search = Search.new(rules, odds)
  var draft = Draft {
    forecast: Forecast.new(rules, odds),
    is_placed: List.filled(odds.size, false),
  }

  // It takes two sorts, since one would put a price that isn't a number last, whatever its stage.
  var waiting = List<Size>.filled_by(odds.size, check => check)
  waiting.sort_by(check => search.lowest_price(check))
  waiting.sort_by_int(check => rules.stages[check])
  size = F64(max(odds.size, long_list))
  var effort = effort_for_pair * size * size
  while not waiting.is_empty() {
    decreases waiting.size
    invariant draft.is_start(rules) and rules.has_all(waiting)
    invariant every check, is_placed in draft.is_placed { is_placed != waiting.has(check) }
    invariant waiting.sorted((a, b) => rules.stages[a] < rules.stages[b])

    stage = rules.stages[waiting[0]]
    end = waiting.find_where(check => rules.stages[check] > stage) else waiting.size
    effort = max(effort, effort_for_turn * size)
    draft.place_with_prerequisites(search, draft.best_next(search, waiting[..end], edit effort))
    waiting.retain(check => not draft.is_placed[check])
  }

  draft.added
}

fn Search.new(rules: Rules, odds: [Odds]) -> Search {
  proved require odds.size == rules.checks.size

  claim identical(result.rules, rules)

  var dependents = List.filled(rules.checks.size, List<Size>())
  var readers = List.filled(rules.lookup_costs.size, List<Size>())
  for check, rule in rules.checks {
    for prerequisite in rule.prerequisites { dependents[prerequisite].push(check) }
    for lookup in rule.lookups { readers[lookup].push(check) }
  }

  Search { rules, odds, dependents, readers }
}

// A check's price once its prerequisites and lookups have been paid for.
fn Search.lowest_price(self, check: Size) -> F64 {
  proved require check < @odds.size

  F64(@rules.checks[check].cost) / @odds[check].rejects
}

// Of going through this many of a check's prerequisites.
fn effort_to_scan(prerequisites: Int) -> F64 { 0.5 + F64(prerequisites) / 16.0 }

fn Draft.effort_to_place(self, search: Search, check: Size) -> F64 {
  proved require @fits(search.rules) and check < search.odds.size

  2.0 + 3.0 * @forecast.effort_to_price(search.rules, check)
}

// Returns the check with the cheapest bundle, of those that there's effort left to try. The waiting
// checks are sorted by their lowest prices.
fn Draft.best_next(self, search: Search, waiting: [Size], edit effort: F64) -> Size {
  proved require @fits(search.rules) and search.rules.has_all(waiting) and waiting.size > 0

  claim waiting.has(result)

  // Starting from the best check by itself keeps the search for each bundle's bargains short.
  var best = waiting.min_by(check => @next_price(search, check)) else never
  var best_price = @next_price(search, best)
  var trial = Draft { forecast: @forecast.from_here(), is_placed: @is_placed }
  var listed = Listed {
    dependents: List.filled(search.dependents.size, 0),
    readers: List.filled(search.readers.size, 0),
  }

  for check in waiting {
    if search.lowest_price(check) >= best_price or effort <= 0.0 { break }
    price = trial.bundle_price(search, check, best_price, edit listed, edit effort)
    trial.take_back(search.rules, self)
    if price < best_price { (best, best_price) = (check, price) }
  }

  best
}

// Places a check's bundle in a trial. A bargain is a check whose price is below both the bundle's
// so far and the one to beat. Only those that the bundle has helped can be, as the rest cost what
// they would by themselves. A check of a later stage can't be, as it has to wait.
fn Draft.bundle_price(
  edit self,
  search: Search,
  check: Size,
  to_beat: F64,
  edit listed: Listed,
  edit effort: F64,
) -> F64 {
  proved require @fits(search.rules) and listed.fits(search.rules) and check < search.odds.size

  claim @fits(search.rules) and listed.fits(search.rules)

  bundle = @with_prerequisites(search.rules, check)
  for needed in bundle {
    effort -= effort_to_scan(search.rules.checks[needed].prerequisites.size)
  }

  var helped = List<Size>()
  for needed in bundle {
    effort -= @effort_to_place(search, needed)
    @add_helped(search, needed, edit helped, edit listed)
    @place(search, needed)

    // Even if it went on to reject every record that the check applies to, it would be too dear.
    spared = (1.0 - @forecast.rejected) * (1.0 - @forecast.chance_due(check, _ => false))
    if @forecast.cost >= to_beat * (1.0 - spared) { return F64.infinity() }
  }

  while effort > 0.0 and helped.pop() is some(other) {
    decreases (@is_placed.count(is_placed => not is_placed), helped.size)
    invariant @fits(search.rules) and listed.fits(search.rules) and search.rules.has_all(helped)

    effort -= 1.0
    if @is_placed[other] or search.rules.stages[other] > search.rules.stages[check] { continue }
    limit = min(@forecast.price(), to_beat)
    if search.lowest_price(other) >= limit { continue }

    prerequisites = search.rules.checks[other].prerequisites
    if prerequisites.find_where(each => not @is_placed[each]) is some(scanned) {
      effort -= effort_to_scan(scanned)
      continue
    }

    effort -= effort_to_scan(prerequisites.size) + @forecast.effort_to_price(search.rules, other)
    if @next_price(search, other) < limit {
      effort -= @effort_to_place(search, other)
      @add_helped(search, other, edit helped, edit listed)
      @place(search, other)
    }
  }

  @forecast.price()
}

// Lists the checks that placing this one would make cheaper, or bring nearer to being ready.
fn Draft.add_helped(
  self,
  search: Search,
  check: Size,
  edit helped: List<Size>,
  edit listed: Listed,
) {
  proved require @fits(search.rules) and check < search.odds.size
  proved require search.rules.has_all(helped) and listed.fits(search.rules)

  claim search.rules.has_all(helped) and listed.fits(search.rules)

  if listed.dependents[check] < most_listed {
    listed.dependents[check] += search.dependents[check].size
    helped.extend(search.dependents[check])
  }

  for lookup in search.rules.checks[check].lookups {
    if listed.readers[lookup] < most_listed and @forecast.unfetched(lookup, check) > negligible {
      listed.readers[lookup] += search.readers[lookup].size
      helped.extend(search.readers[lookup])
    }
  }
}

// A check's own price if it came next, which is infinite if it can't.
fn Draft.next_price(self, search: Search, check: Size) -> F64 {
  proved require @fits(search.rules) and check < search.odds.size

  can_be_next = not @is_placed[check]
    and search.rules.checks[check].prerequisites.all(prerequisite => @is_placed[prerequisite])

  if not can_be_next { return F64.infinity() }
  @forecast.task_cost(search.rules, check) / search.odds[check].rejects
}

// Returns a check after all that it depends on, apart from what's been placed.
fn Draft.with_prerequisites(self, rules: Rules, check: Size) -> List<Size> {
  proved require @fits(rules) and check < rules.checks.size

  claim rules.has_all(result) and result.has(check)
  claim result.is_sorted() and result.all_distinct(each => each)
  claim every each in result { each == check or not @is_placed[each] }
  claim every each in result { rules.stages[each] <= rules.stages[check] }
  claim every each in result {
    every prerequisite in rules.checks[each].prerequisites {
      @is_placed[prerequisite] or result.has(prerequisite)
    }
  }

  var is_covered = copy @is_placed, needed: List<Size> = [check], at = 0
  while at < needed.size {
    decreases is_covered.count(is_done => not is_done) + needed.size - at
    invariant @is_gathering(check, needed, is_covered) and 0 <= at <= needed.size
    invariant every each in needed { rules.stages[each] <= rules.stages[check] }

    spec room = is_covered.count(is_done => not is_done) + needed.size
    for done, prerequisite in rules.checks[needed[at]].prerequisites {
      invariant is_covered.count(is_done => not is_done) + needed.size == room
      invariant every each in rules.checks[needed[at]].prerequisites[..done] { is_covered[each] }

      if not replace(edit is_covered[prerequisite], true) { needed.push(prerequisite) }
    }

    at += 1
  }

  needed.sort()
  needed
}

// `needed` has the check, and lower ones that aren't placed. Those and the placed ones are covered.
spec fn Draft.is_gathering(self, check: Size, needed: [Size], is_covered: [Bool]) -> Bool {
  is_covered.size == @is_placed.size
    and check < is_covered.size
    and needed.has(check)
    and needed.all_distinct(each => each)
    and (every each in needed { each == check or (each < check and not @is_placed[each]) })
    and every each, is_placed in @is_placed {
      is_covered[each] == (is_placed or (each != check and needed.has(each)))
    }
}

fn Draft.place_with_prerequisites(edit self, search: Search, check: Size) {
  proved require @is_start(search.rules) and check < search.odds.size and not @is_placed[check]
  proved require @is_due(search.rules, check)

  claim @is_start(search.rules) and @is_placed[check]
  claim every each, was_placed in old @is_placed {
    if was_placed { @is_placed[each] }
  }

  needed = @with_prerequisites(search.rules, check)
  for at, each in needed {
    invariant every other, was_placed in old @is_placed {
      @is_placed[other] == (was_placed or needed[..at].has(other))
    }

    prove not @is_placed[each]
    prove every prerequisite in search.rules.checks[each].prerequisites { @is_placed[prerequisite] }

    @place(search, each)
  }
}

fn Draft.place(edit self, search: Search, check: Size) {
  proved require @fits(search.rules) and check < search.odds.size

  claim @fits(search.rules)
  claim @added == old @added + [check] and @is_placed == (old @is_placed).with_item_at(check, true)

  @forecast.add(search.rules, check, search.odds[check])
  @is_placed[check] = true
  @added.push(check)
}

// Empties a trial that began at `start`, for the next bundle.
fn Draft.take_back(edit self, rules: Rules, start: Draft) {
  proved require @fits(rules) and start.fits(rules)

  claim @fits(rules)

  @forecast.take_back(rules, @added, start.forecast)
  for check in @added { @is_placed[check] = false }
  @added.clear()
}
