// Finds a cheap order for any number of checks. Finding the cheapest is NP-hard.
//
// Ranking the checks one by one goes wrong in two ways. A prerequisite that never fails hides a
// good check behind it, and a costly lookup looks too dear for each of the checks that would share
// it. So each check is priced as a bundle, with the prerequisites that it still needs and the
// checks that would be bargains after it, and the bundle with the lowest price goes next.

import ./forecast { Forecast, Odds }
import ./rules { Rules }

// The start of an order, or a trial of how it might go on.
type Draft { forecast: Forecast, is_placed: List<Bool> }

// Every one of the odds has to be above 0.
pub fn order(rules: Rules, odds: [Odds]) -> List<Size> {
  require odds.size == rules.checks.size

  var draft = Draft { forecast: Forecast.new(rules), is_placed: List.filled(odds.size, false) }
  var waiting = List<Size>.filled_by(odds.size, check => check), checks = List<Size>()
  waiting.sort_by(check => lowest_price(rules, odds, check))
  while not waiting.is_empty() {
    for check in draft.with_prerequisites(rules, draft.best_next(rules, odds, waiting)) {
      draft.place(rules, odds, check)
      checks.push(check)
    }

    waiting.retain(check => not draft.is_placed[check])
  }

  checks
}

// A check's price once its prerequisites and lookups have been paid for.
fn lowest_price(rules: Rules, odds: [Odds], check: Size) -> F64 {
  F64(rules.checks[check].cost) / odds[check].rejects
}

// Returns the check with the cheapest bundle. The waiting checks are sorted by their lowest prices.
fn Draft.best_next(self, rules: Rules, odds: [Odds], waiting: [Size]) -> Size {
  var best = waiting[0], best_price = F64.infinity()
  for check in waiting {
    if lowest_price(rules, odds, check) >= best_price { break }
    var trial = Draft { forecast: @forecast.from_here(), is_placed: @is_placed }
    for needed in @with_prerequisites(rules, check) { trial.place(rules, odds, needed) }
    trial.place_bargains(rules, odds, waiting, best_price)
    if trial.forecast.price() < best_price { (best, best_price) = (check, trial.forecast.price()) }
  }

  best
}

// Places each check that's ready, and whose price is below both the trial's and the one to beat.
fn Draft.place_bargains(edit self, rules: Rules, odds: [Odds], waiting: [Size], to_beat: F64) {
  var limit = min(@forecast.price(), to_beat)
  for check in waiting {
    if lowest_price(rules, odds, check) >= limit { break }
    is_bargain = not @is_placed[check]
      and rules.checks[check].prerequisites.all(prerequisite => @is_placed[prerequisite])
      and @forecast.turn_cost(rules, check, odds[check]) < limit * odds[check].stops()

    if is_bargain {
      @place(rules, odds, check)
      limit = min(@forecast.price(), to_beat)
    }
  }
}

// Returns a check after all that it depends on, apart from what's been placed.
fn Draft.with_prerequisites(self, rules: Rules, check: Size) -> List<Size> {
  var is_needed = List.filled(check + 1, false), needed = List<Size>()
  is_needed[check] = true
  for each in reverse 0..=check {
    if not is_needed[each] or @is_placed[each] { continue }
    needed.push(each)
    for prerequisite in rules.checks[each].prerequisites { is_needed[prerequisite] = true }
  }

  needed.reversed()
}

fn Draft.place(edit self, rules: Rules, odds: [Odds], check: Size) {
  @forecast.add(rules, check, odds[check])
  @is_placed[check] = true
}
