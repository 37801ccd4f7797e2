// Finds the check with the cheapest bundle, by placing each bundle in a trial and taking it back.

part of greedy

// Once a lookup is this unlikely to be still unfetched, another reader hardly helps the rest.
const negligible = 0.01

// In one turn, a prerequisite or a lookup stops listing the checks that it helps once it has listed
// this many. Bundles that share it are much alike, and with hundreds of checks that all help each
// other, searching every one of those bundles would take minutes.
const most_listed = 4_000

// One turn's trying out of bundles. Its draft has just the bundle that's being tried.
type Trial { draft: Draft, helped: Helped, effort: Effort }

spec fn Trial.fits(self, rules: Rules) -> Bool { @draft.fits(rules) and @helped.fits(rules) }

// Returns the check with the cheapest bundle, of those that there's effort left to try. The waiting
// checks are sorted by their lowest prices.
fn Draft.best_next(self, search: Search, waiting: [Size], edit effort: Effort) -> Size {
  proved require @fits(search.rules) and search.rules.has_all(waiting) and waiting.size > 0

  claim waiting.has(result)

  // Starting from the best check by itself keeps the search for each bundle's bargains short.
  var best = waiting.min_by(check => @next_price(search, check)) else never
  var best_price = @next_price(search, best)
  var trial = Trial {
    draft: Draft { forecast: @forecast.from_here(), is_placed: @is_placed },
    helped: Helped.new(search.rules),
    effort,
  }

  for check in waiting {
    if search.lowest_price(check) >= best_price or trial.effort.is_used_up() { break }
    price = trial.bundle_price(search, check, best_price)
    trial.take_back(search.rules, self)
    if price < best_price { (best, best_price) = (check, price) }
  }

  effort = trial.effort
  best
}

// Places a check after the prerequisites that it still needs, and then the bargains that those
// make. Only a check that the bundle has helped can be one, as the rest cost what they would by
// themselves.
fn Trial.bundle_price(edit self, search: Search, check: Size, to_beat: F64) -> F64 {
  proved require @fits(search.rules) and check < search.odds.size

  claim @fits(search.rules)

  for needed in @gather(search.rules, check) {
    @place(search, needed)
    if @draft.forecast.cannot_beat(to_beat, check) { return F64.infinity() }
  }

  while not @effort.is_used_up() and @helped.checks.pop() is some(other) {
    decreases (@draft.is_placed.count(is_placed => not is_placed), @helped.checks.size)
    invariant @fits(search.rules)

    if @is_bargain(search, other, search.rules.stages[check], to_beat) { @place(search, other) }
  }

  @draft.forecast.price()
}

// Returns a check after the prerequisites that it still needs.
fn Trial.gather(edit self, rules: Rules, check: Size) -> List<Size> {
  proved require @fits(rules) and check < rules.checks.size

  claim @fits(rules) and rules.has_all(result)

  needed = @draft.with_prerequisites(rules, check)
  for each in needed {
    @effort.spend_scanning(rules.checks[each].prerequisites.size)
  }

  needed
}

// A bargain can come next in this stage, at a price below both the bundle's so far and the one to
// beat. The quickest tests come first.
fn Trial.is_bargain(edit self, search: Search, check: Size, stage: Int, to_beat: F64) -> Bool {
  proved require @fits(search.rules) and check < search.odds.size

  claim identical(@draft, old @draft) and identical(@helped, old @helped)
  claim if result { not @draft.is_placed[check] }

  @effort.spend_considering()
  if @draft.is_placed[check] or search.rules.stages[check] > stage { return false }
  limit = min(@draft.forecast.price(), to_beat)
  if search.lowest_price(check) >= limit { return false }

  rule = search.rules.checks[check]
  awaited = rule.prerequisites.find_where(each => not @draft.is_placed[each])
  @effort.spend_scanning(awaited else rule.prerequisites.size)
  if awaited is not none { return false }

  @effort.spend_pricing(rule.lookups.size, @draft.forecast.gate_count(check))
  @draft.next_price(search, check) < limit
}

fn Trial.place(edit self, search: Search, check: Size) {
  proved require @fits(search.rules) and check < search.odds.size

  claim @fits(search.rules) and @draft.is_placed == (old @draft.is_placed).with_item_at(check, true)

  @effort.spend_placing(search.rules.checks[check].lookups.size, @draft.forecast.gate_count(check))
  @helped.add_for(check, search, @draft.forecast)
  @draft.place(search, check)
}

// Empties a trial that began at `start`, for the next bundle.
fn Trial.take_back(edit self, rules: Rules, start: Draft) {
  proved require @fits(rules) and start.fits(rules)

  claim @fits(rules)

  @draft.forecast.take_back(rules, @draft.added, start.forecast)
  for check in @draft.added { @draft.is_placed[check] = false }
  @draft.added.clear()
  @helped.checks.clear()
}

// The checks that a bundle has helped, and that are still to be considered.
type Helped {
  checks: List<Size> = [],
  // How many each prerequisite, and each lookup, has listed in all of this turn's bundles.
  by_prerequisite: List<Int>,
  by_lookup: List<Int>,
}

spec fn Helped.fits(self, rules: Rules) -> Bool {
  rules.has_all(@checks)
    and @by_prerequisite.size == rules.checks.size
    and @by_lookup.size == rules.lookup_costs.size
}

fn Helped.new(rules: Rules) -> Helped {
  Helped {
    by_prerequisite: List.filled(rules.checks.size, 0),
    by_lookup: List.filled(rules.lookup_costs.size, 0),
  }
}

// Lists the checks that placing this one would make cheaper, or bring nearer to being ready.
fn Helped.add_for(edit self, check: Size, search: Search, forecast: Forecast) {
  proved require @fits(search.rules) and forecast.fits(search.rules) and check < search.odds.size

  claim @fits(search.rules)

  if @by_prerequisite[check] < most_listed {
    @by_prerequisite[check] += search.dependents[check].size
    @checks.extend(search.dependents[check])
  }

  for lookup in search.rules.checks[check].lookups {
    if @by_lookup[lookup] < most_listed and forecast.unfetched(lookup, check) > negligible {
      @by_lookup[lookup] += search.readers[lookup].size
      @checks.extend(search.readers[lookup])
    }
  }
}
