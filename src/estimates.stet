// The chances that follow from a check's history. The order goes by the hopeful ones, and the
// baseline by the likely ones.

part of history

// The odds to plan by. A check is taken to reject as often as its results leave plausible. So one
// that's seldom reached moves forward until it's been tried, if it could be worth it, and isn't
// stuck at the back on a few early passes. The faded counts are used unless the records have
// changed.
pub fn History.hopeful_odds(self) -> Odds {
  both = @recent.plus(@for_order.results)
  results = if @recent.rule_out(@for_order.results) { @recent } else { both }
  Odds {
    asked: @chance_asked(),
    rejects: results.hopeful_rejects(),
    passes_otherwise: (results.passed + 1.0) / (results.passed + results.skipped + 1.0),
  }
}

fn History.chance_asked(self) -> F64 {
  var asked = @recent.total(), turns = asked + @in_skipping
  faded_turns = @for_order.results.total() + @for_order.in_skipping
  if faded_turns > 0.0 and not is_unlikely(asked, turns, @for_order.results.total() / faded_turns) {
    asked += @for_order.results.total()
    turns += faded_turns
  }

  (asked + 1.0) / (turns + 1.0)
}

// Whether the recent results alone would, once they next fade, make the check worth trying at this
// cost, to save what's been spent.
pub fn History.is_worth_trying(self, cost: F64, spent: F64) -> Bool {
  cost < spent * @recent.halved().hopeful_rejects()
}

// The best guess at the chance that the check rejects a record that it's handed. It's a half until
// there are results, and then they alone count, since any leaning would add up over many checks.
pub fn History.likely_rejects(self) -> F64 {
  results = @best_evidence()
  if results.total() > 0.0 { results.failed / results.total() } else { 0.5 }
}

// The best guess at the chance that, if it doesn't reject the record, it passes and isn't skipped.
pub fn History.likely_passes_otherwise(self) -> F64 {
  Results { passed, skipped, .. } = @best_evidence()
  if skipped > 0.0 { passed / (passed + skipped) } else { 1.0 }
}

// About how often it passes a record that it's handed.
pub fn History.likely_passes(self) -> F64 {
  (@for_baseline.passed + 1.0) / (@for_baseline.total() + 1.0)
}

// The baseline's results, unless the recent ones, alone or with the order's, show that the records
// have changed.
fn History.best_evidence(self) -> Results {
  if @recent.rule_out(@for_baseline) { return @recent }
  both = @recent.plus(@for_order.results)
  if both.rule_out(@for_baseline) { both } else { @for_baseline }
}

// The highest chance of a rejection that they leave plausible, which is Wilson's upper bound at two
// standard deviations. A reported skip isn't a pass, but it's work that didn't reject the record.
fn Results.hopeful_rejects(self) -> F64 {
  asked = @total()
  variance = if asked > 0.0 { @failed * (@passed + @skipped) / asked } else { 0.0 }

  // Rounding can take the bound just past 1.
  min((@failed + 2.0 + 2.0 * (variance + 1.0).sqrt()) / (asked + 4.0), 1.0)
}

// Whether these results show that the records have changed since the earlier ones.
fn Results.rule_out(self, earlier: Results) -> Bool {
  (few, many) = (@total(), earlier.total())
  many > 0.0
    and (is_unlikely(@failed, few, earlier.failed / many)
      or is_unlikely(@skipped, few, earlier.skipped / many))
}

// Whether a count is more than two standard deviations, and one result, from what's expected.
fn is_unlikely(count: F64, tries: F64, chance: F64) -> Bool {
  expected = tries * chance
  (count - expected).abs() > 2.0 * (expected * (1.0 - chance)).sqrt() + 1.0
}
