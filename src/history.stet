// What's been seen of one check, and the chances that follow from it.

part pooled_history

import bytes { Bytes }
import ./forecast { Odds }
import ./progress { Outcome, Status }
import ./trail { HalfLife, Round, Span, Trail, sum_of }
import ./tallies { Count, Tally }

// The baseline's results don't fade to less than this weight. The order puts a check that has been
// lucky lately at the back, where few records correct that, so a few results err on the low side.
const enough_results = 2_000.0

// The more results the order goes by, the longer such luck lasts. So the baseline's don't fade to
// less than this many times the older ones either.
const enough_for_older = 8.0

// Counts of what was reported, which can fade.
data Results { passed: F64 = 0.0, failed: F64 = 0.0, skipped: F64 = 0.0 }

fn Results.total(self) -> F64 { @passed + @failed + @skipped }

fn Results.add(edit self, outcome: Outcome) {
  match outcome {
    :passed => @passed += 1.0
    :failed => @failed += 1.0
    :skipped => @skipped += 1.0
  }
}

fn Results.halved(self) -> Results { @times(0.5) }

fn Results.times(self, factor: F64) -> Results {
  Results { passed: @passed * factor, failed: @failed * factor, skipped: @skipped * factor }
}

fn Results.plus(self, other: Results) -> Results {
  Results {
    passed: @passed + other.passed,
    failed: @failed + other.failed,
    skipped: @skipped + other.skipped,
  }
}

// The highest chance of a rejection that they leave plausible, which is Wilson's upper bound at two
// standard deviations. A reported skip isn't a pass, but it's work that didn't reject the record.
fn Results.hopeful_rejects(self) -> F64 {
  asked = @total()
  variance = if asked > 0.0 { @failed * (@passed + @skipped) / asked } else { 0.0 }

  // Rounding can take the bound just past 1.
  min((@failed + 2.0 + 2.0 * (variance + 1.0).sqrt()) / (asked + 4.0), 1.0)
}

// Whether these results show that the records have changed since the earlier ones.
fn Results.rule_out(self, earlier: Results) -> Bool {
  (few, many) = (@total(), earlier.total())
  many > 0.0
    and (is_unlikely(@failed, few, earlier.failed / many)
      or is_unlikely(@skipped, few, earlier.skipped / many))
}

// What has faded from a check's recent results and exclusions, but still counts for the order.
// Without it, one that few records reach would have to be tried out again in every half-life.
data Older { results: Results = Results {}, excluded: F64 = 0.0 }

// Adds what some half-lives have taken from the recent counts. In each, the older ones lose the
// share of the records that the check was handed or missed. So they last for about a half-life of
// such records, and a check that's handed every record has none.
fn Older.add(edit self, faded: Older, share: F64, half_lives: F64) {
  kept = if share < 1.0 { (1.0 - share) / (1.0 + (half_lives - 1.0) * share) } else { 0.0 }
  @results = @results.plus(faded.results).times(kept)
  @excluded = (@excluded + faded.excluded) * kept
}

data Trails {
  passed: Trail = Trail {},
  failed: Trail = Trail {},
  skipped: Trail = Trail {},
  excluded: Trail = Trail {},
}

pub type History {
  pub readonly tally: Tally = Tally {},
  recent: Results = Results {},
  // The same results, but these only fade while there are plenty of them.
  lasting: Results = Results {},
  // How often it was lately left out though its prerequisites had passed.
  excluded: F64 = 0.0,
  // The failure rate as of its last pass or failure. Counts that have almost faded away can't give
  // it.
  rate: F64? = none,
  // When the recent results and exclusions happened. Only pooling reads these.
  trails: Trails = Trails {},
  // Saves from earlier versions have none of the rest.
  older: Older = Older {},
  // How many records it has missed, as misses.stet describes, since its results last faded.
  missed: F64 = 0.0,
  // The same since it was new. Only pooling reads this.
  ever_missed: F64 = 0.0,
}
  claim @tally.passed >= 0 and @tally.failed >= 0 and @tally.skipped >= 0
  claim @tally.left_out >= 0 and @tally.unreached >= 0

pub History is Bytes

pub fn History.new() -> History { History {} }

// Adds records that were finished while the check wasn't declared.
internal fn History.with_unreached(self, records: Int) -> History {
  proved require records >= 0 and tallies.records_in(@tally) + records <= Int.max_value()

  History { ..self, tally: Tally { ..@tally, unreached: @tally.unreached + records } }
}

// The tally has one more record, and only a pass or a failure changes the failure rate.
pub spec fn is_added(status: Status, before: History, after: History) -> Bool {
  tallies.is_counted(status, before.tally, after.tally)
    and (status is :reported(:passed | :failed)
      or identical(after.failure_rate(), before.failure_rate()))
}

pub fn History.add(edit self, status: Status, prerequisites_passed: Bool) {
  claim is_added(status, old self, self)

  match status {
    :reported(outcome) => {
      match outcome {
        :passed => {
          @tally.passed += 1
          @trails.passed.add()
        }
        :failed => {
          @tally.failed += 1
          @trails.failed.add()
        }
        :skipped => {
          @tally.skipped += 1
          @trails.skipped.add()
        }
      }

      @recent.add(outcome)
      @lasting.add(outcome)
      if outcome is not :skipped { @rate = @recent.failed / (@recent.passed + @recent.failed) }
    }
    :left_out => {
      @tally.left_out += 1
      if prerequisites_passed {
        @excluded += 1.0
        @trails.excluded.add()
      }
    }
    :unreached => @tally.unreached += 1
  }
}

// Halves the weight of all that's been seen so far, so that the rate follows a change in the
// records. `all` is the weight that's then left of all the finished records.
pub fn History.fade(edit self, all: F64, half_life: HalfLife) {
  claim @tally == old @tally and identical(@failure_rate(), (old self).failure_rate())

  @recent = @recent.halved()
  @excluded /= 2.0
  share = @recent.total() / all + @missed / F64(half_life)
  @older.add(Older { results: @recent, excluded: @excluded }, share, half_lives: 1.0)
  @missed = 0.0
  if @lasting.total() >= 2.0 * @lasting_floor() { @lasting = @lasting.halved() }
}

fn History.lasting_floor(self) -> F64 {
  max(enough_results, enough_for_older * @older.results.total())
}

// Whether the recent results alone would, once they next fade, make the check worth trying at this
// cost, to save what's been spent.
pub fn History.is_worth_trying(self, cost: F64, spent: F64) -> Bool {
  cost < spent * @recent.halved().hopeful_rejects()
}

pub fn History.miss(edit self, records: F64) {
  claim @tally == old @tally and identical(@failure_rate(), (old self).failure_rate())

  @missed += records
  @ever_missed += records
}

pub fn History.fade_trails(edit self, due: Size) {
  require due <= trail.levels

  claim @tally == old @tally and identical(@failure_rate(), (old self).failure_rate())

  @trails.passed.fade(due)
  @trails.failed.fade(due)
  @trails.skipped.fade(due)
  @trails.excluded.fade(due)
}

// The failures' share of the passes and failures, or none if there have been neither. Dividing by
// all the records instead would make a check look safer just for being late in the order.
pub fn History.failure_rate(self) -> F64? { @rate }

// The odds to plan by. A check is taken to reject as often as its results leave plausible. So one
// that's seldom reached moves forward until it's been tried, if it could be worth it, and isn't
// stuck at the back on a few early passes. The older counts are used unless the records have
// changed.
pub fn History.hopeful_odds(self) -> Odds {
  both = @recent.plus(@older.results)
  results = if @recent.rule_out(@older.results) { @recent } else { both }
  Odds {
    asked: @chance_asked(),
    rejects: results.hopeful_rejects(),
    passes_otherwise: (results.passed + 1.0) / (results.passed + results.skipped + 1.0),
  }
}

fn History.chance_asked(self) -> F64 {
  var asked = @recent.total(), turns = asked + @excluded
  older_turns = @older.results.total() + @older.excluded
  if older_turns > 0.0 and not is_unlikely(asked, turns, @older.results.total() / older_turns) {
    asked += @older.results.total()
    turns += older_turns
  }

  (asked + 1.0) / (turns + 1.0)
}

// The best guess at the chance that the check rejects a record that it's handed. It's a half until
// there are results, and then they alone count, since any leaning would add up over many checks.
pub fn History.likely_rejects(self) -> F64 {
  results = @best_evidence()
  if results.total() > 0.0 { results.failed / results.total() } else { 0.5 }
}

// The best guess at the chance that, if it doesn't reject the record, it passes and isn't skipped.
pub fn History.likely_passes_otherwise(self) -> F64 {
  Results { passed, skipped, .. } = @best_evidence()
  if skipped > 0.0 { passed / (passed + skipped) } else { 1.0 }
}

// About how often it passes a record that it's handed.
pub fn History.likely_passes(self) -> F64 { (@lasting.passed + 1.0) / (@lasting.total() + 1.0) }

// The lasting results, unless the recent ones, alone or with the older ones, show that the records
// have changed.
fn History.best_evidence(self) -> Results {
  if @recent.rule_out(@lasting) { return @recent }
  both = @recent.plus(@older.results)
  if both.rule_out(@lasting) { both } else { @lasting }
}

// Whether a count is more than two standard deviations, and one result, from what's expected.
fn is_unlikely(count: F64, tries: F64, chance: F64) -> Bool {
  expected = tries * chance
  (count - expected).abs() > 2.0 * (expected * (1.0 - chance)).sqrt() + 1.0
}
