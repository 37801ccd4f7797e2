// What's been seen of one check. Besides its exact tally, it keeps three counts of its results,
// each with a memory that suits its job.
//
// - `recent` gives the failure rate. It halves in every half-life.
// - `for_order` is what has faded from `recent`, and the order goes by the two together. It lasts
//   for about a half-life of the records that the check is handed or misses.
// - `for_baseline` is what the baseline goes by. It has every result, like `recent`, but only fades
//   while there are plenty of them.
//
// Two uses cross over. If newer results show that the records have changed, the order or the
// baseline goes by those alone. And misses.stet, which sets how fast `for_order` fades, takes a
// prerequisite's chance of passing from `for_baseline`.

part estimates, pooled_history

import bytes { Bytes }
import ./forecast { Odds }
import ./progress { Outcome, Status }
import ./tallies { Count, Tally }
import ./trail { HalfLife, Round, Span, Trail, sum_of }

// The baseline's results don't fade to less than this weight. The order puts a check that has been
// lucky lately at the back, where few records correct that, so a few results err on the low side.
const enough_results = 2_000.0

// The more results the order goes by, the longer such luck lasts. So the baseline's don't fade to
// less than this many times those in `for_order` either.
const enough_for_each_faded = 8.0

// Counts of what was reported, which can fade.
data Results { passed: F64 = 0.0, failed: F64 = 0.0, skipped: F64 = 0.0 }

fn Results.total(self) -> F64 { @passed + @failed + @skipped }

fn Results.add(edit self, outcome: Outcome) {
  match outcome {
    :passed => @passed += 1.0
    :failed => @failed += 1.0
    :skipped => @skipped += 1.0
  }
}

fn Results.halved(self) -> Results { @times(0.5) }

fn Results.times(self, factor: F64) -> Results {
  Results { passed: @passed * factor, failed: @failed * factor, skipped: @skipped * factor }
}

fn Results.plus(self, other: Results) -> Results {
  Results {
    passed: @passed + other.passed,
    failed: @failed + other.failed,
    skipped: @skipped + other.skipped,
  }
}

// What has faded from a check's recent counts, but still counts for the order.
// Without it, one that few records reach would have to be tried out again in every half-life.
data Faded { results: Results = Results {}, in_skipping: F64 = 0.0 }

// Adds what some half-lives have taken from the recent counts. In each, these lose the share of the
// records that the check was handed or missed, so a check that's handed every record has none.
fn Faded.add(edit self, faded: Faded, share: F64, half_lives: F64) {
  kept = if share < 1.0 { (1.0 - share) / (1.0 + (half_lives - 1.0) * share) } else { 0.0 }
  @results = @results.plus(faded.results).times(kept)
  @in_skipping = (@in_skipping + faded.in_skipping) * kept
}

data Trails {
  passed: Trail = Trail {},
  failed: Trail = Trail {},
  skipped: Trail = Trail {},
  in_skipping: Trail = Trail {},
}

pub type History {
  pub readonly tally: Tally = Tally {},
  recent: Results = Results {},
  for_baseline: Results = Results {},
  // How often its prerequisites lately passed, but the user had named it in `skipping`.
  in_skipping: F64 = 0.0,
  // The failure rate as of its last pass or failure. Counts that have almost faded away can't give
  // it.
  rate: F64? = none,
  // When the things that `recent` and `in_skipping` count happened. Only pooling reads these.
  trails: Trails = Trails {},
  // The first two versions' saves have none of the rest.
  for_order: Faded = Faded {},
  // How many records it has missed, as misses.stet describes, since its results last faded.
  missed: F64 = 0.0,
  // The same since it was new. Only pooling reads this.
  ever_missed: F64 = 0.0,
}
  claim @tally.passed >= 0 and @tally.failed >= 0 and @tally.skipped >= 0
  claim @tally.left_out >= 0 and @tally.unreached >= 0

// Saves know these fields by their first names.
pub History is Bytes {
  for_baseline as "lasting", for_order as "older", in_skipping as "excluded"
}

Faded is Bytes { in_skipping as "excluded" }
Trails is Bytes { in_skipping as "excluded" }

pub fn History.new() -> History { History {} }

// Adds records that were finished while the check wasn't declared.
internal fn History.with_unreached(self, records: Int) -> History {
  proved require records >= 0 and tallies.records_in(@tally) + records <= Int.max_value()

  History { ..self, tally: Tally { ..@tally, unreached: @tally.unreached + records } }
}

// The tally has one more record, and only a pass or a failure changes the failure rate.
pub spec fn is_added(status: Status, before: History, after: History) -> Bool {
  tallies.is_counted(status, before.tally, after.tally)
    and (status is :reported(:passed | :failed)
      or identical(after.failure_rate(), before.failure_rate()))
}

pub fn History.add(edit self, status: Status, prerequisites_passed: Bool) {
  claim is_added(status, old self, self)

  match status {
    :reported(outcome) => {
      match outcome {
        :passed => {
          @tally.passed += 1
          @trails.passed.add()
        }
        :failed => {
          @tally.failed += 1
          @trails.failed.add()
        }
        :skipped => {
          @tally.skipped += 1
          @trails.skipped.add()
        }
      }

      @recent.add(outcome)
      @for_baseline.add(outcome)
      if outcome is not :skipped { @rate = @recent.failed / (@recent.passed + @recent.failed) }
    }
    :left_out => {
      @tally.left_out += 1
      if prerequisites_passed {
        @in_skipping += 1.0
        @trails.in_skipping.add()
      }
    }
    :unreached => @tally.unreached += 1
  }
}

// Halves the weight of all that's been seen so far, so that the rate follows a change in the
// records. `all` is the weight that's then left of all the finished records.
pub fn History.fade(edit self, all: F64, half_life: HalfLife) {
  claim @tally == old @tally and identical(@failure_rate(), (old self).failure_rate())

  @recent = @recent.halved()
  @in_skipping /= 2.0
  share = @recent.total() / all + @missed / F64(half_life)
  @for_order.add(Faded { results: @recent, in_skipping: @in_skipping }, share, half_lives: 1.0)
  @missed = 0.0
  if @for_baseline.total() >= 2.0 * @baseline_floor() { @for_baseline = @for_baseline.halved() }
}

fn History.baseline_floor(self) -> F64 {
  max(enough_results, enough_for_each_faded * @for_order.results.total())
}

pub fn History.miss(edit self, records: F64) {
  claim @tally == old @tally and identical(@failure_rate(), (old self).failure_rate())

  @missed += records
  @ever_missed += records
}

pub fn History.fade_trails(edit self, due: Size) {
  require due <= trail.levels

  claim @tally == old @tally and identical(@failure_rate(), (old self).failure_rate())

  @trails.passed.fade(due)
  @trails.failed.fade(due)
  @trails.skipped.fade(due)
  @trails.in_skipping.fade(due)
}

// The failures' share of the passes and failures, or none if there have been neither. Dividing by
// all the records instead would make a check look safer just for being late in the order.
pub fn History.failure_rate(self) -> F64? { @rate }
