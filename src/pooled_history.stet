// Adds up the workers' histories of one check. The tally is exact, and how the results have faded
// is an estimate. pooling.stet decides which histories those are.

part of history

// Results that have faded to this weight are too faint for a pool to work out a rate from.
const faint = 1e-30

// This history, and what each worker has added to it.
internal fn History.pooled(self, workers: [History], round: Round, half_life: HalfLife) -> History {
  proved require workers.size == round.workers.size and can_pool(@tally, workers)

  claim is_pooled(result.tally, @tally, workers)

  tally = pooled_tally(@tally, workers)
  passes = workers.map(worker => worker.trails.passed)
  failures = workers.map(worker => worker.trails.failed)
  skips = workers.map(worker => worker.trails.skipped)
  in_skipping = workers.map(worker => worker.trails.in_skipping)
  added = Results {
    passed: round.added(@trails.passed, passes, half_life),
    failed: round.added(@trails.failed, failures, half_life),
    skipped: round.added(@trails.skipped, skips, half_life),
  }

  kept = round.pooled.kept(half_life)
  recent = @recent.times(kept).plus(added)
  var pooled = History {
    ..self,
    tally,
    recent,
    for_baseline: @for_baseline.plus(results_between(@tally, tally)),
    in_skipping: @in_skipping * kept + round.added(@trails.in_skipping, in_skipping, half_life),
    rate: if added.passed + added.failed > faint {
      recent.failed / (recent.passed + recent.failed)
    } else {
      @last_rate(workers)
    },
    trails: Trails {
      passed: round.trail(@trails.passed, passes),
      failed: round.trail(@trails.failed, failures),
      skipped: round.trail(@trails.skipped, skips),
      in_skipping: round.trail(@trails.in_skipping, in_skipping),
    },
  }

  // A worker that dropped the check and declared it again can have missed fewer than the start.
  pooled.miss(sum_of(workers.map(worker => max(worker.ever_missed - @ever_missed, 0.0))))
  if kept < 1.0 { pooled.fade_since(self, round.pooled, half_life) }
  pooled
}

// Does for a pool's `for_order` and `for_baseline` what `fade` would have, at each half-life since
// the start.
fn History.fade_since(edit self, start: History, round: Span, half_life: HalfLife) {
  proved require tallies.is_at_least(@tally, Tally {})
    and tallies.is_at_least(start.tally, Tally {})

  claim @tally == old @tally

  all = Span { from: 0, to: round.to }.weight(half_life)
  missed_share = @missed / F64(round.to - round.from + round.from % half_life)
  new_in_skipping = @trails.in_skipping.total - start.trails.in_skipping.total
  faded = Faded {
    results: start.recent.plus(results_between(start.tally, @tally)).less(@recent),
    in_skipping: max(start.in_skipping + new_in_skipping - @in_skipping, 0.0),
  }

  @for_order.add(faded, @recent.total() / all + missed_share, round.half_lives(half_life))
  @missed = missed_share * F64(round.to % half_life)
  @for_baseline = @for_baseline.faded_to(@recent, @baseline_floor())
}

pub spec fn can_pool(start: Tally, workers: [History]) -> Bool {
  (every worker in workers { tallies.is_at_least(worker.tally, start) })
    and pooled_records(start, workers) <= Int.max_value()
}

pub spec fn pooled_records(start: Tally, workers: [History]) -> Int {
  tallies.records_in(start)
    + workers.sum(worker => tallies.records_in(worker.tally) - tallies.records_in(start))
}

pub spec fn is_pooled(tally: Tally, start: Tally, workers: [History]) -> Bool {
  tallies.is_at_least(tally, start)
    and tallies.records_in(tally) == pooled_records(start, workers)
    and every count: Count {
      count.of(tally)
        == count.of(start) + workers.sum(worker => count.of(worker.tally) - count.of(start))
    }
}

fn pooled_tally(start: Tally, workers: [History]) -> Tally {
  proved require tallies.is_at_least(start, Tally {}) and can_pool(start, workers)

  claim is_pooled(result, start, workers)

  var tally = start
  for at, worker in workers {
    invariant is_pooled(tally, start, workers[..at])

    prove pooled_records(start, workers[..at + 1]) <= pooled_records(start, workers)
    tally.passed += worker.tally.passed - start.passed
    tally.failed += worker.tally.failed - start.failed
    tally.skipped += worker.tally.skipped - start.skipped
    tally.left_out += worker.tally.left_out - start.left_out
    tally.unreached += worker.tally.unreached - start.unreached
  }

  tally
}

fn results_between(before: Tally, after: Tally) -> Results {
  proved require tallies.is_at_least(before, Tally {}) and tallies.is_at_least(after, Tally {})

  Results {
    passed: F64(after.passed - before.passed),
    failed: F64(after.failed - before.failed),
    skipped: F64(after.skipped - before.skipped),
  }
}

// Fades the baseline's results as far as the recent ones, but keeps enough of them.
fn Results.faded_to(self, recent: Results, enough: F64) -> Results {
  if @total() < 2.0 * enough { return self }
  recent.plus(@times(max(enough - recent.total(), 0.0) / @total()))
}

// The workers' own rates, by how many passes and failures each added, or else the start's.
fn History.last_rate(self, workers: [History]) -> F64? {
  rates = workers.filter_map(worker => {
    added = results_between(@tally, worker.tally)
    (added.passed + added.failed, try worker.rate)
  })

  tries = sum_of(rates.map(((count, _)) => count))
  if tries > 0.0 { sum_of(rates.map(((count, rate)) => count * rate)) / tries } else { @rate }
}

// A pool's counts are only near, so one could come out a little below 0.
fn Results.less(self, other: Results) -> Results {
  Results {
    passed: max(@passed - other.passed, 0.0),
    failed: max(@failed - other.failed, 0.0),
    skipped: max(@skipped - other.skipped, 0.0),
  }
}
