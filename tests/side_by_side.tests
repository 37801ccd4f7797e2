// Compares a pool with one checker that finished the same records side by side.

import checkorder { Check, Checker, Options, Outcome, Tally }
import random
import ./declarations { Declarations }
import ./model
import ./setups { Rates, Setup }
import ./shop { Shop, counts, feed }

fn lone_check(half_life: Int) -> Declarations<Text> {
  Declarations { checks: [Check { name: "only", cost: 1 }], options: Options { half_life } }
}

fn half_failed(release: Declarations<Text>, records: Int) -> Text {
  var shop = release.fresh()
  for record in 0..records {
    feed(edit shop, 1, "only", if record % 2 == 1 { :failed } else { :passed })
  }

  shop.save()
}

fn rate(shop: Shop) -> F64 { shop.failure_rate("only") else panic("it has no rate") }

fn leave_out(edit shop: Shop, records: Int) {
  for _ in 0..records {
    var run = shop.start(skipping: ["only"])
    expect run.next() is none and shop.finish(run) == :accepted
  }
}

// A pool takes a lone worker's rate as it is if that worker's save has the pool's half-life. This
// save has another, and the same results, so the pool has to estimate.
fn save_to_estimate(worker: Shop) -> Text { lone_check(1).restore(worker.save()).save() }

test "old results fade by the pooled count, though no worker reaches a half-life" {
  release = lone_check(1_000)
  var start = half_failed(release, 10_000)
  for _ in 0..5 {
    var worker = release.restore(start)
    feed(edit worker, 500)
    start = release.pool(start, List.filled(4, worker.save())).save()
  }

  end = release.restore(start)
  expect end.records == 20_000 and counts(end, "only") == [15_000, 5_000, 0, 0, 0]
  expect 0.0004 < rate(end) < 0.0006
}

test "a worker's own early results fade too" {
  release = lone_check(1_000)
  start = half_failed(release, 10_000)
  var worker = release.restore(start)
  feed(edit worker, 5_000, "only")
  feed(edit worker, 5_000)
  expect (rate(worker) - 0.0308).abs() < 0.0001
  saved = each(worker.save(), save_to_estimate(worker))
  expect 0.02 < rate(release.pool(start, [saved])) < 0.05
}

// A pool has only a rough idea of when each result came. In 20,000 such rounds, it was 1.5 points
// out on average and 11 at worst.
test "a pool follows a rate that jumps from 100% to 0% in the middle of a round" (seed: Int) {
  set_time_limit(120s)
  var rng = random.new(seed)
  release = lone_check(rng.between(200, 1_000))
  start = half_failed(release, rng.below(2_000))
  (workers, records) = (rng.between(1, 40), rng.between(1, 1_000))
  passes = rng.below(1 + min(records, 4 * release.options.half_life / workers))

  // The workers' half-life isn't the pool's.
  var worker = lone_check(rng.between(1, 2_000)).restore(start), alone = release.restore(start)
  feed(edit worker, records - passes, "only")
  feed(edit worker, passes)
  feed(edit alone, workers * (records - passes), "only")
  feed(edit alone, workers * passes)
  expect (rate(release.pool(start, List.filled(workers, worker.save()))) - rate(alone)).abs() < 0.15
}

test "a check keeps its rate in a pool, through a long time in which it doesn't apply" {
  set_time_limit(120s)
  release = lone_check(10)
  start = half_failed(release, 100)
  var worker = release.restore(start)
  feed(edit worker, each(0, 10), "only")
  leave_out(edit worker, each(100, 2_000, 20_000))

  pooled = release.pool(start, [each(worker.save(), save_to_estimate(worker))])
  if worker.tally("only").failed == 50 {
    expect rate(pooled) == rate(worker)
  } else {
    expect (rate(pooled) - rate(worker)).abs() < 0.05
  }
}

test "a pool of two workers has their rate, once their results have all but faded away" {
  set_time_limit(120s)
  release = lone_check(10)
  start = half_failed(release, 100)
  gap = each(2_000, 20_000)
  var worker = release.restore(start)
  feed(edit worker, 10, "only")
  leave_out(edit worker, gap)

  pooled = release.pool(start, List.filled(2, worker.save()))
  expect rate(worker).to_fixed(3) == "0.750" and rate(pooled) == rate(worker)
  expect counts(pooled, "only") == [50, 70, 0, 2 * gap, 0]
}

// A release has only the first few of the checks, and a half-life of its own.
fn Setup.drawn_release(self, edit rng: random.Rng) -> Setup {
  size = rng.between(3, @declared.checks.size)
  options = Options { half_life: rng.choice([1, 7, 10_000]) else never }
  Setup {
    declared: Declarations { ..@declared, checks: @declared.checks[..size], options },
    rates: @rates[..size],
  }
}

test "a pool counts each record once, on any releases, and its workers' order doesn't matter" (
  seed: Int,
) {
  set_time_limit(120s)
  var rng = random.new(seed), records = 0, spent = 0, ran = List.filled(5, List<Outcome>())
  setup = model.random_setup(edit rng, 5, is_shuffled: false)
  pooled_on = Declarations { ..setup.declared, options: Options { half_life: each(10_000, 9) } }
  var start = pooled_on.pool(none, []).save()
  for _ in 0..2 {
    var workers = List<Text>()
    for _ in 0..rng.below(5) {
      release = setup.drawn_release(edit rng)
      var worker = release.declared.restore(start)
      for _ in 0..rng.below(12) {
        spent += model.judge_strictly(
          release,
          edit worker,
          release.random_record(edit rng),
          edit ran,
        )
        records += 1
      }

      workers.push(worker.save())
    }

    next = pooled_on.pool(start, workers).save()
    rng.shuffle(edit workers)
    expect pooled_on.pool(start, workers).save() == next
    start = next
  }

  end = pooled_on.pool(start, [])
  expect end.records == records and end.savings.spent == F64(spent)
  for name, outcomes in ran {
    Tally { passed, failed, skipped, left_out, unreached } = end.tally(name)
    expect [passed, failed, skipped][..]
      == Outcome.all.map(kind => outcomes.count(each => each == kind))
    expect outcomes.size + left_out + unreached == records
    if passed + failed == 0 {
      expect end.failure_rate(name) is none
    } else if records <= pooled_on.options.half_life {
      expect end.failure_rate(name) == F64(failed) / F64(passed + failed)
    } else {
      expect end.failure_rate(name) is some(share) and 0.0 <= share <= 1.0
    }
  }
}

test "rounds of pooling cost about what one checker does, and keep the baseline within 3%" {
  set_time_limit(120s)
  var rng = random.new(each(0..3)), setup = model.often_skipped(edit rng, 8), declared_cost = 0

  // This goes to the front, so the others have to be estimated on half of the records.
  setup.add(0, Rates { failed: 0.5 })
  setup.declared.options = Options { half_life: each(300, 10_000) }
  var alone = setup.declared.fresh(), pooled = setup.declared.fresh()
  for _ in 0..60 {
    var workers = List.filled(4, pooled)
    for at in 0..400 {
      record = setup.random_record(edit rng)
      setups.feed(edit workers[at % 4], record)
      setups.feed(edit alone, record)
      declared_cost += setup.declared_cost(record)
    }

    pooled = setup.declared.pool(pooled.save(), workers.map(worker => worker.save()))
  }

  expect (pooled.savings.spent / alone.savings.spent - 1.0).abs() < 0.02
  expect (pooled.savings.baseline / F64(declared_cost) - 1.0).abs() < 0.03
}

// The first 50,000 records all have one outcome. Of the rest, the check is handed one in 100, and
// fails those whose numbers divide by `failing`.
data Thinning { early: Outcome, failing: Int }

fn Thinning.feed(self, edit shop: Shop, from: Int, to: Int) {
  for record in from..to {
    later = record - 50_000
    outcome: Outcome = if later < 0 {
      @early
    } else if later % @failing == 0 {
      :failed
    } else {
      :passed
    }

    if later < 0 or later % 100 == 0 {
      feed(edit shop, 1, "only", outcome)
    } else {
      leave_out(edit shop, 1)
    }
  }
}

test "a pool of one worker has its rate, though the check has come to apply less often" {
  set_time_limit(120s)
  release = lone_check(10_000)
  var worker = release.fresh()
  Thinning { early: :failed, failing: 1_000 }.feed(edit worker, 0, 150_000)
  pooled = release.pool(none, [worker.save()])
  expect counts(pooled, "only") == [900, 50_100, 0, 99_000, 0]
  expect rate(pooled) == rate(worker) and rate(pooled).to_fixed(3) == "0.178"
}

test "a pool has one worker's rate if there was a start, and the others finished nothing" {
  set_time_limit(120s)
  (records, expected) = each(
    (Thinning { early: :failed, failing: 1_000 }, "0.178"),
    (Thinning { early: :passed, failing: 200 }, "0.457"),
  )

  release = lone_check(10_000)
  var worker = release.fresh()
  records.feed(edit worker, 0, 20_000)
  start = worker.save()
  worker = release.restore(start)
  records.feed(edit worker, 20_000, 150_000)
  pooled = release.pool(start, [start, worker.save(), start])
  expect rate(pooled) == rate(worker) and rate(pooled).to_fixed(3) == expected
}

// The rest aren't rules. They keep true what README.md says of how far out a pool can be.
fn percent(shop: Shop) -> Text { (100.0 * rate(shop)).to_fixed(0) }

test "four workers that take those records in turns of 100 are 18 points out" {
  set_time_limit(120s)
  release = lone_check(10_000)
  var workers = List.filled(4, release.fresh())
  for turn in 0..1_500 {
    Thinning { early: :failed, failing: 1_000 }.feed(
      edit workers[turn % 4],
      100 * turn,
      100 * turn + 100,
    )
  }

  expect percent(release.pool(none, workers.map(worker => worker.save()))) == "36"
}

test "five workers side by side are 57 points out, after a long gap in a check's results" {
  set_time_limit(120s)
  release = lone_check(10_000)
  [worker, alone] = [1, 5].map(times => {
    var shop = release.fresh()
    feed(edit shop, 8_600 * times, "only")
    leave_out(edit shop, 23_800 * times)
    feed(edit shop, times, "only")
    feed(edit shop, 5 * times)
    shop
  }) else never

  expect percent(release.pool(none, List.filled(5, worker.save()))) == "81"
    and percent(alone) == "24"
}

test "a hundred workers are 99 points out, if the one whose records pass came after the rest" {
  set_time_limit(120s)
  release = lone_check(100)
  var early = release.fresh(), late = release.fresh(), alone = release.fresh()
  feed(edit early, 1_000, "only")
  feed(edit late, 1_000)
  feed(edit alone, 99_000, "only")
  feed(edit alone, 1_000)
  saves = List.filled(99, early.save()) + [late.save()]
  expect percent(release.pool(none, saves)) == "99" and percent(alone) == "0"
}
