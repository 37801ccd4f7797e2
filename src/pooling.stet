// Adds up what several workers have learned since a common start.

import ./history
import ./saves { BadSave, Learned, Save }
import ./trail { HalfLife, Round, Span }
import ./tallies { Count }

// Returns what's been learned of the checks with these names. How their results have faded is an
// estimate, unless `exact` names a worker that has already faded them just as the pool would.
pub fn pool(
  names: [Text],
  start: Learned,
  workers: [Learned],
  half_life: HalfLife,
  exact: Size?,
) -> Learned fails BadSave {
  require if exact is some(at) { at < workers.size }

  claim never panics
  claim succeeds
    == ((every worker in workers { follows(worker, start) })
      and (workers.is_empty() or records_of(start, workers) <= saves.most_records))
  claim if succeeds { result.records == records_of(start, workers) }
  claim if succeeds {
    every name in names {
      every count: Count {
        result.count_of(name, count) == total_of(start, workers, name, count)
      }
    }
  }

  claim if succeeds and exact is some(at) {
    every name in names {
      if workers[at].histories.get(name) is some(own) {
        result.histories.get(name) is some(pooled)
          and identical(pooled.failure_rate(), own.failure_rate())
      }
    }
  }

  records = count_records(start, workers)
  for at, worker in workers {
    invariant every each in workers[..at] { follows(each, start) }

    check_tallies(worker, start, at)
  }

  round = Round {
    pooled: Span { from: start.records, to: records },
    workers: workers.map(worker => Span { from: start.records, to: worker.records }),
  }

  histories = names.map(name => pool_check(name, start, workers, round, half_life, exact))
  savings = start.savings.pooled(workers.map(worker => worker.savings))

  // allow(slow-guard): it's one sum for each check.
  Learned.new(records, savings, names, histories)
}

// The only worker that added records, if its save has this half-life.
pub fn exact_worker(start: Learned, workers: [Learned], texts: [Text], half_life: HalfLife) -> Size?
    fails BadSave {
  require texts.size == workers.size

  claim if succeeds and result is some(at) { is_alone(at, start, workers) }
  claim if succeeds {
    every at, text in texts {
      if is_alone(at, start, workers) {
        (result is not none) == (Save.parse(text, :worker(at)).release.half_life == half_life)
      }
    }
  }

  at = try workers.find_where(worker => worker.records > start.records)
  if workers[at + 1..].any(worker => worker.records > start.records) { return none }
  if Save.parse(texts[at], :worker(at)).release.half_life == half_life { at } else { none }
}

// The start's records, once, and those that each worker added.
pub spec fn records_of(start: Learned, workers: [Learned]) -> Int {
  start.records + workers.sum(worker => worker.records - start.records)
}

// The same for one count of a check's tally.
pub spec fn total_of(start: Learned, workers: [Learned], name: Text, count: Count) -> Int {
  start.count_of(name, count) + workers.sum(worker => added_by(worker, start, name, count))
}

spec fn added_by(worker: Learned, start: Learned, name: Text, count: Count) -> Int {
  if worker.histories.has(name) {
    worker.count_of(name, count) - start.count_of(name, count)
  } else if count is :unreached {
    worker.records - start.records
  } else {
    0
  }
}

// This worker added records, and no other did.
pub spec fn is_alone(at: Int, start: Learned, workers: [Learned]) -> Bool {
  0 <= at < workers.size
    and every other, worker in workers { (worker.records > start.records) == (other == at) }
}

// Counts never fall, so a worker with a lower one than the start's didn't begin there.
pub spec fn follows(worker: Learned, start: Learned) -> Bool {
  worker.records >= start.records and every name, _ in worker.histories {
    every count: Count { worker.count_of(name, count) >= start.count_of(name, count) }
  }
}

fn count_records(start: Learned, workers: [Learned]) -> Int {
  claim succeeds
    == ((every worker in workers { worker.records >= start.records })
      and (workers.is_empty() or records_of(start, workers) <= saves.most_records))
  claim if succeeds {
    result == records_of(start, workers) and result >= start.records
  }

  var records = start.records
  for at, worker in workers {
    invariant records == records_of(start, workers[..at]) and records >= start.records

    if worker.records < start.records { fail BadSave.fewer_records(:worker(at)) }
    added = worker.records - start.records
    if added > saves.most_records - records { fail BadSave.too_many_records(:worker(at)) }
    records += added
  }

  records
}

fn check_tallies(worker: Learned, start: Learned, at: Size) {
  proved require worker.records >= start.records

  claim succeeds == follows(worker, start)

  for name, each in worker.histories {
    if not tallies.is_at_least(each.tally, start.history_of(name).tally) {
      fail BadSave.lower_tally(:worker(at), name)
    }
  }
}

fn pool_check(
  name: Text,
  start: Learned,
  workers: [Learned],
  round: Round,
  half_life: HalfLife,
  exact: Size?,
) -> history.History {
  proved require if exact is some(at) { at < workers.size }
  proved require round.workers.size == workers.size
    and records_of(start, workers) <= Int.max_value()
  proved require every worker in workers { follows(worker, start) }

  claim tallies.records_in(result.tally) == records_of(start, workers)
  claim every count: Count {
    count.of(result.tally) == total_of(start, workers, name, count)
  }

  claim if exact is some(at) and workers[at].histories.get(name) is some(own) {
    identical(result.failure_rate(), own.failure_rate())
  }

  before = start.history_of(name)

  // A worker that didn't declare the check has only added records that never reached it.
  afters = workers.map(worker => {
    worker.histories.get(name) else before.with_unreached(worker.records - start.records)
  })

  pooled = before.pooled(afters, round, half_life)
  if exact is some(at) and workers[at].histories.get(name) is some(own) {
    return pooled.weighed_as(own)
  }

  pooled
}
