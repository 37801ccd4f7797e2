// Adds up what several workers have learned since a common start.

import ./history { History }
import ./saves { BadSave, Learned, Worker }
import ./tallies { Count }
import ./trail { HalfLife, Round, Span }

// Returns what's been learned of the checks with these names. How their results have faded is an
// estimate, except that a lone worker's histories are taken as they are.
pub fn pool(names: [Text], start: Learned, workers: [Worker], half_life: HalfLife) -> Learned
    fails BadSave {
  claim never panics
  claim succeeds
    == ((every worker in workers { follows(worker.learned, start) })
      and (workers.is_empty() or records_of(start, workers) <= saves.most_records))
  claim if succeeds { result.records == records_of(start, workers) }
  claim if succeeds {
    every name in names {
      every count: Count {
        result.count_of(name, count) == total_of(start, workers, name, count)
      }
    }
  }

  claim if succeeds {
    every at, worker in workers {
      if is_lone(at, start, workers, half_life) {
        every name in names {
          if worker.learned.histories.get(name) is some(own) {
            identical(result.histories.get(name), own)
          }
        }
      }
    }
  }

  records = count_records(start, workers)
  for at, worker in workers {
    invariant every each in workers[..at] { follows(each.learned, start) }

    check_tallies(worker.learned, start, at)
  }

  round = Round {
    pooled: Span { from: start.records, to: records },
    workers: workers.map(worker => Span { from: start.records, to: worker.learned.records }),
  }

  proof lone_tallies_are_totals(start, workers, half_life)
  lone = lone_worker(start, workers, half_life)
  histories = names.map(name => {
    lone?.histories.get(name) else estimate(name, start, workers, round, half_life)
  })

  savings = start.savings.pooled(workers.map(worker => worker.learned.savings))

  // allow(slow-guard): it's one sum for each check.
  Learned.new(records, savings, names, histories)
}

// The start's records, once, and those that each worker added.
pub spec fn records_of(start: Learned, workers: [Worker]) -> Int {
  start.records + workers.sum(worker => worker.learned.records - start.records)
}

// The same for one count of a check's tally.
pub spec fn total_of(start: Learned, workers: [Worker], name: Text, count: Count) -> Int {
  start.count_of(name, count) + workers.sum(worker => added_by(worker.learned, start, name, count))
}

spec fn added_by(worker: Learned, start: Learned, name: Text, count: Count) -> Int {
  if worker.histories.has(name) {
    worker.count_of(name, count) - start.count_of(name, count)
  } else if count is :unreached {
    worker.records - start.records
  } else {
    0
  }
}

// This worker added records and no other did, and its save has this half-life.
pub spec fn is_lone(at: Int, start: Learned, workers: [Worker], half_life: Int) -> Bool {
  0 <= at < workers.size
    and workers[at].half_life == half_life
    and every other, worker in workers { (worker.learned.records > start.records) == (other == at) }
}

// Counts never fall, so a worker with a lower one than the start's didn't begin there.
pub spec fn follows(worker: Learned, start: Learned) -> Bool {
  worker.records >= start.records and every name, _ in worker.histories {
    every count: Count { worker.count_of(name, count) >= start.count_of(name, count) }
  }
}

fn count_records(start: Learned, workers: [Worker]) -> Int {
  claim succeeds
    == ((every worker in workers { worker.learned.records >= start.records })
      and (workers.is_empty() or records_of(start, workers) <= saves.most_records))
  claim if succeeds {
    result == records_of(start, workers) and result >= start.records
  }

  var records = start.records
  for at, worker in workers {
    invariant records == records_of(start, workers[..at]) and records >= start.records

    added = worker.learned.records - start.records
    if added < 0 { fail BadSave.fewer_records(:worker(at)) }
    if added > saves.most_records - records { fail BadSave.too_many_records(:worker(at)) }
    records += added
  }

  records
}

fn check_tallies(worker: Learned, start: Learned, at: Size) {
  proved require worker.records >= start.records

  claim succeeds == follows(worker, start)

  for name, each in worker.histories {
    if not tallies.is_at_least(each.tally, start.history_of(name).tally) {
      fail BadSave.lower_tally(:worker(at), name)
    }
  }
}

// What the lone worker has learned, if there's one. Its tallies are already the pool's, and it has
// faded its results just as the pool would.
fn lone_worker(start: Learned, workers: [Worker], half_life: HalfLife) -> read Learned? {
  claim (result is not none) == any at in 0..workers.size { is_lone(at, start, workers, half_life) }
  claim every at, worker in workers {
    if is_lone(at, start, workers, half_life) { identical(result, worker.learned) }
  }

  at = try workers.find_where(worker => worker.learned.records > start.records)
  if workers[at + 1..].any(worker => worker.learned.records > start.records) { return none }
  if workers[at].half_life == half_life { workers[at].learned } else { none }
}

// One check's history, from all of the workers'.
fn estimate(
  name: Text,
  start: Learned,
  workers: [Worker],
  round: Round,
  half_life: HalfLife,
) -> History {
  proved require round.workers.size == workers.size
    and records_of(start, workers) <= Int.max_value()
  proved require every worker in workers { follows(worker.learned, start) }

  claim tallies.records_in(result.tally) == records_of(start, workers)
  claim every count: Count {
    count.of(result.tally) == total_of(start, workers, name, count)
  }

  before = start.history_of(name)

  // A worker that didn't declare the check has only added records that never reached it.
  afters = workers.map(worker => {
    worker.learned.histories.get(name)
      else before.with_unreached(worker.learned.records - start.records)
  })

  before.pooled(afters, round, half_life)
}

proof fn lone_tallies_are_totals(start: Learned, workers: [Worker], half_life: Int) {
  require every worker in workers { follows(worker.learned, start) }

  claim every at, worker in workers {
    every name, own in worker.learned.histories {
      every count: Count {
        if is_lone(at, start, workers, half_life) {
          total_of(start, workers, name, count) == count.of(own.tally)
        }
      }
    }
  } by {
    if is_lone(at, start, workers, half_life) {
      idle_workers_add_nothing(at, start, workers, name, count)
    }
  }
}

proof fn idle_workers_add_nothing(
  busy: Size,
  start: Learned,
  workers: [Worker],
  name: Text,
  count: Count,
) {
  require every worker in workers { follows(worker.learned, start) }
  require every at, worker in workers { at == busy or worker.learned.records == start.records }
  decreases workers.size

  claim total_of(start, workers, name, count)
    == start.count_of(name, count)
      + if busy < workers.size { added_by(workers[busy].learned, start, name, count) } else { 0 }

  if not workers.is_empty() {
    idle_workers_add_nothing(busy, start, workers[..workers.size - 1], name, count)
  }
}
