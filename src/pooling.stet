// Adds up what several workers have learned since a common start.

import ./history { History, Tally }
import ./saves { BadSave, Learned, Save }
import ./trail { HalfLife, Round, Span }

// Returns what's been learned of the checks with these names.
pub fn pool(names: [Text], start: Learned, saved: [Text], half_life: HalfLife) -> Learned
    fails BadSave {
  var workers = List<Learned>(), records = start.records
  for at, text in saved {
    worker = Save.parse(text, :worker(at)).learned
    if worker.records < start.records { fail BadSave.fewer_records(:worker(at)) }
    added = worker.records - start.records
    if added > saves.most_records - records { fail BadSave.too_many_records(:worker(at)) }
    records += added
    workers.push(worker)
  }

  for at, worker in workers { check_tallies(worker, start, at) }
  round = Round {
    pooled: Span { from: start.records, to: records },
    workers: workers.map(worker => Span { from: start.records, to: worker.records }),
  }

  histories = names.map(name => {
    before = start.history_of(name)

    // A worker that didn't declare the check has only added records that never reached it.
    afters = workers.map(worker => {
      worker.histories.get(name) else before.with_unreached(worker.records - start.records)
    })

    before.pooled(afters, round, half_life)
  })

  Learned.new(
    records,
    start.savings.pooled(workers.map(worker => worker.savings)),
    names,
    histories,
  )
}

// Counts never fall, so a worker with a lower one than the start's didn't begin there.
fn check_tallies(worker: Learned, start: Learned, at: Size) {
  for name, each in worker.histories {
    if not history.is_at_least(each.tally, start.history_of(name).tally) {
      fail BadSave.lower_tally(:worker(at), name)
    }
  }
}
