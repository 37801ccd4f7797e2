// The user's loop, for the tests and the benchmarks.

import checkorder { Checker, Outcome, Run, Task, Verdict }

// Reports on each task in turn, until the run can be finished.
pub fn do_tasks<C: Key + Copy + Owned + Shown, L: Key + Copy + Owned + Shown>(
  edit run: Run<C, L>,
  outcome_of: fn(Task<C, L>) -> Outcome,
) {
  while run.next() is some(task) { run.report(task.check, outcome_of(task)) }
}

// Takes one record from `start` to `finish`.
pub fn judge<C: Key + Copy + Owned + Shown, L: Key + Copy + Owned + Shown>(
  edit checker: Checker<C, L>,
  skipping: [C],
  outcome_of: fn(Task<C, L>) -> Outcome,
) -> Verdict<C> {
  var run = checker.start(skipping)
  do_tasks(edit run, outcome_of)
  checker.finish(run)
}
