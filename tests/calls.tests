// Each call of the package, as a user sees it.

import checkorder { BadDeclaration, Check, Checker, Lookup, Misuse, Options, Outcome, Tally, Task }
import ./judging { do_tasks, judge }

type Test = format | known | credit
type Source = customer | bureau

fn shop() -> Checker<Test, Source> {
  Checker<Test, Source>.new(
    [
      Check { name: :format, cost: 1 },
      Check { name: :known, cost: 1, prerequisites: [:format], lookups: [:customer] },
      Check { name: :credit, cost: 1, prerequisites: [:known], lookups: [:customer, :bureau] },
    ],
    [Lookup { name: :customer, cost: 20 }, Lookup { name: :bureau, cost: 300 }],
  )
}

test "a record is accepted when all of its checks have passed" {
  var checker = shop(), run = checker.start()
  expect checker.order() == [:format, :known, :credit]
  expect run.next() == Task { check: :format, lookups: [] }
  run.report(:format, :passed)
  expect run.next() == Task { check: :known, lookups: [:customer] }
  run.report(:known, :passed)
  expect run.next() == Task { check: :credit, lookups: [:bureau] }
  run.report(:credit, :passed)
  expect run.next() is none
  expect checker.finish(run) == :accepted
}

test "a rejection names the check that failed" {
  var checker = shop()
  verdict = judge(edit checker, [], task => if task.check is :known { :failed } else { :passed })
  expect verdict == :rejected(:known)
}

test "a check that's in `skipping` isn't handed out, nor those that depend on it" {
  var checker = shop(), run = checker.start(skipping: [:known])
  expect run.next()?.check == :format
  run.report(:format, :passed)
  expect run.next() is none
  expect checker.finish(run) == :accepted
}

test "with no checks, every record is accepted" {
  var checker = Checker<Text, Text>.new([]), run = checker.start()
  expect run.next() is none
  expect checker.finish(run) == :accepted
}

test "a call that's out of turn is refused, and the run can go on" {
  var run = shop().start()
  expect run.report(:format, :passed) fails :not_awaited("format")
  _ = run.next()
  expect run.next() fails :not_reported("format")
  expect run.report(:known, :passed) fails :not_awaited("known")
  run.report(:format, :passed)
  expect run.next()?.check == :known
  expect run.report(:format, :passed) fails :not_awaited("format")
}

test "there's no verdict while a check is still to pass" {
  var checker = shop(), run = checker.start()
  expect checker.finish(checker.start()) fails :unfinished
  _ = run.next()
  expect checker.finish(run) fails :unfinished
}

test "an unknown name, or another checker's run, is refused" {
  var checker = Checker<Text, Text>.new([Check { name: "a", cost: 1 }])
  expect checker.start(skipping: ["b"]) fails :unknown_check("b")

  var run = Checker<Text, Text>.new([Check { name: "b", cost: 1 }]).start(skipping: ["b"])
  expect run.next() is none
  expect checker.finish(run) fails :other_checker
}

test "a run can be finished by another checker only if all the declarations are the same" {
  lookups = [Lookup<Text> { name: "x", cost: 5 }]
  (a, b) = (Check<Text, Text> { name: "a", cost: 1 }, Check<Text, Text> { name: "b", cost: 1 })
  var checker = Checker.new([a, b], lookups)
  other_b = each(
    b,
    Check { ..b, cost: 2 },
    Check { ..b, prerequisites: ["a"] },
    Check { ..b, lookups: ["x"] },
  )

  var run = Checker.new([a, other_b], lookups, Options { half_life: 5 }).start()
  do_tasks(edit run, _ => :passed)
  if other_b == b {
    expect checker.finish(run) == :accepted and checker.tally("b").passed == 1
  } else {
    expect checker.finish(run) fails :other_checker
    expect checker.records == 0 and checker.tally("b") == Tally {}
  }
}

test "declarations are the same if one just lists a prerequisite where the other has it moved up" {
  (a, c) = (Check<Text, Text> { name: "a", cost: 1 }, Check<Text, Text> { name: "c", cost: 1 })
  b = Check<Text, Text> { name: "b", cost: 1, prerequisites: ["c"] }
  starter = Checker.new([a, b, c])
  var run = starter.start()
  do_tasks(edit run, _ => :passed)

  var same = Checker.new([a, c, b]), other = Checker.new([c, a, b])
  expect same.save() == starter.save() and other.save() != starter.save()
  if each(true, false) {
    expect same.finish(run) == :accepted
  } else {
    expect other.finish(run) fails :other_checker
  }
}

// Finishes a record on which every check but `known` passes.
fn feed(edit checker: Checker<Test, Source>, known: Outcome, skipping: [Test] = []) {
  _ = judge(edit checker, skipping, task => if task.check is :known { known } else { :passed })
}

test "checks that were skipped or never reached don't count toward a failure rate" {
  var checker = shop()
  feed(edit checker, :failed)
  expect checker.failure_rate(:known) == 1.0 and checker.failure_rate(:credit) is none

  feed(edit checker, :passed)
  feed(edit checker, :skipped)
  feed(edit checker, :failed, skipping: [:known])
  expect checker.records == 4 and checker.failure_rate(:known) == 0.5
  expect checker.tally(:known) == Tally { passed: 1, failed: 1, skipped: 1, left_out: 1 }
  expect checker.tally(:credit) == Tally { passed: 1, left_out: 2, unreached: 1 }
}

test "old results fade by the half-life" {
  var checker =
    Checker<Test, Source>.new([Check { name: :known, cost: 1 }], [], Options { half_life: 2 })
  for outcome in [Outcome.passed, :passed, :failed] { feed(edit checker, outcome) }
  expect checker.failure_rate(:known) == 0.5
}

test "only a rejection can save work, and a worse order shows as a loss" {
  var checker =
    Checker<Test, Source>.new([Check { name: :known, cost: 9 }, Check { name: :format, cost: 1 }])
  feed(edit checker, :passed)
  expect checker.savings.spent == 10.0 and checker.savings.saved() == 0.0

  // The declared order would have stopped before the format check.
  feed(edit checker, :failed)
  expect checker.savings.spent == 20.0 and checker.savings.saved() == -1.0

  checker = Checker.new([Check { name: :format, cost: 9 }, Check { name: :known, cost: 1 }])
  feed(edit checker, :failed)
  expect checker.savings.spent == 1.0 and checker.savings.saved() == 8.5
}

test "runs that are open at the same time each get their own lookups and verdict" {
  var checker = shop(), first = checker.start(), second = checker.start()
  for check in [Test.format, :known] {
    task = first.next()
    expect task?.check == check and second.next() == task
    second.report(check, if check is :known { :failed } else { :passed })
    first.report(check, :passed)
  }

  expect second.next() is none and checker.finish(second) == :rejected(:known)
  expect first.next() == Task { check: :credit, lookups: [:bureau] }
  first.report(:credit, :passed)
  expect first.next() is none and checker.finish(first) == :accepted
  expect checker.tally(:known) == Tally { passed: 1, failed: 1 }
}

test "free and enormous costs, and a memory of one record, give finite figures" {
  cost = each(0, Int.max_value())
  outcome = each(Outcome.all)
  var checker = Checker<Test, Source>.new(
    Test.all.map(name => Check { name, cost, lookups: [:customer] }),
    [Lookup { name: :customer, cost }],
    Options { half_life: 1, reorder_every: 1 },
  )

  // That's enough records for the first one's weight to fade to nothing.
  feed(edit checker, :failed)
  for _ in 0..1_100 { feed(edit checker, outcome, skipping: [:credit]) }
  expect checker.order().size == 3 and checker.savings.saved().is_finite()
  expect checker.failure_rate(:known) == if outcome is :passed { 0.0 } else { 1.0 }
}

test "a failure's message names what's wrong" {
  expect "{Misuse.not_reported("credit")}" == "the outcome of credit hasn't been reported"
  expect "{BadDeclaration.cycle(["a", "b"])}" == "these checks are their own prerequisites: a, b"
}
