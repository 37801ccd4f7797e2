// This file is only here for its proofs, which follow a record through the calls that a user makes.
// They hold for any declarations, whatever the checker has learned, and whatever the user reports.

// This covers the whole package. In checkorder.stet, it would make each user's release prove the
// package's claims again for that user's types of name, which is slow and may not succeed.
must only panic explicitly

import ./checkorder { Check, Checker, Lookup, Options, Outcome, Run, Task, Verdict }
import ./src/catalog { Catalog }
import ./src/order { Order }
import ./src/rules { Rules }
import ./src/saves
import ./src/urgency
import ./src/dependencies

type Checks = [Check<Text, Text>]
type Tasks = [Task<Text, Text>]

// The checks that the user leaves out, and what each check would report if it were run.
pub data Record { skipping: List<Text>, outcomes: Map<Text, Outcome> }

fn Record.outcome(self, check: Text) -> Outcome { @outcomes.get(check) else :passed }

spec fn Record.names_only(self, checks: Checks) -> Bool {
  every name in @skipping {
    any check in checks { check.name == name }
  }
}

// All that the user was told, in order.
pub data Transcript { tasks: List<Task<Text, Text>>, verdict: Verdict<Text> }

// A checker meets what `judge` requires of it when it's new, and after any number of records.
pub fn judge_all(checks: Checks, lookups: [Lookup<Text>], options: Options, records: [Record]) {
  proved require every record in records { record.names_only(checks) }

  var checker = Checker.new(checks, lookups, options)
  for record in records { _ = judge(edit checker, checks, lookups, record) }
}

// It's the same for a checker that's restored or pooled from any texts at all.
pub fn judge_all_from(
  start: Text?,
  workers: [Text],
  checks: Checks,
  lookups: [Lookup<Text>],
  options: Options,
  records: [Record],
) {
  proved require every record in records { record.names_only(checks) }

  var checker = Checker.pool(start, workers, checks, lookups, options)
  for record in records { _ = judge(edit checker, checks, lookups, record) }
  checker = Checker.restore(start else "", checks, lookups, options)
  for record in records { _ = judge(edit checker, checks, lookups, record) }
}

// A checker that's restored with the declarations that it was made from is the same in every part.
pub fn restart(
  checker: Checker<Text, Text>,
  checks: Checks,
  lookups: [Lookup<Text>],
) -> Checker<Text, Text> {
  proved require checker.records <= saves.most_records

  claim if catalog.Catalog.new(checks, lookups) returns made {
    if identical(Frozen.of(made), checker.catalog) { succeeds and identical(result, checker) }
  }

  Checker.restore(checker.save(), checks, lookups, checker.options)
}

// Nothing that a checker has learned, and no cost, puts an urgent check later than it has to be.
pub fn shown_order(
  checker: Checker<Text, Text>,
  checks: Checks,
  lookups: [Lookup<Text>],
) -> List<Text> {
  proved require checker.catalog.describes(checks, lookups)

  claim every check in checks { result.has(check.name) }
  claim every rank, urgent in catalog.urgent_names(checks) {
    every place, name in result {
      if name == urgent {
        is_held_up_fairly(result, place, catalog.urgent_names(checks)[..rank], checks)
      }
    }
  }

  names = checker.order()
  spec order = checker.current_order
  spec urgent = catalog.urgent_names(checks)
  proof needs_are_declared(checker.catalog, checks, lookups)
  prove every rank, number in order.rules.urgent {
    every earlier in 0..order.places[number] {
      dependencies.needs(order.rules.checks, number, order.checks[earlier])
        or any between in earlier..order.places[number] { urgent[..rank].has(names[between]) }
    }
  } by {
    senior_is_between(checker.catalog, order, names, urgent, rank, earlier)
  }

  names
}

// Only what this check needs comes between it and the start, or the nearest of its seniors, which
// are the urgent checks that are declared before it.
spec fn is_held_up_fairly(order: [Text], place: Int, seniors: [Text], checks: Checks) -> Bool {
  0 <= place < order.size and every earlier in 0..place {
    needs(checks, order[place], order[earlier], checks.size)
      or any between in earlier..place { seniors.has(order[between]) }
  }
}

pub fn judge(
  edit checker: Checker<Text, Text>,
  checks: Checks,
  lookups: [Lookup<Text>],
  record: Record,
) -> Transcript {
  proved require checker.catalog.describes(checks, lookups) and record.names_only(checks)

  // No call is refused.
  claim succeeds
  claim never panics except [checkorder.too_many_records]
  claim identical(checker.catalog, old checker.catalog)

  // The right side doesn't mention the checker, so reordering never changes acceptance.
  claim succeeds
    and (result.verdict is :accepted) == every check in checks {
      if applies(checks, record, check.name, checks.size) { record.outcome(check.name) is :passed }
    }

  // An accepted record has really had each check that applies.
  claim if succeeds and result.verdict is :accepted {
    every check in checks {
      if applies(checks, record, check.name, checks.size) { was_handed(check.name, result.tasks) }
    }
  }

  // A rejection names a check that was handed out, and failed.
  claim if succeeds and result.verdict is :rejected(name) {
    was_handed(name, result.tasks) and record.outcome(name) is :failed
  }

  // No ordinary check's failure hides an urgent one's, unless an urgent check needs it.
  claim if succeeds and result.verdict is :rejected(name) {
    every check in checks {
      if check.is_urgent and applies(checks, record, check.name, checks.size) {
        was_handed(check.name, result.tasks) or is_urgent_or_needed(checks, name)
      }
    }
  }

  claim succeeds and are_by_the_rules(result.tasks, checks, record)

  // A check's tally gains just what the user reported of it, if anything.
  claim succeeds and every check in checks {
    (now, then) = (checker.tally(check.name), (old checker).tally(check.name))
    is_reported = was_handed(check.name, result.tasks)
    outcome = record.outcome(check.name)
    now.passed == then.passed + Int(is_reported and outcome is :passed)
      and now.failed == then.failed + Int(is_reported and outcome is :failed)
      and now.skipped == then.skipped + Int(is_reported and outcome is :skipped)
      and now.left_out + now.unreached == then.left_out + then.unreached + Int(not is_reported)
  }

  // One that's skipped or never handed out keeps its failure rate.
  claim succeeds and every check in checks {
    (was_handed(check.name, result.tasks) and record.outcome(check.name) is not :skipped)
      or identical(checker.failure_rate(check.name), (old checker).failure_rate(check.name))
  }

  var run = checker.start(record.skipping)
  tasks = do_tasks(edit run, checks, lookups, record)
  prove every number in 0..checks.size {
    status_follows(run, checks, record, number, checks.size)
  } by {
    statuses_follow_record(run, checks, lookups, record, tasks, number, checks.size)
  }

  proof only_needs_come_first(run.catalog, run.progress.order, checks, lookups)
  Transcript { tasks, verdict: checker.finish(run) }
}

// A check applies unless it's left out or skipped, or one of its prerequisites doesn't apply. They
// are followed to this depth, and no chain of them is longer than the list of checks.
spec fn applies(checks: Checks, record: Record, name: Text, depth: Int) -> Bool {
  decreases max(depth, 0)

  depth > 0
    and not record.skipping.has(name)
    and record.outcome(name) is not :skipped
    and every check in checks {
      if check.name == name {
        every each in check.prerequisites { applies(checks, record, each, depth - 1) }
      }
    }
}

// Whether the other is a prerequisite of the named check, at any depth up to this one.
spec fn needs(checks: Checks, name: Text, other: Text, depth: Int) -> Bool {
  decreases max(depth, 0)

  depth > 0 and any check in checks {
    check.prerequisites.has(other)
      and (check.name == name or needs(checks, name, check.name, depth - 1))
  }
}

spec fn is_urgent_or_needed(checks: Checks, name: Text) -> Bool {
  any check in checks {
    check.is_urgent and (check.name == name or needs(checks, check.name, name, checks.size))
  }
}

spec fn are_by_the_rules(tasks: Tasks, checks: Checks, record: Record) -> Bool {
  every at, task in tasks { is_by_the_rules(task, tasks[..at], checks, record) }
}

spec fn is_by_the_rules(
  task: Task<Text, Text>,
  earlier: Tasks,
  checks: Checks,
  record: Record,
) -> Bool {
  any check in checks {
    check.name == task.check
      and is_in_turn(check, earlier, record)
      and are_just_its_new_lookups(task.lookups, check, earlier)
  }
}

// No check runs if it's left out, or twice, or after a failure, or before its prerequisites have
// passed.
spec fn is_in_turn(check: Check<Text, Text>, earlier: Tasks, record: Record) -> Bool {
  not record.skipping.has(check.name)
    and not was_handed(check.name, earlier)
    and (every task in earlier { record.outcome(task.check) is not :failed })
    and every each in check.prerequisites {
      was_handed(each, earlier) and record.outcome(each) is :passed
    }
}

// No lookup is requested twice, or late, or for a check that doesn't read it.
spec fn are_just_its_new_lookups(
  lookups: [Text],
  check: Check<Text, Text>,
  earlier: Tasks,
) -> Bool {
  lookups.all_distinct(lookup => lookup)
    and (every lookup in lookups {
      check.lookups.has(lookup) and not was_requested(lookup, earlier)
    })
    and every lookup in check.lookups { lookups.has(lookup) or was_requested(lookup, earlier) }
}

spec fn was_handed(check: Text, tasks: Tasks) -> Bool {
  any task in tasks { task.check == check }
}

spec fn was_requested(lookup: Text, tasks: Tasks) -> Bool {
  any task in tasks { task.lookups.has(lookup) }
}

// The user's loop.
fn do_tasks(
  edit run: Run<Text, Text>,
  checks: Checks,
  lookups: [Lookup<Text>],
  record: Record,
) -> List<Task<Text, Text>> {
  proved require run.catalog.describes(checks, lookups)
  proved require run.progress.state is :ready and remembers(run, record, [])

  // A record that the user keeps reporting on is ready for its verdict in the end.
  claim terminates
  claim succeeds and run.progress.state is :accepted | :rejected
  claim identical(run.catalog, old run.catalog)
  claim succeeds and remembers(run, record, result)
  claim succeeds and are_by_the_rules(result, checks, record)

  var tasks = List<Task<Text, Text>>()
  loop {
    decreases checks.size - run.progress.place + Int(run.progress.state is :ready)
    invariant identical(run.catalog, old run.catalog) and run.progress.state is :ready | :rejected
    invariant remembers(run, record, tasks)
    invariant are_by_the_rules(tasks, checks, record)

    task = run.next() else return tasks
    spec number = run.progress.current()
    spec check = checks.first_where(each => each.name == task.check) else never
    prove catalog.is_rule_for(
      run.catalog.rules.checks[number],
      check,
      run.catalog.check_names,
      run.catalog.lookup_names,
    )
    prove is_in_turn(check, tasks, record)
    prove are_just_its_new_lookups(task.lookups, check, tasks)
    prove is_by_the_rules(task, tasks, checks, record)
    run.report(task.check, record.outcome(task.check))
    proof one_more(tasks, task)
    tasks.push(task)
  }
}

proof fn one_more(tasks: Tasks, task: Task<Text, Text>) {
  claim every name: Text {
    was_handed(name, tasks + [task]) == (was_handed(name, tasks) or name == task.check)
  }

  claim every name: Text {
    was_requested(name, tasks + [task]) == (was_requested(name, tasks) or task.lookups.has(name))
  }
}

// The run holds the record's outcomes for just the checks that were handed out, and knows which
// lookups were requested.
spec fn remembers(run: Run<Text, Text>, record: Record, tasks: Tasks) -> Bool {
  (every task in tasks { run.catalog.check_names.has(task.check) })
    and (every number, name in run.catalog.check_names {
      status = run.progress.statuses[number]
      run.progress.is_in_skipping[number] == record.skipping.has(name)
        and if was_handed(name, tasks) {
          status == :reported(record.outcome(name))
        } else {
          status is not :reported(_)
        }
    })
    and every number, name in run.catalog.lookup_names {
      run.progress.is_requested[number] == was_requested(name, tasks)
    }
}

// A check that passed or failed applies, and one that applies has passed if the run got past it.
spec fn status_follows(
  run: Run<Text, Text>,
  checks: Checks,
  record: Record,
  number: Int,
  depth: Int,
) -> Bool {
  if 0 <= number < run.catalog.check_names.size {
    status = run.progress.statuses[number]
    does_apply = applies(checks, record, run.catalog.check_names[number], depth)
    (if status is :reported(:passed | :failed) { does_apply })
      and if run.progress.order.places[number] < run.progress.place and does_apply {
        status is :reported(:passed)
      }
  }
}

proof fn statuses_follow_record(
  run: Run<Text, Text>,
  checks: Checks,
  lookups: [Lookup<Text>],
  record: Record,
  tasks: Tasks,
  number: Int,
  depth: Int,
) {
  require run.catalog.describes(checks, lookups), remembers(run, record, tasks)
  require 0 <= number < depth, number < checks.size
  decreases number

  claim status_follows(run, checks, record, number, depth)

  prove every each in run.catalog.rules.checks[number].prerequisites {
    status_follows(run, checks, record, each, depth - 1)
  } by {
    statuses_follow_record(run, checks, lookups, record, tasks, each, depth - 1)
  }
}

// What a check needs by its number, it needs by its name.
proof fn needs_are_declared(made: Catalog<Text, Text>, checks: Checks, lookups: [Lookup<Text>]) {
  require made.describes(checks, lookups)

  claim every number, name in made.check_names {
    every other, other_name in made.check_names {
      if dependencies.needs(made.rules.checks, number, other) {
        needs(checks, name, other_name, checks.size)
      }
    }
  } by {
    need_is_declared(made, checks, lookups, number, other, checks.size)
  }
}

proof fn need_is_declared(
  made: Catalog<Text, Text>,
  checks: Checks,
  lookups: [Lookup<Text>],
  number: Size,
  other: Size,
  depth: Int,
) {
  require made.describes(checks, lookups),
    number < checks.size,
    other < checks.size,
    number - other <= depth
  decreases checks.size - other

  claim if dependencies.needs(made.rules.checks, number, other) {
    needs(checks, made.check_names[number], made.check_names[other], depth)
  }

  prove every next in other + 1..number + 1 {
    if dependencies.needs(made.rules.checks, number, next) {
      needs(checks, made.check_names[number], made.check_names[next], depth - 1)
    }
  } by {
    need_is_declared(made, checks, lookups, number, next, depth - 1)
  }
}

// It says by places and names what `urgency.honors` says by stages and numbers.
proof fn senior_is_between(
  made: Catalog<Text, Text>,
  order: Order,
  names: [Text],
  urgent: [Text],
  rank: Size,
  earlier: Size,
) {
  require order.rules == made.rules, made.marks(urgent), rank < urgent.size
  require names == order.checks.map(check => made.check_names[check])
  require earlier < order.places[order.rules.urgent[rank]]

  spec number = order.rules.urgent[rank]
  claim dependencies.needs(order.rules.checks, number, order.checks[earlier])
    or any between in earlier..order.places[number] { urgent[..rank].has(names[between]) }

  if not dependencies.needs(order.rules.checks, number, order.checks[earlier]) {
    stages = order.rules.stages
    senior = order.rules.urgent[..rank].find_where(
      each => stages[order.checks[earlier]] <= stages[each] <= stages[number]
    ) else never
    between = order.places[order.rules.urgent[senior]]
    prove names[between] == urgent[senior]
  }
}

// Whatever comes no later than an urgent check is urgent itself, or is needed by one that is.
proof fn only_needs_come_first(
  made: Catalog<Text, Text>,
  order: Order,
  checks: Checks,
  lookups: [Lookup<Text>],
) {
  require made.describes(checks, lookups), order.rules == made.rules

  claim every check in checks {
    every other, name in made.check_names {
      if check.is_urgent
          and made.number_of(check.name) is some(number)
          and order.places[other] <= order.places[number] {
        is_urgent_or_needed(checks, name)
      }
    }
  }

  needs_are_declared(made, checks, lookups)
  prove every rank, number in made.rules.urgent {
    every other, stage in made.rules.stages {
      if stage <= made.rules.stages[number] { is_ahead_for_a_mark(made.rules, other) }
    }
  } by {
    ahead_for_a_mark(made.rules, rank, other)
  }

  prove every number in made.rules.urgent {
    any check in checks { check.is_urgent and check.name == made.check_names[number] }
  }

  prove every other, name in made.check_names {
    if is_ahead_for_a_mark(made.rules, other) { is_urgent_or_needed(checks, name) }
  }

  prove every check in checks {
    if check.is_urgent and made.number_of(check.name) is some(number) {
      made.rules.urgent.has(number)
    }
  }
}

spec fn is_ahead_for_a_mark(rules: Rules, check: Size) -> Bool {
  any urgent in rules.urgent {
    urgent == check or dependencies.needs(rules.checks, urgent, check)
  }
}

proof fn ahead_for_a_mark(rules: Rules, rank: Size, check: Size) {
  require rank < rules.urgent.size, check < rules.checks.size
  decreases rank

  claim if rules.stages[check] <= rules.stages[rules.urgent[rank]] {
    is_ahead_for_a_mark(rules, check)
  }

  if rank > 0 {
    prove every senior in 0..rank {
      if rules.stages[check] <= rules.stages[rules.urgent[senior]] {
        is_ahead_for_a_mark(rules, check)
      }
    } by {
      ahead_for_a_mark(rules, senior, check)
    }
  }
}
