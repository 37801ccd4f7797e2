// Orders a record's checks to reach a verdict at a low expected cost.
//
// Declare the checks and lookups to a Checker. For each record, `start` a Run, do each task that it
// hands out and `report` the outcome, and then `finish` it to get the verdict.
//
// C is the type of the checks' names and L that of the lookups', such as Text or your own variant.

pub module

import ./src/catalog { Catalog }
import ./src/history { History }
import ./src/misses
import ./src/order { Order }
import ./src/plan { choose_order }
import ./src/pooling
import ./src/progress { Progress }
import ./src/saves { Learned, Release, Save, Worker }
import ./src/savings
import ./src/trail
import ./src/tallies

pub type Check<C: Owned, L: Owned> = catalog.Check<C, L>
pub type Lookup<L: Owned> = catalog.Lookup<L>
pub type BadDeclaration = catalog.BadDeclaration
pub type BadSave = saves.BadSave
pub type WhichSave = saves.WhichSave
pub type Outcome = progress.Outcome
pub type Tally = tallies.Tally
pub type Savings = savings.Savings

pub type Records = Int where it >= 1

pub data Options {
  // Each time that this many records have been finished, earlier results lose half of their weight.
  half_life: Records = 10_000,
  // The most records that are finished before the order is worked out again. It's done more often
  // at first, while each record tells more.
  reorder_every: Records = 100,
}

// How many more records an order lasts, if it's worked out after this many.
fn Options.reorder_gap(self, records: Int) -> Int { min(1 + records / 4, @reorder_every) }

// Fetch these lookups, and then run the check. It may also read those that earlier tasks fetched.
pub data Task<C: Owned, L: Owned> { check: C, lookups: List<L> }

// A rejection names the check that failed. Others might have too, had they been reached.
pub type Verdict<C: Owned> = accepted | rejected(C)

// A call that was out of turn, or named the wrong thing. It has changed nothing, except that
// `finish` always uses up its run.
pub type Misuse =
  | unknown_check(Text)
  | not_reported(Text)
  | not_awaited(Text)
  | unfinished
  | other_checker

Misuse is Shown {
  fn text(self) -> Text {
    match self {
      :unknown_check(name) => "the check {name} isn't declared"
      :not_reported(name) => "the outcome of {name} hasn't been reported"
      :not_awaited(name) => "{name} isn't the check that the run is waiting for"
      :unfinished => "the run has no verdict yet"
      :other_checker => "the run was started by a checker with other declarations"
    }
  }
}

pub type Checker<C: Key + Copy + Owned + Shown, L: Key + Copy + Owned + Shown> {
  internal readonly catalog: Frozen<Catalog<C, L>>,
  internal readonly options: Options,
  internal readonly current_order: Frozen<Order>,
  histories: List<History>,
  // How many records have been finished.
  pub readonly records: Int = 0,
  pub readonly savings: Savings = savings.none_yet(),
  records_until_reorder: Int = 1,
}
  claim @current_order.rules == @catalog.rules and @histories.size == @catalog.check_names.size
  claim 1 <= @records_until_reorder <= @options.reorder_every and @records >= 0

  // Each finished record is in exactly one of each check's counts.
  claim every each in @histories { tallies.records_in(each.tally) == @records }

// One record's checking. It can't be copied, as both copies would request the same lookups.
pub unique type Run<C: Key + Copy + Owned + Shown, L: Key + Copy + Owned + Shown> {
  internal readonly catalog: Frozen<Catalog<C, L>>,
  internal readonly progress: Progress,
}
  claim @progress.order.rules == @catalog.rules

pub fn Checker.new(
  checks: [Check<C, L>],
  lookups: [Lookup<L>] = [],
  options: Options = Options {},
) -> Checker<C, L> fails BadDeclaration uses nothing {
  claim never panics
  claim if succeeds { result.catalog.describes(checks, lookups) }

  catalog = Catalog.new(checks, lookups)
  histories = List.filled(checks.size, History.new())
  current_order = choose_order(catalog.rules, histories)
  Checker { catalog: Frozen.of(catalog), options, current_order, histories }
}

// Returns all that's been learned, as one line of ASCII text. Open runs aren't part of it.
pub fn Checker.save(self) -> Text fails BadSave uses nothing {
  claim never panics
  claim succeeds == @catalog.check_names.all_distinct(name => "{name}")
  claim if succeeds and @records <= saves.most_records { @is_saved_as(Save.parse(result)) }

  release = release_of(@catalog, @options)

  // allow(slow-guard): a `proved require` would be left to each user's build.
  learned = Learned.new(@records, @savings, release.checks, @histories)
  Save {
    learned,
    release,
    order: @current_order.checks,
    records_until_reorder: @records_until_reorder,
  }.text()
}

// The save holds every part of this checker.
spec fn Checker.is_saved_as(self, save: Save) -> Bool {
  is_release(save.release, @catalog, @options)
    and save.order == @current_order.checks
    and save.records_until_reorder == @records_until_reorder
    and save.learned.records == @records
    and identical(save.learned.savings, @savings)
    and every check, name in save.release.checks {
      identical(save.learned.histories.get(name), @histories[check])
    }
}

spec fn is_release<C: Key + Copy + Owned + Shown, L: Key + Copy + Owned + Shown>(
  release: Release,
  catalog: Catalog<C, L>,
  options: Options,
) -> Bool {
  release.checks == catalog.check_names.map(name => "{name}")
    and release.lookups == catalog.lookup_names.map(name => "{name}")
    and release.rules == catalog.rules.checks
    and release.lookup_costs == catalog.rules.lookup_costs
    and release.urgent == catalog.rules.urgent
    and release.half_life == options.half_life
    and release.reorder_every == options.reorder_every
}

// Carries on from a save. If the declarations or options differ from the saved checker's, the
// checks are matched by their names as text, and the order is worked out again.
pub fn Checker.restore(
  saved: Str,
  checks: [Check<C, L>],
  lookups: [Lookup<L>] = [],
  options: Options = Options {},
) -> Checker<C, L> fails BadDeclaration | BadSave uses nothing {
  claim never panics
  claim if succeeds {
    result.catalog.describes(checks, lookups) and result.options == options
  }

  claim if succeeds { result.records <= saves.most_records }
  claim if succeeds { result.has_all_of(Save.parse(saved).learned) }
  claim if succeeds {
    save = Save.parse(saved)
    every other: Checker<C, L> {
      if identical(other.catalog, result.catalog)
          and other.options == options
          and other.is_saved_as(save) {
        identical(result, other)
      }
    }
  }

  catalog = Catalog.new(checks, lookups)
  release = release_of(catalog, options)
  save = Save.parse(saved)
  if save.release == release
      and 1 <= save.records_until_reorder <= options.reorder_every
      and Order.checked(catalog.rules, save.order) is some(order) {
    return Checker {
      catalog: Frozen.of(catalog),
      options,
      current_order: Frozen.of(order),
      histories: save.learned.histories_of(release.checks),
      records: save.learned.records,
      savings: save.learned.savings,
      records_until_reorder: save.records_until_reorder,
    }
  }

  // allow(slow-guard): it's one text for each check.
  Checker.reordered(catalog, options, release.checks, save.learned)
}

// Adds up what workers have learned, from one save of each. They all have to have begun from
// `start`, or from nothing if that's none, but they may have had other declarations and options.
pub fn Checker.pool(
  start: Str?,
  workers: [Text],
  checks: [Check<C, L>],
  lookups: [Lookup<L>] = [],
  options: Options = Options {},
) -> Checker<C, L> fails BadDeclaration | BadSave uses nothing {
  claim never panics
  claim if succeeds {
    result.catalog.describes(checks, lookups) and result.options == options
  }

  claim if succeeds { result.records <= saves.most_records }

  // This is one claim, since a user's own proofs can get stuck if several of these read the saves.
  claim if succeeds {
    if workers.is_empty() and start is some(saved) {
      result.has_all_of(Save.parse(saved).learned)
    } else {
      (before, afters) = (saves.learned_at_start(start), saves.parse_workers(workers))
      result.counts_once(before, afters) and result.keeps_lone_rates(before, afters)
    }
  }

  if workers.is_empty() and start is some(saved) {
    return Checker.restore(saved, checks, lookups, options)
  }

  catalog = Catalog.new(checks, lookups)
  names = saves.texts_of(catalog.check_names)
  (before, afters) = (saves.learned_at_start(start), saves.parse_workers(workers))
  learned = pooling.pool(names, before, afters, options.half_life)

  // allow(slow-guard): it's one text for each check.
  Checker.reordered(catalog, options, names, learned)
}

// Each record is counted exactly once, in the total and in every tally.
spec fn Checker.counts_once(self, start: Learned, workers: [Worker]) -> Bool {
  @records == pooling.records_of(start, workers) and every check, name in @catalog.check_names {
    every count: tallies.Count {
      count.of(@histories[check].tally) == pooling.total_of(start, workers, "{name}", count)
    }
  }
}

// If just one worker added records, at this half-life, the checks that it declared have its rates.
spec fn Checker.keeps_lone_rates(self, start: Learned, workers: [Worker]) -> Bool {
  every at, worker in workers {
    if pooling.is_lone(at, start, workers, @options.half_life) {
      every check, name in @catalog.check_names {
        if worker.learned.histories.get("{name}") is some(own) {
          identical(@histories[check].failure_rate(), own.failure_rate())
        }
      }
    }
  }
}

fn Checker.reordered(
  take catalog: Catalog<C, L>,
  options: Options,
  names: [Text],
  learned: Learned,
) -> Checker<C, L> {
  // A user's build couldn't prove this for a pool, so it isn't `proved`.
  require names == catalog.check_names.map(name => "{name}")

  claim identical(result.catalog, Frozen.of(catalog)) and result.options == options
  claim result.has_all_of(learned)

  histories = learned.histories_of(names)
  Checker {
    current_order: choose_order(catalog.rules, histories),
    catalog: Frozen.of(catalog),
    options,
    histories,
    records: learned.records,
    savings: learned.savings,
    records_until_reorder: options.reorder_gap(learned.records),
  }
}

// Each declared check has the history that was learned under its name, or else was never reached.
spec fn Checker.has_all_of(self, learned: Learned) -> Bool {
  @records == learned.records
    and identical(@savings, learned.savings)
    and every check, name in @catalog.check_names {
      (if learned.histories.get("{name}") is some(saved) { identical(@histories[check], saved) })
        and every count: tallies.Count {
          count.of(@histories[check].tally) == learned.count_of("{name}", count)
        }
    }
}

fn release_of<C: Key + Copy + Owned + Shown, L: Key + Copy + Owned + Shown>(
  catalog: Catalog<C, L>,
  options: Options,
) -> Release {
  claim succeeds == catalog.check_names.all_distinct(name => "{name}")
  claim if succeeds {
    is_release(result, catalog, options) and result.checks.all_distinct(name => name)
  }

  Release {
    checks: saves.texts_of(catalog.check_names),
    lookups: catalog.lookup_names.map(name => "{name}"),
    rules: catalog.rules.checks,
    lookup_costs: catalog.rules.lookup_costs,
    urgent: catalog.rules.urgent,
    half_life: options.half_life,
    reorder_every: options.reorder_every,
  }
}

// The order that the next record's checks will be handed out in.
pub fn Checker.order(self) -> List<C> {
  claim never panics

  @current_order.checks.map(check => @catalog.check_names[check])
}

// Begins a record. The checks in `skipping` don't apply to it, and nor do those that depend on
// them.
pub fn Checker.start(self, skipping: [C] = []) -> Run<C, L> fails Misuse {
  claim never panics
  claim succeeds == every name in skipping { @catalog.check_names.has(name) }
  claim if succeeds {
    every check, name in @catalog.check_names {
      result.progress.is_in_skipping[check] == skipping.has(name)
    }
  }

  var is_in_skipping = List.filled(@current_order.checks.size, false)
  for name in skipping { is_in_skipping[@number_of(name)] = true }
  Run { catalog: @catalog, progress: Progress.new(@current_order, is_in_skipping) }
}

// Returns the next thing to do, or none when the run is ready to be finished.
pub fn Run.next(edit self) -> Task<C, L>? fails Misuse {
  claim never panics
  claim fails == (old @progress.state is :waiting)
  claim if fails { identical(self, old self) }
  claim if succeeds and result is some(task) {
    task.check == @current_name() and @newly_needs(task.lookups, old @progress.is_requested)
  }

  if @progress.state is :waiting { fail Misuse.not_reported("{@current_name()}") }
  request = try @progress.next()
  Task {
    check: @catalog.check_names[request.check],
    lookups: request.lookups.map(lookup => @catalog.lookup_names[lookup]),
  }
}

// These are the current check's lookups that hadn't been requested, once each, and now they have.
spec fn Run.newly_needs(self, lookups: [L], was_requested: [Bool]) -> Bool {
  require @progress.state is :waiting and was_requested.size == @catalog.lookup_names.size

  needed = @catalog.rules.checks[@progress.current()].lookups
  lookups.all_distinct(name => name)
    and (every name in lookups { @catalog.lookup_names.has(name) })
    and every number, name in @catalog.lookup_names {
      lookups.has(name) == (needed.has(number) and not was_requested[number])
        and @progress.is_requested[number] == (needed.has(number) or was_requested[number])
    }
}

// Gives the outcome of the last task. It names the check, so that a late or repeated report can't
// be taken for another check's.
pub fn Run.report(edit self, check: C, outcome: Outcome) fails Misuse {
  claim never panics
  claim succeeds == (old @progress.state is :waiting and check == (old self).current_name())
  claim if fails { identical(self, old self) }

  if @progress.state is not :waiting or check != @current_name() {
    fail Misuse.not_awaited("{check}")
  }

  @progress.report(outcome)
}

// Ends a run whose `next` has returned none, learns from it and returns its verdict.
pub fn Checker.finish(edit self, take run: Run<C, L>) -> Verdict<C> fails Misuse uses nothing {
  claim never panics except [too_many_records]
  claim succeeds == (run.catalog == old @catalog and run.progress.state is :accepted | :rejected)
  claim if fails { identical(self, old self) }
  claim if succeeds { @has_learned(run.progress, old self) }
  claim if succeeds {
    match result {
      :accepted => run.progress.state is :accepted
      :rejected(check) => run.progress.state is :rejected and check == run.current_name()
    }
  }

  if run.catalog != @catalog { fail Misuse.other_checker }
  if run.progress.state is :ready | :waiting { fail Misuse.unfinished }
  @learn(run.progress)
  if run.progress.state is :accepted { :accepted } else { :rejected(run.current_name()) }
}

// How often a check has lately failed, of the times that it passed or failed. It's none until then.
pub fn Checker.failure_rate(self, check: C) -> F64? fails Misuse {
  claim never panics

  @histories[@number_of(check)].failure_rate()
}

pub fn Checker.tally(self, check: C) -> Tally fails Misuse {
  claim never panics

  @histories[@number_of(check)].tally
}

// This is `before` with one more record, and each check's status is in that check's own history.
spec fn Checker.has_learned(self, done: Progress, before: Checker<C, L>) -> Bool {
  identical(@catalog, before.catalog)
    and @options == before.options
    and @records == before.records + 1
    and done.statuses.size == @histories.size
    and every check, status in done.statuses {
      (now, then) = (@histories[check], before.histories[check])
      tallies.is_counted(status, then.tally, now.tally)
        and (status is :reported(:passed | :failed)
          or identical(now.failure_rate(), then.failure_rate()))
    }
}

fn Checker.learn(edit self, done: Progress) {
  proved require done.order.rules == @catalog.rules

  claim never panics except [too_many_records]
  claim @has_learned(done, old self)

  records = @records.checked_add(1) else too_many_records()
  savings.add(edit @savings, done, @histories, @records)
  spec before = @histories
  for check, rule in @catalog.rules.checks {
    invariant @histories.size == before.size
    invariant every other, each in @histories {
      if other < check {
        history.is_added(done.statuses[other], before[other], each)
      } else {
        identical(each, before[other])
      }
    }

    prerequisites_passed = rule.prerequisites.all(each => done.statuses[each] is :reported(:passed))
    @histories[check].add(done.statuses[check], prerequisites_passed)
  }

  @records = records
  misses.count(edit @histories, done)
  if @records % @options.half_life == 0 {
    all = trail.Span { from: 0, to: @records }.weight(@options.half_life)
    for edit each in @histories { each.fade(all, @options.half_life) }
  }

  due = trail.levels_due(@records)
  if due > 0 {
    for edit each in @histories { each.fade_trails(due) }
  }

  @records_until_reorder -= 1
  if @records_until_reorder == 0 {
    @current_order = choose_order(@catalog.rules, @histories)
    @records_until_reorder = @options.reorder_gap(@records)
  }
}

// At a billion records a second, this takes 292 years.
fn too_many_records() -> never { panic("2^63 records have been finished") }

fn Checker.number_of(self, check: C) -> Size {
  @catalog.number_of(check) else fail Misuse.unknown_check("{check}")
}

fn Run.current_name(self) -> C {
  require @progress.state is :waiting | :rejected

  @catalog.check_names[@progress.current()]
}
