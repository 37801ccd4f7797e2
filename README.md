# checkorder
This Stet package is for programs that put each record through several checks, where one failure is enough to reject it. It learns from your results which order of the checks is cheapest, so that a bad record is rejected before the costly work is done. The order never changes which records are accepted.

You declare the checks, their costs, their prerequisites and the lookups that they share. The package hands you one check at a time, and you run it and report the outcome. It never sees a record, and uses no ports.

## Checking records
Add the package to your project with `stet add PATH/TO/THIS/FOLDER local/checkorder`. Then put this in src/main.stet, and `stet run` prints the lines below it.

```stet
import local/checkorder { Check, Checker, Lookup }

// Names can be your own variants, as here, or Texts or numbers.
type Test = has_name | is_known | in_credit
type Source = account

fn main() {
  var checker = Checker<Test, Source>.new(
    [
      Check { name: :is_known, cost: 1, lookups: [:account] },
      Check { name: :in_credit, cost: 1, prerequisites: [:is_known], lookups: [:account] },
      Check { name: :has_name, cost: 1 },
    ],
    [Lookup { name: :account, cost: 50 }],
  )

  accounts = Map<Text, Int>.of_pairs([("ann", 30), ("bo", -5)])
  for customer in ["ann", "", "bo"] {
    var run = checker.start(), balance: Int? = none
    while run.next() is some(task) {
      // A task lists only the lookups that are still to be fetched, so keep their results.
      for lookup in task.lookups {
        match lookup { :account => balance = accounts.get(customer) }
      }

      passes = match task.check {
        :has_name => not customer.is_empty()
        :is_known => balance is not none
        :in_credit => balance is some(amount) and amount >= 0
      }

      run.report(task.check, if passes { :passed } else { :failed })
    }

    match checker.finish(run) {
      :accepted => Console.print("'{customer}' is accepted")
      :rejected(check) => Console.print("'{customer}' fails {check}")
    }
  }

  Console.print("Spent {checker.savings.spent}, saved about {checker.savings.saved().round()}")
}
```
```text
'ann' is accepted
'' fails has_name
'bo' fails in_credit
Spent 107, saved about 51
```
demo/main.stet is a longer program, with checks that don't always apply.

- **Tell the package when a check doesn't apply.** If you know beforehand, leave it out by naming it in `skipping`. If you find out as you run it, report it as `:skipped`.
- **A check whose prerequisite is skipped or left out doesn't apply either,** even if it's urgent, and the record can be accepted without it. If it should still run, report the prerequisite as passed.
- **Fetch all of a task's lookups, even if you then skip its check,** since they won't be requested again.
- **If a lookup or a check breaks, retry it or drop the run.** Don't report it as skipped, which could let the record through. Nothing is learned from a dropped run.

| Call | What it does |
|-|-|
| `Checker.new(checks, lookups, options)` | Makes a checker. Costs are whole numbers, in any one unit. |
| `checker.start(skipping: […])` | Begins a record. Several runs can be open at once. |
| `run.next()` | Returns a check and the lookups to fetch before it, or none when the run can be finished. |
| `run.report(check, outcome)` | Takes `:passed`, `:failed` or `:skipped`. |
| `checker.finish(run)` | Learns from the run, and returns `:accepted` or `:rejected(check)`. |
| `checker.order()` | Returns the current order. |
| `checker.failure_rate(check)` | Returns the check's recent failures as a share of its passes and failures, or none if it has had neither. |
| `checker.tally(check)` | Counts how often it has passed, failed, been skipped, been left out and not been reached. It's also left out if a prerequisite doesn't apply. |
| `checker.savings` | Has what was `spent`, an estimated `baseline` for the order that you declared, and their difference, `saved()`. |

A repeated or unknown name, a negative cost or a cycle in the declarations is a `BadDeclaration`. A call that's out of turn, or that names an unknown check, fails with a `Misuse`.

The order goes by estimates. A check is taken to fail as often as its results leave plausible, so one that few records have reached is moved up and tried if it could be worth it. There are two `Options`. Old results fade by half every `half_life` records (10,000), and the order is worked out again at least every `reorder_every` records (100).

## Urgent checks
A dear check that seldom fails goes to the back, where a record that fails a cheap one never meets it. If you have to know its result, mark it with `is_urgent: true`.

```stet
import local/checkorder { Check, Checker }

fn main() {
  var checker = Checker<Text, Text>.new([
    Check { name: "form", cost: 1 },
    Check { name: "sanctions", cost: 40, is_urgent: true },
  ])

  Console.print(checker.order().join(", then "))
  var run = checker.start()
  while run.next() is some(task) {
    run.report(task.check, if task.check == "form" { :failed } else { :passed })
  }

  _ = checker.finish(run)
  Console.print("Spent {checker.savings.spent}, saved {checker.savings.saved()}")
}
```
```text
sanctions, then form
Spent 41, saved -40
```
An urgent check comes as early as it can, whatever it costs. Urgent checks keep their declared order, except that each one's prerequisites are moved up ahead of it. So if `a`, `b` and `c` are urgent and `a` needs `c`, the order is `c`, `a`, `b`. The other checks are ordered for a low cost. Marks don't change the baseline, so the savings show what they cost you.

## Restarts, releases and workers
```stet
import local/checkorder { Check, Checker }

fn declared() -> List<Check<Text, Text>> {
  [Check { name: "has_name", cost: 1 }, Check { name: "is_short", cost: 1 }]
}

// A worker begins from a save, judges some records, and saves again.
fn work(start: Str, names: [Str]) -> Text {
  var checker = Checker.restore(start, declared())
  for name in names {
    var run = checker.start()
    while run.next() is some(task) {
      passes = if task.check == "has_name" { not name.is_empty() } else { name.size < 5 }
      run.report(task.check, if passes { :passed } else { :failed })
    }

    _ = checker.finish(run)
  }

  checker.save()
}

fn main() {
  // A restart: store the text before you stop, and restore it when you start again.
  var start = work(Checker.new(declared()).save(), ["ann", ""])
  Console.print("Restarted with {Checker.restore(start, declared()).records} records")

  // A round of pooling: every worker begins from `start`, and the pool's save is the next one.
  saves = [work(start, ["bo", "annabel"]), work(start, ["christopher"])]
  pooled = Checker.pool(start, saves, declared())
  start = pooled.save()
  Console.print("Pooled {pooled.records} records, {pooled.tally("is_short").failed} too long")
}
```
```text
Restarted with 2 records
Pooled 5 records, 2 too long
```
**`checker.save()`** returns all that's been learned, apart from open runs, as one line of ASCII text with about 800 bytes for each check.

**`Checker.restore(saved, checks, lookups, options)`** carries on exactly as the saved checker would have. If you've changed the declarations, the marks or the options, the new ones are in force at once. Checks are matched by their names as text, so one that's still declared keeps its results, a new one starts with none, and one that's gone is forgotten.

**`Checker.pool(start, workers, checks, lookups, options)`** adds up what several workers have learned since `start`, which is `none` if they began from nothing. The workers can be on different releases, and you can list them in any order.

These calls fail with a `BadSave` if two checks' names have the same text, if a text is damaged or isn't a save, or if a worker has a lower count than the start. The error says which save was at fault.

## Limits
None of these limits changes which records are accepted.

### The order
- **Checks that you leave out together can be ordered badly,** since the package takes them to be left out independently. Where they shared a lookup, that cost 127% more than the declared order. Give them a prerequisite in common, which can cost 0, and leave out that.
- **With more than ten checks, the order may not be the cheapest.** Random lists of up to 20 came within about 4%, but there's no bound. Sixty pairs of checks on one lookup, with a dear rival declared first, cost 123% more than running it last would. Declare a long list in the best order that you know, since the package falls back on yours if it's clearly cheaper.
- **Checks that tend to fail together, or to be skipped together, mislead the order and the baseline.** With two that always failed together, the baseline was ten times the real cost. Make them one check, or give those that are skipped together a common prerequisite.
- **Raising `reorder_every` can be dear.** With 201 checks, 1,000 cost 58% more than the declared order, against 8% at the default. Keep the default, unless you've compared `savings.spent` on your own records.
- **A short `half_life` means more trying out.** In one setup that cost 0.4% at the default, and 27% at 100. Shorten it only if your records change that quickly.
- **Checks that few records reach cost a little more than they would alone.** Nine that applied to one record in 500 cost 1.3% more than the cheapest order. If the other records are rejected by a dearer check that these needn't wait for, they go on being tried out, which added 0.5%. If that check always applies, make it their prerequisite.
- **A record stops at its first failure, even if an urgent check is still to come.** The failure can be that of an urgent check's prerequisite, which goes early even on a record that leaves that urgent check out. Declare first the urgent check that matters most, and give it no prerequisites if it must always run.

### The baseline
- **It's an estimate from a sample.** It's normally within 3% once each check has been reached about a thousand times, and was up to 11% out after a few dozen. Wait for the tallies to show that many, or more if much of the cost comes from something rare.
- **It runs high where seldom-reached checks of just the same worth come before a costly one.** With eight of those, it was over 3% out in 16 of 24 runs, and about 7% at worst. That shrinks as they're reached more, so until then take the savings to be a little lower.
- **It lags when the rates change.** Allow a few half-lives before you trust it again, or tens of thousands of results for a small change in a check that few records reach.

### Saves and pools
- **A pool can't tell if you give it too early a start, or one worker's save twice,** and then counts records twice. Two workers that each added 10 records to a start of 1,000 gave 2,020 when pooled with the empty save before it. Store each round's start with its saves, and give one save for each worker.
- **A worker that drops a check and declares it again within a round upsets the pool,** as can happen in a rollback. The pool is refused for a lower count, or if the worker has caught up, silently loses the start's results for that check. Pool and begin a new round before you declare it again, or leave that worker's save out.
- **A pool's failure rates can be out by up to 100 points if a check's results changed during the round,** since a save doesn't say when each result came. Four workers gave 36% for 18%, and five gave 81% for 24%, where few results followed many old ones. Workers are also taken to have run side by side, so 99 with only failures and then one with only passes gave 99% for 0%. Pool often. The rates are exact until a half-life falls due, and for a lone worker whose save has the pool's half-life.
- **Earlier versions of the package may not read a later one's saves.** Update whatever restores or pools before what saves.
- **A save's checksum shows damage, and not forgery.** A forged save can give wrong figures and a dear order, so store saves where only you can write.

### Speed
- **Reordering happens inside `finish`, `new`, `pool` and a `restore` after a change, and is slow for a long list.** The package takes about 2 µs a record with 10 checks, 60 µs with 100 and 3 ms with 1,000. With 1,000, one reordering can take a second or two, and with 3,000 it took 10 s. Act on a failure as you report it, and call `finish` where nobody is waiting for it.
- **The search stops early on the hardest long lists,** such as 1,000 checks that each read many lookups. That made their orders 3% dearer at worst, and a good declared order helps here too.

## What's proved
A check *applies* unless it's left out or skipped, or one of its prerequisites doesn't apply. These are proved of a record, for any checks and outcomes, and whatever the checker has learned, even from forged saves:
- A record is accepted exactly when every check that applies to it passes, and only after each was handed out. A rejection names a check that was handed out and failed.
- A record isn't rejected until each urgent check that applies to it has been handed out, unless the check that failed is urgent too, or is an urgent check's prerequisite at some depth.
- No check is handed out if you left it out, or before its prerequisites have passed, or twice, or after a failure.
- No lookup is requested twice for a record. A check's lookups have all been requested by the time it's handed out, and a task asks for no others.
- If you report on each task in turn, no call is refused, and `next` returns none in the end.
- Each check's tally gains just the outcome that you reported for it, and otherwise counts it as left out or not reached. Only a pass or a failure changes its failure rate.

These are proved of the calls:
- The search for an order always ends, with each check once and after its prerequisites.
- In `order()`, only an urgent check's own prerequisites, at any depth, come between it and the start, or the nearest urgent check that you declared before it.
- A `next`, `report` or `finish` that's out of turn is refused, and so is a `start` that names an unknown check. A refused call changes nothing, except that `finish` uses up its run.
- No call panics, except a `finish` of a checker's 2^63rd record. But your own code panics if it builds `Options` with a value below 1.
- A checker of up to 2^62 records that's saved, and restored with the declarations and options that it was made from, is the same in every part. That restore is never refused, and saving is refused only if two checks' names have the same text.
- If a restore succeeds, the count of records and the savings are the save's. A check that was saved keeps all that was learned of it, and a new one counts the earlier records as not reached.
- If a pool succeeds, its count of records and its tallies are the start's plus what each worker added. If just one worker added records, and its save has the pool's half-life, each check that both declare has that worker's failure rate.

The proofs assume that memory doesn't run out, and that Stet's libraries do what they say. They're checked with Texts as names, and those outside proved.stet also with Ints. If your own claims rely on the package, your build proves the package's for your types.

## What's only tested
- The order's cost is compared with the cheapest order's for up to ten checks, and with the declared order's for longer lists. Checks that few records reach are compared with the same checks alone.
- The savings are compared with what the declared order really costs on simulated records.
- A pool's other rates, its fading and its savings are compared with one checker's. That it reads the start's figures rightly, and that the order of its workers doesn't matter, are only tested too.
- Tests cover the failure rates' values and their fading, when the order is worked out again, that a run follows `order()`, and whether a check counts as left out or as not reached.
- Tests cover which declarations and saves are accepted, which error a refusal gives, and that earlier versions' saves still read.
- Tests show that the same calls give the same figures, and that `new`, `finish`, `save`, `restore` and `pool` return, within seconds for 1,000 checks.

## Working on the package
The calls are in checkorder.stet, the claims about a whole record are in proved.stet, and each file in src/ begins by saying what it's for. NOTES.md has the rules, including the finer ones that this page leaves out.

A change has to pass `stet prove --thorough` and `stet test --thorough --scripts`, which also runs the examples above. The scripts in slow/ try more shapes and longer runs, and `sh bench/run.sh main` measures the time for each record.
