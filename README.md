# checkorder
A Stet package that orders a record's checks to reach a verdict at a low expected cost. You declare the checks, their prerequisites, the lookups that they share and the costs. It hands you one check at a time, stops at the first failure, and learns from your results which order is cheapest. You run the checks and lookups yourself, so it never sees a record and uses no ports.

## Using it
Add it to your project with `stet add PATH/TO/THIS/FOLDER local/checkorder`.

```stet
import local/checkorder { Check, Checker, Lookup }

// Names can be your own variants, as here, or Texts or numbers.
type Test = has_name | is_known | in_credit
type Source = account

fn main() {
  var checker = Checker<Test, Source>.new(
    [
      Check { name: :is_known, cost: 1, lookups: [:account] },
      Check { name: :in_credit, cost: 1, prerequisites: [:is_known], lookups: [:account] },
      Check { name: :has_name, cost: 1 },
    ],
    [Lookup { name: :account, cost: 50 }],
  )

  accounts = Map<Text, Int>.of_pairs([("ann", 30), ("bo", -5)])
  for customer in ["ann", "", "bo"] {
    var run = checker.start(), balance: Int? = none
    while run.next() is some(task) {
      // A task lists only the lookups that are still to be fetched, so keep their results.
      for lookup in task.lookups {
        match lookup { :account => balance = accounts.get(customer) }
      }

      passes = match task.check {
        :has_name => not customer.is_empty()
        :is_known => balance is not none
        :in_credit => balance is some(amount) and amount >= 0
      }

      run.report(task.check, if passes { :passed } else { :failed })
    }

    match checker.finish(run) {
      :accepted => Console.print("'{customer}' is accepted")
      :rejected(check) => Console.print("'{customer}' fails {check}")
    }
  }

  Console.print("Spent {checker.savings.spent}, saved about {checker.savings.saved().round()}")
}
```
```text
'ann' is accepted
'' fails has_name
'bo' fails in_credit
Spent 107, saved about 51
```
demo/main.stet is a longer program, with checks that don't always apply.

| Call | What it does |
|-|-|
| `Checker.new(checks, lookups, options)` | Fails with a `BadDeclaration` for a repeated or unknown name, a negative cost or a cycle. Costs are whole numbers, in any one unit. |
| `checker.start(skipping: […])` | Begins a record, leaving out any checks that you know don't apply. Several runs can be open at once. |
| `run.next()` | Returns a check and the lookups to fetch before it, or none when the run can be finished. |
| `run.report(check, outcome)` | Takes `:passed`, `:failed`, or `:skipped` if the check turned out not to apply. |
| `checker.finish(run)` | Learns from the run, and returns `:accepted` or `:rejected(check)`. |
| `checker.order()` | The current order. |
| `checker.failure_rate(check)` | The check's recent failures as a share of its passes and failures, or none if it has never had either. |
| `checker.tally(check)` | How often it has passed, failed, been skipped, been left out and not been reached. |
| `checker.savings` | What was `spent`, an estimated `baseline` for the declared order, and their difference, `saved()`. |
| `checker.save()` | All that's been learned, as one line of ASCII text for you to store. |
| `Checker.restore(saved, checks, lookups, options)` | A checker that carries on from a save. |
| `Checker.pool(start, workers, checks, lookups, options)` | A checker with what several workers have learned since `start`, from one save of each. |

A call that's out of turn, or that names an unknown check, fails with a `Misuse`.

- **A check whose prerequisite is skipped or left out doesn't apply either,** and the record can be accepted without it. If it should still run, report the prerequisite as passed.
- **Fetch all of a task's lookups, even if you then skip its check,** since they won't be requested again.
- **If a lookup or a check breaks,** retry it yourself or drop the run. Don't report it as skipped, which could let the record through. Nothing is learned from a dropped run.

## Urgent checks
A dear check that seldom fails goes to the back, where a record that fails a cheap one never meets it. If you have to know its result, declare it with `is_urgent: true`.

```stet
import local/checkorder { Check, Checker }

fn main() {
  var checker = Checker<Text, Text>.new([
    Check { name: "form", cost: 1 },
    Check { name: "sanctions", cost: 40, is_urgent: true },
  ])

  Console.print(checker.order().join(", then "))
  var run = checker.start()
  while run.next() is some(task) {
    run.report(task.check, if task.check == "form" { :failed } else { :passed })
  }

  _ = checker.finish(run)
  Console.print("Spent {checker.savings.spent}, saved {checker.savings.saved()}")
}
```
```text
sanctions, then form
Spent 41, saved -40
```
An urgent check comes as early as it can, from the first record, whatever it costs and however seldom it fails. Urgent checks keep their declared order, and the rest are ordered for a low cost, allowing for the lookups that those will have fetched. An urgent check can be left out or skipped, and has a tally and a rate, like any other. Marks don't change which records are accepted, or the baseline, so the savings show what they cost you.

- **Prerequisites still come first.** They're moved up with the urgent check, and ordered for a low cost among themselves. One that's urgent too is moved up even if it's declared later.
- **A record still stops at its first failure.** So an urgent check isn't reached if one of its prerequisites fails, or an earlier urgent check, or one of that check's prerequisites.
- **A mark is part of the declarations.** If you restore or pool with one added or removed, that's in force at once, and the check keeps what was learned of it.

## Restarts, releases and workers
```stet
import local/checkorder { Check, Checker }

fn declared() -> List<Check<Text, Text>> {
  [Check { name: "has_name", cost: 1 }, Check { name: "is_short", cost: 1 }]
}

// A worker begins from a save, judges some records, and saves again.
fn work(start: Str, names: [Str]) -> Text {
  var checker = Checker.restore(start, declared())
  for name in names {
    var run = checker.start()
    while run.next() is some(task) {
      passes = if task.check == "has_name" { not name.is_empty() } else { name.size < 5 }
      run.report(task.check, if passes { :passed } else { :failed })
    }

    _ = checker.finish(run)
  }

  checker.save()
}

fn main() {
  // A restart: store the text before you stop, and restore it when you start again.
  var start = work(Checker.new(declared()).save(), ["ann", ""])
  Console.print("Restarted with {Checker.restore(start, declared()).records} records")

  // A round of pooling: every worker begins from `start`, and the pool's save is the next one.
  saves = [work(start, ["bo", "annabel"]), work(start, ["christopher"])]
  pooled = Checker.pool(start, saves, declared())
  start = pooled.save()
  Console.print("Pooled {pooled.records} records, {pooled.tally("is_short").failed} too long")
}
```
```text
Restarted with 2 records
Pooled 5 records, 2 too long
```
**Saving** changes nothing, and leaves out open runs. A save takes about 800 bytes for each check, and hardly grows with the records. Later versions of the package will read it. Earlier versions can't, so update whatever restores or pools before what saves.

**Restoring** with the same declarations and options carries on exactly as the saved checker would have. Otherwise the ones that you give are in force, and the order is worked out again at once. Checks are matched by their names as text. One that's still declared keeps its tally, rate and results, a new one counts the earlier records as not reached, and one that's gone is forgotten. The count of records and the savings carry on, and aren't repriced.

**Pooling** gives the start's records, tallies and savings once, plus what each worker added, and works out the order again. Pass `none` as the start if the workers began from nothing. They may be on different releases, and a worker's records count as not reached for a check that it didn't declare. The order that you list them in makes no difference, and with no workers it's the same as restoring the start.
- **It's your job to give just one save from each worker, and only from workers that began from that start.** A save with fewer records than the start, or a lower count in a tally, is refused. But not every stranger or repeated worker can be told apart, and the pool would count its records.
- **A failure rate is exact in two cases.** Until a half-life falls due on the pooled count, it's that of all the results together. And if just one worker added records, and its save has the pool's half-life, each check that it declared has that worker's own rate.
- **Otherwise it's an estimate, which can be out by anything up to 100 points** if the check's results changed during the round. It aims at the rate of one checker that finished the same records. But a save doesn't say when each result came, so the pool has to guess in two ways.
  - A save counts each kind of result at ten fixed half-lives, and the pool reads between the nearest two. Where a rate jumped from 100% to 0%, that was 1.5 points out on average, and 11 at worst. It's far rougher if many old results are followed by few new ones. Four workers gave 36% for 18% after a check came to apply to one record in 100, and the worst that a search found at the default half-life was 81% for 24%. It's also rougher if the half-life, divided by the number of workers, is under four or over a million.
  - The workers are taken to have run side by side, each at a steady pace. Where 99 had only failures, and then one had only passes, the pool gave 99% for 0%.

  Shorter rounds leave less to guess.

These three calls fail with a `BadSave` if two checks' names have the same text, or for a text that isn't a save, is cut short, has a character changed or brings the records to more than 2^62. It says which save was at fault: `:start`, which is also the one that you restore, or `:worker(index)`. White space around a text is ignored, and bad declarations fail as they do for `Checker.new`. A save's checksum shows damage, and not forgery. A forged one can give wrong figures and a dear order, but can't change which records are accepted, or move an urgent check back.

## How the order is chosen
A check that few records reach is judged only on those records, and is taken to fail as often as they leave plausible. So it gets moved forward and tried if it could be worth it. Old results fade, by half every `half_life` records (10,000), and the order is worked out again at least every `reorder_every` records (100). Both are `Options`. A short half-life means more trying out. With eight checks that never failed behind one that always did, that cost 0.4% at the default, 4% at 1,000 and 27% at 100.

Checks that few records reach are ordered about as cheaply as if those were the only records. For the order, a check's results last for about a half-life of the records that it's handed, or that were rejected before its turn at a cost that it might have cut. If its recent results rule out the older ones, only the recent ones count, so one that begins to fail is soon moved up. With nine checks that applied to one record in 500, a million records cost 1.3% more than the cheapest order. But if the other records are rejected by a dearer check that these needn't wait for, these might do better than it, so they go on being tried out. That added about 0.5% to what was spent.

With up to ten checks, the order is the cheapest one that honors the marks, for those estimates, however often a prerequisite is skipped. With more it's a heuristic's, which in 2,600 random trials of 12 to 20 checks averaged within 0.1% of the cheapest, and was about 4% dearer at worst. That isn't a bound. A search for bad cases found orders of 11 checks that were 75% dearer than the cheapest, and about as much can be lost where dozens of checks share a lookup and each has a prerequisite of its own. So declare a long list in the best order that you know. Each time, the heuristic's order is compared with yours on drawn records, however seldom a prerequisite passes. If yours is clearly cheaper for what's been learned, as far as the marks allow, the package uses it, or a cheaper one that it makes from it. Clearly means by 1%, and by three times the sample's error.

The savings are measured against the declared order, which would also have stopped at the first failure and shared its lookups. An accepted record costs the same in any order. A rejected one is replayed in the declared order, with outcomes drawn from their history for the checks that it never reached. For that, a check's results don't fade below a weight of 2,000, or more if the order goes by older ones, unless its later ones show that the records have changed. The draws are seeded, so the same calls always give the same figures.

### What the order and the savings assume
Both know that the checks behind a prerequisite apply to the same records. They assume the following, and no verdict depends on any of it.
- **Each check's own outcome (passed, failed or skipped) is independent of the others',** and of which checks you leave out. If your checks tend to fail together, or to be reported as skipped together, the order may not be the best and the baseline may be far too high or too low. With two checks that always failed together, it was ten times the real cost.
- **The order takes the checks that you leave out with `skipping` to be left out independently of each other,** except that those behind a prerequisite go with it. So if several checks apply to the same records, give them a prerequisite in common, which can cost 0, and leave out that. Without one, an order of nine checks was 9% dearer than the declared one. The baseline doesn't assume this, since it uses what you left out of each record.
- **Each check has been reached often,** which means about a thousand times. The baseline is then normally within 3% of what the declared order would have cost, for any number of checks and any prerequisites. It's still an estimate from a sample, and needs more records if much of the cost comes from something rare. With checks that had been reached only a few dozen times, it was up to 11% out. It also runs high where several checks of just the same worth come before a costly one, since one that's been lucky stays at the back, where little corrects its rate. With eight of those, that was 5.5% on average when each had been reached 4,000 times, and 2% at 20,000.
- **The rates are steady.** After they change, the baseline is out until each check has enough new results to show it. That takes a few half-lives, or for a small change or a very short half-life, a few thousand results. For a check that few records reach, a small change can take tens of thousands.

### Speed
The package's own work for a record, as bench/main.stet measures it, is about 2 µs with 10 checks, 60 µs with 100 and 3 ms with 1,000, whether or not checks are skipped. Most of that is reordering, which happens inside a `finish`, so with hundreds of checks raise `reorder_every`. With 1,000 that each read up to twenty lookups, one reordering takes up to about a second in most setups, and took 2.3 s in the worst that was found. That's because the search has a fixed allowance of work, and tries fewer orders once it's used up. Of the orders that were compared with an unlimited search's, most were within 1%, and the worst was 3% dearer.

With 1,000 checks, bench/saves.stet saves or restores in about a millisecond, and pools 100 workers in about 0.7 s. A pool, or a restore after a release, takes one reordering as well.

## What's proved
These are proved of a record, from `start` to `finish` (proved.stet). They hold for any checks and outcomes, and whatever the checker has learned, even from forged saves. A check *applies* unless it's left out or skipped, or one of its prerequisites doesn't apply.
- A record is accepted exactly when every check that applies to it passes, and only after each was handed out. So neither the order nor a mark ever changes acceptance. A rejection names a check that was handed out and failed.
- A record isn't rejected until each urgent check that applies to it has been handed out, unless the check that failed is urgent too, or is an urgent check's prerequisite at some depth.
- No check is handed out if you left it out, or before its prerequisites have passed, or twice, or after a failure.
- No lookup is requested twice for a record. A check's lookups have all been requested by the time it's handed out, and a task asks for no others.
- If you report on each task in turn, no call is refused, and `next` returns none in the end.
- Each check's tally gains just the pass, failure or skip that you reported for it, and otherwise counts it as left out or not reached. One that's skipped, left out or not reached keeps its failure rate.

These are proved of the calls themselves (checkorder.stet, src/, and `restart` and `shown_order` in proved.stet):
- No cost, result or saved text moves an urgent check back in `order()`. Only its own prerequisites, at any depth, come between it and the start, or the nearest urgent check that you declared before it. That a run follows `order()` is only tested.
- A `next`, `report` or `finish` that's out of turn is refused, and so is a `start` that names an unknown check. A refused call changes nothing, except that `finish` uses up its run.
- No call panics, except a `finish` of a checker's 2^63rd record. But both `Options` have to be at least 1, and your own code panics if it builds them with less.
- A checker of up to 2^62 records that's saved, and restored with the declarations and options that it was made from, is the same in every part, so it gives the same answers. That restore is never refused, and saving is refused only if two checks' names have the same text.
- If a restore succeeds, the count of records and the savings are the save's. A check that was saved keeps all that was learned of it, and a new one counts the earlier records as not reached.
- If a pool succeeds, its count of records and its tallies are the start's plus what each worker added. Reading the start's figures from its save is only tested.
- If a pool succeeds, just one worker added records, and its save has the pool's half-life, each check that both declare has that worker's failure rate. That the start's count of records is read rightly is only tested.
- The search for an order always ends, with each check once and after its prerequisites. That's also checked at run time, by a test that's proved never to fail.

The proofs assume that memory doesn't run out, and that Stet's libraries do what they say. They're checked with Texts as names. Those outside proved.stet are also checked with Ints, and with the demo's variants for the calls that it makes. If your own claims rely on the package, your build proves the package's for your types.

**Only tested:**
- How cheap the order is. Up to ten checks, it's compared with the cheapest of all that honor the marks, at the learned estimates. On drawn checks, longer orders are held to limits and to the declared order's cost, behind gates that pass as few as one record in a million, but no limit holds for all of them. Checks that few records reach are compared with the same checks alone.
- The failure rates' values, their fading, and how often the order is worked out again.
- The savings, which are compared with what the declared order really costs on simulated records, with prerequisites that are often skipped, and with short and long half-lives.
- A pool's other rates, and its fading and savings, which are compared with one checker's, and that the order of its workers doesn't matter.
- That a damaged text is refused, that a good save is accepted after a release, that a pool refuses just the workers that it should, and that the first version's saves still read.
- That the order is worked out again after a release or a pool, even if only a mark was removed, and that a new check has no rate.
- That no call takes more than a few seconds with 1,000 checks, in the setups of bench/shapes.stet, bench/lookups.stet and bench/saves.stet. The scripts in slow/ try more shapes and longer runs, and aren't part of the gate.
- That `Checker.new` accepts every valid declaration, which error a refusal gives, and whether a check that wasn't handed out counts as left out or as not reached.
- That `Checker.new`, `finish`, `save`, `restore` and `pool` return, and that the same calls give the same figures. None of them can use a clock or any other port.
