# Reviews

## 2027-01-09, second review, of d2246c3
Three bugs: two in what the order costs, and one in a pool's rates. No wrong verdict, lost tally or panic was found. The code is the same as in the first review, below, so its slow `finish` and its seven gaps still stand.

### Bug 1: where the dear checks apply to few records, the package goes on spending far more than the declared order
**Input.** Ten checks and the default options. One record in 500 is, say, a business. For those, check 1 costs 1,000 and fails 90% of the time, and eight more cost 100 each and never fail. The checks are declared in the cheapest order.

```stet
var checks: List<Check<Int, Int>> = [
  Check { name: 0, cost: 0 },
  Check { name: 1, cost: 1_000, prerequisites: [0] },
]
for name in 2..10 { checks.push(Check { name, cost: 100, prerequisites: [0] }) }

var checker = Checker.new(checks)
for record in 0..1_000_000 {
  var run = checker.start(if record % 500 == 0 { [] } else { [0] })
  while run.next() is some(task) {
    is_failed = task.check == 1 and (record / 500) % 10 != 0
    run.report(task.check, if is_failed { :failed } else { :passed })
  }

  _ = checker.finish(run)
}
```

**The right answer** is to spend near the declared order's 2,160,000. SPEC.md asks for a low expected cost. The outcomes are independent, the rates are steady, and the checks are each reached about 2,000 times, so none of README.md's warnings applies. It says that trying checks out cost 0.2% at the default half-life, in the worst setup tried. Rule 10 may well hold here, since it only speaks of the estimates.

**What it did.** It spent 3,523,200, or 63% more, and the second half of the records cost as much as the first. Check 2 never failed, yet ran ahead of the failing check on 95% of the businesses. The baseline was right, so the savings were negative. `order()` at the very end happens to be the declared one, so look at what was spent.

| Change | Spent, over the declared order |
|-|-|
| None | 63% |
| One record in 200 | 24% |
| One in 1,000, for 2,000,000 records | 67% |
| 30 checks that never fail, in place of eight | 197% |
| A `half_life` of 1,000,000 | 1% |

### Bug 2: a long list that's declared in a clearly cheaper order isn't run in it
**Input.** Declare 202 checks in this order, and a lookup that costs 1,000. Draw each outcome independently.
- A gate that costs 1, passes 10% of the time, and is otherwise reported as skipped.
- 100 pairs. The first of a pair needs the gate, costs 1, passes 20% of the time and is otherwise skipped. The second needs the first, costs 1, reads the lookup and fails 20% of the time.
- A check that needs the gate, costs 2,000 and fails 90% of the time.

**The right answer** is the declared order's 107 or so a record. README.md's cure for a poor heuristic is to "declare a long list in the best order that you know. Where that's clearly cheaper than the heuristic's, the package starts from yours instead." That's what helped in gap 3 of the first review, and here it doesn't.

**What it did.** With the default options, 500,000 records cost 150 each, or 39% and 40% more on two seeds. More evidence makes it worse. With a `half_life` of 10,000,000 and a `reorder_every` of 5,000, 2,000,000 records cost 196 each, or 83% more, and the dear check ended straight after the gate. If the gate always passes, it's within 1% of the declared order.

### Bug 3: a pool's failure rate can be 30 points out, even with one worker
**Input.** One check and the default options. A worker finishes 50,000 records that fail it. Of its next 100,000, all but every 100th leave the check out, and every tenth of those that it's handed fails. Then pool that one save, with no start.

**The right answer** is near the worker's own rate of 17.8%. README.md says that results fade "about as if one checker had finished the workers' records side by side", and here one checker did finish them. It gives 11 points as the worst for a jump from 100% to 0%, and only calls a pool rougher where the half-life over the number of workers is under four or over a million.

**What it did.** The pool's rate was 46.0%. With the records dealt out to four workers it was 48.3%, against one checker's 18.4%. It errs the other way too: where the first 50,000 passed and half of the later ones failed, it gave 26.8% for 45.7%. The tallies were right.

### For the owner to decide
README.md names each of these gaps, and the first review didn't list them.
1. **Checks that are left out together can cost 76% more than the declared order,** where README.md's example is 9%. Declare nine checks that cost 1, fail 30% of the time and share a lookup that costs 1,000, and then one that costs 2,400 and fails 90% of the time. Leave all ten out of 95% of the records.
2. **Raising `reorder_every`, as README.md advises for hundreds of checks, can be dear.** Declare a check that costs 100 and fails 99.9% of the time, and 200 that cost 20 and never fail. Over 200,000 records, that spent 8% more than the declared order at the default, and 58% more at 1,000.
3. **Pooling with an earlier round's start counts records twice,** with no warning. Two workers that each added 10 to a start of 1,000, pooled with the empty save before that, gave 2,020 records for 1,020.
4. **A user's proofs fail if the checks' names are a variant with one case,** as in `type Test = only`. With the two claims from test/user.sh, `stet prove` stops at the package's `Catalog.number_of`. The program still runs.
5. **Long lists of prerequisites are as slow as README.md says:** 36 s to declare 1,000 checks that each list all the earlier ones. Short lists can be slow too. With just three each, drawn from the 20 checks before, a reordering took up to 2 s for 1,000 checks, and 20 s for 3,000.

### What else was tried
All of it went through callers in other projects.
- A user's build and proofs with names that are records, tuples, variants that hold values, bytes, Chars, Bools, a Text with a `where`, and a type with its own `Shown`. All passed.
- The baseline, for 12 to 202 checks behind one that rejects 90% to 99.7% of up to 2,000,000 records. It was within 3.0% in 50 of 54 runs, and 4.7% out at worst.
- A search for setups of 9 to 24 checks that end in a dearer order than the declared one. One of 38 was over 3% dearer on a longer run, by 25%, and its dear checks applied to under 1% of the records, as in bug 1.
- 400 setups of 1,000 checks in chains, trees and layers, with at most one lookup each. No call took more than 6 s.
- 20 rounds of pooling pools, against pooling the same workers directly, with those workers as parallel tasks. The tallies and what was spent were the same, and the rates were within 0.1 of a point.
- Saving and pooling with no checks, names that are empty or hold a NUL or differ only in how an accent is written, a prerequisite that's listed twice, a run that's finished by the next round's pool, and two saves joined in one text, which is refused.

## 2027-01-09, of 45555b4 (urgent checks)
One bug, of speed. No wrong verdict, lost result or misplaced urgent check was found.

### Bug: a `finish` takes minutes if checks read several lookups and are often left out
**Input.** Declare 300 lookups that cost 100, and 1,000 checks that cost 1, with no prerequisites or marks. Each check reads a few of the lookups, and each record leaves out about 95% of the checks. All the rest pass.

```stet
var rng = random.new(1)
lookups = List.filled_by(300, name => Lookup { name, cost: 100 })
checks = List.filled_by(1_000, name => Check<Int, Int> {
  name,
  cost: 1,
  lookups: List.filled_by(reads, _ => rng.below(300)),
})

var checker = Checker.new(checks, lookups, Options { reorder_every })
for _ in 0..records {
  var run = checker.start(List<Int>.filled_by(1_000, name => name).filter(_ => rng.chance(0.95)))
  while run.next() is some(task) { run.report(task.check, :passed) }
  _ = checker.finish(run)
}
```

**The right answer** is seconds. A large list of rules, of which a few apply to each record, is an ordinary use. For 1,000 checks, README.md gives 3 ms a record "whether or not checks are skipped" and 0.6 s a reordering in its benchmarks, and warns only of long lists of prerequisites.

**What it did,** built by `stet build`:

| `reads` | `records` | `reorder_every` | In all | Slowest `finish` |
|-|-|-|-|-|
| 1 | 100 | 100 | 1.2 s | 0.08 s |
| 5 | 100 | 100 | 162 s | 16 s |
| 20 | 5 | 1,000,000 | 398 s | 107 s |

The last row shows that README.md's advice, to raise `reorder_every`, doesn't help with the first records. It's slow in similar setups too. One `finish` took 16 s where checks that read 10 lookups were left out through 50 common prerequisites, 13 s with 20 of 2,000 lookups each and nothing left out, and 3.7 s with just 300 checks that read 10 of 100.

### For the owner to decide
README.md or NOTES.md names each of these gaps. Each was tried, and could hurt a user.
1. **A wrong form can still hide a sanctions hit.** Declare `form`, then `age` (urgent, needs `form`), then `sanctions` (urgent, needs nothing). A record that would fail `form` and `sanctions` is only handed `form`. That's so even if it leaves out `age`, when nothing on that record calls for `form` to go first.
2. **A record is accepted without its urgent check if a prerequisite of that check is skipped or left out,** though the urgent check would have failed.
3. **A long order can cost over twice what it need,** where README.md says "about" 75% more. Declare a check that costs 4,000 and fails 90% of the time, and then 60 pairs: a check that costs 10 and always passes, and one that needs it, costs 1, fails 4% of the time and reads a shared lookup that costs 1,000. Over 100,000 records, each cost 3,537. With the dear check declared last, each cost 1,600.
4. **A program with no marks can stop building,** though the ticket says that it builds as it is. `Check { name, cost, prerequisites, lookups } = check` passed `stet check` before the ticket, and now fails. The previous version also refuses a new save that has no marks.
5. **A worker that drops a check and declares it again within a round, as in a rollback, upsets the pool.** If the start had 1,000 passes of that check and the worker then adds 10, the whole pool is refused. If the start had 5, it's accepted with 10 passes, and not 15.
6. **A worker's save that's given twice is counted twice,** with no warning: 200 records for 100.
7. **The savings can be far too high if checks fail together.** Declare checks that cost 5, 1,000 and 1, of which the first and last fail together on 90% of records. The savings were about 905 a record, where the truth was 4.

### What else was tried
All of it went through a caller in another project, and found nothing.
- 4,000 drawn declarations of up to seven checks, shuffled, with marks, ties, free checks, shared lookups and skips, against a search of every valid order. The urgent checks were as early as they could be, and no such order was cheaper at the learned estimates.
- The baseline against the declared order's real cost, with marks, in 917 setups whose checks were each reached 1,000 times. It was within 1.5%.
- 600 setups of four rounds of pooling, with 1 to 20 workers, some idle and each with its own marks. The tallies added up, the rates were plausible, and neither the workers' order nor a restore changed the save.
- 150 setups of 3 to 60 checks with no marks, against the version before the ticket. The orders and figures were the same, and its saves carried on exactly.
- Every cut of one save, and a change to each of its characters, which were all refused.
- The largest costs and options, a half-life of 1, the order before any record, and 10,000 checks with none or all urgent.
