# Reviews

## 2027-01-09, of 45555b4 (urgent checks)
One bug, of speed. No wrong verdict, lost result or misplaced urgent check was found.

### Bug: a `finish` takes minutes if checks read several lookups and are often left out
**Input.** Declare 300 lookups that cost 100, and 1,000 checks that cost 1, with no prerequisites or marks. Each check reads a few of the lookups, and each record leaves out about 95% of the checks. All the rest pass.

```stet
var rng = random.new(1)
lookups = List.filled_by(300, name => Lookup { name, cost: 100 })
checks = List.filled_by(1_000, name => Check<Int, Int> {
  name,
  cost: 1,
  lookups: List.filled_by(reads, _ => rng.below(300)),
})

var checker = Checker.new(checks, lookups, Options { reorder_every })
for _ in 0..records {
  var run = checker.start(List<Int>.filled_by(1_000, name => name).filter(_ => rng.chance(0.95)))
  while run.next() is some(task) { run.report(task.check, :passed) }
  _ = checker.finish(run)
}
```

**The right answer** is seconds. A large list of rules, of which a few apply to each record, is an ordinary use. For 1,000 checks, README.md gives 3 ms a record "whether or not checks are skipped" and 0.6 s a reordering in its benchmarks, and warns only of long lists of prerequisites.

**What it did,** built by `stet build`:

| `reads` | `records` | `reorder_every` | In all | Slowest `finish` |
|-|-|-|-|-|
| 1 | 100 | 100 | 1.2 s | 0.08 s |
| 5 | 100 | 100 | 162 s | 16 s |
| 20 | 5 | 1,000,000 | 398 s | 107 s |

The last row shows that README.md's advice, to raise `reorder_every`, doesn't help with the first records. It's slow in similar setups too. One `finish` took 16 s where checks that read 10 lookups were left out through 50 common prerequisites, 13 s with 20 of 2,000 lookups each and nothing left out, and 3.7 s with just 300 checks that read 10 of 100.

### For the owner to decide
README.md or NOTES.md names each of these gaps. Each was tried, and could hurt a user.
1. **A wrong form can still hide a sanctions hit.** Declare `form`, then `age` (urgent, needs `form`), then `sanctions` (urgent, needs nothing). A record that would fail `form` and `sanctions` is only handed `form`. That's so even if it leaves out `age`, when nothing on that record calls for `form` to go first.
2. **A record is accepted without its urgent check if a prerequisite of that check is skipped or left out,** though the urgent check would have failed.
3. **A long order can cost over twice what it need,** where README.md says "about" 75% more. Declare a check that costs 4,000 and fails 90% of the time, and then 60 pairs: a check that costs 10 and always passes, and one that needs it, costs 1, fails 4% of the time and reads a shared lookup that costs 1,000. Over 100,000 records, each cost 3,537. With the dear check declared last, each cost 1,600.
4. **A program with no marks can stop building,** though the ticket says that it builds as it is. `Check { name, cost, prerequisites, lookups } = check` passed `stet check` before the ticket, and now fails. The previous version also refuses a new save that has no marks.
5. **A worker that drops a check and declares it again within a round, as in a rollback, upsets the pool.** If the start had 1,000 passes of that check and the worker then adds 10, the whole pool is refused. If the start had 5, it's accepted with 10 passes, and not 15.
6. **A worker's save that's given twice is counted twice,** with no warning: 200 records for 100.
7. **The savings can be far too high if checks fail together.** Declare checks that cost 5, 1,000 and 1, of which the first and last fail together on 90% of records. The savings were about 905 a record, where the truth was 4.

### What else was tried
All of it went through a caller in another project, and found nothing.
- 4,000 drawn declarations of up to seven checks, shuffled, with marks, ties, free checks, shared lookups and skips, against a search of every valid order. The urgent checks were as early as they could be, and no such order was cheaper at the learned estimates.
- The baseline against the declared order's real cost, with marks, in 917 setups whose checks were each reached 1,000 times. It was within 1.5%.
- 600 setups of four rounds of pooling, with 1 to 20 workers, some idle and each with its own marks. The tallies added up, the rates were plausible, and neither the workers' order nor a restore changed the save.
- 150 setups of 3 to 60 checks with no marks, against the version before the ticket. The orders and figures were the same, and its saves carried on exactly.
- Every cut of one save, and a change to each of its characters, which were all refused.
- The largest costs and options, a half-life of 1, the order before any record, and 10,000 checks with none or all urgent.
