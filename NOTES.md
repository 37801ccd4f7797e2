# Notes

## Open questions
- **Which rates are the ones "that have been learned", in rule 10?** Here they're the estimates that README.md describes, which take a check to fail as often as its results leave plausible. That's a little above its `failure_rate`, so of two orders that are nearly tied, the one that's cheaper at the bare rates can lose. Going by the bare rates would leave a check stuck at the back after a few early passes. In the worst setup tried, this cost 0.2% with the default half-life, and 52% with one of 100.
- **Is the order good enough with more than ten checks?** It's normally within a few percent of the cheapest, but setups of 11 and of 101 checks are known where it's about 75% dearer. A wider search would find more of those, and make every reordering slower.
- **Should the savings allow for checks that fail together?** They don't, and with two that always did, the baseline was ten times the real cost. Measuring it would mean running some records in the declared order, which costs real work.
- **Should the order learn which checks are left out together?** It takes them to be independent unless they have a prerequisite in common, which made one order of nine checks 9% dearer than the declared one. The alternative is to remember the sets that are left out.

## Rules that must always hold
1. A record is accepted only after every check that applies to it has passed.
2. A record is rejected only if one of its checks failed. With rule 1, that means that the order never changes which records are accepted.
3. I'm never handed a check until all of its prerequisites have passed.
4. I'm never asked for the same lookup twice for one record, and I'm asked for each lookup that a check needs by the time I'm handed that check.
5. A check that was skipped, or never reached, counts as neither a pass nor a failure.
6. Once a check has failed, I'm asked for no more work on that record.
7. A check whose prerequisite is skipped or left out doesn't apply.
8. The work saved is measured against the declared order, which also stops at the first failure and shares its lookups.
9. When my checks' outcomes are independent and each has been reached often, the baseline is close to what my declared order would really have cost (within 3%), however often a prerequisite is skipped.
10. With up to ten such checks, no other valid order is cheaper for the rates that have been learned.
11. The same calls give the same figures every time.

## Other rules
- The baseline for the savings is the declared order, with each prerequisite moved up to just before the first check that needs it. The savings are negative if that order would have done better.
- In the baseline, a check with no results yet is taken to fail half of the time.
- A check that's reported as skipped costs what it declared, and the order allows for that work. One that's left out beforehand costs nothing.
- A check that doesn't apply is tallied as not reached if the record was rejected before its turn.
- A run keeps the order that it started with. Before there are any results, cheap checks go first.
- A task's lookups come in the order that its check lists them, and one that's listed twice counts once.
- A check's failure rate stays as it is until the check next passes or fails, however long that takes.
- If several checks would fail, which of them a rejection names depends on the order.
- If the declarations have several cycles, the error names just one of them.
- A record to which no check applies is accepted.
- A run can be finished by any checker with the same declarations. `finish` uses up the run even if it fails.
- What's been learned is kept in memory only.
