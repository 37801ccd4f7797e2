# Notes

## Open questions
- **Is a rougher baseline all right where seldom-reached checks are of just the same worth?** Rules 9 and 18 pull apart there. The longer the order remembers, the longer a check that was lucky stays at the back, where few records correct its rate. With eight such checks before a costly one, each reached about 4,000 times, the baseline was 5.5% too high on average. The previous version's was 1.3% too high, or about 4% with a long half-life. Only trying the checks out again and again kept it that low, so I've let the order's cost come first.

## Rules that must always hold
1. A record is accepted only after every check that applies to it has passed.
2. A record is rejected only if one of its checks failed. With rule 1, that means that the order never changes which records are accepted.
3. I'm never handed a check until all of its prerequisites have passed.
4. I'm never asked for the same lookup twice for one record, and I'm asked for each lookup that a check needs by the time I'm handed that check.
5. A check that was skipped, or never reached, counts as neither a pass nor a failure.
6. Once a check has failed, I'm asked for no more work on that record.
7. A check whose prerequisite is skipped or left out doesn't apply.
8. The work saved is measured against the declared order, which also stops at the first failure and shares its lookups.
9. When my checks' outcomes are independent, their rates are steady and each has been reached often, the baseline is close to what my declared order would really have cost (within 3%), however often a prerequisite is skipped.
10. With up to ten such checks, no other valid order that honors the marks is cheaper for the rates that have been learned, which are the estimates that README.md describes.
11. The same calls give the same figures every time.
12. A checker restored with the same declarations and options gives every answer that the saved one would have.
13. Pooling counts each record exactly once.
14. No saved text, whatever it holds, changes which records are accepted, or gets me a check before its prerequisites, or a lookup twice.
15. Later versions of the package still read what this one saves.
16. No cost, result or saved text moves an urgent check back. It comes as early as its prerequisites, and the urgent checks that are declared before it, allow.
17. Marks never change which records are accepted.
18. Checks that few records reach are ordered about as cheaply as if those were the only records.
19. A long list doesn't go on being run in an order that's clearly dearer, for what's been learned, than the one I declared, as far as the marks allow.
20. Pooling a lone worker at its own half-life doesn't change its failure rates.

## Other rules
- The baseline for the savings is the declared order, with each prerequisite moved up to just before the first check that needs it. The savings are negative if that order would have done better.
- In the baseline, a check with no results yet is taken to fail half of the time.
- A check that's reported as skipped costs what it declared, and the order allows for that work. One that's left out beforehand costs nothing.
- A check that doesn't apply is tallied as not reached if the record was rejected before its turn.
- A run keeps the order that it started with. Before there are any results, cheap checks go first, as far as the marks allow.
- An urgent check takes along a later urgent one that it needs. So if `a`, `b` and `c` are urgent and `a` needs `c`, the order is `c`, `a`, `b`.
- An urgent check's prerequisites go early even on a record that leaves it out.
- A task's lookups come in the order that its check lists them, and one that's listed twice counts once.
- A check's failure rate stays as it is until the check next passes or fails, however long that takes.
- An earlier version's save has no older results for the order, so its seldom-reached checks are tried out once more.
- If several checks would fail, which of them a rejection names depends on the order.
- If the declarations have several cycles, the error names just one of them.
- A record to which no check applies is accepted.
- A run can be finished by any checker with the same declarations. `finish` uses up the run even if it fails.
- Two sets of declarations are the same if they differ only in that one lists a prerequisite where the other has it moved up to, and they list the urgent checks in the same order. For a save, names count by their text.
- A check that's dropped in one release and declared again in a later one is new, if the save between them was made without it.
- Pooled workers are taken to have begun and ended together, each at its own steady pace, so one that stopped early counts as a slow one.
- A pool fades by the half-life that it's given, whatever the workers' own were. For rule 20, a worker's half-life is the one that it had when it saved.
- A pool compares all of a worker's tallies with the start's, even those of checks that it doesn't declare. For a check that the start doesn't have, the start's records count as not reached.
- If several things are wrong, the error is for the declarations, or else the start, or else the first such worker in my list. All the workers' texts are looked at first, then their counts of records, and then their tallies.
