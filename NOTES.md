# Notes

## Rules that must always hold
1. A record is accepted only after every check that applies to it has passed, even if that's none of them, and is rejected only if one of its checks failed. So no order, mark or saved text changes which records are accepted.
2. I'm never handed a check until all of its prerequisites have passed, whatever a saved text holds. If one of them is skipped or left out, the check doesn't apply.
3. I'm asked for each lookup that a check needs by the time I'm handed that check, and never twice for one record, whatever a saved text holds.
4. Once a check has failed, I'm asked for no more work on that record.
5. A check that was skipped, or never reached, counts as neither a pass nor a failure.
6. No cost, result or saved text moves an urgent check back. It comes as early as its prerequisites, and the urgent checks that are declared before it, allow.
7. With up to ten checks, no other valid order that honors the marks is cheaper for the estimates that have been learned, if the checks' outcomes, and which of them I leave out, are independent.
8. A long list doesn't go on being run in an order that's clearly dearer, for what's been learned, than the one I declared, as far as the marks allow.
9. The baseline is an estimate of what my declared order would have cost, with [the limits that README.md gives](README.md#limits). That order has each prerequisite moved up to just before the first check that needs it, stops at the first failure and shares its lookups. Where a closer baseline would take a dearer order, the order's cost comes first.
10. Checks that few records reach are ordered about as cheaply as if those were the only records, within [the limits that README.md gives](README.md#limits).
11. The same calls give the same figures every time.
12. A checker restored with the same declarations and options gives every answer that the saved one would have.
13. Later versions of the package still read what this one saves.
14. Pooling counts each record exactly once, given one save from each worker and the start that they began from.
15. Pooling a lone worker at its own half-life, which is the one that it had when it saved, doesn't change its failure rates.

## Other rules
- Before there are any results, cheap checks go first, as far as the marks allow. A run keeps the order that it started with.
- For the order, a check's results last for about a half-life of the records that it's handed, or that were rejected before its turn at a cost that it might have cut. If its recent results rule out the older ones, only the recent ones count, so one that begins to fail is soon moved up.
- In rule 8, clearly dearer means by 1%, and by three times the error of a sample of drawn records.
- An urgent check's prerequisites are ordered for a low cost among themselves, and the later checks allow for the lookups that have been fetched by then.
- If several checks would fail, which of them a rejection names depends on the order.
- A task's lookups come in the order that its check lists them, and one that's listed twice counts once.
- A check that's reported as skipped costs what it declared, and the order allows for that work. One that's left out beforehand costs nothing.
- A check that doesn't apply is tallied as not reached if the record was rejected before its turn.
- For the baseline, a rejected record is replayed in the declared order, with outcomes drawn from their history for the checks that it never reached. One with no results yet is taken to fail half of the time. Those results don't fade below a weight of 2,000, unless later ones show that the records have changed.
- If the declarations have several cycles, the error names just one of them.
- A run can be finished by any checker with the same declarations. Two sets are the same if they differ only in that one lists a prerequisite where the other has it moved up to, and they list the urgent checks in the same order. For a save, names count by their text.
- A restore with other declarations keeps the count of records and the savings, and doesn't reprice them.
- White space around a save is ignored. A save or a pool with more than 2^62 records is refused.
- An earlier version's save may have only the recent results for the order, and then its seldom-reached checks are tried out once more.
- A pool fades by the half-life that it's given, whatever the workers' own were. A worker that stopped early counts as a slow one. With no workers, pooling is the same as restoring the start.
- A pool compares all of a worker's tallies with the start's, even those of checks that it doesn't declare. For a check that the start or a worker doesn't have, its records count as not reached.
- If several things are wrong, the error is for the declarations, or else the start, or else the first such worker in my list. All the workers' texts are looked at first, then their counts of records, and then their tallies.
