# Notes

## Open questions
- **What becomes of a check whose prerequisite is skipped?** SPEC.md says that a skip isn't a pass, and that no check runs before its prerequisites. So here such a check doesn't apply either, and the record can be accepted without it. The other reading would run it anyway. A caller who wants that reports the prerequisite as passed.
- **What is the work saved measured against?** SPEC.md doesn't say. Here it's the order in which the checks were declared, also stopping at the first failure and sharing lookups. Comparing with running every check would give a larger figure, but would credit the order with what any order saves.

## Rules that must always hold
1. A record is accepted only after every check that applies to it has passed.
2. A record is rejected only if one of its checks failed. With rule 1, that means that the order never changes which records are accepted.
3. I'm never handed a check until all of its prerequisites have passed.
4. I'm never asked for the same lookup twice for one record, and I'm asked for each lookup that a check needs by the time I'm handed that check.
5. A check that was skipped, or never reached, counts as neither a pass nor a failure.
6. Once a check has failed, I'm asked for no more work on that record.
