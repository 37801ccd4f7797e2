# checkorder
Orders a record's checks to reach a verdict at low expected cost. SPEC.md describes it.
