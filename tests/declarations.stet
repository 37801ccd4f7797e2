// All that a user gives a checker, for the tests and the benchmarks.

import checkorder { Check, Checker, Lookup, Options }

pub data Declarations<Name: Key + Copy + Owned + Shown> {
  checks: List<Check<Name, Name>> = [],
  lookups: List<Lookup<Name>> = [],
  options: Options = Options {},
}

pub fn Declarations.fresh(self) -> Checker<Name, Name> { Checker.new(@checks, @lookups, @options) }

pub fn Declarations.restore(self, saved: Str) -> Checker<Name, Name> {
  Checker.restore(saved, @checks, @lookups, @options)
}

pub fn Declarations.pool(self, start: Str?, workers: [Text]) -> Checker<Name, Name> {
  Checker.pool(start, workers, @checks, @lookups, @options)
}
