// Compares what a long list behind a gate costs with what its declared order does. It fails if
// that's over 5% more.

import checkorder { Options }
import random
import ../tests/setups

fn is_cheap(records: Size, options: Options) -> Bool {
  setup = setups.pairs_behind_gate(options)
  var rng = random.new(1)
  trial = setup.trial(records, _ => setup.random_record(edit rng))
  ratio = trial.checker.savings.spent / F64(trial.declared_cost)
  each_record = trial.declared_cost / records
  Console.print("{records} records: {ratio.to_fixed(3)} times the declared {each_record} each")
  ratio <= 1.05
}

fn main() -> u8 {
  are_cheap = [
    is_cheap(500_000, Options {}),
    is_cheap(2_000_000, Options { half_life: 10_000_000, reorder_every: 5_000 }),
  ]

  if are_cheap.has(false) { 1 } else { 0 }
}
