// How the order follows the results, over many records.

import checkorder { Check, Checker, Options }
import random
import ./judging { judge }

type Name = a | b | c

fn checker_costing(costs: [Int], options: Options = Options {}) -> Checker<Name, Text> {
  checks =
    List<Check<Name, Text>>.filled_by(costs.size, i => Check { name: Name.all[i], cost: costs[i] })
  Checker<Name, Text>.new(checks, [], options)
}

// Judges records whose checks fail at these rates.
fn feed(edit checker: Checker<Name, Text>, records: Int, rates: [F64]) {
  var rng = random.new(checker.records)
  for _ in 0..records {
    _ = judge(edit checker, [], task => if rng.chance(rates[Int(task.check)]) {
      :failed
    } else {
      :passed
    })
  }
}

test "the cheapest check goes first until there are results, and then the best value does" {
  var checker = checker_costing([10, 1, 4])
  expect checker.order() == [:b, :c, :a]
  feed(edit checker, 2_000, [0.5, 0.01, 0.6])
  expect checker.order() == [:c, :a, :b]
}

test "a late check's rate is its own, though few records reach it" {
  var checker = checker_costing([1, 100])
  feed(edit checker, 10_000, [0.9, 0.4])
  expect checker.tally(:b).unreached > 8_500
  expect checker.failure_rate(:b) is some(rate) and 0.35 < rate < 0.45
}

test "a check that no record reaches any more is tried again, if it could be the better one" {
  var checker = checker_costing([5, 10], Options { half_life: 100 })
  feed(edit checker, 1_000, [0.0, 0.9])
  expect checker.order() == [:b, :a]

  // Now b stops every record, so nothing shows that a would too, at half the cost.
  feed(edit checker, 1_500, [1.0, 1.0])
  expect checker.order() == [:a, :b]
}

test "the order follows a change in the records" {
  var checker = checker_costing([1, 1], Options { half_life: 500 })
  feed(edit checker, 10_000, [0.6, 0.1])
  expect checker.order() == [:a, :b]
  feed(edit checker, 1_500, [0.1, 0.6])
  expect checker.order() == [:b, :a]
}

test "a run keeps the order that it started with" {
  var checker = checker_costing([1, 2]), run = checker.start()
  expect run.next()?.check == :a
  feed(edit checker, 100, [0.0, 1.0])
  expect checker.order() == [:b, :a]
  run.report(:a, :passed)
  expect run.next()?.check == :b
  run.report(:b, :passed)
  expect run.next() is none and checker.finish(run) == :accepted
}

// Returns the number of records from each change of order to the next. The first check always
// passes and the second always fails, so they swap whenever the order is worked out again.
fn gaps_between_orders(options: Options, records: Int) -> List<Int> {
  var checker = checker_costing([1, 1], options), gaps = List<Int>(), last_change = 0
  while checker.records < records {
    first = checker.order()[0]
    feed(edit checker, 1, if first is :a { [0.0, 1.0] } else { [1.0, 0.0] })
    if checker.order()[0] != first {
      gaps.push(checker.records - last_change)
      last_change = checker.records
    }
  }

  gaps
}

test "the order is worked out again every reorder_every records, and more often at first" {
  reorder_every = each(1, 2, 7, 250)
  gaps = gaps_between_orders(Options { half_life: 1, reorder_every }, 10 * reorder_every)
  expect gaps.first() == 1 and gaps.is_sorted()
  expect gaps.last_items(3) == [reorder_every; 3]
}

test "by default that's every 100 records, and results fade every 10,000" {
  expect Options {} == Options { half_life: 10_000, reorder_every: 100 }
}

test "a check keeps its failure rate through a long time in which it doesn't apply" {
  set_time_limit(120s)
  var checker = checker_costing([1], Options { half_life: 100 })
  for record in 0..100 {
    feed(edit checker, 1, [if record < 30 { 1.0 } else { 0.0 }])
  }

  for _ in 0..107_900 {
    var run = checker.start(skipping: [:a])
    expect run.next() is none and checker.finish(run) == :accepted
  }

  expect checker.failure_rate(:a) == 0.3
}
