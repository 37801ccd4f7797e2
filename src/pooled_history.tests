test "a pool weighs every kind of result as one checker would, and keeps enough for the baseline" {
  earlier: List<Status> = [:reported(:passed), :reported(:failed), :reported(:skipped), :left_out]
  later = earlier + [:reported(:skipped), :left_out, :unreached]
  (half_life, size) = (each(1_000, 100_000), each(70, 420, 7_000))
  var start = History.new()
  start.follow(0, 3_900, earlier, half_life)
  var worker = copy start, alone = copy start
  worker.follow(3_900, 3_900 + size, later, half_life)
  alone.follow(3_900, 3_900 + 3 * size, later, half_life)
  round = Round {
    pooled: trail.Span { from: 3_900, to: 3_900 + 3 * size },
    workers: List.filled(3, trail.Span { from: 3_900, to: 3_900 + size }),
  }

  pooled = start.pooled(List.filled(3, worker), round, half_life)
  expect pooled.tally == alone.tally and is_near(pooled.in_skipping, alone.in_skipping)
  expect is_near(pooled.recent.passed, alone.recent.passed)
  expect is_near(pooled.recent.failed, alone.recent.failed)
  expect is_near(pooled.recent.skipped, alone.recent.skipped)
  if half_life == 1_000 and size == 7_000 {
    expect is_near(pooled.for_baseline.total(), 8.0 * alone.for_order.results.total())
  } else {
    expect pooled.for_baseline == alone.for_baseline
  }
}

test "a pool keeps about the faded counts that one checker would" {
  turns = repeated(:passed, 1) + [:left_out] + List.filled(each(3, 48), Status.unreached)
  (size, rounds) = each((50, 100), (450, 11), (5_000, 1))
  var pooled = History.new(), alone = History.new()
  for from in 0..3 * size * rounds by 3 * size {
    var worker = copy pooled
    worker.follow(from, from + size, turns, 1_000)
    alone.follow(from, from + 3 * size, turns, 1_000)
    round = Round {
      pooled: Span { from, to: from + 3 * size },
      workers: List.filled(3, Span { from, to: from + size }),
    }

    pooled = pooled.pooled(List.filled(3, worker), round, 1_000)
  }

  expect is_near(pooled.missed, alone.missed)
  expect 0.75 < pooled.for_order.results.passed / alone.for_order.results.passed < 1.1
  expect 0.75 < pooled.for_order.in_skipping / alone.for_order.in_skipping < 1.1
}
