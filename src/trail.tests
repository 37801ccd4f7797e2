// Finishes the records after `from`, and counts those for which `happens` holds.
fn Trail.follow(edit self, from: Int, to: Int, happens: fn(Int) -> Bool) {
  for record in from + 1..=to {
    if happens(record) { @add() }
    @fade(levels_due(record))
  }
}

test "each count fades by its own half-life, and the total never does" {
  var trail = Trail {}
  trail.follow(0, 64, record => record == 1)
  expect List.filled_by(4, level => trail.count_at(level)) == [0.5.powi(16), 0.5.powi(4), 0.5, 1.0]
  trail.follow(64, 1 << 20, _ => false)
  expect [8, 9, 10].map(level => trail.count_at(level)) == [0.5.powi(4), 0.5, 1.0]
}

type Few = Int where 0 <= it <= 200

test "a span's weight is that of its records, faded one at a time" (
  from: Few,
  size: Few,
  every_few: Few,
) {
  half_life = 1 + every_few
  var weight = 0.0, kept = 1.0
  for record in from + 1..=from + size {
    weight += 1.0
    if record % half_life == 0 { (weight, kept) = (weight / 2.0, kept / 2.0) }
  }

  span = Span { from, to: from + size }
  expect span.kept(half_life) == kept and (span.weight(half_life) - weight).abs() < 1e-9
}

test "a lone worker's trail is the pool's" {
  var start = Trail {}
  start.follow(0, 1_000, record => record % 2 == 0)
  var worker = copy start
  span = Span { from: 1_000, to: each(1_000, 1_001, 1_024, 9_999) }
  worker.follow(span.from, span.to, record => record % 3 == 0 and record < 8_000)
  pooled = Round { pooled: span, workers: [span] }.trail(start, [worker])
  expect pooled.total == worker.total
  for level in 0..levels {
    expect (pooled.count_at(level) - worker.count_at(level)).abs() < 1e-9
  }
}

test "what happens on every record has the weight of all the pool's, however they're shared out" {
  sizes = each([5_000, 0, 0], [1_000, 1_000, 3_000], [1, 9, 4_990])
  round = Round {
    pooled: Span { from: 0, to: 5_000 },
    workers: sizes.map(to => Span { from: 0, to }),
  }

  workers = sizes.map(size => {
    var trail = Trail {}
    trail.follow(0, size, _ => true)
    trail
  })

  half_life = each(1, 30, 777, 5_000, 10_000)
  expect (round.added(Trail {}, workers, half_life) / round.pooled.weight(half_life) - 1.0).abs()
    < 1e-9
}
