// Finishes the records after `from`, and counts those for which `happens` holds.
fn Trail.follow(edit self, from: Int, to: Int, happens: fn(Int) -> Bool) {
  for record in from + 1..=to {
    if happens(record) { @add() }
    @fade(levels_due(record))
  }
}

test "each count fades by its own half-life, and the total never does" {
  var trail = Trail {}
  trail.follow(0, 64, record => record == 1)
  expect List.filled_by(4, level => trail.count_at(level)) == [0.5.powi(16), 0.5.powi(4), 0.5, 1.0]
  trail.follow(64, 1 << 20, _ => false)
  expect [8, 9, 10].map(level => trail.count_at(level)) == [0.5.powi(4), 0.5, 1.0]
}
