test "draws pick their share of the replays, even if that's less than one of them" {
  chance = each(0.0, 0.002, 0.3, 0.5, 0.7, 0.998, 1.0)
  var rng = random.new(1), picked = 0
  for _ in 0..4_000 { picked += Int(draw(edit rng, chance).count_ones()) }
  share = F64(picked) / F64(4_000 * replays)
  expect (share - chance).abs() <= 0.1 * min(chance, 1.0 - chance)
}
