test "a search that has used up its effort still has a little for each later turn" {
  var effort = Effort.new(each(11, 1_000))
  effort.begin_turn()
  expect effort.left == 40_000_000.0

  effort.spend_pricing(lookups: 10_000_000, gates: 2)
  expect effort.is_used_up()
  effort.begin_turn()
  expect effort.left == 15_000.0
}
