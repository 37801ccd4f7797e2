// Anyone can work out a checksum, so these texts have the right one, and hold anything at all.

import checkorder { BadSave, Checker, Outcome }
import random
import ../src/envelope
import ../src/history { History }
import ../src/saves { Learned, Save }
import ../src/savings
import ./model
import ./setups { Setup }
import ./shop { feed, first, ten_records }

// The model holds each task and verdict to the rules.
fn judge_some(setup: Setup, edit checker: Checker<Int, Int>, edit rng: random.Rng) {
  var ran = List.filled(setup.declared.checks.size, List<Outcome>())
  for _ in 0..8 {
    _ = model.judge_strictly(setup, edit checker, setup.random_record(edit rng), edit ran)
  }
}

fn drawn_save(setup: Setup, edit rng: random.Rng) -> Text {
  var checker = setup.declared.fresh()
  judge_some(setup, edit checker, edit rng)
  checker.save()
}

test "a forged order breaks no rule" (seed: Int, records_until_reorder: Int) {
  var rng = random.new(seed)
  var setup = model.random_setup(edit rng, 5, is_shuffled: true)
  if each(false, true) { setup.mark(0.3, edit rng) }
  var save = Save.parse(drawn_save(setup, edit rng))
  match rng.below(5) {
    0 => rng.shuffle(edit save.order)
    1 => save.order[rng.below(5)] = rng.below(7)
    2 => save.order.truncate(rng.below(5))
    3 => save.order.push(rng.below(7))
    else => save.records_until_reorder = records_until_reorder
  }

  var checker = setup.declared.restore(save.text())
  judge_some(setup, edit checker, edit rng)
}

test "a forged order that's otherwise valid doesn't move an urgent check back" (seed: Int) {
  var rng = random.new(seed)
  var setup = model.random_setup(edit rng, 5, is_shuffled: true)
  unmarked = Save.parse(drawn_save(setup, edit rng))
  setup.mark(0.3, edit rng)
  save = Save { ..Save.parse(drawn_save(setup, edit rng)), order: unmarked.order }
  var checker = setup.declared.restore(save.text())
  judge_some(setup, edit checker, edit rng)
}

test "forged bytes are refused, or break no rule" (seed: Int) {
  var rng = random.new(seed)
  var setup = model.random_setup(edit rng, 5, is_shuffled: true)
  if each(false, true) { setup.mark(0.3, edit rng) }
  var contents = envelope.open(drawn_save(setup, edit rng))

  // These make floats that are negative, huge or not numbers.
  for _ in 0..rng.between(1, 4) {
    at = rng.below(contents.size - 1)
    contents[at] = rng.choice([u8(0xff), 0xf0, u8(rng.below(256))]) else never
    if rng.chance(0.5) { contents[at + 1] = rng.choice([u8(0xff), 0x7f]) else never }
  }

  var checker = setup.declared.restore(envelope.seal(contents)) catch e {
    expect e is BadSave(:not_a_save(:start))
    return
  }

  judge_some(setup, edit checker, edit rng)
}

fn with_records(records: Int) -> Text {
  learned = Learned.new(records, savings.none_yet(), List<Text>(), List<History>())
  Save { ..Save.parse(ten_records()), learned }.text()
}

test "no text leaves a checker without room to count more records" {
  expect first()
    .restore(with_records(each((1 << 62) + 1, Int.max_value()))) fails BadSave.too_many_records(
      :start
    )

  var shop = first().restore(with_records(1 << 62))
  feed(edit shop, 3)
  expect shop.records == (1 << 62) + 3
}
