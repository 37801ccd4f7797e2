// Pooling's counts and refusals. How results fade in a pool is in side_by_side.tests.

import checkorder { BadDeclaration, BadSave, Check, Checker, Options }
import ./declarations { Declarations }
import ./shop { Shop, counts, feed, first, second, ten_records, twins }

// The save of a worker that begins from `start`, and finishes records that pass.
fn passes_after(release: Declarations<Text>, start: Str, records: Int) -> Text {
  var shop = release.restore(start)
  feed(edit shop, records)
  shop.save()
}

fn only(name: Text) -> Declarations<Text> { Declarations { checks: [Check { name, cost: 1 }] } }

// Three workers that begin from `ten_records`.
fn four_passes() -> Text { passes_after(first(), ten_records(), 4) }
fn one_pass_on_second() -> Text { passes_after(second(), ten_records(), 1) }

fn six_failures(release: Declarations<Text> = first()) -> Text {
  var shop = release.restore(ten_records())
  feed(edit shop, 3, "form")
  feed(edit shop, 3, "credit")
  shop.save()
}

test "a pool has the start once, and what each worker added" {
  // A worker's own half-life doesn't matter.
  failing =
    six_failures(Declarations { ..first(), options: Options { half_life: each(10_000, 1) } })
  with_idle: List<Text> = [failing, ten_records(), four_passes()]

  // The 20th record's half-life fades all the results alike.
  release = Declarations { ..first(), options: Options { half_life: each(10_000, 21, 20) } }
  shop = release.pool(
    ten_records(),
    if each(false, true) { with_idle } else { [four_passes(), failing] },
  )
  expect shop.records == 20 and shop.savings.spent == 842.0 and shop.savings.baseline == 842.0
  expect counts(shop, "form") == [15, 5, 0, 0, 0] and shop.failure_rate("form") == 1.0 / 4.0
  expect counts(shop, "known") == [14, 1, 0, 0, 5] and shop.failure_rate("known") == 1.0 / 15.0
  expect counts(shop, "credit") == [9, 4, 1, 0, 6] and shop.failure_rate("credit") == 4.0 / 13.0
}

test "with no start, all of each worker's records count" {
  shop = first().pool(none, [ten_records(), ten_records()])
  expect shop.records == 20 and shop.savings.spent == 894.0
  expect counts(shop, "form") == [16, 4, 0, 0, 0]
}

test "workers can be on different releases" {
  workers = [four_passes(), one_pass_on_second()]
  (on_first, on_second) =
    (first().pool(ten_records(), workers), second().pool(ten_records(), workers))
  for shop in [on_first, on_second] {
    expect shop.records == 15 and shop.savings.spent == 1_178.0
    expect counts(shop, "form") == [13, 2, 0, 0, 0]
  }

  expect counts(on_second, "stock") == [1, 0, 0, 0, 14] and on_second.failure_rate("stock") == 0.0
  expect counts(on_first, "credit") == [9, 1, 1, 0, 4] and on_first.failure_rate("credit") == 0.1
}

test "with no workers, it's the same as restoring the start" {
  release = each(first(), second())
  expect release.pool(six_failures(), []).save() == release.restore(six_failures()).save()
  expect release.pool(none, []).save() == release.fresh().save()
}

test "a pool's order is worked out at once" {
  release = Declarations<Text> {
    checks: [Check { name: "a", cost: 1 }, Check { name: "b", cost: 1 }],
  }

  var shop = release.fresh()
  feed(edit shop, 100, "a")
  feed(edit shop, 1_000)
  start = shop.save()
  feed(edit shop, 10, "b")
  expect release.pool(start, List.filled(20, shop.save())).order() == ["b", "a"]
  expect shop.order() == ["a", "b"]
}

test "a worker that can't have begun from the start is refused, by its index" {
  (passing, failing, ten) = (four_passes(), six_failures(), ten_records())
  expect first().pool(passing, [failing, ten]) fails BadSave.fewer_records(:worker(1))
  expect first().pool(passing, [passing, failing]) fails BadSave.lower_tally(:worker(1), "form")
  expect first().pool(passing, [failing]) fails BadSave.lower_tally(:worker(0), "form")

  // The pool needn't declare the check, and nor need the start.
  expect Declarations<Text> { checks: [] }.pool(passing, [failing]) fails BadSave.lower_tally(
    :worker(0),
    "form",
  )
  var stranger = Declarations { checks: second().checks[..1] }.fresh()
  feed(edit stranger, 20)
  expect first().pool(ten, [stranger.save()]) fails BadSave.lower_tally(:worker(0), "stock")
}

test "pooling refuses all that restoring does, and says which save it was" {
  ten = ten_records()
  expect first().pool("hello", [ten]) fails BadSave.not_a_save(:start)
  expect first().pool(ten, [ten, ""]) fails BadSave.not_a_save(:worker(1))
  expect first().pool(none, [ten, ten, ten[..ten.size - 1]]) fails BadSave.damaged(:worker(2))

  workers = List.filled(each(0, 1), ten)
  start: Str? = if each(false, true) { ten } else { none }
  expect Checker.pool(start, workers, twins()) fails BadSave.same_name("twin")
  expect Declarations { ..first(), lookups: [] }.pool(
    start, workers,
  ) fails BadDeclaration.unknown_lookup("account")
}

test "of several faults, the error is for the declarations, then the start, then a worker's text" {
  release = only("a")
  (empty, start) = (release.fresh().save(), passes_after(release, release.fresh().save(), 1_000))
  expect release.pool(start, [empty]) fails BadSave.fewer_records(:worker(0))
  expect release.pool(start, [empty, "hello"]) fails BadSave.not_a_save(:worker(1))
  expect release.pool("hello", [empty, "hello"]) fails BadSave.not_a_save(:start)

  negative = Declarations<Text> { checks: [Check { name: "a", cost: -1 }] }
  expect negative.pool("hello", [empty, "hello"]) fails BadDeclaration.negative_cost("a")
}

test "a pool that would have too many records is refused" {
  var saved = ten_records()
  for _ in 0..58 { saved = first().pool(none, [saved, saved]).save() }
  expect first().restore(saved).records == 10 << 58
  expect first().pool(none, List.filled(5, saved)) fails BadSave.too_many_records(:worker(1))
}

test "a refusal's message says what's wrong, and with which save" {
  expect "{BadSave.damaged(:start)}" == "the save to start from has been cut short or changed"
  expect "{BadSave.lower_tally(:worker(2), "form")}"
    == "the worker's save at index 2 has a lower count than the start in the tally of form"
}

// The rest keep true what README.md warns of.

// Pools a worker that drops `b`, declares it again and then finishes ten records.
fn pool_after_rollback(records_at_start: Int) -> Shop {
  both = Declarations { checks: only("a").checks + only("b").checks }
  start = passes_after(both, both.fresh().save(), records_at_start)
  both.pool(start, [passes_after(both, only("a").restore(start).save(), 10)])
}

test "a worker that drops a check and declares it again loses the start's results, or is refused" {
  shop = pool_after_rollback(records_at_start: 5)
  expect counts(shop, "a") == [15, 0, 0, 0, 0] and counts(shop, "b") == [10, 0, 0, 0, 5]
  expect pool_after_rollback(records_at_start: 1_000) fails BadSave.lower_tally(:worker(0), "b")
}

test "pooling with an earlier start than the workers' counts the records between for each of them" {
  release = only("a")
  earlier = release.fresh().save()
  start = passes_after(release, earlier, 1_000)
  workers = List.filled(2, passes_after(release, start, 10))
  expect release.pool(start, workers).records == 1_020
  expect release.pool(earlier, workers).records == 2_020
}
