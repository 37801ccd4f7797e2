// Saving a checker, and restoring it.

import checkorder { BadDeclaration, BadSave, Check, Checker, Lookup, Options, Task, Verdict }
import random
import ./declarations { Declarations }
import ./judging { judge }
import ./model
import ./setups { Record }
import ./shop { counts, feed, first, second, ten_records, twins }

test "a restored checker has what was saved, and saves the same text" {
  names = each(["form", "known", "credit"], ["", "a \"quoted\"\nline", "größe"])
  release = first(names[0], names[1], names[2])
  saved = ten_records(release)
  shop = release.restore(saved + each("", "\n"))
  expect shop.records == 10 and shop.savings.spent == 447.0 and shop.savings.baseline == 447.0
  expect names.map(name => counts(shop, name))
    == [[8, 2, 0, 0, 0], [7, 1, 0, 0, 2], [5, 1, 1, 0, 3]]
  for at, tries in [5.0, 8.0, 6.0] { expect shop.failure_rate(names[at]) == 1.0 / tries }
  expect shop.save() == saved and saved.lines().size == 1
}

// All that the user is told of a record.
fn transcript(
  edit checker: Checker<Int, Int>,
  record: Record,
) -> (List<Task<Int, Int>>, Verdict<Int>) {
  var tasks = List<Task<Int, Int>>()
  verdict = judge(edit checker, record.skipping, task => {
    tasks.push(task)
    record.outcomes[task.check]
  })

  (tasks, verdict)
}

test "a checker that's restored after every record gives every answer that a lasting one does" {
  set_time_limit(120s)
  seed = each(0..4)
  var rng = random.new(seed)
  var setup = model.random_setup(edit rng, 12, is_shuffled: true)
  if seed == 3 { setup.mark(0.3, edit rng) }
  setup.declared.options = Options { half_life: 50, reorder_every: 7 }
  var lasting = setup.declared.fresh(), restored = setup.declared.fresh()
  for _ in 0..2_000 {
    record = setup.random_record(edit rng)
    expect transcript(edit restored, record) == transcript(edit lasting, record)
    restored = setup.declared.restore(restored.save())
    expect restored.order() == lasting.order() and restored.save() == lasting.save()
    expect restored.records == lasting.records and restored.savings == lasting.savings
    for name in 0..12 {
      expect restored.tally(name) == lasting.tally(name)
      expect restored.failure_rate(name) == lasting.failure_rate(name)
    }
  }
}

test "open runs aren't part of a save, and a restored checker can finish them" {
  var shop = first().restore(ten_records()), one = shop.start(), other = shop.start()
  expect one.next()?.check == "form" and other.next()?.check == "form"
  one.report("form", :failed)
  expect shop.save() == ten_records()

  var restored = first().restore(shop.save())
  other.report("form", :failed)
  expect shop.finish(one) == :rejected("form") and restored.finish(other) == :rejected("form")
  expect shop.records == 11 and restored.save() == shop.save()
}

test "a save's length hardly goes by the number of records" {
  var shop = first().fresh()
  short = shop.save().size
  for check in ["form", "known", "credit"] { feed(edit shop, 30_000, check) }
  expect F64(shop.save().size) < 1.2 * F64(short)
}

test "after a release, the checks that are still declared keep their results" {
  var shop = second().restore(ten_records())
  expect shop.records == 10 and shop.savings.spent == 447.0 and shop.savings.baseline == 447.0
  expect counts(shop, "form") == [8, 2, 0, 0, 0] and shop.failure_rate("form") == 1.0 / 5.0
  expect counts(shop, "known") == [7, 1, 0, 0, 2] and shop.failure_rate("known") == 1.0 / 8.0
  expect counts(shop, "stock") == [0, 0, 0, 0, 10] and shop.failure_rate("stock") is none
  expect shop.tally("credit") fails :unknown_check("credit")
  feed(edit shop, 1)
  expect shop.records == 11 and shop.savings.spent == 954.0

  // It has been forgotten.
  expect counts(first().restore(shop.save()), "credit") == [0, 0, 0, 0, 11]
}

fn pair(b: Check<Text, Text> = Check { name: "b", cost: 1 }) -> Declarations<Text> {
  Declarations { checks: [Check { name: "a", cost: 1 }, b] }
}

test "after a release, the order is worked out again at once" {
  var shop = pair().fresh()
  feed(edit shop, 100, "b")
  expect shop.order() == ["b", "a"] and pair().restore(shop.save()).order() == ["b", "a"]
  b = each(
    Check<Text, Text> { name: "b", cost: 1, prerequisites: ["a"] },
    Check<Text, Text> { name: "b", cost: 1_000_000 },
  )

  expect pair(b).restore(shop.save()).order() == ["a", "b"]
}

test "an order that's out of date is kept, unless any declaration or option has changed" {
  same = Declarations { ..pair(), lookups: [Lookup { name: "unread", cost: 1 }] }
  var shop = same.fresh()
  feed(edit shop, 100, "a")
  feed(edit shop, 1_000)
  while pair().restore(shop.save()).order() == shop.order() { feed(edit shop, 1, "b") }
  expect same.restore(shop.save()).order() == ["a", "b"]
  changed = each(
    Declarations { ..same, checks: same.checks.reversed() },
    Declarations { ..same, checks: pair(Check { name: "b", cost: 0 }).checks },
    Declarations { ..same, lookups: [Lookup { name: "unread", cost: 2 }] },
    Declarations { ..same, lookups: [Lookup { name: "renamed", cost: 1 }] },
    Declarations { ..same, options: Options { half_life: 10_001 } },
    Declarations { ..same, options: Options { reorder_every: 101 } },
  )

  expect changed.restore(shop.save()).order() == ["b", "a"]
}

test "after a release, the new options are in force" {
  var shop = Declarations { ..first(), options: Options { half_life: 11 } }.restore(ten_records())
  feed(edit shop, 1)
  feed(edit shop, 1, "form")
  expect shop.failure_rate("form") == (1.0 + 1.0) / (5.5 + 1.0)
}

type Test = form | known

test "a name is matched by its text, whatever its type" {
  checker = Checker<Test, Int>.restore(ten_records(), [Check { name: :known, cost: 1 }])
  expect checker.failure_rate(:known) == 1.0 / 8.0
}

test "a text that isn't a save, is cut short or has a character changed is refused" {
  set_time_limit(120s)
  expect first().restore(each("", "hello")) fails BadSave.not_a_save(:start)
  saved = ten_records()
  for at in 0..saved.size {
    (before, after) = (saved[..at], saved[at + 1..])
    for text in [before] + ["A", "B", "0", " ", ".", "ö"].map(other => "{before}{other}{after}") {
      if text == saved { continue }
      if at < "checkorder1:".size {
        expect first().restore(text) fails BadSave.not_a_save(:start)
      } else {
        expect first().restore(text) fails BadSave.damaged(:start)
      }
    }
  }
}

test "two checks whose names have the same text can't be saved or restored" {
  expect Checker.new(twins()).save() fails BadSave.same_name("twin")
  expect Checker.restore(ten_records(), twins()) fails BadSave.same_name("twin")
}

test "bad declarations are refused as they are for a new checker" {
  release = pair(Check { name: "a", cost: 1 })
  expect release.restore(each(ten_records(), "hello")) fails BadDeclaration.duplicate_check("a")
}

// That file is `ten_records` as the first version wrote it. Users have texts like it, so never
// write it again.
const first_version: [u8] = embed "first_version.save"

test "a save from the first version still reads as it did" {
  saved = first_version.utf8() else panic("a save is ASCII")
  expect first().restore(saved).save() == ten_records()
}

test "a mark is in force at once after a save from the first version" {
  var release = first()
  release.checks.push(Check { name: "sanctions", cost: 1_000, is_urgent: true })
  shop = release.restore(first_version.utf8() else panic("a save is ASCII"))
  expect shop.order()[0] == "sanctions" and counts(shop, "form") == [8, 2, 0, 0, 0]
}

// The third version of the format wrote that file, so never write it again. These records leave a
// figure in each field that it added.
const third_version: [u8] = embed "third_version.save"

test "the same records give the text that the third version saved, and so does restoring that" {
  release = Declarations<Text> {
    checks: [
      Check { name: "business", cost: 0 },
      Check { name: "owner", cost: 1_000, prerequisites: ["business"] },
      Check { name: "address", cost: 100, prerequisites: ["business"] },
      Check { name: "sanctions", cost: 40, is_urgent: true },
    ],
    options: Options { half_life: 100 },
  }

  var shop = release.fresh()
  for number in 0..1_050 {
    feed(edit shop, 1, "owner", skipping: if number % 10 == 0 { [] } else { ["business"] })
  }

  saved = third_version.trim().utf8() else panic("a save is ASCII")
  restored = release.restore(saved)
  expect shop.save() == saved and restored.save() == saved
  expect restored.records == 1_050 and counts(restored, "owner") == [0, 105, 0, 945, 0]
}
