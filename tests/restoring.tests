// Saving a checker, and restoring it.

import checkorder { BadSave, Check, Checker, Lookup, Options, Task, Verdict }
import random
import ./model { Record }
import ./releases { Release, counts, feed, first, save_s, second }

test "a restored checker has what was saved, and saves the same text" {
  names = each(["form", "known", "credit"], ["", "a \"quoted\"\nline", "größe"])
  release = first(names[0], names[1], names[2])
  saved = save_s(release)
  shop = release.restore(saved + each("", "\n"))
  expect shop.records == 10 and shop.savings.spent == 447.0 and shop.savings.baseline == 447.0
  expect names.map(name => counts(shop, name))
    == [[8, 2, 0, 0, 0], [7, 1, 0, 0, 2], [5, 1, 1, 0, 3]]
  for at, tries in [5.0, 8.0, 6.0] { expect shop.failure_rate(names[at]) == 1.0 / tries }
  expect shop.save() == saved and saved.lines().size == 1
}

fn answers(
  edit checker: Checker<Int, Int>,
  record: Record,
) -> (List<Task<Int, Int>>, Verdict<Int>) {
  var run = checker.start(record.skipping), tasks = List<Task<Int, Int>>()
  while run.next() is some(task) {
    run.report(task.check, record.outcomes[task.check])
    tasks.push(task)
  }

  (tasks, checker.finish(run))
}

test "a checker that's restored after every record gives every answer that a lasting one does" {
  set_time_limit(120s)
  var rng = random.new(each(0..3))
  setup = model.random_setup(edit rng, 12, is_shuffled: true)
  options = Options { half_life: 50, reorder_every: 7 }
  var lasting = Checker.new(setup.checks, setup.lookups, options)
  var restored = Checker.new(setup.checks, setup.lookups, options)
  for _ in 0..2_000 {
    record = setup.random_record(edit rng)
    expect answers(edit restored, record) == answers(edit lasting, record)
    restored = Checker.restore(restored.save(), setup.checks, setup.lookups, options)
    expect restored.order() == lasting.order() and restored.save() == lasting.save()
    expect restored.records == lasting.records and restored.savings == lasting.savings
    for name in 0..12 {
      expect restored.tally(name) == lasting.tally(name)
      expect restored.failure_rate(name) == lasting.failure_rate(name)
    }
  }
}

test "open runs aren't part of a save, and a restored checker can finish them" {
  var shop = first().restore(save_s()), one = shop.start(), other = shop.start()
  expect one.next()?.check == "form" and other.next()?.check == "form"
  one.report("form", :failed)
  expect shop.save() == save_s()

  var restored = first().restore(shop.save())
  other.report("form", :failed)
  expect shop.finish(one) == :rejected("form") and restored.finish(other) == :rejected("form")
  expect shop.records == 11 and restored.save() == shop.save()
}

test "a save's length hardly goes by the number of records" {
  var shop = first().fresh()
  short = shop.save().size
  for check in ["form", "known", "credit"] { feed(edit shop, 30_000, check) }
  expect F64(shop.save().size) < 1.2 * F64(short)
}
