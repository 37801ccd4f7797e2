// Checks that are marked as urgent.

import checkorder { Check, Checker, Lookup, Outcome, Tally, Task, Verdict }
import random
import ./declarations { Declarations }
import ./judging { do_tasks, judge }
import ./model
import ./setups { Rates, Setup }
import ./shop { Shop, counts, feed }

fn screening(is_urgent: Bool = true) -> Declarations<Text> {
  Declarations {
    checks: [
      Check { name: "form", cost: 1 },
      Check { name: "credit", cost: 3, lookups: ["account"] },
      Check { name: "stock", cost: 10 },
      Check { name: "sanctions", cost: 40, lookups: ["account"], is_urgent },
    ],
    lookups: [Lookup { name: "account", cost: 50 }],
  }
}

// Each task is given as its check and then its lookups.
data Told { tasks: List<Text>, verdict: Verdict<Text> }

fn screen(edit shop: Shop, failing: [Text], skipped: [Text] = [], skipping: [Text] = []) -> Told {
  var tasks = List<Text>()
  verdict = judge(edit shop, skipping, task => {
    tasks.push(([task.check] + task.lookups).join(" "))
    if skipped.has(task.check) { return :skipped }
    if failing.has(task.check) { :failed } else { :passed }
  })

  Told { tasks, verdict }
}

test "an urgent check goes first from the first record" {
  var shop = screening().fresh()
  expect shop.order()[0] == "sanctions"
  expect screen(edit shop, ["form", "sanctions"])
    == Told { tasks: ["sanctions account"], verdict: :rejected("sanctions") }
  expect shop.savings.spent == 90.0

  shop = screening(is_urgent: false).fresh()
  expect screen(edit shop, ["form", "sanctions"])
    == Told { tasks: ["form"], verdict: :rejected("form") }
  expect shop.savings.spent == 1.0
}

test "the savings show what a mark costs" {
  var shop = screening().fresh()
  for _ in 0..1_000 {
    expect screen(edit shop, ["form"]).tasks == ["sanctions account", "form"]
  }

  expect shop.savings.spent == 91_000.0 and shop.savings.baseline == 1_000.0
  expect shop.savings.saved() == -90_000.0
  expect counts(shop, "sanctions") == [1_000, 0, 0, 0, 0] and shop.failure_rate("sanctions") == 0.0
}

test "the rest are ordered for a low cost, given the lookups that urgent checks fetch" {
  is_urgent = each(true, false)
  var shop = screening(is_urgent).fresh(), rng = random.new(each(0..3))
  others: List<Text> = ["form", "credit", "stock"]
  for _ in 0..10_000 { _ = screen(edit shop, others.filter(_ => rng.chance(0.1))) }
  expect shop.order().join(" ")
    == if is_urgent { "sanctions form credit stock" } else { "form stock credit sanctions" }
}

test "an urgent check can be left out or skipped" {
  var shop = screening().fresh()
  told = screen(edit shop, [], skipping: ["sanctions"])
  expect told.tasks.sorted() == ["credit account", "form", "stock"] and told.verdict == :accepted
  expect shop.savings.spent == 64.0
  expect screen(edit shop, ["stock"], skipped: ["sanctions"]).verdict == :rejected("stock")
  expect counts(shop, "sanctions") == [0, 0, 1, 1, 0] and shop.failure_rate("sanctions") is none
}

fn with_age() -> Declarations<Text> {
  var release = screening()
  release.checks.push(Check { name: "age", cost: 1, is_urgent: true })
  release
}

test "urgent checks keep their declared order" {
  var shop = with_age().fresh()
  feed(edit shop, 1_000, "age")
  expect shop.order()[..2] == ["sanctions", "age"] and shop.savings.spent == 91_000.0
}

test "if every check is urgent, the order is the declared one" {
  var release = with_age()
  for edit check in release.checks { check.is_urgent = true }
  var shop = release.fresh()
  for _ in 0..1_000 {
    expect shop.order() == ["form", "credit", "stock", "sanctions", "age"]
    feed(edit shop, 1, "age")
  }

  expect shop.savings.spent == 105_000.0 and shop.savings.saved() == 0.0
}

test "an urgent check begins a long order, however dear it is" {
  set_time_limit(120s)
  var setup = Setup.new(), rng = random.new(1)
  for _ in 0..39 { setup.add(1, Rates { failed: 0.05 }) }
  setup.add(1_000_000, Rates {})
  setup.declared.checks[39].is_urgent = true
  var checker = setup.declared.fresh(), ran = List.filled(40, List<Outcome>())
  for _ in 0..2_000 {
    expect checker.order()[0] == 39
    _ = model.judge_strictly(setup, edit checker, setup.random_record(edit rng), edit ran)
  }

  expect checker.order()[0] == 39 and checker.tally(39) == Tally { passed: 2_000 }
}

fn plain(name: Text, prerequisites: [Text] = []) -> Check<Text, Text> {
  Check { name, cost: 1, prerequisites }
}

fn urgent(name: Text, prerequisites: [Text] = []) -> Check<Text, Text> {
  Check { name, cost: 100, prerequisites, is_urgent: true }
}

fn order_of(checks: [Check<Text, Text>]) -> Text { Checker.new(checks).order().join(" ") }

test "an urgent check's prerequisites come just before it, in their cheapest order" {
  var shop = Checker.new([plain("a"), plain("b"), plain("c"), urgent("d", ["b", "c"])])
  expect shop.order() == ["b", "c", "d", "a"]
  for _ in 0..100 { _ = screen(edit shop, ["a"]) }
  for _ in 0..100 { _ = screen(edit shop, ["a", "c"]) }
  expect shop.order() == ["c", "b", "d", "a"]
}

test "an urgent check doesn't lose its turn to one that an ordinary check needs" {
  expect order_of([plain("a", ["c"]), urgent("b"), urgent("c")]) == "b c a"
}

test "an urgent check that an earlier one needs is moved up" {
  expect order_of([urgent("a", ["c"]), urgent("b"), urgent("c")]) == "c a b"
  expect order_of([urgent("a", ["b", "d", "c"]), plain("b"), urgent("c"), urgent("d")]) == "c d b a"
}

test "an urgent check's prerequisite goes early even on a record that leaves that check out" {
  var shop = Checker<Text, Text>.new([
    Check { name: "form", cost: 1 },
    Check { name: "age", cost: 2, prerequisites: ["form"], is_urgent: true },
    Check { name: "sanctions", cost: 40, is_urgent: true },
  ])

  expect screen(edit shop, ["form", "sanctions"], skipping: ["age"])
    == Told { tasks: ["form"], verdict: :rejected("form") }
  expect screen(edit shop, ["age"], skipping: ["form"])
    == Told { tasks: ["sanctions"], verdict: :accepted }
  expect shop.savings.spent == 41.0 and counts(shop, "form") == [0, 1, 0, 1, 0]
  expect counts(shop, "age") == [0, 0, 0, 1, 1] and counts(shop, "sanctions") == [1, 0, 0, 0, 1]
}

test "a run can't be finished by a checker with other marks" {
  var run = screening(is_urgent: false).fresh().start(), shop = screening().fresh()
  do_tasks(edit run, _ => :passed)
  expect shop.finish(run) fails :other_checker
}

// Restores or pools the save of a thousand records that fail `form`.
fn carried_over(from: Declarations<Text>, to: Declarations<Text>) -> Shop {
  var shop = from.fresh()
  feed(edit shop, 1_000, "form")
  if each(true, false) { to.restore(shop.save()) } else { to.pool(none, [shop.save()]) }
}

test "a mark that's added is in force at once" {
  shop = carried_over(screening(is_urgent: false), screening())
  expect shop.order()[0] == "sanctions" and shop.records == 1_000 and shop.savings.spent == 1_000.0
  expect counts(shop, "sanctions") == [0, 0, 0, 0, 1_000]
}

test "a mark that's removed is gone at once, and the check keeps its results" {
  shop = carried_over(screening(), screening(is_urgent: false))
  expect shop.order()[0] == "form"
  expect counts(shop, "sanctions") == [1_000, 0, 0, 0, 0] and shop.failure_rate("sanctions") == 0.0
}

test "urgent checks that trade places do so at once, though the baseline's order is the same" {
  before = Declarations { checks: [plain("form", ["b", "c"]), urgent("b"), urgent("c")] }
  after = Declarations { checks: [plain("form", ["b", "c"]), urgent("c"), urgent("b")] }
  expect carried_over(before, after).order() == ["c", "b", "form"]
}
