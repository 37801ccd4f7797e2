// A small shop's checks in two releases, and helpers for the tests whose names are Texts.

import checkorder { Check, Checker, Lookup, Options, Outcome, Tally }
import ./declarations { Declarations }
import ./judging { judge }

pub type Shop = Checker<Text, Text>

// The first release. Each check needs the one before it.
pub fn first(
  form: Text = "form",
  known: Text = "known",
  credit: Text = "credit",
) -> Declarations<Text> {
  Declarations {
    checks: [
      Check { name: form, cost: 1 },
      Check { name: known, cost: 2, prerequisites: [form], lookups: ["account"] },
      Check { name: credit, cost: 3, prerequisites: [known], lookups: ["account"] },
    ],
    lookups: [Lookup { name: "account", cost: 50 }],
  }
}

// The second adds `stock`, drops `credit` and has a dearer lookup.
pub fn second() -> Declarations<Text> {
  Declarations {
    checks: [Check<Text, Text> { name: "stock", cost: 4 }] + first().checks[..2],
    lookups: [Lookup { name: "account", cost: 500 }],
  }
}

// Finishes records on which every check passes, but for the one that's named.
pub fn feed(
  edit shop: Shop,
  records: Int,
  check: Text? = none,
  outcome: Outcome = :failed,
  skipping: [Text] = [],
) {
  for _ in 0..records {
    _ = judge(edit shop, skipping, task => if task.check == check { outcome } else { :passed })
  }
}

// The save that most tests start from. Five of its records pass, two fail `form`, one fails
// `known`, one fails `credit` and one skips it.
pub fn ten_records(release: Declarations<Text> = first()) -> Text {
  var shop = release.fresh()
  feed(edit shop, 5)
  feed(edit shop, 2, release.checks[0].name)
  feed(edit shop, 1, release.checks[1].name)
  feed(edit shop, 1, release.checks[2].name)
  feed(edit shop, 1, release.checks[2].name, :skipped)
  shop.save()
}

pub fn counts(shop: Shop, check: Text) -> [Int; 5] {
  Tally { passed, failed, skipped, left_out, unreached } = shop.tally(check)
  [passed, failed, skipped, left_out, unreached]
}

// Names that differ, but have the same text.
pub data Twin { number: Int }

pub Twin is Shown {
  fn text(self) -> Text { "twin" }
}

pub fn twins() -> List<Check<Twin, Text>> {
  List.filled_by(2, number => Check<Twin, Text> { name: Twin { number }, cost: 1 })
}
