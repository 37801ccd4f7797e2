// Limits the work of the search for bundles. Checks that read several lookups help so many others
// that trying all of their bundles would take minutes.
//
// Work is counted and not timed, so that the same calls always give the same order. The unit is the
// pricing of one lookup, which takes about 10 ns, and each weight is a rough figure for how long
// another step takes. Changing one changes the orders of the lists that use up their effort.

// An order has this much for each pair of checks, which few use up. With 1,000 checks, it's about
// half a second.
const for_each_pair = 40.0

// After that, each turn has this much for each check, and takes the best bundle that it has found.
const for_each_turn = 15.0

// A list that's shorter than this has as much effort as one of this size.
const long_list = 1_000

// Looking at a check takes a few reads and a division.
const to_consider = 1.0

// Finding a check's prerequisites is one read, and each of them is just a flag to test.
const to_begin_scan = 0.5
const to_scan_one = 1.0 / 16.0

// Pricing a lookup goes through the check's gates, for each earlier reader that's followed.
const for_each_gate = 1.5

// Placing a check updates the forecast and its lists. It goes over the lookups three times: to list
// their other readers, to pay for them, and to take the check back.
const to_place = 2.0
const pricings_to_place = 3.0

pub type Effort { list_size: F64, left: F64 }

// The effort for one order of this many checks.
pub fn Effort.new(checks: Size) -> Effort {
  list_size = F64(max(checks, long_list))
  Effort { list_size, left: for_each_pair * list_size * list_size }
}

pub fn Effort.begin_turn(edit self) { @left = max(@left, for_each_turn * @list_size) }

pub fn Effort.is_used_up(self) -> Bool { @left <= 0.0 }

pub fn Effort.spend_considering(edit self) { @left -= to_consider }

pub fn Effort.spend_scanning(edit self, prerequisites: Int) {
  @left -= to_begin_scan + to_scan_one * F64(prerequisites)
}

pub fn Effort.spend_pricing(edit self, lookups: Int, gates: Int) {
  @left -= to_price(lookups, gates)
}

pub fn Effort.spend_placing(edit self, lookups: Int, gates: Int) {
  @left -= to_place + pricings_to_place * to_price(lookups, gates)
}

fn to_price(lookups: Int, gates: Int) -> F64 { F64(lookups) * (1.0 + for_each_gate * F64(gates)) }
