// A ceiling on what any allowed pit can be worth.
//
// Suppose that a cell pays some of its value to a cell in its cone. No allowed pit loses by that,
// since if it has the payer, it has the payee too. And after any number of such payments, no pit
// can be worth more than all the cells that still have money. So payments give a ceiling whoever
// chose them, and a pit that reaches it is the best.
import parallel
import ./site { Site, column_worth, is_inside, worth }

pub data Place { column: u32, level: u32 }
pub data Payment { from: Place, to: Place, amount: Int }

// `paying_floors` are just under each column's lowest cell that still has money.
pub data Ceiling { value: Int, paying_floors: List<Int> }

pub fn has_cell(floors: [Int], place: Place) -> Bool {
  place.level < (floors.get(place.column) else 0)
}

// Whether a pit has the payee if it has the payer, and gets no money from outside.
pub spec fn honors(floors: [Int], payment: Payment) -> Bool {
  if has_cell(floors, payment.from) {
    has_cell(floors, payment.to)
  } else {
    payment.amount == 0 or not has_cell(floors, payment.to)
  }
}

// The ledger has what some cells have gained. A column's entries are for its highest cells, and go
// from its start to the next column's.
spec fn is_ledger(starts: [u32], gains: [Int]) -> Bool {
  starts.size > 0 and every at, start in starts {
    start <= gains.size and every later in at..starts.size { start <= starts[later] }
  }
}

fn has_entry(starts: [u32], place: Place) -> Bool {
  place.column < starts.size - 1
    and Int(starts[place.column]) + place.level < starts[Int(place.column) + 1]
}

fn goes_up_the_cone(site: Site, starts: [u32], payment: Payment) -> Bool {
  (from, to) = (payment.from, payment.to)
  payment.amount >= 0
    and starts.size == site.columns.size + 1
    and has_entry(starts, from)
    and has_entry(starts, to)
    and Int(from.level) - Int(to.level) >= site.rise(from.column, to.column)
}

fn if_valid(site: Site, starts: [u32], take payments: List<Payment>) -> List<Payment>? {
  claim if result is some(valid) {
    every payment in valid { goes_up_the_cone(site, starts, payment) }
  }

  if payments.all(payment => goes_up_the_cone(site, starts, payment)) { payments } else { none }
}

spec fn first_gains(entries: [Int], floor: Int) -> Int {
  column_worth(entries, min(floor, entries.size))
}

spec fn column_gain(starts: [u32], gains: [Int], floors: [Int], at: Int) -> Int {
  if 0 <= at < starts.size - 1 and at < floors.size and starts[at] <= starts[at + 1] <= gains.size {
    first_gains(gains[starts[at]..starts[at + 1]], floors[at])
  } else {
    0
  }
}

// What the cells of a pit have gained.
spec fn pit_gain(starts: [u32], gains: [Int], floors: [Int]) -> Int {
  range_list(0, floors.size).sum(at => column_gain(starts, gains, floors, at))
}

spec fn no_pit_loses(site: Site, starts: [u32], gains: [Int]) -> Bool {
  is_ledger(starts, gains) and every floors: List<Int> {
    if site.allows(floors) { pit_gain(starts, gains, floors) >= 0 }
  }
}

// Whether every allowed pit that doesn't honor one of the payments has gained.
spec fn others_gain(site: Site, starts: [u32], gains: [Int], payments: [Payment]) -> Bool {
  every floors: List<Int> {
    if site.allows(floors) and pit_gain(starts, gains, floors) <= 0 {
      every payment in payments { honors(floors, payment) }
    }
  }
}

spec fn share(floors: [Int], place: Place, amount: Int) -> Int {
  if has_cell(floors, place) { amount } else { 0 }
}

// Changing one entry changes the gain of just the pits that have its cell.
proof fn one_entry_changed(
  starts: [u32],
  before: [Int],
  after: [Int],
  place: Place,
  amount: Int,
  floors: [Int],
) {
  require is_ledger(starts, before), has_entry(starts, place), floors.size == starts.size - 1
  require after == before.with_item_at(
    Int(starts[place.column]) + place.level,
    before[Int(starts[place.column]) + place.level] + amount,
  )
  claim pit_gain(starts, after, floors)
    == pit_gain(starts, before, floors) + share(floors, place, amount)

  prove column_gain(starts, after, floors, place.column)
    == column_gain(starts, before, floors, place.column) + share(floors, place, amount)

  sum_differs_at(
    range_list(0, floors.size),
    place.column,
    at => column_gain(starts, before, floors, at),
    at => column_gain(starts, after, floors, at),
  )
}

inline fn credit(starts: [u32], edit gains: [Int], place: Place, amount: Int) {
  proved require is_ledger(starts, gains) and has_entry(starts, place)
  claim is_ledger(starts, gains)
  claim every floors: List<Int> {
    if floors.size == starts.size - 1 {
      pit_gain(starts, gains, floors)
        == pit_gain(starts, old gains, floors) + share(floors, place, amount)
    }
  } by {
    if floors.size == starts.size - 1 {
      one_entry_changed(starts, old gains, gains, place, amount, floors)
    }
  }

  gains[Int(starts[place.column]) + place.level] += amount
}

fn pay_all(site: Site, starts: [u32], edit gains: [Int], payments: [Payment]) {
  proved require no_pit_loses(site, starts, gains)
  proved require every payment in payments { goes_up_the_cone(site, starts, payment) }
  claim no_pit_loses(site, starts, gains)
  claim others_gain(site, starts, gains, payments)

  for at, payment in payments {
    // A pit that has the payer has the payee too.
    invariant no_pit_loses(site, starts, gains)
    invariant others_gain(site, starts, gains, payments[..at])

    credit(starts, edit gains, payment.from, -payment.amount)
    credit(starts, edit gains, payment.to, payment.amount)
  }
}

// The money that's left in a column, all of which is above `floor`.
data Leftover { total: Int, floor: Int }

// Adds up what's positive among a column's first `deepest` cells, with what they've gained.
fn money_left(column: [Int], entries: [Int], deepest: Int) -> Leftover {
  proved require 0 <= deepest <= column.size
  claim every floor in 0..=deepest {
    column_worth(column, floor) + first_gains(entries, floor) + Int(floor < result.floor)
      <= result.total
  }

  var total = 0, lowest = 0
  for level in 0..deepest {
    money = column[level] + (entries.get(level) else 0)
    total += max(money, 0)
    if money > 0 { lowest = level + 1 }
  }

  Leftover { total, floor: lowest }
}

proof fn add_up(
  site: Site,
  starts: [u32],
  gains: [Int],
  floors: [Int],
  left: [Leftover],
  count: Int,
) {
  require 0 <= count <= left.size, left.size == site.columns.size, floors.size == left.size
  require every at, money in left {
    column_worth(site.columns[at], floors[at])
        + column_gain(starts, gains, floors, at)
        + Int(floors[at] < money.floor)
      <= money.total
  }

  spec missed = left[..count].sum(money => money.total)
    - range_list(0, count).sum(at => column_worth(site.columns[at], floors.get(at) else 0))
    - range_list(0, count).sum(at => column_gain(starts, gains, floors, at))
  claim missed >= 0
  claim missed > 0 or every at in 0..count { left[at].floor <= floors[at] }

  decreases count

  if count > 0 { add_up(site, starts, gains, floors, left, count - 1) }
}

// Whether a pit is worth no more than the ceiling, and less unless it has all the money that's left
// and honors the trail.
pub spec fn Ceiling.bounds(self, site: Site, trail: [Payment], floors: [Int]) -> Bool {
  worth(site.columns, floors) < @value
    or (worth(site.columns, floors) == @value
      and is_inside(@paying_floors, floors)
      and every payment in trail { honors(floors, payment) })
}

fn total_left(
  site: Site,
  deepest: [Int],
  starts: [u32],
  gains: [Int],
  trail: [Payment],
) -> Ceiling {
  proved require site.is_in_bounds(deepest), starts.size == deepest.size + 1
  proved require no_pit_loses(site, starts, gains), others_gain(site, starts, gains, trail)
  claim result.paying_floors.size == deepest.size
  claim every floors: List<Int> {
    if site.allows(floors) and is_inside(floors, deepest) { result.bounds(site, trail, floors) }
  }

  left = parallel.filled_by(deepest.size, at => {
    money_left(site.columns[at], gains[starts[at]..starts[at + 1]], deepest[at])
  })

  ceiling = Ceiling {
    value: left.sum(money => money.total),
    paying_floors: left.map(money => money.floor),
  }

  prove every floors: List<Int> {
    if site.allows(floors) and is_inside(floors, deepest) { ceiling.bounds(site, trail, floors) }
  } by {
    if site.allows(floors) and is_inside(floors, deepest) {
      add_up(site, starts, gains, floors, left, left.size)
    }
  }

  ceiling
}

fn starts_for(counts: [Int]) -> List<u32> {
  claim result.size == counts.size + 1
  claim every at, start in result {
    every later in at..result.size { start <= result[later] }
  }

  var starts: List<u32> = [0]
  for at, count in counts { starts.push(starts[at] + u32(count)) }
  starts
}

// This many batches are checked at once.
const batches_at_once = 16

// Returns the ceiling for pits that are no deeper than `deepest`, or none if a payment is invalid.
// The payments are `batch(0)` to `batch(batch_count - 1)` and then the trail, and have to stay
// above `paid_above`.
pub fn from_payments(
  site: Site,
  deepest: [Int],
  paid_above: [Int],
  trail: [Payment],
  batch_count: Size,
  batch: pure fn(Int) -> List<Payment>,
) -> Ceiling? {
  proved require site.is_in_bounds(deepest)
  require paid_above.size == deepest.size
  claim if result is some(ceiling) {
    ceiling.paying_floors.size == deepest.size and every floors: List<Int> {
      if site.allows(floors) and is_inside(floors, deepest) { ceiling.bounds(site, trail, floors) }
    }
  }

  starts = starts_for(paid_above)
  var gains = List.filled(starts[deepest.size], 0)
  prove every floors: List<Int> { pit_gain(starts, gains, floors) == 0 }

  for turn in 0..batch_count.ceil_div(batches_at_once) {
    first = turn * batches_at_once
    count = min(batches_at_once, batch_count - first)
    for checked in parallel.filled_by(count, at => if_valid(site, starts, batch(first + at))) {
      payments = checked else return none
      pay_all(site, starts, edit gains, payments)
    }
  }

  if not trail.all(payment => goes_up_the_cone(site, starts, payment)) { return none }
  pay_all(site, starts, edit gains, trail)
  total_left(site, deepest, starts, gains, trail)
}
