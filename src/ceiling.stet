// A ceiling on what any allowed pit can be worth.
//
// Suppose that a cell pays some of its value to a cell in its cone. No allowed pit loses by that,
// since if it has the payer, it has the payee too. And after any number of such payments, no pit
// can be worth more than all the cells that still have money. So payments give a ceiling whoever
// chose them, and a pit that reaches it is the best.
import ./site { Site, column_worth, is_inside, worth }

pub data Place { column: u32, level: u32 }
pub data Payment { from: Place, to: Place, amount: Int }

fn has_place(site: Site, place: Place) -> Bool {
  place.column < site.columns.size and place.level < site.columns[place.column].size
}

fn goes_up_the_cone(site: Site, payment: Payment) -> Bool {
  (from, to) = (payment.from, payment.to)
  payment.amount >= 0
    and has_place(site, from)
    and has_place(site, to)
    and Int(from.level) - Int(to.level) >= site.rise(from.column, to.column)
}

spec fn has_same_shape(a: [List<Int>], b: [List<Int>]) -> Bool {
  a.size == b.size and every at, column in a { column.size == b[at].size }
}

spec fn share(floors: [Int], place: Place, amount: Int) -> Int {
  if place.level < (floors.get(place.column) else 0) { amount } else { 0 }
}

// Changing one cell changes the worth of just the pits that have it.
proof fn one_cell_changed(
  before: [List<Int>],
  after: [List<Int>],
  place: Place,
  amount: Int,
  floors: [Int],
) {
  require has_same_shape(before, after), floors.size == before.size
  require place.column < before.size, place.level < before[place.column].size
  require 0 <= floors[place.column] <= before[place.column].size
  require every at in 0..before.size { at == place.column or before[at] == after[at] }
  require after[place.column]
    == before[place.column].with_item_at(place.level, before[place.column][place.level] + amount)
  claim worth(after, floors) == worth(before, floors) + share(floors, place, amount)

  sum_differs_at(
    range_list(0, before.size),
    place.column,
    at => column_worth(before[at], floors.get(at) else 0),
    at => column_worth(after[at], floors.get(at) else 0),
  )
}

fn credit(site: Site, edit balances: List<List<Int>>, place: Place, amount: Int) {
  proved require has_same_shape(balances, site.columns) and has_place(site, place)
  claim has_same_shape(balances, site.columns)
  claim every floors: List<Int> {
    if site.is_in_bounds(floors) {
      worth(balances, floors) == worth(old balances, floors) + share(floors, place, amount)
    }
  } by {
    if site.is_in_bounds(floors) {
      one_cell_changed(old balances, balances, place, amount, floors)
    }
  }

  balances[place.column][place.level] += amount
}

// Returns what each cell has after the payments, or none if one of them doesn't go up a cone.
fn balances_after(site: Site, payments: [Payment]) -> List<List<Int>>? {
  claim if result is some(balances) {
    has_same_shape(balances, site.columns) and every floors: List<Int> {
      if site.allows(floors) { worth(site.columns, floors) <= worth(balances, floors) }
    }
  }

  var balances = copy site.columns.value
  for payment in payments {
    // No payment makes an allowed pit poorer.
    invariant every floors: List<Int> {
      if site.allows(floors) { worth(site.columns, floors) <= worth(balances, floors) }
    }

    if not goes_up_the_cone(site, payment) { return none }
    credit(site, edit balances, payment.from, -payment.amount)
    credit(site, edit balances, payment.to, payment.amount)
  }

  balances
}

// Adds up what's positive among a column's first `deepest` cells.
fn money_left(column: [Int], deepest: Int) -> Int {
  proved require 0 <= deepest <= column.size
  claim every floor in 0..=deepest { column_worth(column, floor) <= result }

  var total = 0
  for level in 0..deepest { total += max(column[level], 0) }

  total
}

// Returns the ceiling for pits that are no deeper than `deepest`, or none if a payment is invalid.
pub fn from_payments(site: Site, deepest: [Int], payments: [Payment]) -> Int? {
  proved require site.is_in_bounds(deepest)
  claim if result is some(ceiling) {
    every floors: List<Int> {
      if site.allows(floors) and is_inside(floors, deepest) {
        worth(site.columns, floors) <= ceiling
      }
    }
  }

  balances = try balances_after(site, payments)
  var total = 0
  for at, column in balances {
    invariant every floors: List<Int> {
      if site.allows(floors) and is_inside(floors, deepest) {
        range_list(0, at).sum(i => column_worth(balances[i], floors.get(i) else 0)) <= total
      }
    }

    total += money_left(column, deepest[at])
  }

  total
}
