// A ceiling on what any allowed pit can be worth.
//
// Suppose that a cell pays some of its value to a cell in its cone. No allowed pit loses by that,
// since if it has the payer, it has the payee too. And after any number of such payments, no pit
// can be worth more than all the cells that still have money. So payments give a ceiling whoever
// chose them, and a pit that reaches it is the best.
import parallel
import ./site { Site, is_inside, worth }

pub data Place { column: u32, level: u32 }
pub data Payment { from: Place, to: Place, amount: Int }

// A payment, by its cells' positions in the ledger.
data Transfer { from: u32, to: u32, amount: Int }

// A column's entries in the ledger are from `starts[column]` to the next column's start.
fn entry_of(starts: [u32], place: Place) -> u32? {
  if place.column >= starts.size - 1 { return none }
  (start, end) = (starts[place.column], starts[place.column + 1])
  if place.level < end - start { start + place.level } else { none }
}

// Returns none if a payment doesn't go up a cone, between cells that are in the ledger.
fn transfers_for(site: Site, starts: [u32], payments: [Payment]) -> List<Transfer>? {
  var transfers = List<Transfer>()
  transfers.reserve_exact(payments.size)
  for payment in payments {
    Payment { from, to, amount } = payment
    transfers.push(Transfer {
      from: try entry_of(starts, from),
      to: try entry_of(starts, to),
      amount,
    })

    if amount < 0 or Int(from.level) - Int(to.level) < site.rise(from.column, to.column) {
      return none
    }
  }

  transfers
}

// Adds up what's positive among some cells, once the first of them have gained `gains`.
fn money_left(cells: [Int], gains: [Int]) -> Int {
  var total = 0
  for level, value in cells { total += max(value + (gains.get(level) else 0), 0) }

  total
}

// This many batches are checked at once.
const batches_at_once = 16

// Returns the ceiling for pits that are no deeper than `deepest`, or none if a payment is invalid.
// The payments are `batch(0)` to `batch(batch_count - 1)`, and have to stay above `paid_above`.
pub fn from_payments(
  site: Site,
  deepest: [Int],
  paid_above: [Int],
  batch_count: Size,
  batch: pure fn(Int) -> List<Payment>,
) -> Int? {
  require deepest.size == site.columns.size, paid_above.size == site.columns.size
  tested claim if result is some(ceiling) {
    every floors: List<Int> {
      if site.allows(floors) and is_inside(floors, deepest) {
        worth(site.columns, floors) <= ceiling
      }
    }
  }

  var starts: List<u32> = [0]
  for at, floor in deepest { starts.push(starts[at] + u32(min(floor, paid_above[at]))) }

  var gains = List.filled(starts[deepest.size], 0)
  for first in 0..batch_count by batches_at_once {
    count = min(batches_at_once, batch_count - first)
    for checked in parallel.filled_by(count, at => transfers_for(site, starts, batch(first + at))) {
      for transfer in try checked {
        gains[transfer.from] -= transfer.amount
        gains[transfer.to] += transfer.amount
      }
    }
  }

  parallel
    .filled_by(deepest.size, at => {
      money_left(site.columns[at][..deepest[at]], gains[starts[at]..starts[at + 1]])
    })
    .sum()
}
