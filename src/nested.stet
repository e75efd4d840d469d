// Plans a pit for each price factor, and finds the lowest factor at which each block is dug.
import parallel
import ./economics { Economics }
import ./factors { Factor, Factors }
import ./input { BadInput }
import ./model { Money, max_money }
import ./plan { Plan }
import ./slopes { Slopes }

// One factor's whole pit. `deepest` is the most blocks that it digs in any column, and `value` is
// its worth at the base price.
pub data Row {
  factor: Factor,
  blocks: Int,
  deepest: Int,
  ore: Money,
  waste: Money,
  value_at_factor: Money,
  value: Money,
}

// `largest` is the last row's pit, with its worth at the base price. `first_rows` has its blocks by
// column and from the top down, each as the position of the first row whose pit digs it.
pub data Pits { rows: List<Row>, largest: Plan, first_rows: List<List<u8>> }

fn checked_sum(units: i128, name: Str, factor: Factor) -> Money {
  if -max_money.units <= units <= max_money.units { return Money.units(Int(units)) }
  fail BadInput {
    message: "the {name} of the pit at factor {factors.text(factor)} is further than 4e14 from 0, "
      + "so give it in a larger unit",
  }
}

fn describe(amounts: Economics, factor: Factor, pit: Plan) -> Row {
  totals = amounts.totals(pit.dug)
  Row {
    factor,
    blocks: pit.dug.sum(),
    deepest: pit.dug.max() else 0,
    ore: checked_sum(totals.ore, "ore", factor),
    waste: checked_sum(totals.waste, "waste", factor),
    value_at_factor: pit.value,
    value: checked_sum(totals.value, "value", factor),
  }
}

// Marks the blocks that a row's pit adds to the one before it.
fn mark_new_blocks(edit first_rows: [List<u8>], dug: [Int], row: u8) {
  for at, edit marks in first_rows {
    if dug[at] < marks.size { panic("a pit doesn't contain that of a lower factor") }
    marks.grow_to(dug[at], row)
  }
}

// One search doesn't keep all the cores busy, so several run together. Each needs its own memory.
const factors_at_once = 8

// `base` is the pit at factor 1, which has been planned already.
pub fn make(
  amounts: Economics,
  prices: Factors,
  slopes: Slopes,
  is_clear: [Bool],
  base: Plan,
) -> Pits {
  var rows = List<Row>(), first_rows = List.filled(is_clear.size, List<u8>())
  for group in prices.chunks(factors_at_once) {
    pits = parallel.map(group, factor => if factor == 1 {
      base
    } else {
      plan.make(amounts.priced(factor), slopes, is_clear)
    })

    for at, pit in pits {
      mark_new_blocks(edit first_rows, pit.dug, u8(rows.size))
      rows.push(describe(amounts, group[at], pit))
    }
  }

  largest = Plan { dug: first_rows.map(marks => Int(marks.size)), value: rows[rows.size - 1].value }
  Pits { rows, largest, first_rows }
}
