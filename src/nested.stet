// Plans a pit for each price factor, and finds the lowest factor at which each block is dug.
import parallel
import ./economics { Economics }
import ./factors { Factor, Factors }
import ./input { BadInput }
import ./model { Model, Money, max_money }
import ./plan { Plan, is_in_model, is_worth }
import ./site { is_inside }
import ./slopes { Slopes }

// One factor's whole pit. `deepest` is the most blocks that it digs in any column, and `value` is
// its worth at the base price.
pub data Row {
  factor: Factor,
  blocks: Int,
  deepest: Int,
  ore: Money,
  waste: Money,
  value_at_factor: Money,
  value: Money,
}

// Whether the row has the pit's size, depth and value, and what its blocks are worth in `deposit`.
pub spec fn Row.describes(self, pit: Plan, deposit: Model) -> Bool {
  @blocks == pit.dug.sum()
    and @deepest == (pit.dug.max() else 0)
    and @value_at_factor == pit.value
    and is_worth(deposit, pit.dug, @value)
}

// Whether a column's first `count` blocks are just those that are marked with this row or an
// earlier.
spec fn marks_just(marks: [u8], row: Int, count: Int) -> Bool {
  0 <= count <= marks.size and every below, first in marks { (first <= row) == (below < count) }
}

// `largest` has the number of blocks that the last row's pit digs in each column. `first_rows` has
// those blocks by column and from the top down, each as the position of the first row whose pit
// digs it. `plans` are the rows' pits, which would be too large to keep.
pub type Pits {
  pub readonly rows: List<Row> = [],
  pub readonly largest: List<Int> = [],
  pub readonly first_rows: List<List<u8>>,
  pub readonly plans: ProofOnly<List<Plan>> = proof_only([]),
}
  claim @plans.size == @rows.size
  claim if @plans.last() is some(pit) { @largest == pit.dug }
  claim every marks in @first_rows {
    every first in marks { first < @rows.size }
  }
  claim every row, pit in @plans {
    pit.dug.size == @first_rows.size
      and every at, marks in @first_rows { marks_just(marks, row, pit.dug[at]) }
  }

// No block that's dug at one price is left standing at a higher one.
pub proof fn pits_are_nested(pits: Pits, lower: Size, higher: Size) {
  require lower <= higher < pits.plans.size
  claim is_inside(pits.plans[lower].dug, pits.plans[higher].dug)

  (few, many) = (pits.plans[lower].dug, pits.plans[higher].dug)
  prove every at, marks in pits.first_rows { few[at] <= many[at] } by {
    marks_are_nested(marks, lower, few[at], higher, many[at])
  }
}

proof fn marks_are_nested(marks: [u8], lower: Int, few: Int, higher: Int, many: Int) {
  require lower <= higher, marks_just(marks, lower, few), marks_just(marks, higher, many)
  claim few <= many
}

pub fn Pits.new(column_count: Size) -> Pits {
  Pits { first_rows: List.filled(column_count, List<u8>()) }
}

pub fn Pits.add(edit self, row: Row, pit: Plan) {
  require pit.dug.size == @first_rows.size
  claim @rows == old @rows + [row] and @plans == old @plans + [pit]
  claim @largest == pit.dug

  mark_new_blocks(edit @first_rows, pit.dug, u8(@rows.size))
  @rows.push(row)
  @plans = proof_only(@plans + [pit])
  @largest = pit.dug
}

// A row's whole pit, as the number of blocks that it digs in each column.
pub fn Pits.dug(self, row: Size) -> List<Int> {
  require row < @rows.size
  claim result == @plans[row].dug

  @first_rows.map(marks => Int(marks.count(first => first <= row)))
}

// Marks the blocks that a row's pit adds to the one before it.
fn mark_new_blocks(edit first_rows: [List<u8>], dug: [Int], row: u8) {
  require dug.size == first_rows.size
  claim every at, marks in first_rows {
    before = (old first_rows)[at]
    before.size <= marks.size
      and marks.size == dug[at]
      and every below, first in marks { first == (before.get(below) else row) }
  }

  for at, edit marks in first_rows {
    if dug[at] < marks.size { panic("a pit doesn't contain that of a lower factor") }
    marks.grow_to(dug[at], row)
  }
}

fn checked_sum(units: i128, name: Str, factor: Factor) -> Money {
  if -max_money.units <= units <= max_money.units { return Money.units(Int(units)) }
  fail BadInput {
    message: "the {name} of the pit at factor {factors.text(factor)} is further than 4e14 from 0, "
      + "so give it in a larger unit",
  }
}

fn describe(amounts: Economics, deposit: Model, factor: Factor, pit: Plan) -> Row {
  claim if succeeds { result.factor == factor and result.describes(pit, deposit) }

  totals = amounts.totals(pit.dug)
  Row {
    factor,
    blocks: pit.dug.sum(),
    deepest: pit.dug.max() else 0,
    ore: checked_sum(totals.ore, "ore", factor),
    waste: checked_sum(totals.waste, "waste", factor),
    value_at_factor: pit.value,
    value: checked_sum(plan.worth_of(deposit, pit.dug), "value", factor),
  }
}

// One search doesn't keep all the cores busy, so several run together. Each needs its own memory.
const factors_at_once = 8

// The base price has been planned already: `deposit` is its model, and `base` is its pit.
pub fn make(
  amounts: Economics,
  prices: Factors,
  slopes: Slopes,
  is_clear: [Bool],
  deposit: Model,
  base: Plan,
) -> Pits {
  require is_clear.size == amounts.revenue.columns.size
  claim if succeeds {
    result.rows.size == prices.size and is_in_model(deposit, result.largest)
  }

  // Each factor has a row, which describes its pit.
  claim if succeeds {
    every at, row in result.rows {
      row.factor == prices[at] and row.describes(result.plans[at], deposit)
    }
  }

  // Each pit is planned from its factor's values alone.
  claim if succeeds {
    every at, pit in result.plans {
      if prices[at] == 1 {
        pit == base
      } else if amounts.priced(prices[at]) returns priced {
        pit == plan.make(priced, slopes, is_clear)
      }
    }
  }

  var found = Pits(is_clear.size)
  while found.rows.size < prices.size {
    invariant found.rows.size <= prices.size and every at, row in found.rows {
      row.factor == prices[at] and row.describes(found.plans[at], deposit)
    }

    spec first = found.rows.size
    group = prices[found.rows.size..].first_items(factors_at_once)
    pits = parallel.map(group, factor => {
      if factor == 1 { base } else { plan.make(amounts.priced(factor), slopes, is_clear) }
    })

    spec earlier = found.plans
    for at, pit in pits {
      invariant found.rows.size == first + at and found.plans == earlier + pits[..at]

      found.add(describe(amounts, deposit, group[at], pit), pit)
    }
  }

  found
}
