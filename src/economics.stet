// Works out the blocks' values from their revenue and costs, at any price factor. The amounts are
// in Money's units.
import parallel
import ./factors { Factor }
import ./input { BadInput }
import ./model { Model, max_money }

// Each of these has the same blocks, with one of their amounts for a value.
pub data Economics { revenue: Model, processing: Model, mining: Model, tonnes: Model? }

// The column of the model's file that has each amount.
pub data Names { revenue: Text, processing: Text, mining: Text, tonnes: Text? = none }

// Reads the three columns' names from REVENUE,PROCESSING,MINING.
pub fn parse_names(text: Str) -> Names? {
  words: List<Text> = text.split(',').map(word => "{word.trim()}")
  [revenue, processing, mining] = words else return none
  different = Set.of(words.map(name => name.lower_ascii()))
  if different.size < words.size or different.has("") { return none }
  Names { revenue, processing, mining }
}

pub fn Names.list(self) -> List<Text> {
  var names: List<Text> = [@revenue, @processing, @mining]
  if @tonnes is some(name) { names.push(name) }
  names
}

// `models` has one for each of the names.
pub fn Economics.of(names: Names, models: Map<Text, Model>) -> Economics {
  Economics {
    revenue: models[names.revenue],
    processing: models[names.processing],
    mining: models[names.mining],
    tonnes: if names.tonnes is some(name) { models[name] } else { none },
  }
}

inline fn revenue_at(factor: Factor, revenue: Int) -> Int {
  // It's the nearest to the exact product, and the even one of two that are as near.
  spec error = (result * 10_000 - revenue * factor.units).abs()
  claim error < 5000 or (error == 5000 and result % 2 == 0)

  revenue.mul_div(factor.units, 10_000, :half_even) else panic("a revenue is at most 1e13")
}

// Rock that doesn't pay for processing is dumped, and only costs its mining.
inline fn block_value(factor: Factor, revenue: Int, processing: Int, mining: Int) -> Int {
  max(revenue_at(factor, revenue) - processing, 0) - mining
}

// A higher price never makes a block worth less, and no block loses more than its mining.
pub proof fn values_rise(
  lower: Factor,
  higher: Factor,
  revenue: Int,
  processing: Int,
  mining: Int,
) {
  require lower <= higher, revenue >= 0
  claim if block_value(lower, revenue, processing, mining) returns less
      and block_value(higher, revenue, processing, mining) returns more {
    -mining <= less <= more
  }
}

fn Economics.column_at(self, factor: Factor, at: Size) -> List<Int> {
  (revenue, processing, mining) =
    (@revenue.columns[at][..], @processing.columns[at][..], @mining.columns[at][..])
  List.filled_by(
    revenue.size,
    level => block_value(factor, revenue[level], processing[level], mining[level]),
  )
}

// The model that a column of the factor's values would give.
pub fn Economics.priced(self, factor: Factor) -> Model {
  claim identical(result, Model { ..@revenue, columns: result.columns })
  claim every at, column in result.columns {
    column.size == @revenue.columns[at].size and every level, value in column {
      margin = revenue_at(factor, @revenue.columns[at][level]) - @processing.columns[at][level]
      value + @mining.columns[at][level] == if margin < 0 { 0 } else { margin }
    }
  }

  claim result.fits_block_size() == @revenue.fits_block_size()

  columns = parallel.filled_by(@revenue.columns.size, at => @column_at(factor, at))
  Model { ..@revenue, columns: Frozen.of(columns) }
}

// No value falls as the factor rises, so this covers the lower factors too.
pub fn Economics.check_profits(self, factor: Factor) {
  profits = parallel.filled_by(@revenue.columns.size, at => {
    @column_at(factor, at).sum(value => i128(max(value, 0)))
  })

  if profits.sum() > max_money.units {
    fail BadInput {
      message: "at factor {factors.text(factor)}, the profits add up to more than 4e14, "
        + "so give the revenue and costs in a larger unit",
    }
  }
}

// How much of some blocks is ore at the base price, and how much is waste. Without a column of
// tonnes, each block counts as 1.
pub data Totals { ore: i128 = 0, waste: i128 = 0 }

fn Economics.column_totals(self, at: Size, count: Int) -> Totals {
  var totals = Totals {}
  ground = @revenue.grounds[at]
  for level in ground..ground + count {
    (revenue, processing) = (@revenue.columns[at][level], @processing.columns[at][level])
    weight = if @tonnes is some(tonnes) { tonnes.columns[at][level] } else { 10_000 }
    if revenue > processing { totals.ore += weight } else { totals.waste += weight }
  }

  totals
}

// `dug` has the number of blocks to take from the top of each column.
pub fn Economics.totals(self, dug: [Int]) -> Totals {
  columns = parallel.filled_by(dug.size, at => @column_totals(at, dug[at]))
  Totals { ore: columns.sum(column => column.ore), waste: columns.sum(column => column.waste) }
}
