// Works out the blocks' values from their revenue and costs, at any price factor. The amounts are
// in Money's units.
import parallel
import ./factors { Factor }
import ./input { BadInput }
import ./model { Model, max_money }

// Each of these has the same blocks, with one of their amounts for a value.
pub data Economics { revenue: Model, processing: Model, mining: Model }

// Reads the three columns' names from REVENUE,PROCESSING,MINING.
pub fn parse_names(text: Str) -> List<Text>? {
  names: List<Text> = text.split(',').map(word => "{word.trim()}")
  different = Set.of(names.map(name => name.lower_ascii()))
  if names.size == 3 and different.size == 3 and not different.has("") { names } else { none }
}

inline fn revenue_at(factor: Factor, revenue: Int) -> Int {
  // It's the nearest to the exact product, and the even one of two that are as near.
  spec error = (result * 10_000 - revenue * factor.units).abs()
  claim error < 5000 or (error == 5000 and result % 2 == 0)

  revenue.mul_div(factor.units, 10_000, :half_even) else panic("a revenue is at most 1e13")
}

// Rock that doesn't pay for processing is dumped, and only costs its mining.
inline fn block_value(factor: Factor, revenue: Int, processing: Int, mining: Int) -> Int {
  max(revenue_at(factor, revenue) - processing, 0) - mining
}

fn Economics.column_at(self, factor: Factor, at: Size) -> List<Int> {
  (revenue, processing, mining) =
    (@revenue.columns[at][..], @processing.columns[at][..], @mining.columns[at][..])
  List.filled_by(
    revenue.size,
    level => block_value(factor, revenue[level], processing[level], mining[level]),
  )
}

// The model that a column of the factor's values would give.
pub fn Economics.priced(self, factor: Factor) -> Model {
  columns = parallel.filled_by(@revenue.columns.size, at => @column_at(factor, at))
  Model { ..@revenue, columns: Frozen.of(columns) }
}

// No value falls as the factor rises, so this covers the lower factors too.
pub fn Economics.check_profits(self, factor: Factor) {
  profits = parallel.filled_by(@revenue.columns.size, at => {
    @column_at(factor, at).sum(value => i128(max(value, 0)))
  })

  if profits.sum() > max_money.units {
    fail BadInput {
      message: "at factor {factors.text(factor)}, the profits add up to more than 4e14, "
        + "so give the revenue and costs in a larger unit",
    }
  }
}
