// The table of the pits at each price factor, the list of the largest one's blocks, and any one's
// map.
part of report

pub data NestedFiles { pits: Text, shells: List<List<u8>> }

const pits_header = "factor,blocks,ore,waste,strip_ratio,depth,value_at_factor,value\n"
const shells_header = "x,y,z,value,factor\n"

pub fn nested_files(model: Model, pits: Pits) -> NestedFiles {
  proved require is_in_model(model, pits.largest)
  spec names = shell_labels(model, pits)

  // The list has a line for each block of the largest pit, in the same order as the blocks to dig.
  claim joined(result.shells)
    == shells_header.bytes + range_list(0, model.extent.levels)
      .flat_map(level => lines(model, pits.largest, names, level, 0, model.columns.size))

  NestedFiles {
    pits: pits_header + pits.rows.map(row => row_text(model, row)).join(""),
    shells: block_list(shells_header, model, pits.largest, shell_labels(model, pits)),
  }
}

// The depth map of one row's whole pit.
pub fn row_map(model: Model, pits: Pits, row: Size) -> List<u8> {
  require row < pits.rows.size
  claim result
    == map_header(model).bytes
      + map_rows(model, pits.plans[row].dug, Labels(model), model.extent.length - 2)

  depth_map(model, pits.dug(row), Labels(model))
}

// It's the map that's among the three results for the same pit, planned at its own factor.
pub proof fn row_map_is_plain(amounts: Economics, factor: Factor, pits: Pits, row: Size) {
  require row < pits.rows.size
  claim if amounts.priced(1) returns base
      and amounts.priced(factor) returns priced
      and pits.plans[row].is_for(priced)
      and row_map(base, pits, row) returns map
      and files(priced, pits.plans[row]) returns plain {
    map == plain.depths
  }

  if amounts.priced(1) returns base and amounts.priced(factor) returns priced {
    rows_ignore_values(base, priced, pits.plans[row].dug, base.extent.length - 2)
  }
}

fn shell_labels(model: Model, pits: Pits) -> Labels {
  texts = pits.rows.map(row => ",{factors.text(row.factor)}")
  Labels { ..Labels(model), tags: Tags { texts, of_blocks: pits.first_rows } }
}

fn row_text(model: Model, row: Row) -> Text {
  "{factors.text(row.factor)},{row.blocks},{money_text(row.ore)},{money_text(row.waste)},"
    + "{strip_ratio(row.waste, row.ore)},{depth_text(model, row.deepest)},"
    + "{money_text(row.value_at_factor)},{money_text(row.value)}\n"
}

fn strip_ratio(waste: Money, ore: Money) -> Text {
  if ore == 0 { return "" }
  hundredths = (i128(waste.units) * 100).div_round(ore.units, :half_even) else panic("there's ore")
  decimal.text(hundredths, 2).without_trailing_zeros()
}
