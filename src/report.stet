// Writes a plan as a list of blocks, a depth map and a summary.
part block_list, depth_map, pit_table

import decimal
import parallel
import ./cone { Extent }
import ./economics { Economics }
import ./factors { Factor }
import ./model { Model, Money, length_text }
import ./nested { Pits, Row }
import ./plan { Plan, is_in_model }
import ./site { column_worth }

// The list of blocks is in pieces, to be saved one after another.
pub data Files { blocks: List<List<u8>>, depths: List<u8>, summary: Text }

pub fn files(model: Model, plan: Plan) -> Files {
  proved require plan.is_for(model)
  spec names = Labels(model)
  spec levels = range_list(0, model.extent.levels)
  spec columns = range_list(0, model.columns.size)

  // The list has a line for each block that's dug, a level at a time from the top.
  claim joined(result.blocks)
    == blocks_header.bytes
      + levels.flat_map(level => lines(model, plan.dug, names, level, 0, columns.size))

  // The map has the depth of each column's dug blocks.
  claim result.depths
    == map_header(model).bytes + map_rows(model, plan.dug, names, model.extent.length - 2)

  // The summary has the number of lines in the list, the greatest depth, and the list's total.
  claim result.summary == summary(
    model,
    levels.sum(level => columns.sum(at => Int(is_dug(model, plan.dug, at, level)))),
    plan.dug.max() else 0,
    Money.units(levels.sum(level => columns.sum(at => dug_value(model, plan.dug, at, level)))),
  )

  proof levels_add_up(model, plan)
  labels = Labels(model)
  Files {
    blocks: block_list(blocks_header, model, plan.dug, labels),
    depths: depth_map(model, plan.dug, labels),
    summary: summary(model, plan.dug.sum(), plan.dug.max() else 0, plan.value),
  }
}

fn summary(model: Model, count: Int, deepest: Int, total: Money) -> Text {
  "blocks to dig: {count}\n"
    + "greatest depth: {depth_text(model, deepest)}\n"
    + "total value: {money_text(total)}\n"
}

spec fn is_dug(model: Model, dug: [Int], at: Int, level: Int) -> Bool {
  0 <= level - (model.grounds.get(at) else 0) < (dug.get(at) else 0)
}

spec fn dug_value(model: Model, dug: [Int], at: Int, level: Int) -> Int {
  if is_dug(model, dug, at, level) and model.columns.get(at) is some(column) {
    column.get(level) else 0
  } else {
    0
  }
}

// A cell that follows each block's value. `of_blocks` has a position in `texts` for each block
// that's dug, by column and from the top down. Each text begins with its comma.
data Tags { texts: List<Text>, of_blocks: List<List<u8>> }

// Each coordinate with the comma after it, and the depth of each number of blocks.
data Labels {
  xs: List<Text>,
  ys: List<Text>,
  zs: List<Text>,
  depths: List<Text>,
  tags: Tags? = none,
}

fn Labels.new(model: Model) -> Labels {
  Extent { width, length, levels } = model.extent
  Labels {
    xs: List.filled_by(width, across => "{length_text(model.grid.x_of(across))},"),
    ys: List.filled_by(length, row => "{length_text(model.grid.y_of(row))},"),
    zs: List.filled_by(levels, level => "{length_text(model.grid.z_of(level))},"),
    depths: List.filled_by(levels + 1, blocks => depth_text(model, blocks)),
  }
}

spec fn label(texts: [Text], at: Int) -> [u8] {
  if texts.get(at) is some(text) { text.bytes } else { [] }
}

fn depth_text(model: Model, blocks: Int) -> Text { length_text(F64(blocks) * model.grid.size.z) }
fn money_text(amount: Money) -> Text { amount.text().without_trailing_zeros() }

// Going a level at a time, as the list does, gives each column's depth, and the plan's totals.
pub proof fn levels_add_up(model: Model, plan: Plan) {
  require plan.is_for(model)

  spec levels = range_list(0, model.extent.levels)
  spec columns = range_list(0, model.columns.size)
  claim every at, count in plan.dug {
    count == levels.count(level => is_dug(model, plan.dug, at, level))
  }

  claim plan.dug.sum()
    == levels.sum(level => columns.sum(at => Int(is_dug(model, plan.dug, at, level))))
  claim plan.value.units
    == levels.sum(level => columns.sum(at => dug_value(model, plan.dug, at, level)))

  prove every at, count in plan.dug {
    count == levels.count(level => is_dug(model, plan.dug, at, level))
      and count == levels.sum(level => Int(is_dug(model, plan.dug, at, level)))
      and column_worth(model.blocks(at), count)
        == levels.sum(level => dug_value(model, plan.dug, at, level))
  } by {
    column_adds_up(model, plan, at, model.extent.levels)
  }

  sum_by_rows_or_columns(
    levels,
    columns,
    (level, at) => Int(is_dug(model, plan.dug, at, level)),
    level => columns.sum(at => Int(is_dug(model, plan.dug, at, level))),
    at => plan.dug.get(at) else 0,
  )
  sum_by_rows_or_columns(
    levels,
    columns,
    (level, at) => dug_value(model, plan.dug, at, level),
    level => columns.sum(at => dug_value(model, plan.dug, at, level)),
    at => column_worth(model.blocks(at), plan.dug[at]),
  )
}

proof fn column_adds_up(model: Model, plan: Plan, at: Size, bottom: Size) {
  require plan.is_for(model), at < model.columns.size

  spec count = min(max(bottom - model.grounds[at], 0), plan.dug[at])
  claim range_list(0, bottom).count(level => is_dug(model, plan.dug, at, level)) == count
  claim range_list(0, bottom).sum(level => Int(is_dug(model, plan.dug, at, level))) == count
  claim range_list(0, bottom).sum(level => dug_value(model, plan.dug, at, level))
    == column_worth(model.blocks(at), count)

  decreases bottom

  if bottom > 0 { column_adds_up(model, plan, at, bottom - 1) }
}
