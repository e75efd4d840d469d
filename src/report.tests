import ./cone { BlockSize }
import ./samples { model_of }

// Two columns in the south row, of which the east one is lower, and one in the north row.
fn sample(size_y: F64) -> Model {
  rows = "0.3,0,0,100 0.2,0,2.5,-1.25 0.2,0,0,7 0.2,{size_y},2.5,-3"
  model_of(BlockSize { x: 0.1, y: size_y, z: 2.5 }, rows)
}

fn sample_plan() -> Plan {
  Plan { dug: [0, 0, 0, 0, 0, 2, 1, 0, 0, 0, 0, 0, 0, 0, 0, 0], value: 105.75 }
}

test "the blocks are listed from the top down" {
  out = files(sample(0.1), sample_plan()).blocks.flat_map(piece => piece)
  expect out.utf8() == "x,y,z,value\n0.2,0,2.5,-1.25\n0.2,0,0,7\n0.3,0,0,100\n"
}

test "depths are measured from each column's own ground, with north at the top" {
  (size_y, header) =
    each((0.1, "yllcorner -0.05\ncellsize 0.1"), (4.0, "yllcorner -2\ndx 0.1\ndy 4"))
  out = files(sample(size_y), sample_plan()).depths
  expect out.utf8()
    == "ncols 2\nnrows 2\nxllcorner 0.15\n{header}\nNODATA_value -9999\n0 -9999\n5 2.5\n"
}

test "the summary" {
  expect files(sample(0.1), sample_plan()).summary
    == "blocks to dig: 3\ngreatest depth: 5\ntotal value: 105.75\n"
}

test "a value is written as Money writes it" (digits: i32) {
  units = Int(digits) * each(1, 10, 100, 1000, 10_000, 1_000_000_000)
  var out = List<u8>()
  add_money(edit out, units)
  expect out.utf8() == money_text(Money.units(units))
}

fn sample_pits() -> Pits {
  empty = Row {
    factor: 0.25,
    blocks: 0,
    deepest: 0,
    ore: 0,
    waste: 0,
    value_at_factor: 0,
    value: 0,
  }

  rows: List<Row> = [
    empty,
    Row { factor: 1, blocks: 1, deepest: 1, ore: 1, waste: 0, value_at_factor: 100, value: 100 },
    Row {
      factor: 10,
      blocks: 3,
      deepest: 2,
      ore: 2,
      waste: 1,
      value_at_factor: 900.5,
      value: 105.75,
    },
  ]

  var pits = Pits(16)
  pits.add(rows[0], Plan { dug: List.filled(16, 0), value: 0 })
  pits.add(rows[1], Plan { dug: List.filled_by(16, at => Int(at == 6)), value: 100 })
  pits.add(rows[2], Plan { ..sample_plan(), value: 900.5 })
  pits
}

test "the table has a row for each factor, and each block has its first factor" {
  out = nested_files(sample(0.1), sample_pits())
  expect out.pits.lines()[1..]
    == ["0.25,0,0,0,,0,0,0", "1,1,1,0,0,2.5,100,100", "10,3,2,1,0.5,5,900.5,105.75"]
  expect out.shells.flat_map(piece => piece).utf8()
    == "x,y,z,value,factor\n0.2,0,2.5,-1.25,10\n0.2,0,0,7,10\n0.3,0,0,100,1\n"
}

test "a row's map has its whole pit, even if that's empty" {
  (row, south) = each((0, "0 0"), (1, "0 2.5"), (2, "5 2.5"))
  header = "ncols 2\nnrows 2\nxllcorner 0.15\nyllcorner -0.05\ncellsize 0.1\nNODATA_value -9999\n"
  expect row_map(sample(0.1), sample_pits(), row).utf8() == "{header}0 -9999\n{south}\n"
}

test "the strip ratio has two places, a half to the even side, however large it is" {
  expect strip_ratio(1, 8) == "0.12" and strip_ratio(3, 8) == "0.38" and strip_ratio(2, 3) == "0.67"
  expect strip_ratio(10, 1) == "10" and strip_ratio(1, 200) == "0" and strip_ratio(5, 0) == ""
  expect strip_ratio(model.max_money, 0.0001) == "4000000000000000000"
}
