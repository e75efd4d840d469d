import csv
import sim

fn any_text(pieces: [Str], count: Int) -> Text {
  var text = ""
  for _ in 0..count { text.add(sim.one_of(pieces)) }
  text
}

test "the cells are those that the CSV library reads" (size: u8) {
  var text = "\n"
  for _ in 0..size % 40 {
    cells = List.filled_by(3, _ => if Sim.below(60) == 0 {
      any_text(["\"", ",", "\r", "\n", " ", "a"], Sim.below(4))
    } else {
      any_text(["12", " é", "\"\"", "\"a b\"", ""], 1)
    })

    text.add(cells.join(",") + sim.one_of(["\n", "\r\n"]))
  }

  cells = split(text, 3) else return
  rows = csv.rows(text, ',')
  expect rows.size == cells.row_count
  for at, row in rows {
    expect row.map(cell => cell.trim())
      == List.filled_by(3, column => cells.trimmed(3 * at + column))
  }
}

test "ordinary lines are taken, and others are left to the library" {
  padding = "1,2\n".repeat(each(0, 40))
  expect split("\n{padding}1,\"é\"\r\n,\n{padding}", 2)?.row_count == 2 + padding.size / 2
  line = each("1,2,3\n4", "", "\"1,2\"", "1,2\"", "1\r,2", "1,\"a\"\"b\"")
  expect split("\n{padding}{line}\n{padding}", 2) is none
  expect split(concat(["\n{padding}1,", [0xff], "\n{padding}"]), 2) is none
}

fn decimal_of(cell: Str) -> Scaled? {
  text = "\n99999999,{cell}\n"
  (split(text, 2) else panic("it's a row")).decimal(1)
}

test "plain decimals are read" {
  expect decimal_of("-12.50") == Scaled { digits: -1250, places: 2 }
  expect decimal_of("87654321\r") == Scaled { digits: 87_654_321, places: 0 }
  expect decimal_of("12345678.9012345") == Scaled { digits: 123_456_789_012_345, places: 7 }
  expect decimal_of(each("", "-", ".", "123456789", "0.12345678", "1e3", "1.2.3", " 1")) is none
}

test "a decimal that's read is the nearest float's" (size: u8) {
  cell =
    sim.one_of(["", "-"]) + any_text(["0", "7", "19", "999", "4", ".", "-", "/", ":"], size % 9)
  Scaled { digits, places } = decimal_of(cell) else return
  expect cell.to_float() == F64(digits) / F64(powers_of_ten[places])
}

test "cells are only the same if they end together" {
  cells = split("\n12,12,123,1,{"0".repeat(20)}\n", 5) else panic("it's a row")
  expect cells.are_same(0, 1) and not cells.are_same(1, 2) and not cells.are_same(2, 3)
}
