// Reads the numbers in some named columns of a CSV file, a line at a time.
import csv

// What's wrong with an input file, in words for the planner.
pub data BadInput { message: Text }

// Any map grid fits, and a float still holds six decimal places.
pub type Coordinate = F64 where -1e9 <= it <= 1e9

pub type Table {
  rows: csv.LineReader,
  names: List<Text>,
  // Where each of `names` is in a row. It's empty until the header has been read.
  pub readonly positions: List<Size> = [],
  pub readonly cell_count: Size = 0,
  skipped_lines: Size = 0,
}

// The file may have these columns in any order and any case, and others beside them.
pub fn Table.new(take names: List<Text>) -> Table { Table { rows: csv.line_reader(','), names } }

pub fn Table.mistake(self, message: Str) -> BadInput {
  BadInput { message: "line {@rows.line + @skipped_lines}: {message}" }
}

fn Table.read_header(edit self) {
  header = @rows.row.map(name => name.trim().lower_ascii())
  for name in @names {
    wanted = name.lower_ascii()
    at = header.find(wanted) else fail @mistake("the header has no column named {name}")
    if header[at + 1..].has(wanted) { fail @mistake("two columns are named {name}") }
    @positions.push(at)
  }

  @cell_count = header.size
}

// Returns true if the line completes a row of data.
pub fn Table.add_line(edit self, line: [u8]) -> Bool {
  match @rows.add_line(line) {
    :need_input => return false
    :invalid(reason) => fail @mistake("{reason.message()}")
    :row => {}
  }

  if @positions.is_empty() {
    @read_header()
    return false
  }

  if @rows.row.size != @cell_count {
    fail @mistake("there are {@rows.row.size} cells, but the header has {@cell_count}")
  }

  true
}

pub fn Table.is_mid_row(self) -> Bool { @rows.is_mid_row() }

// Counts lines that were read some other way.
pub fn Table.skip_lines(edit self, count: Size) { @skipped_lines += count }

pub fn Table.end(self) {
  if @rows.is_mid_row() { fail @mistake("a quote is never closed") }
}

// `which` is a position in the names that the table was made with.
pub fn Table.cell(self, which: Size) -> Str { @rows.row[@positions[which]].trim() }

pub fn Table.bad_cell(self, which: Size, expected: Str) -> BadInput {
  @mistake("{@names[which]} is \"{@cell(which)}\", which isn't {expected}")
}

pub fn Table.coordinate(self, which: Size) -> Coordinate {
  number = @cell(which).to_float() else fail @bad_cell(which, "a number")
  Coordinate.of(number) else fail @bad_cell(which, "between -1e9 and 1e9")
}
