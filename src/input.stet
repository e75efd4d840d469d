// Reads the numbers in some named columns of a CSV file, a line at a time.
import csv

// What's wrong with an input file, in words for the planner.
pub data BadInput { message: Text }

// Any map grid fits, and a float still holds six decimal places.
pub type Coordinate = F64 where -1e9 <= it <= 1e9

// A column that a table has been asked for. `number` counts those that were asked for before it.
pub type Column { number: Size }

// What a file's first row says: where each column is in a row, and how many cells a row has.
pub type Header { positions: List<Size>, pub readonly cell_count: Size }

pub fn Header.position(self, column: Column) -> Size { @positions[column.number] }

pub type Table {
  rows: csv.LineReader,
  names: List<Text> = [],
  pub readonly header: Header? = none,
  skipped_lines: Size = 0,
}

pub fn Table.new() -> Table { Table { rows: csv.line_reader(',') } }

// Asks for a column. The file may have its columns in any order and any case, and others beside
// them. If several are missing, the message is about the first that was asked for.
pub fn Table.add_column(edit self, name: Str) -> Column {
  require @header is none

  @names.push(name)
  Column { number: @names.size - 1 }
}

pub fn Table.mistake(self, message: Str) -> BadInput {
  BadInput { message: "line {@rows.line + @skipped_lines}: {message}" }
}

fn Table.read_header(self) -> Header {
  cells = @rows.row.map(name => name.trim().lower_ascii())
  var positions = List<Size>()
  for name in @names {
    wanted = name.lower_ascii()
    at = cells.find(wanted) else fail @mistake("the header has no column named {name}")
    if cells[at + 1..].has(wanted) { fail @mistake("two columns are named {name}") }
    positions.push(at)
  }

  Header { positions, cell_count: cells.size }
}

// Returns true if the line completes a row of data.
pub fn Table.add_line(edit self, line: [u8]) -> Bool {
  match @rows.add_line(line) {
    :need_input => return false
    :invalid(reason) => fail @mistake("{reason.message()}")
    :row => {}
  }

  cell_count = @header?.cell_count else {
    @header = @read_header()
    return false
  }

  if @rows.row.size != cell_count {
    fail @mistake("there are {@rows.row.size} cells, but the header has {cell_count}")
  }

  true
}

pub fn Table.is_mid_row(self) -> Bool { @rows.is_mid_row() }

// Counts lines that were read some other way.
pub fn Table.skip_lines(edit self, count: Size) { @skipped_lines += count }

pub fn Table.end(self) {
  if @rows.is_mid_row() { fail @mistake("a quote is never closed") }
}

pub fn Table.name(self, column: Column) -> Str { @names[column.number] }

pub fn Table.cell(self, column: Column) -> Str {
  header = @header else panic("a row of data has been read")
  @rows.row[header.position(column)].trim()
}

pub fn Table.bad_cell(self, column: Column, expected: Str) -> BadInput {
  @mistake("{@name(column)} is \"{@cell(column)}\", which isn't {expected}")
}

pub fn Table.coordinate(self, column: Column) -> Coordinate {
  number = @cell(column).to_float() else fail @bad_cell(column, "a number")
  Coordinate.of(number) else fail @bad_cell(column, "between -1e9 and 1e9")
}
