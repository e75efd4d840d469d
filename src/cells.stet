// Finds the cells in many lines of CSV at once, and reads plain decimals from them. It only takes
// lines whose every comma and line feed ends a cell. The CSV library reads the rest.
part decimals

import masks

// Cell `n` is between the separators at `ends[n]` and `ends[n + 1]`.
pub type Cells {
  text: [u8],
  ends: List<u32>,
  pub readonly row_count: Size,
  pub readonly cell_count: Size,
}

// `text` begins and ends with a line feed. Returns none unless each line between them is a valid
// row of `cell_count` cells.
pub fn split(text: [u8], cell_count: Size) -> Cells? {
  require text.starts_with("\n"), text.ends_with("\n"), cell_count > 1

  (line_feeds, quotes, is_ordinary) = survey(text)
  if not is_ordinary and not (text.utf8() is not none and has_no_bare_return(text)) { return none }
  cells = Cells { text, ends: find_separators(text), row_count: line_feeds - 1, cell_count }
  if cells.ends.size != cells.row_count * cell_count + 1 { return none }
  for at in 0..cells.ends.size by cell_count {
    if text[cells.ends[at]] != '\n' { return none }
  }

  // Quotes may only be around a whole cell.
  var quoted = 0
  if quotes > 0 {
    for at in 0..cells.ends.size - 1 { quoted += Int(is_quoted(cells.raw(at))) }
  }

  if 2 * quoted == quotes { cells } else { none }
}

// Counts the line feeds and the quotes, and says whether the text is ASCII with no carriage return.
simd fn survey(text: [u8]) -> (Int, Int, Bool) {
  var line_feeds = 0, quotes = 0, unusual: u64 = 0, at: Size = 0
  while at + 64 <= text.size {
    line_feeds += masks.bitmask_x64(k => text[at + k] == '\n').count_ones()
    quotes += masks.bitmask_x64(k => text[at + k] == '"').count_ones()
    unusual |= masks.bitmask_x64(k => (text[at + k] == '\r') | (text[at + k] >= 0x80))
    at += 64
  }

  rest = text[at..]
  (
    line_feeds + rest.count(byte => byte == '\n'),
    quotes + rest.count(byte => byte == '"'),
    unusual == 0 and rest.is_ascii() and not rest.has('\r'),
  )
}

simd fn has_no_bare_return(text: [u8]) -> Bool {
  var bare: u8 = 0
  for at in 1..text.size { bare |= u8((text[at - 1] == '\r') & (text[at] != '\n')) }
  bare == 0
}

simd fn find_separators(text: [u8]) -> List<u32> {
  var ends = List<u32>.filled(text.size / 5 + 64, 0), count: Size = 0, at: Size = 0
  while at + 64 <= text.size {
    var found = masks.bitmask_x64(k => (text[at + k] == ',') | (text[at + k] == '\n'))
    if count + 72 > ends.size { ends.grow_by(ends.size, 0) }

    // Writing more than there are, 12 at a time, saves a branch that's hard to predict.
    var next = count
    count += found.count_ones()
    while next < count {
      edit slots = ends[next..next + 12]
      for k in 0..12 {
        slots[k] = u32(at + found.trailing_zeros())
        found = masks.clear_first_set_bit(found)
      }

      next += 12
    }

    at += 64
  }

  ends.truncate(count)
  for last in at..text.size {
    if text[last] is ',' | '\n' { ends.push(u32(last)) }
  }

  ends
}

fn is_quoted(cell: [u8]) -> Bool {
  cell.size >= 2 and cell[0] == '"' and cell[cell.size - 1] == '"'
}

inline fn Cells.bounds(self, cell: Size) -> (Size, Size) {
  (start, end) = (Size(@ends[cell]) + 1, Size(@ends[cell + 1]))
  (start, end - Int(@text[end - 1] == '\r'))
}

inline fn Cells.raw(self, cell: Size) -> [u8] {
  (start, end) = @bounds(cell)
  @text[start..end]
}

// The cell without its quotes or the spaces around it.
pub fn Cells.trimmed(self, cell: Size) -> Str {
  raw = @raw(cell)
  unquoted = if is_quoted(raw) { raw[1..raw.size - 1] } else { raw }
  (unquoted.utf8() else panic("it was cut from UTF-8 at ASCII")).trim()
}

// Whether two cells and their separators are the same. It may say no if they're long, or near the
// end of the text.
pub inline fn Cells.are_same(self, earlier: Size, cell: Size) -> Bool {
  claim if result {
    every at in 0..Int(@ends[cell + 1]) - @ends[cell] {
      @text[@ends[earlier] + 1 + at] == @text[@ends[cell] + 1 + at]
    }
  }

  (from, start, end) = (Size(@ends[earlier]) + 1, Size(@ends[cell]) + 1, Size(@ends[cell + 1]))
  if start + 16 > @text.size { return false }
  (a, b) = (@text[from..from + 16], @text[start..start + 16])
  masks.bitmask_x16(k => a[k] != b[k]).trailing_zeros() > end - start
}

// The number `digits` divided by 10 to the power `places`.
pub data Scaled { digits: Int, places: Int where 0 <= it <= 7 }

pub const powers_of_ten = [1, 10, 100, 1000, 10_000, 100_000, 1_000_000, 10_000_000]

// Reads a cell such as -12.50, with one to eight digits before any point and up to seven after it.
// Returns none for any other, and may for one at the start of the text.
pub inline fn Cells.decimal(self, cell: Size) -> Scaled? {
  (start, end) = @bounds(cell)
  decimal_in(@text, start, end)
}
