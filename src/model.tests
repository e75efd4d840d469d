import decimal
import random
import sim
import ./samples { cube, in_lines, model_of }

fn read_rows(rows: Str) -> Model { model_of(BlockSize { x: 10.0, y: 20.0, z: 5.0 }, rows) }

fn complaint(rows: Str) -> Text {
  _ = read_rows(rows) catch e { return e.message }
  "none"
}

test "blocks in any order are stacked in columns, inside a ring" {
  model = read_rows("115,-10,2.5,3\n105,-10,2.5,-2\n105.04,-10,7.5,1.5\n115,-10,-2.5,4e2")
  expect model.extent == Extent { width: 4, length: 3, levels: 3 }
  expect (model.grid.x, model.grid.y, model.grid.z) == (95.0, -30.0, 7.5)
  expect model.grounds[5] == 0 and model.blocks(5) == [15_000, -20_000]
  expect model.grounds[6] == 1 and model.blocks(6) == [30_000, 4_000_000]
  expect List.filled_by(12, at => model.blocks(at).size).count(size => size == 0) == 10
  expect model.rounded_values == 0
}

test "values are exact to four places, and the ones that are rounded are counted" {
  model = read_rows("0,0,0,399999999999999.0001\n0,0,-5,-0.123456")
  expect model.blocks(4) == [3_999_999_999_999_990_001, -1235]
  expect model.rounded_values == 1
}

test "a value that needs rounding keeps its other digits" {
  expect read_rows("0,0,0,123456789012345.67891").blocks(4) == [1_234_567_890_123_456_789]
}

test "a value with an extreme exponent may still be zero" {
  expect read_rows("0,0,0,{each("9e-400", "0e99999999999999999999")}").blocks(4) == [0]
}

type Place = Int where 0 <= it < 6

test "undescribed ground is as high as the nearest column" (places: [(Place, Place, Place); 4]) {
  var rows = Map<(Int, Int), Text>()
  for (x, y, z) in places { rows[(x, y)] = "{10 * x},{20 * y},{5 * z},1" }
  model = read_rows(rows.values().join("\n"))
  width = model.extent.width
  for at, ground in model.grounds {
    var candidates = List<(Int, Int)>()
    for other, known in model.grounds {
      distance = (at % width - other % width).abs() + (at / width - other / width).abs()
      if not model.blocks(other).is_empty() { candidates.push((distance, known)) }
    }

    expect ground == candidates.sorted()[0].1
  }
}

test "a model that isn't one grid is refused" {
  expect complaint("") == "there are no blocks"
  expect complaint("0,0,0,1\n0,10,0,1")
    == "line 3: y is \"10\", which isn't a multiple of 20 from the first block's"
  expect complaint("0,0,0,1\n10,0,5,1\n0,0,0,2") == "the block at 0, 0, 0 is listed twice"
  expect complaint("0,0,0,1\n0,0,15,1")
    == "no block is listed at 0, 0, 10, though there are blocks above and below it"
  expect complaint("0,0,0,1\n1e9,1e9,1e9,1").ends_with("or the block size must be wrong")
}

test "values that could overflow are refused" {
  expect complaint("0,0,0,rich") == "line 2: value is \"rich\", which isn't a number"
  expect complaint("0,0,0,{each("-1e30", "-4.1e14", "5e14")}").ends_with("between -4e14 and 4e14")
  long = each("400000000000000.00006", "922337203685477.58079", "-99999999999999999999.00001")
  expect complaint("0,0,0,{long}").ends_with("between -4e14 and 4e14")
  expect complaint("0,0,0,{each("nan", "inf")}").starts_with("line 2: value is")
  expect complaint("0,0,0,4e14\n0,0,5,-4e14\n0,0,10,1").starts_with("line 4: the profits add up")
}

fn outcome(read: fn() -> Model fails BadInput) -> Text {
  model = read() catch e { return e.message }
  "{model.grid} {model.extent} {model.columns.value} {model.grounds} {model.rounded_values} {model.air_rows}"
}

// A cell as exports write it, or now and then as they shouldn't.
fn any_spelling(number: Int, oddness: Int) -> Text {
  if Sim.below(1000) >= oddness {
    return sim.one_of(["{number}", "{number}.0", "{number}.00000"])
  }

  sim.one_of([
    " {number} ",
    "\"{number}\"",
    "{number}e0",
    "{number}.04",
    "{number}.00000001",
    "{number}.00005",
    "{number}.3",
    "+{number}",
    "{number}00000000000",
    "3e14",
    "\"{number}\n\"",
    "\"\n0,0,0,0,0\n\"",
    "\u{feff}{number}",
    "{number}\r",
    "{number},",
    "",
  ])
}

fn in_pieces(take start: Reader, text: Str, cuts: [u8]) -> Reader {
  var reader = start, at = 0
  for cut in [80] + cuts.map(cut => Int(cut)) + [text.size] {
    end = min(at + cut, text.size)
    reader.add_piece(Piece(copy text.bytes[at..end], reader.layout()))
    at = end
  }

  reader
}

test "pieces that are cut anywhere read as the lines do" (cuts: List<u8>) {
  (oddness, ending) = (sim.one_of([0, 3, 10, 40]), sim.one_of(["\n", "\r\n"]))
  var text = sim.one_of(["", "\u{feff}"]) + "z,note,x,y,value"
  air: Air? = if Sim.below(2) == 0 { Air { column: "note", mark: "0" } } else { none }
  for at in 0..36 {
    while air is not none and Sim.below(10) < (if at % 12 == 0 { 9 } else { 3 }) {
      mark = if Sim.below(1000) < oddness {
        any_spelling(0, 1000)
      } else {
        sim.one_of(["0", " 0", "\"0\""])
      }

      text.add("{ending}15,{mark},512000,0,{sim.one_of(["0", "", "n/a", "4e14"])}")
    }

    numbers = [5 * (at % 3), 1, 512_000 + 10 * (at / 9), -20 * (at / 3 % 3), Sim.below(9999) - 5000]
    text.add(ending + numbers.map(number => any_spelling(number, oddness)).join(","))
    if Sim.below(1000) < oddness { text.add(ending) }
  }

  text.add(sim.one_of(["", ending]))
  size = BlockSize { x: 10.0, y: 20.0, z: 5.0 }
  by_lines = outcome(() => in_lines(Reader(size, "value", air), text).finish())
  expect outcome(() => in_pieces(Reader(size, "value", air), text, cuts).finish()) == by_lines
}

test "profits that only overflow across pieces are refused at their line" {
  var reader = Reader(cube, "value")
  reader.add_piece(Piece(copy "x,y,z,value\n0,0,0,3e14\n0,0,1,1".bytes, none))
  reader.add_piece(Piece(copy "\n0,0,2,1\n0,0,3,1\n0,0,4,1".bytes, reader.layout()))
  expect reader.add_piece(Piece(copy "\n0,0,5,2e14\n".bytes, reader.layout())) fails BadInput {
    message: "line 7: the profits add up to more than 4e14, so give them in a larger unit",
  }
}

test "air that comes before the first block is parsed with its piece, and doesn't place the grid" {
  var reader = Reader(cube, "value", Air { column: "value", mark: "" })
  reader.add_piece(Piece(copy "x,y,z,value\n0,0,9,".bytes, none))
  piece = Piece(copy "\n0,0,8,\n0,0,7,\n0,0,6,".bytes, reader.layout())
  expect piece.rows is not none
  reader.add_piece(piece)
  reader.add_piece(Piece(copy "\n0.5,0,5,3\n".bytes, reader.layout()))
  model = reader.finish()
  expect model.grid == Grid { x: -0.5, y: -1.0, z: 5.0, size: cube }
  expect model.blocks(4) == [30_000] and model.air_rows == 4
}

// Reads a block at the origin and then one more, which can be parsed with its piece or as a line.
fn read_second(row: Str, side: cone.Length, is_fast: Bool) -> Model {
  var reader = Reader(BlockSize { x: side, y: side, z: side }, "value")
  reader.add_piece(Piece(copy "note,x,y,z,value\nfirst,0,0,0,1".bytes, none))
  reader.add_piece(Piece(copy "\n".bytes, none))
  piece = Piece(copy "\nthe second,{row}\n".bytes, if is_fast { reader.layout() } else { none })
  was_parsed = piece.rows is not none
  reader.add_piece(piece)
  expect was_parsed == is_fast
  reader.finish()
}

test "a value is the same with any number of places, on either path" (digits: i32) {
  places = each(0..8)
  cell = decimal.text(digits, places)
  model = read_second("0,0,-1,{cell}", 1.0, is_fast: each(true, false))
  expect model.blocks(4) == [10_000, Int(digits).mul_div(10_000, 10.pow(places), :half_even) else 0]
  expect model.rounded_values == Int(Int(digits) * 10_000 % 10.pow(places) != 0)
}

test "a value of any length is rounded to the nearest, however it's written" (seed: u64) {
  var rng = random.new(seed)
  units = rng.below(max_money.units / 10.pow(rng.below(19)))

  // The digits after the fourth place, and whether they round it up.
  zeros = "0".repeat(rng.below(30))
  (rest, goes_up) = each(
    (zeros, false),
    ("0{zeros}9", false),
    ("4{zeros.replace("0", "9")}", false),
    ("5{zeros}", units % 2 == 1),
    ("5{zeros}1", true),
    ("6", true),
  )

  (sign, factor) = each(("", 1), ("-", -1))
  for cell in ["{decimal.text(units, 4)}{rest}", "{units}{rest}e-{4 + rest.size}"] {
    expect parse_money("{sign}{cell}", :profit)
      == (Money.units(factor * (units + Int(goes_up))), rest != zeros)
  }
}

test "a coordinate is placed with any number of places, on either path" {
  // A tenth of it, or ten times it, would be on the grid too.
  (places, is_fast) = (each(0..8), each(true, false))
  x = if places == 0 { "10" } else { "10.{"0".repeat(places)}" }
  expect read_second("{x},0,0,2", 1.0, is_fast).extent.width == 13
}

test "a center may be off the grid by 1% of a side and no more, on either path" {
  (axis, sign, is_fast) = (each(0..3), each("", "-"), each(true, false))
  (near, far) = each(("10.0999", "10.1001"), ("9.9001", "9.8999"))
  rows = [near, far].map(
    place => List.filled_by(3, at => if at == axis { "{sign}{place}" } else { "0" }).join(",")
  )
  expect read_second("{rows[0]},2", 10.0, is_fast).columns.count(column => column.has(20_000)) == 1
  expect read_second("{rows[1]},2", 10.0, is_fast) fails BadInput { .. }
}

test "a grid is refused just when it's too sparse or too large" {
  expect check_size(998, 998, 11, 10_000) succeeds
  expect check_size(998, 998, 11, 9999) fails BadInput { .. }
  expect check_size(1022, 1022, 1024, 1 << 29) succeeds
  expect check_size(1022, 1022, 1025, 1 << 29) fails BadInput { .. }
}

fn size_complaint(rows: Str) -> Text {
  read_rows(rows).check_block_size() catch e { return e.message }
  "none"
}

test "too small a block size is refused with its axis and the smallest spacing" {
  expect size_complaint("0,0,0,1\n70,0,0,1\n40,20,0,1")
    == "the smallest spacing of the blocks along x is 30, so a block size of 10 is too small"
  expect size_complaint("0,0,0,1\n10,40.1,0,1")
    == "the smallest spacing of the blocks along y is 40, so a block size of 20 is too small"
}

test "one place is enough, and places that are a side apart needn't have neighboring blocks" {
  expect size_complaint(each("0,0,0,1", "0,0,0,1\n0,20,50,1", "0,0,0,1\n10,60,0,1\n50,20,0,1"))
    == "none"
}

fn amounts_reader() -> Reader {
  Reader.of(cube, :amount, ["a", "b"], Air { column: "rock", mark: "air" })
}

// Reads a block at the origin and then more rows, which can be parsed with their piece or as lines.
fn read_amounts(rows: Str, is_fast: Bool) -> Map<Text, Model> {
  var reader = amounts_reader()
  reader.add_piece(Piece(copy "rock,x,y,z,B,A\nore,0,0,0,2,1\nair,,,,,".bytes, none))
  reader.add_piece(Piece(copy "\n{rows}\n".bytes, if is_fast { reader.layout() } else { none }))
  reader.finish_all()
}

test "each column of amounts gives a model, on either path" {
  models = read_amounts(
    "ore,0,0,-1,1e13,0.00015\nair,0,0,9,-99,\nore,0,0,-2,-0.00001,7.5",
    each(true, false),
  )
  expect models.size == 2 and models["a"].blocks(4) == [10_000, 2, 75_000]
  expect models["b"].blocks(4) == [20_000, 100_000_000_000_000_000, 0]
  expect models.all((_, model) => model.rounded_values == 2 and model.air_rows == 2)
}

test "an amount has to be from 0 to 1e13, on either path" {
  (cell, expected) = each(
    ("-0.0001", "between 0 and 1e13"),
    ("10000000000000.0001", "between 0 and 1e13"),
    ("", "a number"),
  )

  (name, cells) = each(("a", "1,{cell}"), ("b", "{cell},1"))
  message = "line 4: {name} is \"{cell}\", which isn't {expected}"
  expect outcome(() => read_amounts("waste,0,0,-1,{cells}", each(true, false))["a"]) == message
}

test "amounts may add up to more than profits can" {
  rows = List.filled_by(100, at => "ore,0,0,{at + 1},1e13,1e13").join("\n")
  expect read_amounts(rows, each(true, false)) succeeds
}

test "amounts in pieces that are cut anywhere read as the lines do" (cuts: List<u8>) {
  (oddness, name) = (sim.one_of([0, 3, 10, 40]), sim.one_of(["a", "b"]))
  var text = "b,x,y,rock,z,a"
  for at in 0..36 {
    if Sim.below(4) == 0 { text.add("\n-99,0,0,air,9,") }
    [a, b] = List.filled_by(2, _ => any_spelling(Sim.below(2000) - oddness, oddness))
      else panic("there are two")
    text.add("\n{b},{at / 9},{at / 3 % 3},ore,{at % 3},{a}")
  }

  by_lines = outcome(() => in_lines(amounts_reader(), text).finish_all()[name])
  expect outcome(() => in_pieces(amounts_reader(), text, cuts).finish_all()[name]) == by_lines
}
