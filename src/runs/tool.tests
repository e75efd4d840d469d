// What the tests in this folder share. They run the real main on a simulated machine, and each file
// has one subject.
import server/scenarios { CommandResult, read_file, run_command, write_file }
import /src/main

// Five by five columns of 10 m cubes, two deep. Waste costs 1, and there are two blocks of ore on
// the lower level: one in the middle, and one to its east.
pub fn deposit() -> Text {
  var text = "x,y,z,value,lean\n"
  for z in [95, 85] {
    for y in 5..50 by 10 {
      for x in 5..50 by 10 {
        is_ore = z == 85 and y == 25 and (x == 25 or x == 35)
        text.add("{x},{y},{z},{if is_ore { "6,4.25" } else { "-1,-1" }}\n")
      }
    }
  }

  text
}

pub fn with_tool(scene: fn()) {
  blocks = deposit()
  square = "x,y\n0,0\n50,0\n50,50\n0,50\n0,0\n"
  scenarios.run(
    main.main,
    autostart: false,
    files: [("model.csv", blocks), ("line.csv", square)],
    scene,
  )
}

pub const basic = "model.csv --block-size 10 --slopes 45 --out out"

// Writes a model of 10 m cubes that starts at the origin. `value` takes a block's place along each
// axis, so its z counts up from the lowest level.
pub fn write_cubes(width: Size, length: Size, levels: Size, value: fn(Int, Int, Int) -> Int) {
  var text = "x,y,z,value\n"
  for z in 0..levels {
    for y in 0..length {
      for x in 0..width {
        text.add("{10 * x + 5},{10 * y + 5},{10 * z + 5},{value(x, y, z)}\n")
      }
    }
  }

  write_file("model.csv", text)
}

pub fn is_refused(arguments: Str, exit_code: u8, message: Str) -> Bool {
  result = run_command(arguments)
  result.exit_code == exit_code and result.stdout == "" and result.stderr.contains(message)
}

pub const result_names = ["summary.txt", "depth.asc", "blocks.csv", "pits.csv", "shells.csv"]

// The text of each result that's in out/, by its file's name.
pub fn results() -> Map<Text, Text> {
  var found = Map<Text, Text>()
  for name in result_names {
    if read_file("out/{name}") is some(text) { found[name] = text }
  }

  found
}

// The rows of a depth map, below its header.
pub fn map_rows(path: Str) -> Text {
  text = read_file(path) else panic("it was saved")
  (text.cut_text("NODATA_value -9999\n").1 else panic("it has a header")).lines().join(" / ")
}

pub const upright = "model.csv --block-size 10 --slopes 90 --economics rev,mill,mine --out out"

pub const priced = "model.csv --block-size 10 --slopes 45 --economics rev,mill,mine --out out"

pub fn write_amounts(rows: Str) { write_file("model.csv", "x,y,z,rev,mill,mine\n{rows}") }

// Two levels of three rows. Only the lower level's middle row has any revenue.
pub fn buried_row(revenues: [Int]) -> Text {
  var rows = ""
  for z in [15, 5] {
    for y in [5, 15, 25] {
      for at, revenue in revenues {
        rows.add("{5 + 10 * at},{y},{z},{if (y, z) == (15, 5) { revenue } else { 0 }},20,10\n")
      }
    }
  }

  rows
}

// What a run with --factors prints. `rows` has spaces for line feeds.
pub fn printed_pits(blocks: Int, depth: Int, value: Str, rows: Str) -> CommandResult {
  CommandResult {
    stdout: "blocks to dig: {blocks}\ngreatest depth: {depth}\ntotal value: {value}\n\n"
      + "factor,blocks,ore,waste,strip_ratio,depth,value_at_factor,value {rows} ".replace(
        " ",
        "\n",
      ),
  }
}
