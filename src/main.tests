// These tests run the real main on a simulated machine.
import random
import sim
import server/scenarios { CommandResult, check_concurrent, read_file, run_command, write_file }

// Five by five columns of 10 m cubes, two deep. Waste costs 1, and there are two blocks of ore on
// the lower level: one in the middle, and one to its east.
fn deposit() -> Text {
  var text = "x,y,z,value,lean\n"
  for z in [95, 85] {
    for y in 5..50 by 10 {
      for x in 5..50 by 10 {
        is_ore = z == 85 and y == 25 and (x == 25 or x == 35)
        text.add("{x},{y},{z},{if is_ore { "6,4.25" } else { "-1,-1" }}\n")
      }
    }
  }

  text
}

fn with_tool(scene: fn()) {
  blocks = deposit()
  square = "x,y\n0,0\n50,0\n50,50\n0,50\n0,0\n"
  scenarios.run(main, autostart: false, files: [("model.csv", blocks), ("line.csv", square)], scene)
}

const basic = "model.csv --block-size 10 --slopes 45 --out out"

// The rows of a depth map, below its header.
fn map_rows(path: Str) -> Text {
  text = read_file(path) else panic("it was saved")
  (text.cut_text("NODATA_value -9999\n").1 else panic("it has a header")).lines().join(" / ")
}

test "writes the blocks, the depth map and the total" with scenarios {
  with_tool(() => {
    summary = "blocks to dig: 6\ngreatest depth: 20\ntotal value: 1\n"
    expect run_command("{basic} --boundary line.csv --setback 10")
      == CommandResult { stdout: summary }
    expect read_file("out/summary.txt") == summary
    expect read_file("out/blocks.csv")
      == "x,y,z,value\n25,15,95,-1\n15,25,95,-1\n25,25,95,-1\n35,25,95,-1\n25,35,95,-1\n25,25,85,6\n"
    expect map_rows("out/depth.asc")
      == "0 0 0 0 0 / 0 0 10 0 0 / 0 10 20 10 0 / 0 0 10 0 0 / 0 0 0 0 0"
  })
}

test "lean ore pays only while both blocks can share the overburden" with scenarios {
  with_tool(() => {
    lean = "{basic} --value-column lean --boundary line.csv"
    expect run_command("{lean} --setback 0").stdout.ends_with("total value: 0.5\n")
    expect run_command("{lean} --setback 1").stdout.ends_with("total value: 0\n")
    expect read_file("out/blocks.csv") == "x,y,z,value\n"
  })
}

test "each wall takes the limit of the side that it stands on" with scenarios {
  with_tool(() => {
    _ = run_command("model.csv --block-size 10 --slopes N=25,NE=60,S=60,NW=60 --out out")
    expect map_rows("out/depth.asc")
      == "0 0 10 10 0 / 0 0 10 10 0 / 0 0 20 20 0 / 0 0 0 0 0 / 0 0 0 0 0"
    _ = run_command("model.csv --block-size 10 --slopes W=25,NW=60,E=60,SW=60 --out out")
    expect map_rows("out/depth.asc")
      == "0 0 0 0 0 / 0 0 0 0 0 / 10 10 20 20 0 / 0 0 0 0 0 / 0 0 0 0 0"
  })
}

test "a spreadsheet's export is read, and the planner hears of rounding" with scenarios {
  with_tool(() => {
    write_file("model.csv", "\u{feff}X,Y,Z,Value\r\n\"0\",0,0,1.00004\r\n")
    expect run_command(basic) == CommandResult {
      stdout: "blocks to dig: 1\ngreatest depth: 10\ntotal value: 1\n",
      stderr: "pit: note: values rounded to four decimal places: 1\n",
    }
  })
}

test "the planner hears if the boundary leaves nothing to dig" with scenarios {
  with_tool(() => {
    expect run_command("{basic} --boundary line.csv --setback 21").stderr
      == "pit: note: no block is inside the boundary and clear of the setback\n"
  })
}

fn is_refused(arguments: Str, exit_code: u8, message: Str) -> Bool {
  result = run_command(arguments)
  result.exit_code == exit_code and result.stdout == "" and result.stderr.contains(message)
}

test "each kind of mistake has its message and exit code" with scenarios {
  with_tool(() => {
    expect is_refused("{basic} --boundary gone --setback 0", 1, "gone: no such file or folder")
    expect is_refused(
      "{basic} --value-column npv",
      1,
      "model.csv: line 1: the header has no column",
    )
    expect is_refused("model.csv --block-size 20 --slopes 45 --out out", 1, "line 3: x is \"15\"")
    expect is_refused("model.csv --block-size 10,10 --slopes 45 --out out", 2, "--block-size: give")
    expect is_refused("model.csv --block-size 10 --slopes 0 --out out", 2, "isn't an angle")
    expect is_refused("{basic} --boundary line.csv", 2, "go together")
    expect is_refused("{basic} --setback 5", 2, "go together")
    expect is_refused("{basic} --boundary line.csv --setback=-1", 2, "--setback")
    expect is_refused("{basic} --slopes 60", 2, "--slopes")
    expect is_refused("model.csv --block-size 10 --slopes 45 --out line.csv", 3, "can't write")
    expect read_file("out/summary.txt") is none
  })
}

test "an input is never overwritten" with scenarios {
  with_tool(() => {
    name = each(result_names)
    write_file(name, deposit())
    expect is_refused("{name} --block-size 10 --slopes 45 --out .", 2, "would overwrite an input")
    write_file(name, "x,y\n0,0\n9,0\n0,9\n0,0\n")
    rest = "--block-size 10 --slopes 45 --setback 0 --out ."
    expect is_refused("model.csv --boundary {name} {rest}", 2, "would overwrite an input")
    expect read_file(name) == "x,y\n0,0\n9,0\n0,9\n0,0\n"
  })
}

test "a folder's path may end in a dot" with scenarios {
  with_tool(() => {
    write_file("model.csv", "x,y,z,value\n0,0,0,5\n0,0,10,-2\n10,0,0,-1\n10,0,10,-1\n")
    options = "--block-size 10 --slopes 90 --out out/."
    expect run_command("model.csv {options}")
      == CommandResult { stdout: "blocks to dig: 2\ngreatest depth: 20\ntotal value: 3\n" }
    saved = results()
    expect saved.keys() == ["summary.txt", "depth.asc", "blocks.csv"]
    expect is_refused("out/blocks.csv {options}", 2, "--out: the results would overwrite an input")
    expect results() == saved
  })
}

test "two runs into one folder act as if one ran after the other" with scenarios {
  with_tool(() => check_concurrent(basic, "{basic} --boundary line.csv --setback 10"))
}

const result_names = ["summary.txt", "depth.asc", "blocks.csv", "pits.csv", "shells.csv"]

// The text of each result that's in out/, by its file's name.
fn results() -> Map<Text, Text> {
  var found = Map<Text, Text>()
  for name in result_names {
    if read_file("out/{name}") is some(text) { found[name] = text }
  }

  found
}

fn check_never_mixed(first: Str, second: Str) {
  _ = run_command(second)
  newer = results()
  _ = run_command(first)
  older = results()

  var exit_code = 0
  simulate(() => { exit_code = run_command(second).exit_code })
  left = results()
  expect [older, newer].any(whole => left.all((name, text) => whole.get(name) == text))
  expect not left.has("summary.txt") or left == older or left == newer
  expect exit_code != 0 or left == newer
}

test "whatever fails, the folder never mixes two pits" with scenarios {
  with_tool(() => check_never_mixed("{basic} --boundary line.csv --setback 10", basic))
}

test "a damaged input is planned or refused, and never crashes" (position: u16, new_byte: u8?)
    with scenarios {
  with_tool(() => {
    name = each("model.csv", "line.csv")
    var bytes = copy (read_file(name) else panic("it's there")).bytes
    at = Int(position) % bytes.size
    if new_byte is some(byte) { bytes[at] = byte } else { bytes.truncate(at) }
    write_file(name, bytes)
    result = run_command("{basic} --boundary line.csv --setback 3")
    expect result.exit_code == 0
      or (result.exit_code == 1 and result.stderr.starts_with("pit: {name}: "))
  })
}

// One level of `width` by ten blocks that are each worth 1, planned within a boundary.
fn plan_within(corners: Str, setback: Int, width: Size = 10) -> CommandResult {
  rows = List.filled_by(10 * width, at => "{at % width * 10 + 5},{at / width * 10 + 5},5,1\n")
  write_file("model.csv", "x,y,z,value\n" + rows.join(""))
  write_file("line.csv", "x,y {corners} ".replace(" ", "\n"))
  run_command("{basic} --boundary line.csv --setback {setback}")
}

test "the land between parcels isn't dug" with scenarios {
  with_tool(() => {
    parcels = "20,20 0,20 0,0 20,0 20,20 80,20 80,0 100,0 100,20 80,20"
      + " 50,80 60,80 60,100 40,100 40,80 50,80"
    expect plan_within(parcels, 0)
      == CommandResult { stdout: "blocks to dig: 12\ngreatest depth: 10\ntotal value: 12\n" }
  })
}

test "a last parcel that lacks its closing row is refused" with scenarios {
  with_tool(() => {
    parcels =
      "20,20 0,20 0,0 20,0 20,20 80,20 80,0 100,0 100,20 80,20" + " 50,80 60,80 60,100 40,100 40,80"
    result = plan_within(parcels, 0)
    expect result.exit_code == 1 and result.stdout == ""
    expect result.stderr.starts_with("pit: line.csv: ") and result.stderr.contains("(50, 80)")
  })
}

test "a boundary that has lost rows is refused, and the old results stay" with scenarios {
  with_tool(() => {
    expect plan_within("100,100 0,100 0,0 300,0 300,50 100,50 100,100", 0, width: 30)
      == CommandResult { stdout: "blocks to dig: 200\ngreatest depth: 10\ntotal value: 200\n" }
    saved = results()
    (corners, first) = each(
      ("100,100 0,100 0,0 300,0 300,50", "(100, 100)"),
      ("100,0 0,0 0,100 100,100 200,100 300,100 300,0 200,0 200,100", "(100, 0)"),
      ("0,0 30,0 30,30 0,30", "(0, 0)"),
      ("-10,-10 50,-10 50,40 -10,40", "(-10, -10)"),
    )

    expect plan_within(corners, 0, width: 30) == CommandResult {
      exit_code: 1,
      stderr: "pit: line.csv: the line that starts at {first} never comes back to that corner\n",
    }

    expect results() == saved
  })
}

test "a hole has a setback, and nothing joins it to its parcel" with scenarios {
  with_tool(() => {
    expect plan_within("0,0 100,0 100,100 0,100 0,0 40,40 60,40 60,60 40,60 40,40", 10)
      == CommandResult { stdout: "blocks to dig: 48\ngreatest depth: 10\ntotal value: 48\n" }
  })
}

test "parcels that overlap are refused" with scenarios {
  with_tool(() => {
    result = plan_within("0,0 60,0 60,100 0,100 0,0 40,0 100,0 100,100 40,100 40,0", 0)
    expect result.exit_code == 1 and result.stdout == ""
    expect result.stderr.starts_with("pit: line.csv: closed line 1, which starts at (0, 0), and")
  })
}

test "air that's listed in the setback doesn't hold back the ore under it" with scenarios {
  with_tool(() => {
    write_file(
      "model.csv",
      """
        x,y,z,Rock,value
        5,5,15,air,0
        15,5,15,air,
        25,5,15,"air",0
        5,15,15, air ,0
        15,15,15,air,-99
        25,15,15,air,n/a
        5,25,15,air,0
        15,25,15,air,0
        25,25,15,air,0
        5,5,5,waste,-10
        15,5,5,waste,-10
        25,5,5,waste,-10
        5,15,5,waste,-10
        15,15,5,ore,100
        25,15,5,waste,-10
        5,25,5,waste,-10
        15,25,5,waste,-10
        25,25,5,waste,-10
        """,
    )
    write_file("line.csv", "x,y\n0,0\n30,0\n30,30\n0,30\n0,0\n")
    expect run_command("{basic} --boundary line.csv --setback 10 --air rock=air")
      == CommandResult { stdout: "blocks to dig: 1\ngreatest depth: 10\ntotal value: 100\n" }
  })
}

test "--air needs a column that the model has, and gets a note if it matches nothing"
    with scenarios {
  with_tool(() => {
    expect is_refused("{basic} --air {each("rock", "=air", "=")}", 2, "--air: give a column")
    expect is_refused("{basic} --air rock=air", 1, "line 1: the header has no column named rock")
    expect run_command("{basic} --air lean=-1.0") == CommandResult {
      stdout: run_command(basic).stdout,
      stderr: "pit: note: no row matches --air, so every row is read as rock\n",
    }
  })
}

test "air rows still count as lines, and need all their cells" with scenarios {
  with_tool(() => {
    air = "x,y,z,rock,value\n,,,air,\n"
    for (rest, message) in [
      ("", "there are no blocks"),
      (",,,air\n", "line 3: there are 4 cells"),
      ("5,5,5,ore,?\n", "line 3: value is"),
    ] {
      write_file("model.csv", air + rest)
      expect is_refused("{basic} --air rock=air", 1, message)
    }
  })
}

test "without --air, a block that's worth 0 is rock" with scenarios {
  with_tool(() => {
    write_file("model.csv", "x,y,z,rock,value\n5,5,15,air,0\n5,5,5,ore,9\n")
    expect run_command("model.csv --block-size 10 --slopes 90 --out out")
      == CommandResult { stdout: "blocks to dig: 2\ngreatest depth: 20\ntotal value: 9\n" }
  })
}

test "air between two blocks is a gap" with scenarios {
  with_tool(() => {
    write_file("model.csv", "x,y,z,rock,value\n5,5,25,waste,-1\n5,5,15,air,0\n5,5,5,ore,9\n")
    expect is_refused("{basic} --air rock=air", 1, "no block is listed at 5, 5, 15")
  })
}

test "the results are those of the model without its air rows" (seed: u64) with scenarios {
  with_tool(() => {
    var rng = random.new(seed)
    (column, at, mark) =
      each(("ROCK", 3, "air"), ("rock", 3, ""), ("value", 4, "-99"), ("x", 0, "a=b"))
    rock = deposit().lines()[1..].map(row => row.split(',').map(cell => "{cell}"))
    var rows = rock.map(cells => "{cells[..3].join(",")},Air,{cells[3]}")
    write_file("model.csv", "x,y,z,rock,value\n" + rows.join("\n"))
    command = "{basic} --boundary line.csv --setback 10"
    (printed, saved) = (run_command(command), results())

    // Air may be anywhere: over the ground, off the grid, on a block, or nowhere at all.
    for _ in 0..rng.between(1, 30) {
      var cells = [
        "25",
        "25",
        sim.one_of(["105", "95", "3.3", "1e9", "n/a"]),
        "ore",
        sim.one_of(["0", "4e14", "0.00001", ""]),
      ].map(cell => "{cell}")
      cells[at] = sim.one_of([mark, " {mark}\t", "\"{mark}\"", "\" {mark} \""])
      rows.insert(if rng.chance(0.2) { 0 } else { rng.between(0, rows.size) }, cells.join(","))
    }

    write_file("model.csv", "x,y,z,rock,value\n" + rows.join("\n"))
    expect run_command("{command} --air {column}={mark}") == printed
    expect printed.exit_code == 0 and results() == saved
  })
}

test "blocks that are two sides apart are refused, and the old results stay" with scenarios {
  with_tool(() => {
    _ = run_command(basic)
    saved = results()
    rows = List.filled_by(18, at => {
      "{10 + at % 3 * 20},{10 + at / 3 % 3 * 20},{15 - at / 9 * 10},{if at == 13 { 100 } else { -1 }}\n"
    })

    write_file("model.csv", "x,y,z,value\n" + rows.join(""))
    expect is_refused(basic, 1, "block size")
    expect results() == saved
  })
}

test "a model may skip some places along an axis" with scenarios {
  with_tool(() => {
    write_file("model.csv", "x,y,z,value\n5,5,5,5\n15,5,5,-1\n35,5,5,7\n")
    expect run_command(basic)
      == CommandResult { stdout: "blocks to dig: 2\ngreatest depth: 10\ntotal value: 12\n" }
  })
}

test "a model's other faults come before its block size, and air doesn't fill its places"
    with scenarios {
  with_tool(() => {
    (row, message) = each(
      ("5,5,5,1", "listed twice"),
      ("5,5,25,1", "no block is listed"),
      ("900005,900005,5,1", "a coordinate or the block size must be wrong"),
      ("15,5,5,air", "along x is 20"),
    )

    write_file("model.csv", "x,y,z,value\n5,5,5,1\n25,5,5,1\n{row}\n")
    expect is_refused("{basic} --air value=air", 1, message)
  })
}

test "a model may have hundreds of levels" with scenarios {
  with_tool(() => {
    ore = Map.of_pairs([((0, 0), 400), ((10, 50), 200), ((10, 1450), 15)])
    rows = List.filled_by(600, at => {
      (x, z) = (at / 300 * 10, at % 300 * 5)
      "{x},0,{z},{ore.get((x, z)) else -1}\n"
    })

    write_file("model.csv", "x,y,z,value\n" + rows.join(""))
    expect run_command("model.csv --block-size 10,10,5 --slopes 90 --out out")
      == CommandResult { stdout: "blocks to dig: 310\ngreatest depth: 1500\ntotal value: 107\n" }
  })
}

const upright = "model.csv --block-size 10 --slopes 90 --economics rev,mill,mine --out out"

fn write_amounts(rows: Str) { write_file("model.csv", "x,y,z,rev,mill,mine\n{rows}") }

test "values may come from revenue and costs" with scenarios {
  with_tool(() => {
    write_amounts("5,5,35,30,20,5\n5,5,25,20,20,5\n5,5,15,200,20,5\n5,5,5,18,20,5\n")
    expect run_command(upright)
      == CommandResult { stdout: "blocks to dig: 3\ngreatest depth: 30\ntotal value: 175\n" }
    expect read_file("out/blocks.csv") == "x,y,z,value\n5,5,35,5\n5,5,25,-5\n5,5,15,175\n"
  })
}

test "--economics needs three columns that the model has, and no value column" with scenarios {
  with_tool(() => {
    expect is_refused("{basic} --economics rev,mill", 2, "--economics: give three")
    expect is_refused("{upright} --value-column value", 2, "takes the place of --value-column")
    expect is_refused(upright, 1, "line 1: the header has no column named rev")
  })
}

const priced = "model.csv --block-size 10 --slopes 45 --economics rev,mill,mine --out out"

// Two levels of three rows. Only the lower level's middle row has any revenue.
fn buried_row(revenues: [Int]) -> Text {
  var rows = ""
  for z in [15, 5] {
    for y in [5, 15, 25] {
      for at, revenue in revenues {
        rows.add("{5 + 10 * at},{y},{z},{if (y, z) == (15, 5) { revenue } else { 0 }},20,10\n")
      }
    }
  }

  rows
}

// What a run with --factors prints. `rows` has spaces for line feeds.
fn printed_pits(blocks: Int, depth: Int, value: Str, rows: Str) -> CommandResult {
  CommandResult {
    stdout: "blocks to dig: {blocks}\ngreatest depth: {depth}\ntotal value: {value}\n\n"
      + "factor,blocks,ore,waste,strip_ratio,depth,value_at_factor,value {rows} ".replace(
        " ",
        "\n",
      ),
  }
}

test "writes a pit for each factor, which a run without --factors removes" with scenarios {
  with_tool(() => {
    write_amounts(buried_row([0, 100, 60, 0]))
    rows = "0.8,0,0,0,,0,0,0 0.9,6,1,5,5,20,10,20 1,6,1,5,5,20,20,20 1.1,10,2,8,4,20,36,20"
      + " 1.2,10,2,8,4,20,52,20"
    printed = run_command("{priced} --factors 0.8:1.2:0.1")
    expect printed == printed_pits(6, 20, "20", rows)
    saved = results()
    (summary, pits, shells) = (saved["summary.txt"], saved["pits.csv"], saved["shells.csv"])
    expect printed.stdout == "{summary}\n{pits}" and summary.lines().size == 3
    expect shells.replace("\n", " ")
      == "x,y,z,value,factor 15,5,15,-10,0.9 25,5,15,-10,1.1 5,15,15,-10,0.9 15,15,15,-10,0.9"
        + " 25,15,15,-10,0.9 35,15,15,-10,1.1 15,25,15,-10,0.9 25,25,15,-10,1.1 15,15,5,70,0.9"
        + " 25,15,5,30,1.1 "

    expect run_command(priced) == CommandResult { stdout: summary }
    var kept = copy saved
    kept.retain((name, _) => name is not "pits.csv" | "shells.csv")
    expect results() == kept
  })
}

test "each factor's pit keeps the setback, and leaves out the air" with scenarios {
  with_tool(() => {
    write_amounts("45,15,25,-99,,\n25,15,25,-99,n/a,0\n" + buried_row([0, 80, 80, 9000, 0]))
    write_file("line.csv", "x,y\n-10,-10\n50,-10\n50,40\n-10,40\n-10,-10\n")
    options = "--boundary line.csv --setback 10 --factors 10,0.85:0.92:0.025 --air rev=-99"
    rows = "0.85,0,0,0,,0,0,0 0.875,0,0,0,,0,0,0 0.9,10,2,8,4,20,4,20 1,10,2,8,4,20,20,20"
      + " 10,10,2,8,4,20,1460,20"
    expect run_command("{priced} {options}") == printed_pits(10, 20, "20", rows)
  })
}

test "ore and waste may be in tonnes" with scenarios {
  with_tool(() => {
    blocks = "5,5,35,30,20,5,2000\n5,5,25,20,20,5,500\n5,5,15,200,20,5,2000\n"
      + "5,5,5,18,20,5,2700.5\n15,5,35,100,0,300,1000\n"
    write_file("model.csv", "x,y,z,rev,mill,mine,t\n{blocks}")
    rows = "0.5,3,4000,500,0.12,30,65,175 1,3,4000,500,0.12,30,175,175"
      + " 2,4,4000,3200.5,0.8,40,436,170 4,5,5000,3200.5,0.64,40,1072,-30"
    expect run_command("{upright} --factors 2,0.5,4,0.50 --tonnes-column t")
      == printed_pits(3, 30, "175", rows)
  })
}

test "a product is rounded without a note" with scenarios {
  with_tool(() => {
    write_amounts("5,5,5,0.0005,0,0.0002\n15,5,5,0.0007,0,0.0003\n")
    expect run_command("{priced} --factors 0.5")
      == printed_pits(2, 10, "0.0007", "0.5,1,1,0,0,10,0.0001,0.0004 1,2,2,0,0,10,0.0007,0.0007")
  })
}

test "--factors and --tonnes-column need the options before them" with scenarios {
  with_tool(() => {
    expect is_refused("{basic} --factors 0.5", 2, "--factors needs --economics")
    expect is_refused("{priced} --tonnes-column t", 2, "--tonnes-column needs --factors")
    expect is_refused("{priced} --factors 11", 2, "--factors: \"11\" isn't a number above 0")
  })
}

test "bad amounts and sums are refused, and all five old results stay" with scenarios {
  with_tool(() => {
    write_amounts("5,5,5,50,20,5\n")
    expect run_command("{upright} --factors 0.5").exit_code == 0
    saved = results()
    (cells, options, message) = each(
      ("-99,20,5", "--factors 0.5", "line 3: rev is \"-99\""),
      ("1,1,1", "--factors 2 --tonnes-column t", "line 1: the header has no column named t"),
      ("1e13,0,0", "", "at factor 1, the profits add up"),
      ("1e12,0,0", "--factors 10,2", "at factor 10, the profits add up"),
      ("1e13,1e13,0", "--factors 1.1 --tonnes-column rev", "the waste of the pit at factor 1.1"),
      ("1e13,1e13,1e13", "--factors 2.1", "the value of the pit at factor 2.1"),
    )

    write_amounts(
      "5,5,5,50,20,5\n" + List.filled_by(100, at => "15,5,{5 - 10 * at},{cells}\n").join("")
    )
    expect is_refused("{upright} {options}", 1, "pit: model.csv: {message}")
    expect results() == saved
  })
}

test "whatever fails, the folder never mixes two runs' factors" with scenarios {
  with_tool(() => {
    write_amounts(buried_row([0, 100, 60, 0]))
    check_never_mixed("{priced} --factors 2", each(upright, "{upright} --factors 3"))
  })
}

test "two runs act as if one ran after the other, with factors too" with scenarios {
  with_tool(() => {
    write_amounts(buried_row([0, 100, 60, 0]))
    check_concurrent("{priced} --factors 2", each(upright, "{upright} --factors 3"))
  })
}

test "a chosen factor's map is written, and nothing else changes" with scenarios {
  with_tool(() => {
    write_amounts(buried_row([0, 100, 60, 0]))
    command = "{priced} --factors 0.8:1.2:0.1"
    printed = run_command("{command} --map-factor 1.1 --map-file maps/final.asc")
    saved = results()
    expect run_command(command) == printed and printed.exit_code == 0 and results() == saved
    expect map_rows("maps/final.asc") == "0 10 10 0 / 10 20 20 10 / 0 10 10 0"
  })
}

test "an empty pit has a map, which replaces an earlier file" with scenarios {
  with_tool(() => {
    write_amounts(buried_row([0, 100, 60, 0]))
    write_file("final.asc", "an earlier map\n")
    factor = each("0.80", "8e-1", "0.80000")
    expect run_command("{priced} --factors 0.8 --map-factor {factor} --map-file final.asc")
      == printed_pits(6, 20, "20", "0.8,0,0,0,,0,0,0 1,6,1,5,5,20,20,20")
    expect map_rows("final.asc") == "0 0 0 0 / 0 0 0 0 / 0 0 0 0"
  })
}

const oblong = "model.csv --block-size 10,20,5 --slopes 90 --economics rev,mill,mine --out out"

fn write_oblong_blocks() {
  write_amounts(
    "5,10,7.5,100,20,10\n5,10,2.5,40,20,10\n15,10,7.5,0,20,10\n15,10,2.5,200,20,10\n"
      + "5,30,7.5,50,20,10\n"
  )
}

test "the map may be beside the results, where other runs leave it alone" with scenarios {
  with_tool(() => {
    write_oblong_blocks()
    expect run_command("{oblong} --factors 0.5,2 --map-factor 0.5 --map-file out/stage1.asc")
      == printed_pits(
        5,
        10,
        "260",
        "0.5,3,2,1,0.5,10,80,230 1,5,4,1,0.25,10,260,260 2,5,4,1,0.25,10,650,260",
      )
    expect run_command(oblong).exit_code == 0
    expect read_file("out/stage1.asc")
      == "ncols 2\nnrows 2\nxllcorner 0\nyllcorner 0\ndx 10\ndy 20\nNODATA_value -9999\n0 -9999\n5 10\n"
  })
}

test "factor 1 always has a map, which may even be named as depth.asc" with scenarios {
  with_tool(() => {
    write_oblong_blocks()
    path = each("base.txt", "maps/old/depth.asc", "out/depth.asc")
    expect run_command("{oblong} --factors 0.5 --map-factor 1 --map-file {path}")
      == printed_pits(5, 10, "260", "0.5,3,2,1,0.5,10,80,230 1,5,4,1,0.25,10,260,260")
    expect map_rows(path) == "5 -9999 / 10 10" and read_file(path) == read_file("out/depth.asc")
  })
}

test "the map's options go together, and need one of the run's factors" with scenarios {
  with_tool(() => {
    write_oblong_blocks()
    write_file("final.asc", "an earlier map\n")
    both = "--factors 0.5:0.9:0.2 --map-file final.asc --map-factor"
    for (options, message) in [
      ("--factors 0.5 --map-factor 0.5", "--map-factor needs --map-file"),
      ("--factors 0.5 --map-file final.asc", "--map-file needs --map-factor"),
      ("--map-factor 1 --map-file final.asc", "need --factors"),
      ("{both} 0.8", "--map-factor: 0.8 isn't one of the run's factors"),
    ] {
      expect is_refused("{oblong} {options}", 2, message)
    }

    for word in ["half", "0", "-1", "11", "0.50001", "0.5,0.7", "0.5:0.5:1"] {
      expect is_refused("{oblong} {both}={word}", 2, "--map-factor: \"{word}\" isn't a number")
    }

    expect results().is_empty() and read_file("final.asc") == "an earlier map\n"
  })
}

test "the map never takes the place of an input" with scenarios {
  with_tool(() => {
    write_oblong_blocks()
    inputs = [read_file("model.csv"), read_file("line.csv")]
    options = "--boundary line.csv --setback 0 --factors 0.5 --map-factor {each("0.5", "1")}"
    path = each("model.csv", "./line.csv", "out/../model.csv")
    expect is_refused(
      "{oblong} {options} --map-file {path}",
      2,
      "--map-file: the map would overwrite",
    )
    expect [read_file("model.csv"), read_file("line.csv")] == inputs
    expect results().is_empty()
  })
}

test "the map never takes the place of a result, whether that's there yet or not" with scenarios {
  with_tool(() => {
    write_oblong_blocks()
    if each(false, true) { expect run_command("{oblong} --factors 2").exit_code == 0 }
    saved = results()
    for name in result_names {
      for factor in ["0.5", "1"] {
        if (name, factor) == ("depth.asc", "1") { continue }
        for path in ["out/{name}", "./out/../out/{name}"] {
          options = "--factors 0.5 --map-factor {factor} --map-file {path}"
          expect is_refused("{oblong} {options}", 2, "--map-file: the map would take the place")
        }
      }
    }

    expect results() == saved
  })
}

test "if the map can't be written, the old results stay" with scenarios {
  with_tool(() => {
    write_oblong_blocks()
    write_file("maps", "a file, and no folder\n")
    expect run_command("{oblong} --factors 2").exit_code == 0
    saved = results()
    path = each("maps/final.asc", "out", "new/")
    expect is_refused("{oblong} --factors 0.5 --map-factor 0.5 --map-file {path}", 3, "can't write")
    expect results() == saved
  })
}

const mapped = "--map-factor 2 --map-file maps/final.asc"

test "whatever fails, the map is whole, and is new if the results are" with scenarios {
  with_tool(() => {
    write_amounts(buried_row([0, 100, 60, 0]))
    command = "{priced} --factors 2 {mapped}"
    expect run_command(command).exit_code == 0
    (newer, new_map) = (results(), read_file("maps/final.asc"))
    expect run_command("{upright} --factors 2 {mapped}").exit_code == 0
    old_map = read_file("maps/final.asc")
    expect old_map != new_map

    var exit_code = 0
    simulate(() => { exit_code = run_command(command).exit_code })
    left = read_file("maps/final.asc")
    expect left == new_map or (left == old_map and exit_code != 0 and results() != newer)
  })
}

test "whatever fails, a map that's named as depth.asc never mixes two runs" with scenarios {
  with_tool(() => {
    write_amounts(buried_row([0, 100, 60, 0]))
    check_never_mixed(upright, "{priced} --factors 2 --map-factor 1 --map-file out/depth.asc")
  })
}

test "two runs act as if one ran after the other, with the same map file too" with scenarios {
  with_tool(() => {
    write_amounts(buried_row([0, 100, 60, 0]))
    check_concurrent("{priced} --factors 2 {mapped}", "{upright} --factors 2 {mapped}")
  })
}
