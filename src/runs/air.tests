// The rows that --air leaves out.
import random
import sim
import server/scenarios { CommandResult, run_command, write_file }
import ./tool { basic, deposit, is_refused, results, with_tool }

test "without --air, a block that's worth 0 is rock" with scenarios {
  with_tool(() => {
    write_file("model.csv", "x,y,z,rock,value\n5,5,15,air,0\n5,5,5,ore,9\n")
    expect run_command("model.csv --block-size 10 --slopes 90 --out out")
      == CommandResult { stdout: "blocks to dig: 2\ngreatest depth: 20\ntotal value: 9\n" }
  })
}

test "--air needs a column that the model has, and gets a note if it matches nothing"
    with scenarios {
  with_tool(() => {
    expect is_refused("{basic} --air {each("rock", "=air", "=")}", 2, "--air: give a column")
    expect is_refused("{basic} --air rock=air", 1, "line 1: the header has no column named rock")
    expect run_command("{basic} --air lean=-1.0") == CommandResult {
      stdout: run_command(basic).stdout,
      stderr: "pit: note: no row matches --air, so every row is read as rock\n",
    }
  })
}

test "air that's listed in the setback doesn't hold back the ore under it" with scenarios {
  with_tool(() => {
    write_file(
      "model.csv",
      """
        x,y,z,Rock,value
        5,5,15,air,0
        15,5,15,air,
        25,5,15,"air",0
        5,15,15, air ,0
        15,15,15,air,-99
        25,15,15,air,n/a
        5,25,15,air,0
        15,25,15,air,0
        25,25,15,air,0
        5,5,5,waste,-10
        15,5,5,waste,-10
        25,5,5,waste,-10
        5,15,5,waste,-10
        15,15,5,ore,100
        25,15,5,waste,-10
        5,25,5,waste,-10
        15,25,5,waste,-10
        25,25,5,waste,-10
        """,
    )
    write_file("line.csv", "x,y\n0,0\n30,0\n30,30\n0,30\n0,0\n")
    expect run_command("{basic} --boundary line.csv --setback 10 --air rock=air")
      == CommandResult { stdout: "blocks to dig: 1\ngreatest depth: 10\ntotal value: 100\n" }
  })
}

test "air rows still count as lines, and need all their cells" with scenarios {
  with_tool(() => {
    air = "x,y,z,rock,value\n,,,air,\n"
    for (rest, message) in [
      ("", "there are no blocks"),
      (",,,air\n", "line 3: there are 4 cells"),
      ("5,5,5,ore,?\n", "line 3: value is"),
    ] {
      write_file("model.csv", air + rest)
      expect is_refused("{basic} --air rock=air", 1, message)
    }
  })
}

test "air between two blocks is a gap" with scenarios {
  with_tool(() => {
    write_file("model.csv", "x,y,z,rock,value\n5,5,25,waste,-1\n5,5,15,air,0\n5,5,5,ore,9\n")
    expect is_refused("{basic} --air rock=air", 1, "no block is listed at 5, 5, 15")
  })
}

test "the results are those of the model without its air rows" (seed: u64) with scenarios {
  with_tool(() => {
    var rng = random.new(seed)
    (column, at, mark) =
      each(("ROCK", 3, "air"), ("rock", 3, ""), ("value", 4, "-99"), ("x", 0, "a=b"))
    rock = deposit().lines()[1..].map(row => row.split(',').map(cell => "{cell}"))
    var rows = rock.map(cells => "{cells[..3].join(",")},Air,{cells[3]}")
    write_file("model.csv", "x,y,z,rock,value\n" + rows.join("\n"))
    command = "{basic} --boundary line.csv --setback 10"
    (printed, saved) = (run_command(command), results())

    // Air may be anywhere: over the ground, off the grid, on a block, or nowhere at all.
    for _ in 0..rng.between(1, 30) {
      var cells = [
        "25",
        "25",
        sim.one_of(["105", "95", "3.3", "1e9", "n/a"]),
        "ore",
        sim.one_of(["0", "4e14", "0.00001", ""]),
      ].map(cell => "{cell}")
      cells[at] = sim.one_of([mark, " {mark}\t", "\"{mark}\"", "\" {mark} \""])
      rows.insert(if rng.chance(0.2) { 0 } else { rng.between(0, rows.size) }, cells.join(","))
    }

    write_file("model.csv", "x,y,z,rock,value\n" + rows.join("\n"))
    expect run_command("{command} --air {column}={mark}") == printed
    expect printed.exit_code == 0 and results() == saved
  })
}
