// Runs with --boundary and --setback.
import server/scenarios { CommandResult, run_command, write_file }
import ./tool { basic, results, with_tool, write_cubes }

// One level of blocks that are each worth 1, planned within a boundary.
fn plan_within(corners: Str, setback: Int, width: Size = 10, length: Size = 10) -> CommandResult {
  write_cubes(width, length, 1, (_, _, _) => 1)
  write_file("line.csv", "x,y {corners} ".replace(" ", "\n"))
  run_command("{basic} --boundary line.csv --setback {setback}")
}

test "the planner hears if the boundary leaves nothing to dig" with scenarios {
  with_tool(() => {
    expect run_command("{basic} --boundary line.csv --setback 21").stderr
      == "pit: note: no block is inside the boundary and clear of the setback\n"
  })
}

test "the only line may have a slanted side, and repeat its last corner" with scenarios {
  with_tool(() => {
    expect plan_within("0,0 80,0 0,80 0,0 0,0", 5, width: 8, length: 8)
      == CommandResult { stdout: "blocks to dig: 10\ngreatest depth: 10\ntotal value: 10\n" }
  })
}

test "the land between parcels isn't dug" with scenarios {
  with_tool(() => {
    parcels = "20,20 0,20 0,0 20,0 20,20 80,20 80,0 100,0 100,20 80,20"
      + " 50,80 60,80 60,100 40,100 40,80 50,80"
    expect plan_within(parcels, 0)
      == CommandResult { stdout: "blocks to dig: 12\ngreatest depth: 10\ntotal value: 12\n" }
  })
}

test "a hole has a setback, and nothing joins it to its parcel" with scenarios {
  with_tool(() => {
    expect plan_within("0,0 100,0 100,100 0,100 0,0 40,40 60,40 60,60 40,60 40,40", 10)
      == CommandResult { stdout: "blocks to dig: 48\ngreatest depth: 10\ntotal value: 48\n" }
  })
}

test "a line that crosses itself is refused" with scenarios {
  with_tool(() => {
    expect plan_within("0,0 80,80 80,0 0,80 0,0", 0, width: 8, length: 8) == CommandResult {
      exit_code: 1,
      stderr: "pit: line.csv: the side (0, 0) to (80, 80) crosses the side (80, 0) to (0, 80)\n",
    }
  })
}

test "parcels that overlap are refused" with scenarios {
  with_tool(() => {
    result = plan_within("0,0 60,0 60,100 0,100 0,0 40,0 100,0 100,100 40,100 40,0", 0)
    expect result.exit_code == 1 and result.stdout == ""
    expect result.stderr.starts_with("pit: line.csv: closed line 1, which starts at (0, 0), and")
  })
}

test "a last parcel that lacks its closing row is refused" with scenarios {
  with_tool(() => {
    parcels =
      "20,20 0,20 0,0 20,0 20,20 80,20 80,0 100,0 100,20 80,20" + " 50,80 60,80 60,100 40,100 40,80"
    result = plan_within(parcels, 0)
    expect result.exit_code == 1 and result.stdout == ""
    expect result.stderr.starts_with("pit: line.csv: ") and result.stderr.contains("(50, 80)")
  })
}

test "a boundary that has lost rows is refused, and the old results stay" with scenarios {
  with_tool(() => {
    expect plan_within("100,100 0,100 0,0 300,0 300,50 100,50 100,100", 0, width: 30)
      == CommandResult { stdout: "blocks to dig: 200\ngreatest depth: 10\ntotal value: 200\n" }
    saved = results()
    (corners, first) = each(
      ("100,100 0,100 0,0 300,0 300,50", "(100, 100)"),
      ("100,0 0,0 0,100 100,100 200,100 300,100 300,0 200,0 200,100", "(100, 0)"),
      ("0,0 30,0 30,30 0,30", "(0, 0)"),
      ("-10,-10 50,-10 50,40 -10,40", "(-10, -10)"),
    )

    expect plan_within(corners, 0, width: 30) == CommandResult {
      exit_code: 1,
      stderr: "pit: line.csv: the line that starts at {first} never comes back to that corner\n",
    }

    expect results() == saved
  })
}
