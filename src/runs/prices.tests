// Runs with --economics, --factors and --tonnes-column.
import server/scenarios { CommandResult, read_file, run_command, write_file }
import ./tool {
  basic, buried_row, is_refused, priced, printed_pits, results, upright, with_tool, write_amounts,
}

test "values may come from revenue and costs" with scenarios {
  with_tool(() => {
    write_amounts("5,5,35,30,20,5\n5,5,25,20,20,5\n5,5,15,200,20,5\n5,5,5,18,20,5\n")
    expect run_command(upright)
      == CommandResult { stdout: "blocks to dig: 3\ngreatest depth: 30\ntotal value: 175\n" }
    expect read_file("out/blocks.csv") == "x,y,z,value\n5,5,35,5\n5,5,25,-5\n5,5,15,175\n"
  })
}

test "--economics needs three columns that the model has, and no value column" with scenarios {
  with_tool(() => {
    expect is_refused("{basic} --economics rev,mill", 2, "--economics: give three")
    expect is_refused("{upright} --value-column value", 2, "takes the place of --value-column")
    expect is_refused(upright, 1, "line 1: the header has no column named rev")
  })
}

test "writes a pit for each factor, which a run without --factors removes" with scenarios {
  with_tool(() => {
    write_amounts(buried_row([0, 100, 60, 0]))
    rows = "0.8,0,0,0,,0,0,0 0.9,6,1,5,5,20,10,20 1,6,1,5,5,20,20,20 1.1,10,2,8,4,20,36,20"
      + " 1.2,10,2,8,4,20,52,20"
    printed = run_command("{priced} --factors 0.8:1.2:0.1")
    expect printed == printed_pits(6, 20, "20", rows)
    saved = results()
    (summary, pits, shells) = (saved["summary.txt"], saved["pits.csv"], saved["shells.csv"])
    expect printed.stdout == "{summary}\n{pits}" and summary.lines().size == 3
    expect shells.replace("\n", " ")
      == "x,y,z,value,factor 15,5,15,-10,0.9 25,5,15,-10,1.1 5,15,15,-10,0.9 15,15,15,-10,0.9"
        + " 25,15,15,-10,0.9 35,15,15,-10,1.1 15,25,15,-10,0.9 25,25,15,-10,1.1 15,15,5,70,0.9"
        + " 25,15,5,30,1.1 "

    expect run_command(priced) == CommandResult { stdout: summary }
    var kept = copy saved
    kept.retain((name, _) => name is not "pits.csv" | "shells.csv")
    expect results() == kept
  })
}

test "each factor's pit keeps the setback, and leaves out the air" with scenarios {
  with_tool(() => {
    write_amounts("45,15,25,-99,,\n25,15,25,-99,n/a,0\n" + buried_row([0, 80, 80, 9000, 0]))
    write_file("line.csv", "x,y\n-10,-10\n50,-10\n50,40\n-10,40\n-10,-10\n")
    options = "--boundary line.csv --setback 10 --factors 10,0.85:0.92:0.025 --air rev=-99"
    rows = "0.85,0,0,0,,0,0,0 0.875,0,0,0,,0,0,0 0.9,10,2,8,4,20,4,20 1,10,2,8,4,20,20,20"
      + " 10,10,2,8,4,20,1460,20"
    expect run_command("{priced} {options}") == printed_pits(10, 20, "20", rows)
  })
}

test "ore and waste may be in tonnes" with scenarios {
  with_tool(() => {
    blocks = "5,5,35,30,20,5,2000\n5,5,25,20,20,5,500\n5,5,15,200,20,5,2000\n"
      + "5,5,5,18,20,5,2700.5\n15,5,35,100,0,300,1000\n"
    write_file("model.csv", "x,y,z,rev,mill,mine,t\n{blocks}")
    rows = "0.5,3,4000,500,0.12,30,65,175 1,3,4000,500,0.12,30,175,175"
      + " 2,4,4000,3200.5,0.8,40,436,170 4,5,5000,3200.5,0.64,40,1072,-30"
    expect run_command("{upright} --factors 2,0.5,4,0.50 --tonnes-column t")
      == printed_pits(3, 30, "175", rows)
  })
}

test "a product is rounded without a note" with scenarios {
  with_tool(() => {
    write_amounts("5,5,5,0.0005,0,0.0002\n15,5,5,0.0007,0,0.0003\n")
    expect run_command("{priced} --factors 0.5")
      == printed_pits(2, 10, "0.0007", "0.5,1,1,0,0,10,0.0001,0.0004 1,2,2,0,0,10,0.0007,0.0007")
  })
}

test "--factors and --tonnes-column need the options before them" with scenarios {
  with_tool(() => {
    expect is_refused("{basic} --factors 0.5", 2, "--factors needs --economics")
    expect is_refused("{priced} --tonnes-column t", 2, "--tonnes-column needs --factors")
    expect is_refused("{priced} --factors 11", 2, "--factors: \"11\" isn't a number above 0")
  })
}

test "bad amounts and sums are refused, and all five old results stay" with scenarios {
  with_tool(() => {
    write_amounts("5,5,5,50,20,5\n")
    expect run_command("{upright} --factors 0.5").exit_code == 0
    saved = results()
    (cells, options, message) = each(
      ("-99,20,5", "--factors 0.5", "line 3: rev is \"-99\""),
      ("1,1,1", "--factors 2 --tonnes-column t", "line 1: the header has no column named t"),
      ("1e13,0,0", "", "at factor 1, the profits add up"),
      ("1e12,0,0", "--factors 10,2", "at factor 10, the profits add up"),
      ("1e13,1e13,0", "--factors 1.1 --tonnes-column rev", "the waste of the pit at factor 1.1"),
      ("1e13,1e13,1e13", "--factors 2.1", "the value of the pit at factor 2.1"),
    )

    write_amounts(
      "5,5,5,50,20,5\n" + List.filled_by(100, at => "15,5,{5 - 10 * at},{cells}\n").join("")
    )
    expect is_refused("{upright} {options}", 1, "pit: model.csv: {message}")
    expect results() == saved
  })
}
