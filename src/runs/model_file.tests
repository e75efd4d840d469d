// Which models are read, and which are refused.
import server/scenarios { CommandResult, run_command, write_file }
import ./tool { basic, is_refused, results, with_tool }

test "a spreadsheet's export is read, and the planner hears of rounding" with scenarios {
  with_tool(() => {
    write_file("model.csv", "\u{feff}X,Y,Z,Value\r\n\"0\",0,0,1.00004\r\n")
    expect run_command(basic) == CommandResult {
      stdout: "blocks to dig: 1\ngreatest depth: 10\ntotal value: 1\n",
      stderr: "pit: note: values rounded to four decimal places: 1\n",
    }
  })
}

test "the columns may be in any order, and a center may be a little off the grid" with scenarios {
  with_tool(() => {
    rows = "-1.00005,15,\"cap, weathered\",5,5\r\n\"3.00015\",5.09,ore,5,5\r\n"
    write_file("model.csv", "\u{feff}NPV,Z,note,Y,X\r\n{rows}")
    expect run_command("model.csv --block-size 10 --slopes 90 --value-column npv --out out")
      == CommandResult {
        stdout: "blocks to dig: 2\ngreatest depth: 20\ntotal value: 2.0002\n",
        stderr: "pit: note: values rounded to four decimal places: 2\n",
      }
  })
}

test "a block that's listed twice is refused" with scenarios {
  with_tool(() => {
    write_file("model.csv", "x,y,z,value\n5,5,5,1\n15,5,5,1\n5,5,5,2\n")
    expect is_refused(basic, 1, "pit: model.csv: the block at 5, 5, 5 is listed twice\n")
  })
}

test "a model may skip some places along an axis" with scenarios {
  with_tool(() => {
    write_file("model.csv", "x,y,z,value\n5,5,5,5\n15,5,5,-1\n35,5,5,7\n")
    expect run_command(basic)
      == CommandResult { stdout: "blocks to dig: 2\ngreatest depth: 10\ntotal value: 12\n" }
  })
}

test "blocks that are two sides apart are refused, and the old results stay" with scenarios {
  with_tool(() => {
    _ = run_command(basic)
    saved = results()
    rows = List.filled_by(18, at => {
      "{10 + at % 3 * 20},{10 + at / 3 % 3 * 20},{15 - at / 9 * 10},{if at == 13 { 100 } else { -1 }}\n"
    })

    write_file("model.csv", "x,y,z,value\n" + rows.join(""))
    expect is_refused(basic, 1, "block size")
    expect results() == saved
  })
}

test "a model's other faults come before its block size, and air doesn't fill its places"
    with scenarios {
  with_tool(() => {
    (row, message) = each(
      ("5,5,5,1", "listed twice"),
      ("5,5,25,1", "no block is listed"),
      ("900005,900005,5,1", "a coordinate or the block size must be wrong"),
      ("15,5,5,air", "along x is 20"),
    )

    write_file("model.csv", "x,y,z,value\n5,5,5,1\n25,5,5,1\n{row}\n")
    expect is_refused("{basic} --air value=air", 1, message)
  })
}
