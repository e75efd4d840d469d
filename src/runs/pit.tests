// The pit of a plain run, and what's written about it.
import server/scenarios { CommandResult, read_file, run_command, write_file }
import ./tool { basic, map_rows, with_tool, write_cubes }

test "writes the blocks, the depth map and the total" with scenarios {
  with_tool(() => {
    summary = "blocks to dig: 6\ngreatest depth: 20\ntotal value: 1\n"
    expect run_command("{basic} --boundary line.csv --setback 10")
      == CommandResult { stdout: summary }
    expect read_file("out/summary.txt") == summary
    expect read_file("out/blocks.csv")
      == "x,y,z,value\n25,15,95,-1\n15,25,95,-1\n25,25,95,-1\n35,25,95,-1\n25,35,95,-1\n25,25,85,6\n"
    expect map_rows("out/depth.asc")
      == "0 0 0 0 0 / 0 0 10 0 0 / 0 10 20 10 0 / 0 0 10 0 0 / 0 0 0 0 0"
  })
}

test "lean ore pays only while both blocks can share the overburden" with scenarios {
  with_tool(() => {
    lean = "{basic} --value-column lean --boundary line.csv"
    expect run_command("{lean} --setback 0").stdout.ends_with("total value: 0.5\n")
    expect run_command("{lean} --setback 1").stdout.ends_with("total value: 0\n")
    expect read_file("out/blocks.csv") == "x,y,z,value\n"
  })
}

test "ore that only breaks even is left, apart from the ore that pays" with scenarios {
  with_tool(() => {
    write_cubes(8, 3, 2, (x, y, z) => if (y, z) == (1, 0) and x is 1 | 2 | 6 { 5 } else { -1 })
    expect run_command(basic)
      == CommandResult { stdout: "blocks to dig: 10\ngreatest depth: 20\ntotal value: 2\n" }
  })
}

test "each wall takes the limit of the side that it stands on" with scenarios {
  with_tool(() => {
    _ = run_command("model.csv --block-size 10 --slopes N=25,NE=60,S=60,NW=60 --out out")
    expect map_rows("out/depth.asc")
      == "0 0 10 10 0 / 0 0 10 10 0 / 0 0 20 20 0 / 0 0 0 0 0 / 0 0 0 0 0"
    _ = run_command("model.csv --block-size 10 --slopes W=25,NW=60,E=60,SW=60 --out out")
    expect map_rows("out/depth.asc")
      == "0 0 0 0 0 / 0 0 0 0 0 / 10 10 20 20 0 / 0 0 0 0 0 / 0 0 0 0 0"
  })
}

test "a direction may be a compass point or an azimuth" with scenarios {
  with_tool(() => {
    write_cubes(7, 7, 3, (x, y, z) => if (x, y, z) == (3, 2, 0) { 200 } else { -1 - y })
    expect run_command("model.csv --block-size 10 --slopes N=30,90=45,S=60,W=50 --out out")
      == CommandResult { stdout: "blocks to dig: 18\ngreatest depth: 30\ntotal value: 137\n" }
  })
}

test "a model may have hundreds of levels" with scenarios {
  with_tool(() => {
    ore = Map.of_pairs([((0, 0), 400), ((10, 50), 200), ((10, 1450), 15)])
    rows = List.filled_by(600, at => {
      (x, z) = (at / 300 * 10, at % 300 * 5)
      "{x},0,{z},{ore.get((x, z)) else -1}\n"
    })

    write_file("model.csv", "x,y,z,value\n" + rows.join(""))
    expect run_command("model.csv --block-size 10,10,5 --slopes 90 --out out")
      == CommandResult { stdout: "blocks to dig: 310\ngreatest depth: 1500\ntotal value: 107\n" }
  })
}
