// Where the results may go. test/paths.py has the cases with links.
import server/scenarios { CommandResult, read_file, run_command, write_file }
import ./tool { deposit, is_refused, result_names, results, with_tool }

test "an input is never overwritten" with scenarios {
  with_tool(() => {
    name = each(result_names)
    write_file(name, deposit())
    expect is_refused("{name} --block-size 10 --slopes 45 --out .", 2, "would overwrite an input")
    write_file(name, "x,y\n0,0\n9,0\n0,9\n0,0\n")
    rest = "--block-size 10 --slopes 45 --setback 0 --out ."
    expect is_refused("model.csv --boundary {name} {rest}", 2, "would overwrite an input")
    expect read_file(name) == "x,y\n0,0\n9,0\n0,9\n0,0\n"
  })
}

test "a folder's path may end in a dot" with scenarios {
  with_tool(() => {
    write_file("model.csv", "x,y,z,value\n0,0,0,5\n0,0,10,-2\n10,0,0,-1\n10,0,10,-1\n")
    options = "--block-size 10 --slopes 90 --out out/."
    expect run_command("model.csv {options}")
      == CommandResult { stdout: "blocks to dig: 2\ngreatest depth: 20\ntotal value: 3\n" }
    saved = results()
    expect saved.keys() == ["summary.txt", "depth.asc", "blocks.csv"]
    expect is_refused("out/blocks.csv {options}", 2, "--out: the results would overwrite an input")
    expect results() == saved
  })
}
