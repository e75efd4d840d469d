// The map that --map-factor and --map-file ask for.
import server/scenarios { CommandResult, read_file, run_command, write_file }
import ./tool {
  buried_row, is_refused, map_rows, priced, printed_pits, result_names, results, upright, with_tool,
  write_amounts,
}

const oblong = "model.csv --block-size 10,20,5 --slopes 90 --economics rev,mill,mine --out out"

fn write_oblong_blocks() {
  write_amounts(
    "5,10,7.5,100,20,10\n5,10,2.5,40,20,10\n15,10,7.5,0,20,10\n15,10,2.5,200,20,10\n"
      + "5,30,7.5,50,20,10\n"
  )
}

test "a chosen factor's map is written, and nothing else changes" with scenarios {
  with_tool(() => {
    write_amounts(buried_row([0, 100, 60, 0]))
    command = "{priced} --factors 0.8:1.2:0.1"
    printed = run_command("{command} --map-factor 1.1 --map-file maps/final.asc")
    saved = results()
    expect run_command(command) == printed and printed.exit_code == 0 and results() == saved
    expect map_rows("maps/final.asc") == "0 10 10 0 / 10 20 20 10 / 0 10 10 0"
  })
}

test "an empty pit has a map, which replaces an earlier file" with scenarios {
  with_tool(() => {
    write_amounts(buried_row([0, 100, 60, 0]))
    write_file("final.asc", "an earlier map\n")
    factor = each("0.80", "8e-1", "0.80000")
    expect run_command("{priced} --factors 0.8 --map-factor {factor} --map-file final.asc")
      == printed_pits(6, 20, "20", "0.8,0,0,0,,0,0,0 1,6,1,5,5,20,20,20")
    expect map_rows("final.asc") == "0 0 0 0 / 0 0 0 0 / 0 0 0 0"
  })
}

test "the map may be beside the results, where other runs leave it alone" with scenarios {
  with_tool(() => {
    write_oblong_blocks()
    expect run_command("{oblong} --factors 0.5,2 --map-factor 0.5 --map-file out/stage1.asc")
      == printed_pits(
        5,
        10,
        "260",
        "0.5,3,2,1,0.5,10,80,230 1,5,4,1,0.25,10,260,260 2,5,4,1,0.25,10,650,260",
      )
    expect run_command(oblong).exit_code == 0
    expect read_file("out/stage1.asc")
      == "ncols 2\nnrows 2\nxllcorner 0\nyllcorner 0\ndx 10\ndy 20\nNODATA_value -9999\n0 -9999\n5 10\n"
  })
}

test "factor 1 always has a map, which may even be named as depth.asc" with scenarios {
  with_tool(() => {
    write_oblong_blocks()
    path = each("base.txt", "maps/old/depth.asc", "out/depth.asc")
    expect run_command("{oblong} --factors 0.5 --map-factor 1 --map-file {path}")
      == printed_pits(5, 10, "260", "0.5,3,2,1,0.5,10,80,230 1,5,4,1,0.25,10,260,260")
    expect map_rows(path) == "5 -9999 / 10 10" and read_file(path) == read_file("out/depth.asc")
  })
}

test "the map's options go together, and need one of the run's factors" with scenarios {
  with_tool(() => {
    write_oblong_blocks()
    write_file("final.asc", "an earlier map\n")
    both = "--factors 0.5:0.9:0.2 --map-file final.asc --map-factor"
    for (options, message) in [
      ("--factors 0.5 --map-factor 0.5", "--map-factor needs --map-file"),
      ("--factors 0.5 --map-file final.asc", "--map-file needs --map-factor"),
      ("--map-factor 1 --map-file final.asc", "need --factors"),
      ("{both} 0.8", "--map-factor: 0.8 isn't one of the run's factors"),
    ] {
      expect is_refused("{oblong} {options}", 2, message)
    }

    for word in ["half", "0", "-1", "11", "0.50001", "0.5,0.7", "0.5:0.5:1"] {
      expect is_refused("{oblong} {both}={word}", 2, "--map-factor: \"{word}\" isn't a number")
    }

    expect results().is_empty() and read_file("final.asc") == "an earlier map\n"
  })
}

test "the map never takes the place of an input" with scenarios {
  with_tool(() => {
    write_oblong_blocks()
    inputs = [read_file("model.csv"), read_file("line.csv")]
    options = "--boundary line.csv --setback 0 --factors 0.5 --map-factor {each("0.5", "1")}"
    path = each("model.csv", "./line.csv", "out/../model.csv")
    expect is_refused(
      "{oblong} {options} --map-file {path}",
      2,
      "--map-file: the map would overwrite",
    )
    expect [read_file("model.csv"), read_file("line.csv")] == inputs
    expect results().is_empty()
  })
}

test "the map never takes the place of a result, whether that's there yet or not" with scenarios {
  with_tool(() => {
    write_oblong_blocks()
    if each(false, true) { expect run_command("{oblong} --factors 2").exit_code == 0 }
    saved = results()
    for name in result_names {
      for factor in ["0.5", "1"] {
        if (name, factor) == ("depth.asc", "1") { continue }
        for path in ["out/{name}", "./out/../out/{name}"] {
          options = "--factors 0.5 --map-factor {factor} --map-file {path}"
          expect is_refused("{oblong} {options}", 2, "--map-file: the map would take the place")
        }
      }
    }

    expect results() == saved
  })
}

test "a map that's refused leaves the model as it was, and no result" with scenarios {
  with_tool(() => {
    write_amounts("5,5,15,9,0,1\n5,5,5,3,0,2\n")
    model = read_file("model.csv")
    (path, message) = each(
      ("./model.csv", "overwrite an input file"),
      ("out/depth.asc", "take the place of one of the five results"),
    )

    expect run_command("{upright} --factors 0.5 --map-factor 0.5 --map-file {path}")
      == CommandResult { exit_code: 2, stderr: "pit: --map-file: the map would {message}\n" }
    expect read_file("model.csv") == model and results().is_empty()
  })
}

test "if the map can't be written, the old results stay" with scenarios {
  with_tool(() => {
    write_oblong_blocks()
    write_file("maps", "a file, and no folder\n")
    expect run_command("{oblong} --factors 2").exit_code == 0
    saved = results()
    path = each("maps/final.asc", "out", "new/")
    expect is_refused("{oblong} --factors 0.5 --map-factor 0.5 --map-file {path}", 3, "can't write")
    expect results() == saved
  })
}
