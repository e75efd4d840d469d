// What's left when a run fails while saving, or meets another run.
import server/scenarios { check_concurrent, read_file, run_command }
import ./tool { basic, buried_row, priced, results, upright, with_tool, write_amounts }

const mapped = "--map-factor 2 --map-file maps/final.asc"

fn check_never_mixed(first: Str, second: Str) {
  _ = run_command(second)
  newer = results()
  _ = run_command(first)
  older = results()

  var exit_code = 0
  simulate(() => { exit_code = run_command(second).exit_code })
  left = results()
  expect [older, newer].any(whole => left.all((name, text) => whole.get(name) == text))
  expect not left.has("summary.txt") or left == older or left == newer
  expect exit_code != 0 or left == newer
}

test "whatever fails, the folder never mixes two pits" with scenarios {
  with_tool(() => check_never_mixed("{basic} --boundary line.csv --setback 10", basic))
}

test "whatever fails, the folder never mixes two runs' factors" with scenarios {
  with_tool(() => {
    write_amounts(buried_row([0, 100, 60, 0]))
    check_never_mixed("{priced} --factors 2", each(upright, "{upright} --factors 3"))
  })
}

test "whatever fails, the map is whole, and is new if the results are" with scenarios {
  with_tool(() => {
    write_amounts(buried_row([0, 100, 60, 0]))
    command = "{priced} --factors 2 {mapped}"
    expect run_command(command).exit_code == 0
    (newer, new_map) = (results(), read_file("maps/final.asc"))
    expect run_command("{upright} --factors 2 {mapped}").exit_code == 0
    old_map = read_file("maps/final.asc")
    expect old_map != new_map

    var exit_code = 0
    simulate(() => { exit_code = run_command(command).exit_code })
    left = read_file("maps/final.asc")
    expect left == new_map or (left == old_map and exit_code != 0 and results() != newer)
  })
}

test "whatever fails, a map that's named as depth.asc never mixes two runs" with scenarios {
  with_tool(() => {
    write_amounts(buried_row([0, 100, 60, 0]))
    check_never_mixed(upright, "{priced} --factors 2 --map-factor 1 --map-file out/depth.asc")
  })
}

test "two runs into one folder act as if one ran after the other" with scenarios {
  with_tool(() => check_concurrent(basic, "{basic} --boundary line.csv --setback 10"))
}

test "two runs act as if one ran after the other, with factors too" with scenarios {
  with_tool(() => {
    write_amounts(buried_row([0, 100, 60, 0]))
    check_concurrent("{priced} --factors 2", each(upright, "{upright} --factors 3"))
  })
}

test "two runs act as if one ran after the other, with the same map file too" with scenarios {
  with_tool(() => {
    write_amounts(buried_row([0, 100, 60, 0]))
    check_concurrent("{priced} --factors 2 {mapped}", "{upright} --factors 2 {mapped}")
  })
}
