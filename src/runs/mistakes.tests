// What any bad option or bad input leads to.
import server/scenarios { read_file, run_command, write_file }
import ./tool { basic, is_refused, with_tool }

test "each kind of mistake has its message and exit code" with scenarios {
  with_tool(() => {
    expect is_refused("{basic} --boundary gone --setback 0", 1, "gone: no such file or folder")
    expect is_refused(
      "{basic} --value-column npv",
      1,
      "model.csv: line 1: the header has no column",
    )
    expect is_refused("model.csv --block-size 20 --slopes 45 --out out", 1, "line 3: x is \"15\"")
    expect is_refused("model.csv --block-size 10,10 --slopes 45 --out out", 2, "--block-size: give")
    expect is_refused("model.csv --block-size 10 --slopes 0 --out out", 2, "isn't an angle")
    expect is_refused("{basic} --boundary line.csv", 2, "go together")
    expect is_refused("{basic} --setback 5", 2, "go together")
    expect is_refused("{basic} --boundary line.csv --setback=-1", 2, "--setback")
    expect is_refused("{basic} --slopes 60", 2, "--slopes")
    expect is_refused("model.csv --block-size 10 --slopes 45 --out line.csv", 3, "can't write")
    expect read_file("out/summary.txt") is none
  })
}

test "a damaged input is planned or refused, and never crashes" (position: u16, new_byte: u8?)
    with scenarios {
  with_tool(() => {
    name = each("model.csv", "line.csv")
    var bytes = copy (read_file(name) else panic("it's there")).bytes
    at = Int(position) % bytes.size
    if new_byte is some(byte) { bytes[at] = byte } else { bytes.truncate(at) }
    write_file(name, bytes)
    result = run_command("{basic} --boundary line.csv --setback 3")
    expect result.exit_code == 0
      or (result.exit_code == 1 and result.stderr.starts_with("pit: {name}: "))
  })
}
