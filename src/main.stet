// The command: it reads the options and the input files, and saves the results.
import cli
import cores
import io
import system
import ./boundary { Boundary, Setback }
import ./cone { BlockSize, Length }
import ./input { BadInput }
import ./model { Model, Piece }
import ./plan
import ./report
import ./slopes

// Finds the most valuable open pit in a block model.
data Options {
  model: cli.File,  // CSV with each block's center and profit: x, y, z, value
  block_size: Text,  // a block's sides, as 10,10,5, or one number for a cube
  slopes: Text,  // steepest wall angles in degrees, as N=45,120=38,W=50, or one for all walls
  boundary: cli.File?,  // CSV with the property's corners in order: x, y
  setback: Setback?,  // how far inside the boundary digging has to stay
  value_column: Text = "value",  // the model's column of profits
  out: cli.File,  // the folder for blocks.csv, depth.asc and summary.txt
} where (boundary is none) == (setback is none), "--boundary and --setback go together"

Options is cli.Cli {
  model as "MODEL",
  block_size as "--block-size X,Y,Z",
  slopes as "--slopes ANGLES",
  boundary as "--boundary FILE",
  setback as "--setback DISTANCE",
  value_column as "--value-column NAME",
  out as "--out FOLDER"
}

type Failure = bad_input(Text) | bad_option(Text)

const output_names: List<Text> = ["summary.txt", "depth.asc", "blocks.csv"]

fn parse_block_size(text: Str) -> BlockSize? {
  var sides = List<Length>()
  for word in text.split(',') { sides.push(try Length.of(try word.trim().to_float())) }
  match sides {
    [side] => BlockSize { x: side, y: side, z: side }
    [x, y, z] => BlockSize { x, y, z }
    else => none
  }
}

// A piece this large, and the positions of its cells, stay in a core's cache.
const piece_size = 256 * 1024

// Reads the header and the first block in order, and then as much as it can on all cores.
fn read_pieces(path: Path, take start: model.Reader) -> model.Reader {
  var reader = start
  file: io.File? = if io.stat(path)?.kind == :file { io.open(path) } else { none }
  var input = if file is some(opened) { opened.reader() } else { io.reader(path) }
  while reader.layout() is none and input.next() is some(bytes) {
    reader.add_piece(Piece(bytes, none))
  }

  layout = reader.layout()
  if file is some(opened) and input.size() is some(size) and size - input.position() >= piece_size {
    starts =
      List.filled_by((size - input.position()) / piece_size, n => input.position() + n * piece_size)
    reader = cores.fold(
      starts,
      :in_order,
      reader,
      at => Piece(opened.read_exact(at, piece_size) else fail opened.error(:busy), layout),
      (edit total, take piece) => total.add_piece(piece),
    )

    _ = input.seek(input.position() + starts.size * piece_size)
  }

  while input.next() is some(bytes) { reader.add_piece(Piece(bytes, layout)) }
  reader
}

fn read_model(file: cli.File, size: BlockSize, value_column: Str) -> Model {
  {
    read_pieces(file.path(), model.Reader(size, value_column)).finish()
  } catch e {
    match e {
      BadInput(mistake) => fail Failure.bad_input("{file.text()}: {mistake.message}")
      io.Error(reason) => fail Failure.bad_input(reason.unquoted())
    }
  }
}

fn read_boundary(file: cli.File) -> Boundary {
  var reader = boundary.Reader()
  {
    io.reader(file.path()).each_line(line => reader.add_line(line))
    reader.finish()
  } catch e {
    match e {
      BadInput(mistake) => fail Failure.bad_input("{file.text()}: {mistake.message}")
      io.Error(reason) => fail Failure.bad_input(reason.unquoted())
    }
  }
}

fn would_overwrite(folder: Path, file: cli.File) -> Bool {
  for name in output_names {
    if io.is_same_file("{folder}/{name}", file.path()) { return true }
  }

  false
}

// This comes before the search, so that a mistake in --out doesn't waste it.
fn prepare_folder(options: Options) {
  folder = options.out.path()
  io.make_folders(folder)
  if would_overwrite(folder, options.model)
      or (options.boundary is some(file) and would_overwrite(folder, file)) {
    fail Failure.bad_option("--out: the results would overwrite an input file")
  }
}

// The old results go first and the summary comes last. So whenever a run stops, the folder's files
// describe one pit, and they're all there if the summary is.
fn save(folder: Path, results: report.Files) {
  _lock = io.lock("{folder}/")
  for name in output_names { io.remove("{folder}/{name}") }
  io.save_with("{folder}/blocks.csv", add => for piece in results.blocks { add(piece) })
  io.save("{folder}/depth.asc", results.depths)
  io.save("{folder}/summary.txt", results.summary)
}

fn print_notes(deposit: Model, is_clear: [Bool]) {
  if deposit.rounded_values > 0 {
    io.print_error("pit: note: values rounded to four decimal places: {deposit.rounded_values}")
  }

  for at in 0..deposit.columns.size {
    if is_clear[at] and not deposit.blocks(at).is_empty() { return }
  }

  io.print_error("pit: note: no block is inside the boundary and clear of the setback")
}

fn run(options: Options) {
  size = parse_block_size(options.block_size)
    else fail Failure.bad_option("--block-size: give one length or three, from 0.001 to 1e9")
  limits = slopes.parse(options.slopes) catch e {
    fail Failure.bad_option("--slopes: {e.message()}")
  }

  property: Boundary? = if options.boundary is some(file) { read_boundary(file) } else { none }
  deposit = read_model(options.model, size, options.value_column)
  prepare_folder(options)

  is_clear = if property is some(line) and options.setback is some(setback) {
    line.clear_columns(setback, deposit.grid, deposit.extent)
  } else {
    List.filled(deposit.columns.size, true)
  }

  print_notes(deposit, is_clear)
  results = report.files(deposit, plan.make(deposit, limits, is_clear))
  save(options.out.path(), results)
  io.with_stdout(add => add(results.summary))
}

fn report_error(exit_code: u8, message: Str) -> u8 {
  io.report(exit_code, "pit: {system.unquoted_line(message)}")
}

fn main() -> u8 {
  options = cli.read<Options>("pit", reject_repeats: true) catch e { return cli.report(e) }
  run(options) catch e {
    return match e {
      Failure(:bad_input(message)) => report_error(1, message)
      Failure(:bad_option(message)) => report_error(2, message)
      io.Error(reason) => report_error(3, "can't write the results: {reason.unquoted()}")
    }
  }

  0
}
