// Decides whether the results and the map may go where they're asked to, and saves them.
import cli
import file_details
import io
import system { Setting }
import ./factors { Factor }
import ./failure { Failure }
import ./report

// The five results.
table Output | file_name: Setting | needs_factors: Bool {
  summary    | "summary.txt"      | false
  depths     | "depth.asc"        | false
  blocks     | "blocks.csv"       | false
  pits       | "pits.csv"         | true
  shells     | "shells.csv"       | true
}

// Where the results go. `folder` ends in a slash, so locking it never makes a file.
pub type Outputs { folder: Path, paths: List<Path> } where paths.size == Output.all.size

fn Outputs.path(self, output: Output) -> Path { @paths[Int(output)] }

// The chosen factor's depth map, and where it goes.
pub data ChosenMap { path: Path, depths: List<u8> }

// Whether the system has said that this path isn't any of the inputs, under any name.
pub spec fn spares(path: Path, inputs: [cli.File]) -> Bool {
  every input in inputs {
    any io.is_same_file(output, other) returned false { output == path and other == input.path() }
  }
}

pub spec fn Outputs.spare(self, inputs: [cli.File]) -> Bool {
  every path in @paths { spares(path, inputs) }
}

fn would_overwrite(paths: [Path], inputs: [cli.File]) -> Bool {
  claim if succeeds and not result {
    every path in paths { spares(path, inputs) }
  }

  for input in inputs {
    for path in paths {
      if io.is_same_file(path, input.path()) { return true }
    }
  }

  false
}

// This comes before the search, so that a mistake in --out doesn't waste it.
pub fn prepare_folder(out: cli.File, inputs: [cli.File]) -> Outputs {
  claim if succeeds { result.spare(inputs) }

  io.make_folders(out.path())

  // The names are joined as settings. In a Path, a folder that ends in /. and the slash after it
  // would make the marker for a name from data.
  var paths = List<Path>()
  for output in Output.all { paths.push("{out.setting().join_path(output.file_name)}") }
  if would_overwrite(paths, inputs) {
    fail Failure.bad_option("--out: the results would overwrite an input file")
  }

  Outputs { folder: "{out.setting().join_path("")}", paths }
}

// Whether the system has said that this path doesn't lead to any result, or below one.
pub spec fn Outputs.avoid(self, path: Path) -> Bool {
  every output in @paths {
    any file_details.resolve_link(given) returned target {
      given == path
        and any io.is_within(inner, outer) returned false { inner == target and outer == output }
    }
  }
}

// Whether this path is that of a result, or below one. Neither has to exist yet.
fn Outputs.cover(self, path: Path) -> Bool {
  for output in @paths {
    if io.is_within(path, output) { return true }
  }

  false
}

// Returns the place among the results that a file saved at this path would take, if there is one.
fn Outputs.place_taken_by(self, path: Path) -> Path? {
  claim if succeeds and result is none { @avoid(path) }

  // This comes first because a link at a result's own name is replaced, wherever it leads.
  if @cover(path) { return path }

  // A link to a result that isn't there yet only shows once it's followed.
  target = file_details.resolve_link(path)
  if @cover(target) { target } else { none }
}

// Whether saving depth.asc leaves it at `file`. `taken` is that file's place among the results.
fn Outputs.puts_depths_at(self, file: cli.File, taken: Path?) -> Bool {
  depths = @path(:depths)

  // It does if that's depth.asc's own name, whatever is there now.
  if file.path().name() == depths.name()
      and io.is_same_file("{file.setting().parent_folder()}", @folder) {
    return true
  }

  // Any other name has to lead to just the same place. And depth.asc mustn't be a link itself,
  // since the run would replace that link and leave the place as it was.
  place = taken else return false
  io.is_within(place, depths)
    and io.is_within(depths, place)
    and file_details.metadata(depths, follow: false)?.kind != :link
}

// The map may be neither an input nor a result, except that factor 1's may be depth.asc. Returns
// where to save it, or none in that one case. The results' folder has to be there already, since
// the path may go through it.
pub fn prepare_map(outputs: Outputs, file: cli.File, factor: Factor, inputs: [cli.File]) -> Path? {
  claim if succeeds {
    if result is some(path) {
      path == file.path() and outputs.avoid(path) and spares(path, inputs)
    } else {
      factor == 1 and Outputs.puts_depths_at(outputs, file, _) returned true
    }
  }

  path = file.path()
  if would_overwrite([path], inputs) {
    fail Failure.bad_option("--map-file: the map would overwrite an input file")
  }

  taken = outputs.place_taken_by(path)
  if factor == 1 and outputs.puts_depths_at(file, taken) { return none }
  if taken is not none {
    fail Failure.bad_option("--map-file: the map would take the place of one of the five results")
  }

  // Check warns that the limits may deny this, but the folders above a listed file may be made.
  io.make_folders("{file.setting().parent_folder()}")
  path
}

fn Outputs.remove_all(self) {
  io.remove(@path(:summary))

  // Most runs have none of these to remove, and the next removal syncs the folder for them.
  for output in Output.all {
    if output.needs_factors { io.remove(@path(output), durable: false) }
  }

  for output in Output.all {
    if not output.needs_factors and output != :summary { io.remove(@path(output)) }
  }
}

// The old results go before any new one, and the summary comes last. So whenever a run stops, the
// folder's results come from one run, and they're all there if the summary is. A map that can't be
// written leaves the old ones alone.
pub fn save(
  outputs: Outputs,
  results: report.Files,
  by_factor: report.NestedFiles?,
  map: ChosenMap?,
) {
  claim never uses files except [io.lock, io.remove, io.save, io.save_with]
  claim before io.remove(path, _) { outputs.paths.has(path) }
  claim before io.save(path, _, _) { outputs.paths.has(path) or path == map?.path }
  claim before io.save_with(path, _, _) { outputs.paths.has(path) }

  _lock = io.lock(outputs.folder)
  if map is some(chosen) { io.save(chosen.path, chosen.depths) }
  outputs.remove_all()
  io.save_with(outputs.path(:blocks), add => for piece in results.blocks { add(piece) })
  io.save(outputs.path(:depths), results.depths)
  if by_factor is some(files) {
    io.save_with(outputs.path(:shells), add => for piece in files.shells { add(piece) })
    io.save(outputs.path(:pits), files.pits)
  }

  io.save(outputs.path(:summary), results.summary)
}
