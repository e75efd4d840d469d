// Decides whether the results and the map may go where they're asked to, and saves them.
import cli
import file_details
import io
import ./command_line { Options }
import ./factors { Factor }
import ./failure { Failure }
import ./report

// Where the results go. `folder` ends in a slash, so locking it never makes a file.
pub type Outputs {
  folder: Path,
  summary: Path,
  depths: Path,
  blocks: Path,
  pits: Path,
  shells: Path,
}

// The chosen factor's depth map, and where it goes.
pub data ChosenMap { path: Path, depths: List<u8> }

spec fn Outputs.has(self, path: Path) -> Bool {
  path == @summary or path == @depths or path == @blocks or path == @pits or path == @shells
}

// Whether the system has said that this isn't the input file, under any name.
pub spec fn is_other_file(path: Path, input: cli.File) -> Bool {
  any io.is_same_file(output, other) returned false { output == path and other == input.path() }
}

pub spec fn Outputs.spare(self, input: cli.File) -> Bool {
  is_other_file(@summary, input)
    and is_other_file(@depths, input)
    and is_other_file(@blocks, input)
    and is_other_file(@pits, input)
    and is_other_file(@shells, input)
}

fn Outputs.would_overwrite(self, input: cli.File) -> Bool {
  claim if succeeds and not result { @spare(input) }

  io.is_same_file(@summary, input.path())
    or io.is_same_file(@depths, input.path())
    or io.is_same_file(@blocks, input.path())
    or io.is_same_file(@pits, input.path())
    or io.is_same_file(@shells, input.path())
}

// This comes before the search, so that a mistake in --out doesn't waste it.
pub fn prepare_folder(options: Options) -> Outputs {
  claim if succeeds {
    result.spare(options.model) and if options.boundary is some(file) { result.spare(file) }
  }

  // The names are joined as settings. In a Path, a folder that ends in /. and the slash after it
  // would make the marker for a name from data.
  out = options.out.setting()
  io.make_folders(options.out.path())
  outputs = Outputs {
    folder: "{out.join_path("")}",
    summary: "{out.join_path("summary.txt")}",
    depths: "{out.join_path("depth.asc")}",
    blocks: "{out.join_path("blocks.csv")}",
    pits: "{out.join_path("pits.csv")}",
    shells: "{out.join_path("shells.csv")}",
  }

  if outputs.would_overwrite(options.model)
      or (options.boundary is some(file) and outputs.would_overwrite(file)) {
    fail Failure.bad_option("--out: the results would overwrite an input file")
  }

  outputs
}

// Whether the system has said that this path doesn't lead to that result, or below it.
spec fn is_elsewhere(path: Path, output: Path) -> Bool {
  any file_details.resolve_link(given) returned target {
    given == path
      and any io.is_within(inner, outer) returned false { inner == target and outer == output }
  }
}

pub spec fn Outputs.avoid(self, path: Path) -> Bool {
  is_elsewhere(path, @summary)
    and is_elsewhere(path, @depths)
    and is_elsewhere(path, @blocks)
    and is_elsewhere(path, @pits)
    and is_elsewhere(path, @shells)
}

// Whether a file at this path would take a result's place. Neither has to exist yet.
fn Outputs.clash_with(self, path: Path) -> Bool {
  io.is_within(path, @summary)
    or io.is_within(path, @depths)
    or io.is_within(path, @blocks)
    or io.is_within(path, @pits)
    or io.is_within(path, @shells)
}

// Whether saving depth.asc puts it at this path. A link at its own name doesn't last.
fn Outputs.has_depths_at(self, path: Path) -> Bool {
  io.is_within(path, @depths)
    and io.is_within(@depths, path)
    and file_details.metadata(@depths, follow: false)?.kind != :link
}

// Whether this is depth.asc's own name, whatever is there now.
fn Outputs.names_depths(self, file: cli.File) -> Bool {
  file.path().name() == @depths.name()
    and io.is_same_file("{file.setting().parent_folder()}", @folder)
}

// Returns where to save the map, or none if it's saved anyway, as depth.asc. The results' folder
// has to be there already, since the path may go through it.
pub fn prepare_map(options: Options, outputs: Outputs, file: cli.File, factor: Factor) -> Path? {
  claim if succeeds {
    if result is some(path) {
      path == file.path()
        and outputs.avoid(path)
        and is_other_file(path, options.model)
        and if options.boundary is some(line) { is_other_file(path, line) }
    } else {
      factor == 1
        and (Outputs.names_depths(outputs, file) returned true
          or Outputs.has_depths_at(outputs, _) returned true)
    }
  }

  path = file.path()
  if io.is_same_file(path, options.model.path())
      or (options.boundary is some(line) and io.is_same_file(path, line.path())) {
    fail Failure.bad_option("--map-file: the map would overwrite an input file")
  }

  // A link may lead to a result that isn't there yet. One at a result's own name isn't followed.
  is_result = outputs.clash_with(path)
  target = if is_result { path } else { file_details.resolve_link(path) }
  if factor == 1 and (outputs.names_depths(file) or outputs.has_depths_at(target)) { return none }
  if is_result or outputs.clash_with(target) {
    fail Failure.bad_option("--map-file: the map would take the place of one of the five results")
  }

  // Check warns that the limits may deny this, but the folders above a listed file may be made.
  io.make_folders("{file.setting().parent_folder()}")
  path
}

// The old results go before any new one, and the summary comes last. So whenever a run stops, the
// folder's results come from one run, and they're all there if the summary is. A map that can't be
// written leaves the old ones alone.
pub fn save(
  outputs: Outputs,
  results: report.Files,
  by_factor: report.NestedFiles?,
  map: ChosenMap?,
) {
  claim never uses files except [io.lock, io.remove, io.save, io.save_with]
  claim before io.remove(path, _) { outputs.has(path) }
  claim before io.save(path, _, _) { outputs.has(path) or path == map?.path }
  claim before io.save_with(path, _, _) { outputs.has(path) }

  _lock = io.lock(outputs.folder)
  if map is some(chosen) { io.save(chosen.path, chosen.depths) }
  io.remove(outputs.summary)

  // Most runs have neither of these to remove, and the next removal syncs the folder for them.
  io.remove(outputs.pits, durable: false)
  io.remove(outputs.shells, durable: false)
  io.remove(outputs.depths)
  io.remove(outputs.blocks)
  io.save_with(outputs.blocks, add => for piece in results.blocks { add(piece) })
  io.save(outputs.depths, results.depths)
  if by_factor is some(files) {
    io.save_with(outputs.shells, add => for piece in files.shells { add(piece) })
    io.save(outputs.pits, files.pits)
  }

  io.save(outputs.summary, results.summary)
}
