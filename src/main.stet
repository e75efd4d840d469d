// The command: it takes a run from the options to the saved results, and claims that the steps fit
// together.
import cli
import io
import system
import ./boundary { Boundary }
import ./command_line { Options, Request }
import ./factors { Factor }
import ./failure { Failure }
import ./loading
import ./model { Air, Model }
import ./nested { Pits }
import ./plan { Plan }
import ./report
import ./saving { ChosenMap, save, spares }
import ./slopes { Slopes }

// Only `save` changes a file, and only `run` calls it.
claim never uses files except [files.read, io.make_folders, save]
claim never uses save except [run]

// Every pit is planned through one of these two, and `run` has its claims about both.
claim never uses plan.make except [plan_base, nested.make]

fn print_notes(deposit: Model, air: Air?, is_clear: [Bool]) {
  if air is not none and deposit.air_rows == 0 {
    io.print_error("pit: note: no row matches --air, so every row is read as rock")
  }

  if deposit.rounded_values > 0 {
    io.print_error("pit: note: values rounded to four decimal places: {deposit.rounded_values}")
  }

  for at in 0..deposit.columns.size {
    if is_clear[at] and not deposit.blocks(at).is_empty() { return }
  }

  io.print_error("pit: note: no block is inside the boundary and clear of the setback")
}

// The pit at the base price. A claim can't name the calls of `plan.make`, since those for the other
// prices are made on several cores at once.
fn plan_base(deposit: Model, limits: Slopes, is_clear: [Bool]) -> Plan {
  claim result == plan.make(deposit, limits, is_clear)

  plan.make(deposit, limits, is_clear)
}

fn draw_map(deposit: Model, pits: Pits, factor: Factor?, path: Path?) -> ChosenMap? {
  claim result?.path == path
  claim if result is some(map) {
    any at in 0..pits.rows.size {
      pits.rows[at].factor == factor and map.depths == report.row_map(deposit, pits, at)
    }
  }

  place = try path
  at = pits.rows.find_where(row => row.factor == factor) else panic("it's one of the run's factors")
  ChosenMap { path: place, depths: report.row_map(deposit, pits, at) }
}

fn run(options: Options) {
  // An input is never removed or overwritten.
  claim before save(outputs, _, _, _) { outputs.spare(options.inputs()) }

  // The map only goes where it was asked for, and never over an input or a result.
  claim before save(outputs, _, _, map) {
    if map is some(chosen) {
      chosen.path == options.map_file?.path()
        and outputs.avoid(chosen.path)
        and spares(chosen.path, options.inputs())
    }
  }

  // A model whose blocks are further apart than their size is never planned.
  claim before plan_base(deposit, _, _) { deposit.fits_block_size() }
  claim before nested.make(amounts, _, _, _, _, _) { amounts.revenue.fits_block_size() }

  // The plan is made with the setback that was given, measured on the model's own grid.
  claim before plan_base(deposit, _, is_clear) {
    if options.setback is some(setback) {
      any Boundary.clear_columns(_, width, grid, extent) returned found {
        found == is_clear
          and identical(width, setback)
          and identical(grid, deposit.grid)
          and extent == deposit.extent
      }
    } else {
      every is_open in is_clear { is_open }
    }
  }

  // What's saved is the report of a plan that was made with the given slopes, unchanged.
  claim before save(_, results, _, _) {
    any report.files(deposit, chosen) returned written {
      written == results and any plan_base(planned, limits, _) returned made {
        made == chosen
          and identical(planned, deposit)
          and any Options.parse(given) returned request {
            identical(given, options) and identical(request.limits, limits)
          }
      }
    }
  }

  // The other prices are planned beside the base pit, with its slopes and its clear columns.
  claim before nested.make(_, _, limits, is_clear, deposit, base) {
    any plan_base(planned, walls, columns) returned made {
      made == base
        and identical(planned, deposit)
        and identical(walls, limits)
        and columns == is_clear
    }
  }

  // The base pit's values are those of the same amounts at factor 1.
  claim before nested.make(amounts, _, _, _, deposit, _) { identical(deposit, amounts.priced(1)) }

  // The other two results are the report of those pits, and share that base with the first three.
  claim before save(_, results, by_factor, _) {
    if by_factor is some(files) {
      any report.nested_files(deposit, pits) returned written {
        written == files and any nested.make(_, _, _, _, priced, base) returned made {
          identical(made, pits)
            and identical(priced, deposit)
            and any report.files(listed, chosen) returned plain {
              plain == results and chosen == base and identical(listed, deposit)
            }
        }
      }
    }
  }

  // The map is drawn from those same pits, for the factor that was asked for.
  claim before save(_, _, _, map) { map is none or draw_map returned map }
  claim before draw_map(deposit, pits, _, _) {
    any nested.make(_, _, _, _, priced, _) returned made {
      identical(made, pits) and identical(priced, deposit)
    }
  }

  claim before draw_map(_, _, factor, _) {
    if factor is some(wanted) {
      any Options.parse(given) returned request {
        identical(given, options) and request.map_factor == wanted
      }
    }
  }

  Request { size, limits, air, prices, map_factor, valuation } = options.parse()
  property: Boundary? = if options.boundary is some(file) {
    loading.read_boundary(file)
  } else {
    none
  }

  (deposit, amounts) = loading.read_model(options.model, size, valuation, air)
  inputs = options.inputs()
  outputs = saving.prepare_folder(options.out, inputs)
  map_path = if options.map_file is some(file) and map_factor is some(factor) {
    saving.prepare_map(outputs, file, factor, inputs)
  } else {
    none
  }

  is_clear = if property is some(line) and options.setback is some(setback) {
    line.clear_columns(setback, deposit.grid, deposit.extent)
  } else {
    List.filled(deposit.columns.size, true)
  }

  print_notes(deposit, air, is_clear)
  base = plan_base(deposit, limits, is_clear)
  var by_factor: report.NestedFiles? = none, map: ChosenMap? = none
  if amounts is some(known) and prices is some(list) {
    pits = nested.make(known, list, limits, is_clear, deposit, base) catch e {
      fail failure.in_file(options.model, e)
    }

    by_factor = report.nested_files(deposit, pits)
    map = draw_map(deposit, pits, map_factor, map_path)
  }

  results = report.files(deposit, base)
  save(outputs, results, by_factor, map)
  io.with_stdout(add => {
    add(results.summary)
    if by_factor is some(files) { add("\n{files.pits}") }
  })
}

fn report_error(exit_code: u8, message: Str) -> u8 {
  io.report(exit_code, "pit: {system.unquoted_line(message)}")
}

fn main() -> u8 {
  options = cli.read<Options>("pit", reject_repeats: true) catch e { return cli.report(e) }
  run(options) catch e {
    return match e {
      Failure(:bad_input(message)) => report_error(1, message)
      Failure(:bad_option(message)) => report_error(2, message)
      io.Error(reason) => report_error(3, "can't write the results: {reason.unquoted()}")
    }
  }

  0
}
