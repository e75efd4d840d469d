// The command line, and what it asks for.
import cli
import ./boundary { Setback }
import ./cone { BlockSize, Length }
import ./economics { Names }
import ./factors { Factor, Factors }
import ./failure { Failure }
import ./loading { Valuation }
import ./model { Air }
import ./slopes { Slopes }

// Finds the most valuable open pit in a block model.
pub data Options {
  model: cli.File,  // CSV with each block's center and profit: x, y, z, value
  block_size: Text,  // a block's sides, as 10,10,5, or one number for a cube
  slopes: Text,  // steepest wall angles in degrees, as N=45,120=38,W=50, or one for all walls
  boundary: cli.File?,  // CSV with the corners of each parcel and hole in order: x, y
  setback: Setback?,  // how far inside the boundary digging has to stay
  value_column: Text?,  // the model's column of profits, if it isn't named value
  economics: Text?,  // the columns of each block's revenue and two costs, in place of its profit
  factors: Text?,  // price factors to plan a pit for, and ranges of them, as 0.3:0.9:0.1,1.25
  tonnes_column: Text?,  // the column to add up for each pit's ore and waste, in place of a count
  map_factor: Text?,  // one of the price factors, whose pit gets a depth map of its own
  map_file: cli.File?,  // where to write that map
  air: Text?,  // which of the model's rows are air, as rock=air or density=0
  out: cli.File,  // the folder for blocks.csv, depth.asc, summary.txt, pits.csv and shells.csv
}
  where (boundary is none) == (setback is none), "--boundary and --setback go together",
    economics is none or value_column is none, "--economics takes the place of --value-column",
    factors is none or economics is not none, "--factors needs --economics",
    tonnes_column is none or factors is not none, "--tonnes-column needs --factors",
    map_factor is none or map_file is not none, "--map-factor needs --map-file",
    map_file is none or map_factor is not none, "--map-file needs --map-factor",
    map_factor is none or factors is not none, "--map-factor and --map-file need --factors"

pub Options is cli.Cli {
  model as "MODEL",
  block_size as "--block-size X,Y,Z",
  slopes as "--slopes ANGLES",
  boundary as "--boundary FILE",
  setback as "--setback DISTANCE",
  value_column as "--value-column NAME",
  economics as "--economics REVENUE,PROCESSING,MINING",
  factors as "--factors LIST",
  tonnes_column as "--tonnes-column NAME",
  map_factor as "--map-factor FACTOR",
  map_file as "--map-file FILE",
  air as "--air COLUMN=TEXT",
  out as "--out FOLDER"
}

// The files that a run reads.
pub fn Options.inputs(self) -> List<cli.File> {
  claim result.has(@model)
  claim if @boundary is some(file) { result.has(file) }

  if @boundary is some(file) { [@model, file] } else { [@model] }
}

// The options that are given as text, once they're parsed.
pub data Request {
  size: BlockSize,
  limits: Slopes,
  air: Air?,
  prices: Factors?,
  map_factor: Factor?,
  valuation: Valuation,
}

pub fn Options.parse(self) -> Request {
  // The slopes and the map's factor are the ones that were given.
  claim if succeeds {
    any slopes.parse(text) returned parsed { text == @slopes and identical(parsed, result.limits) }
  }

  claim if succeeds and result.map_factor is some(wanted) {
    any parse_map_factor(text, _) returned parsed { parsed == wanted and @map_factor == text }
  }

  size = parse_block_size(@block_size)
    else fail Failure.bad_option("--block-size: give one length or three, from 0.001 to 1e9")
  limits = slopes.parse(@slopes) catch e { fail Failure.bad_option("--slopes: {e.message()}") }

  air: Air? = if @air is some(text) { parse_air(text) } else { none }
  prices: Factors? = if @factors is some(text) { parse_factors(text) } else { none }
  map_factor: Factor? = if @map_factor is some(text) and prices is some(list) {
    parse_map_factor(text, list)
  } else {
    none
  }

  Request { size, limits, air, prices, map_factor, valuation: parse_valuation(self, prices) }
}

fn parse_block_size(text: Str) -> BlockSize? {
  var sides = List<Length>()
  for word in text.split(',') { sides.push(try Length.of(try word.trim().to_float())) }
  match sides {
    [side] => BlockSize { x: side, y: side, z: side }
    [x, y, z] => BlockSize { x, y, z }
    else => none
  }
}

fn parse_air(text: Str) -> Air {
  (column, rest) = text.cut('=')
  if rest is some(mark) and not column.is_blank() { return Air { column, mark } }
  fail Failure.bad_option("--air: give a column and the text that marks air, as in rock=air")
}

fn parse_factors(text: Str) -> Factors {
  factors.parse(text) catch e { fail Failure.bad_option("--factors: {e.message()}") }
}

fn parse_map_factor(text: Str, prices: Factors) -> Factor {
  claim if succeeds {
    prices.has(result) and factors.parse_number(text) returned result
  }

  factor = factors.parse_number(text) catch e {
    fail Failure.bad_option("--map-factor: {e.message()}")
  }

  if not prices.has(factor) {
    fail Failure.bad_option("--map-factor: {factors.text(factor)} isn't one of the run's factors")
  }

  factor
}

fn parse_valuation(options: Options, prices: Factors?) -> Valuation {
  text = options.economics else return :profits(options.value_column else "value")
  names = economics.parse_names(text)
    else fail Failure.bad_option("--economics: give three different columns, as in rev,mill,mine")
  :amounts(Names { ..names, tonnes: options.tonnes_column }, prices?.last() else 1)
}
