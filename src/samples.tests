// Models and sites for the tests of several modules, and slow, obvious answers about them.
import random
import ./cone { BlockSize, Cone, Extent }
import ./economics { Economics, Names }
import ./model { Model, Reader }
import ./site { Site }
import ./slopes

pub const cube = BlockSize { x: 1.0, y: 1.0, z: 1.0 }

// Gives a reader a whole file, a line at a time.
pub fn in_lines(take start: Reader, text: Str) -> Reader {
  var reader = start
  for line in text.lines() { reader.add_line(line) }
  reader
}

// Each row is a block's x, y, z and value. Spaces or line feeds go between rows.
pub fn model_of(size: BlockSize, rows: Str) -> Model {
  in_lines(Reader(size, "value"), "x,y,z,value {rows}".replace(" ", "\n")).finish()
}

// The same for cubes that have a revenue, a processing cost, a mining cost and perhaps tonnes.
pub fn amounts_of(rows: Str, has_tonnes: Bool) -> Economics {
  tonnes: Text? = if has_tonnes { "t" } else { none }
  names = Names { revenue: "r", processing: "p", mining: "m", tonnes }
  text = "x,y,z,r,p,m{if has_tonnes { ",t" } else { "" }} {rows}".replace(" ", "\n")
  Economics.of(names, in_lines(Reader.of(cube, :amount, names.list()), text).finish_all())
}

// A single row of cubes with walls of 45 degrees.
pub fn section(take columns: List<List<Int>>) -> Site {
  levels = columns.map(column => column.size).max() else 0
  extent = Extent { width: columns.size, length: 1, levels }
  cone = Cone(slopes.parse("45"), cube, extent)
  Site { cone, limits: columns.map(column => Size(column.size)), columns: Frozen.of(columns) }
}

// Has uneven slopes and blocks, some columns that end early, and small values, so that pits tie.
pub fn random_site(seed: u64, extent: Extent) -> Site {
  var rng = random.new(seed)
  angles = ["N", "100", "SW"].map(direction => "{direction}={rng.between(20, 70)}").join(",")
  size = BlockSize { x: 1.0 + rng.float(), y: 1.0 + rng.float(), z: 1.0 + rng.float() }
  richest = rng.between(1, 60)
  ore_share = rng.float() * 0.4
  columns = List.filled_by(extent.width * extent.length, _ => {
    List.filled_by(extent.levels, _ => if rng.chance(ore_share) {
      rng.below(richest)
    } else {
      -rng.below(4)
    })
  })

  limits = columns.map(_ => {
    Size(if rng.chance(0.08) { rng.between(0, extent.levels) } else { extent.levels })
  })

  Site { cone: Cone(slopes.parse(angles), size, extent), columns: Frozen.of(columns), limits }
}

// Every way to choose a floor for each column, whether or not the walls stand.
pub fn every_pit(site: Site) -> List<List<Int>> {
  var pits: List<List<Int>> = [[]]
  for limit in site.limits {
    pits = pits.flat_map(pit => List.filled_by(limit + 1, floor => pit + [floor]))
  }

  pits
}

// Whether every cell in the cone of a dug cell is dug.
pub fn is_closed(site: Site, floors: [Int]) -> Bool {
  for from in 0..floors.size {
    for level in 0..floors[from] {
      for to in 0..floors.size {
        if level - site.rise(from, to) >= floors[to] { return false }
      }
    }
  }

  true
}
