// Searches for the most valuable pit, starting from the best pit of a coarser model.
import parallel
import ./ceiling { Payment }
import ./cone { Extent }
import ./forest { Solution }
import ./level { Level }
import ./plane { Floors, Plane }
import ./pseudoflow
import ./reach { Reach }
import ./site { Site }

// A coarse block is this many blocks on a side.
const scale = 3

// A site with fewer cells than this is searched without a guess.
const min_cells_to_guess = 4000

// The guess is narrowed by this many columns, to get inside its own errors.
const guess_margin = 2

// A pit, and the payments that show that no other is worth more. None goes below `paid_above`.
// Those in `trail` also show that it's the smallest, and any others come in batches from `links`.
pub type Proposal<L: Level> {
  pub readonly floors: List<Int>,
  pub readonly paid_above: List<Int>,
  pub readonly trail: List<Payment>,
  links: (Solution<L>, Reach<L>)?,
}

pub fn Proposal.batch_count(self) -> Size {
  if @links is some((solution, _)) { solution.batch_count() } else { 0 }
}

pub fn Proposal.payments(self, site: Site, batch: Int) -> List<Payment> {
  (solution, within) = @links else panic("there are no batches")
  solution.payments(site, within, batch)
}

// Adds a column's cells to those of the coarse column that it's in. They're scaled down, so that no
// sum overflows.
fn add_column(edit coarse: [Int], cells: [Int]) {
  // Waste under a block's ore needn't be dug with it, so it's counted in the block below. Otherwise
  // a thin seam would look much poorer than it is.
  var carried = 0
  for level in 0..cells.size.ceil_div(scale) {
    var sum = 0, best = 0
    for value in cells[level * scale..].first_items(scale) {
      // Ore is marked down by a sixteenth, which leaves out the parts of the pit that barely pay.
      sum += (value - max(value, 0) / 16) / 32
      best = max(best, sum)
    }

    counted = if best > 0 { best } else { sum }
    coarse[level] += carried + counted
    carried = sum - counted
  }
}

fn coarser(site: Site) -> Site {
  fine = site.cone.extent
  extent = Extent {
    width: fine.width.ceil_div(scale),
    length: fine.length.ceil_div(scale),
    levels: fine.levels.ceil_div(scale),
  }

  columns = parallel.filled_by(extent.width * extent.length, at => {
    (west, south) = (at % extent.width * scale, at / extent.width * scale)
    (east, north) = (min(west + scale, fine.width), min(south + scale, fine.length))

    // It ends where the first of its columns does. Otherwise thin rock that can't be dug, such as
    // the ring around the model, would be lost, and the guess would need no wall there.
    var depth = extent.levels
    for y in south..north {
      for limit in site.limits[y * fine.width + west..y * fine.width + east] {
        depth = min(depth, limit.ceil_div(scale))
      }
    }

    var column = List.filled(depth, 0)
    for y in south..north {
      for from in y * fine.width + west..y * fine.width + east {
        add_column(edit column, site.columns[from][..min(site.limits[from], depth * scale)])
      }
    }

    column
  })

  limits = columns.map(column => Size(column.size))
  Site { cone: site.cone.on_grid(extent), columns: Frozen.of(columns), limits }
}

// Returns floors that are likely to be near the best pit's, or none if a guess wouldn't help.
pub fn guess<L: Level>(site: Site) -> List<Int>? {
  extent = site.cone.extent
  if site.columns.size * extent.levels < min_cells_to_guess { return none }

  coarse = coarser(site)
  deepest = coarse.deepest_floors()
  floors = best(coarse, deepest, scope<L>(coarse, deepest), guess<L>(coarse)).floors
  var guessed = List<Int>()
  for y in 0..extent.length {
    row = floors[y / scale * coarse.cone.extent.width..]
    for x in 0..extent.width { guessed.push(min(row[x / scale] * scale, extent.levels)) }
  }

  guessed
}

// Returns the smallest pit that has all the ore above `floors`.
fn pit_of_ore<L: Level>(site: Site, plane: Plane, floors: [Int]) -> Floors<L> {
  lowest_ore = parallel.filled_by(floors.size, at => {
    site.columns[at][..floors[at]].find_last_where(value => value > 0) else -1
  })

  var pit = plane.floors<L>(at => lowest_ore[at] + 1)
  plane.close(site.cone, edit pit)
  pit
}

// What the search needs apart from a guess. No cell below `floors` is in the cone of any ore.
pub type Scope<L: Level> { reach: Reach<L>, floors: Floors<L>, max_label: u8 }

// Returns none if the site needs the plain search. `deepest` is its deepest floors.
pub fn scope<L: Level>(site: Site, deepest: [Int]) -> Scope<L>? {
  within = try reach.of<L>(site.cone)

  // Each label takes a level or two for each column, which shouldn't come to more than the nodes
  // do.
  max_label = u8(min(16 * (site.cone.extent.levels + 1), forest.highest_label))
  Scope { floors: pit_of_ore<L>(site, within.plane, deepest), reach: within, max_label }
}

fn Scope.core_of(self, site: Site, guessed: [Int]) -> Floors<L> {
  plane = @reach.plane
  var core = plane.floors<L>(at => guessed[at])
  for turn in 0..guess_margin { core = plane.narrowed(core, turn) }
  for spot, edit floor in core { floor = min(floor, @floors[spot]) }
  pit_of_ore<L>(site, plane, plane.by_column(core))
}

// Returns none if the site isn't one that this search can finish.
fn Scope.search(take self, site: Site, core: Floors<L>) -> Proposal<L>? {
  plane = copy @reach.plane
  var solution = try forest.solve(site, @reach, core, @floors, @max_label)
  var pit = copy solution.ore_floors
  plane.close(site.cone, edit pit)
  Proposal {
    floors: plane.by_column(pit),
    paid_above: plane.by_column(@floors),
    trail: solution.take_trail(site, @reach),
    links: (solution, @reach),
  }
}

// Returns the best pit, and the smallest if several tie. `deepest` is the site's deepest floors.
// `guessed` only affects how long that takes.
pub fn best<L: Level>(
  site: Site,
  deepest: [Int],
  take found: Scope<L>?,
  guessed: List<Int>?,
) -> Proposal<L> {
  if guessed is some(floors) and take found is some(within) {
    core = within.core_of(site, floors)
    if within.search(site, core) is some(proposal) { return proposal }
  }

  plain = pseudoflow.search(site, deepest)
  Proposal { floors: plain.floors, paid_above: deepest, trail: plain.payments, links: none }
}
