import graph
import ./cone { Extent }
import ./samples { every_pit, is_closed, random_site, section }

fn floors_of(site: Site) -> List<Int> { search(site, site.deepest_floors()).floors }

fn total(site: Site, floors: [Int]) -> Int {
  var sum = 0
  for at, floor in floors { sum += site.columns[at][..floor].sum() }
  sum
}

test "two patches of ore that only pay by sharing overburden are both dug" {
  expect floors_of(section([[-2], [-2, 5], [-2, 5], [-2]])) == [1, 2, 2, 1]
  expect floors_of(section([[-2], [-2, 5], [-2, -1], [-2]])) == [0, 0, 0, 0]
}

test "rich ore doesn't carry poor ore beside it, or ore that only breaks even" {
  expect floors_of(section([[-2], [-2, 90], [-2, each(1, 2)], [-2]])) == [1, 2, 1, 0]
}

test "ore stays put if its cone reaches what can't be dug" {
  expect floors_of(section([[], [-1, 90], [-1, 9], [-1]])) == [0, 1, 2, 1]
}

test "matches a search of every pit" (seed: u64) {
  site = random_site(seed, Extent { width: 3, length: 2, levels: 3 })
  best = every_pit(site)
    .filter(floors => is_closed(site, floors))
    .min_by(floors => (-total(site, floors), floors.sum()))
  expect floors_of(site) == best
}

// Gives the library's maximum flow an edge from each cell to every column that its cone enters.
fn floors_by_minimum_cut(site: Site) -> List<Int> {
  levels = site.cone.extent.levels
  (source, sink) = (site.columns.size * levels, site.columns.size * levels + 1)
  unlimited = 1_000_000
  var edges = List<(Int, Int)>(), capacities = List<u32>()
  for from, column in site.columns {
    for level in 0..levels {
      cell = from * levels + level
      value = if level < site.limits[from] { column[level] } else { -unlimited }
      edges.push(if value > 0 { (source, cell) } else { (cell, sink) })
      capacities.push(u32(value.abs()))
      for to in 0..site.columns.size {
        above = level - max(site.rise(from, to), 1)
        if above < 0 { continue }
        edges.push((cell, to * levels + above))
        capacities.push(u32(unlimited))
      }
    }
  }

  network = graph.Network.from_edges(sink + 1, edges) else panic("the edges are between cells")
  dug = network.max_flow(source, sink, capacities).is_source_side
  List.filled_by(
    site.columns.size,
    at => dug[at * levels..(at + 1) * levels].count(is_dug => is_dug),
  )
}

type Side = Int where 1 <= it <= 8

test "matches a minimum cut with every cone written out" (seed: u64, width: Side, levels: Side) {
  site = random_site(seed, Extent { width, length: 7, levels })
  expect floors_of(site) == floors_by_minimum_cut(site)
}
