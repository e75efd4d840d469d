// Who pays for what: a link carries money from a cell of ore to a cell of waste that it depends on.
// The links form trees, and whatever a tree has left over or still owes sits at its root.
part dealing, settling

import masks
import parallel
import ./ceiling { Payment, Place }
import ./level { Level }
import ./plane { Floors, Plane, Spot, differences }
import ./reach { Fan, Point, Reach }
import ./site { Site }

// A position among the nodes. A column's cells are together, from the top down.
type Cell = u32

// The first node is unused, so that new nodes are all zeros, which cost nothing to fill in.
const no_node: Cell = 0

data Node<L: Level> {
  // At a root, the tree's balance. Elsewhere, what flows between this cell and its parent.
  amount: Int = 0,
  parent: Cell = no_node,
  first_child: Cell = no_node,
  next_sibling: Cell = no_node,
  previous_sibling: Cell = no_node,
  spot: Spot = 0,
  level: L = 0,
  // 1 for ore, -1 for waste, and 0 for a cell that's worth nothing, which is never linked.
  sign: i8 = 0,
  label: u8 = 0,
  // The strips before this one have been searched under the cell's present label.
  next_strip: u8 = 0,
}

// Where a column's nodes are. They go from the level `top` to just above `bottom`. A cell is its
// level plus `base`, but from the level `adopted` on, it's its level plus `adopted_base`.
data Column<L: Level> {
  base: i32 = 0,
  adopted_base: i32 = 0,
  top: L = 0,
  adopted: L = 0,
  bottom: L = 0,
}

inline fn Column.cell_at(self, level: Int) -> Cell {
  Cell(level + if level < @adopted.int() { @base } else { @adopted_base })
}

pub type Forest<L: Level> { nodes: List<Node<L>>, columns: List<Column<L>> }

// Every cell between two pits begins as a tree of its own. The air above the ground is left out.
fn Forest.new(site: Site, plane: Plane, inner: [L], outer: [L], spare: Size = 0) -> Forest<L> {
  var columns = List.filled(plane.size(), Column<L> {})
  var row_starts: List<Int> = [1], count = 1
  for y in 0..plane.length {
    for x in 0..plane.width {
      spot = plane.spot(x, y)
      var top = inner[spot].int()
      while top < outer[spot].int() and site.columns[y * plane.width + x][top] == 0 { top += 1 }
      columns[spot] = Column {
        base: i32(count - top),
        top: L.from_int(top),
        adopted: outer[spot],
        bottom: outer[spot],
      }

      count += outer[spot].int() - top
    }

    row_starts.push(count)
  }

  var nodes = List.filled(count + spare, Node<L> {})
  nodes.truncate(count)
  parallel.parts(edit nodes, row_starts, (y, edit row) => {
    for x in 0..plane.width {
      spot = plane.spot(x, y)
      values = site.columns[y * plane.width + x]
      for level in columns[spot].top.int()..outer[spot].int() {
        value = values[level]
        row[columns[spot].cell_at(level) - row_starts[y]] = Node {
          amount: value,
          spot: Spot(spot),
          level: L.from_int(level),
          sign: i8(value.sign()),
        }
      }
    }
  })

  Forest { nodes, columns }
}

inline fn Forest.cell_at(self, spot: Int, level: Int) -> Cell { @columns[spot].cell_at(level) }

inline fn Forest.attach(edit self, child: Cell, parent: Cell) {
  sibling = replace(edit @nodes[parent].first_child, child)
  if sibling != no_node { @nodes[sibling].previous_sibling = child }

  edit node = @nodes[child]
  node.parent = parent
  node.previous_sibling = no_node
  node.next_sibling = sibling
}

inline fn Forest.detach(edit self, child: Cell) {
  parent = replace(edit @nodes[child].parent, no_node)
  (previous, next) = (@nodes[child].previous_sibling, @nodes[child].next_sibling)
  if previous == no_node {
    @nodes[parent].first_child = next
  } else {
    @nodes[previous].next_sibling = next
  }

  if next != no_node { @nodes[next].previous_sibling = previous }
}

// Money that has gathered at a root of waste goes back to the ore that it came from, where a debt
// can find it.
fn Forest.refund(edit self, cells: [Cell]) {
  for cell in cells {
    while @nodes[cell].parent == no_node and @nodes[cell].sign < 0 {
      payer = @nodes[cell].first_child
      (surplus, paid) = (@nodes[cell].amount, @nodes[payer].amount)
      @detach(payer)
      if paid < surplus {
        @nodes[cell].amount = surplus - paid
      } else {
        @nodes[payer].amount = surplus
        @nodes[cell].amount = paid - surplus
        @attach(cell, payer)
      }
    }
  }
}

// Takes over the trees of `paying` from the forest below this one.
fn Forest.adopt(edit self, below: Forest<L>, paying: [Cell], core: Floors<L>) {
  var pit = copy core
  for cell in paying {
    node = below.nodes[cell]
    pit[node.spot] = max(pit[node.spot], L.from_int(node.level.int() + 1))
  }

  for spot in differences(core, pit) {
    @columns[spot].adopted_base = i32(@nodes.size - core[spot].int())
    @columns[spot].bottom = pit[spot]
    @nodes.grow_by((pit[spot] - core[spot]).int(), Node<L> {})
  }

  for cell in paying {
    node = below.nodes[cell]
    own = @cell_at(node.spot, node.level.int())
    edit twin = @nodes[own]
    (twin.amount, twin.spot, twin.level, twin.sign) =
      (node.amount, node.spot, node.level, node.sign)
    if node.parent == no_node { continue }
    parent = below.nodes[node.parent]
    @attach(own, @cell_at(parent.spot, parent.level.int()))
  }
}

// The lowest ore of the best pit in each column, and the links that show that it's the best.
pub type Solution<L: Level> {
  pub readonly ore_floors: Floors<L>,
  inside: Forest<L>,
  outside: List<List<Payment>>,
}

// Debts are added together as they're settled. The sum of a model's profits is bounded, but that of
// its losses isn't. With this much more than the profits, twice any flow still fits in an Int.
const max_debt = 1 << 59

// The cells outside the core, once they're settled. Those in `paying` were left with a profit.
data Outside<L: Level> { forest: Forest<L>, paying: List<Cell> }

// Returns none if the labels ran out.
fn Outside.new(
  site: Site,
  reach: Reach<L>,
  core: Floors<L>,
  floors: Floors<L>,
  max_label: u8,
) -> Outside<L>? {
  var forest = Forest(site, reach.plane, core, floors)
  ore = forest.deal_outside(reach, core, floors)
  paying = try forest.settle(reach, :profits, ore, max_label)
  Outside { forest, paying }
}

// The core's cells, once its own ore is spent on them. `debts` are the roots that have no profit.
data Inside<L: Level> { forest: Forest<L>, debts: List<Cell> }

// It has room to adopt any of the cells between the core and `floors`.
fn Inside.new(site: Site, reach: Reach<L>, core: Floors<L>, floors: Floors<L>) -> Inside<L> {
  spare = floors.sum(floor => floor.int()) - core.sum(floor => floor.int())
  var forest = Forest(site, reach.plane, reach.plane.filled<L>(0), core, spare)
  debts = forest.deal_inside(reach, core)
  Inside { forest, debts }
}

// Finds the best pit among those above `floors`, and the smallest if several tie. Returns none if
// the labels ran out or the debts are too large. `core` is a guess at a pit that's inside that one.
// Both must be closed.
//
// The pit is found among those that contain the core, which can only make it too large. Then the
// parts of it that don't pay are dropped. So a bad guess only costs time.
pub fn solve<L: Level>(
  site: Site,
  reach: Reach<L>,
  core: Floors<L>,
  floors: Floors<L>,
  max_label: u8,
) -> Solution<L>? {
  (settled, dealt) = parallel.both_complete(
    () => Outside(site, reach, core, floors, max_label),
    () => Inside(site, reach, core, floors),
  )

  var outside = try settled, inside = dealt
  if inside.debts.sum(root => -i128(inside.forest.nodes[root].amount)) > max_debt { return none }
  outside.forest.refund(outside.paying)
  inside.forest.adopt(outside.forest, outside.paying, core)

  // The other cells outside are done with, and their payments take much less room than their nodes.
  (dropped, payments) = parallel.both_complete(
    () => inside.forest.settle(reach, :debts, inside.debts, max_label),
    () => List.filled_by(outside.forest.batch_count(), batch => {
      var some_payments = outside.forest.payments(site, reach, batch, skips_retired: true)
      some_payments.shrink_to_fit()
      some_payments
    }),
  )

  _ = try dropped
  forest = take inside.forest
  ore_floors = parallel.filled_by(forest.columns.size, spot => L.from_int(forest.ore_floor(spot)))
  Solution { ore_floors, inside: forest, outside: payments }
}

// The level just under the lowest ore at a spot that hasn't been dropped, or 0 if there's none.
fn Forest.ore_floor(self, spot: Int) -> Int {
  column = @columns[spot]
  for level in reverse column.top.int()..column.bottom.int() {
    node = @nodes[column.cell_at(level)]
    if node.sign > 0 and node.label != retired { return level + 1 }
  }

  0
}

fn Node.point(self, reach: Reach<L>) -> Point {
  (x, y) = reach.plane.coordinates(@spot)
  Point { x, y, level: @level.int() }
}

// The links are turned into payments this many at a time.
const batch_size = 4096

fn Forest.batch_count(self) -> Size { @nodes.size.ceil_div(batch_size) }
pub fn Solution.batch_count(self) -> Size { @outside.size + @inside.batch_count() }

pub fn Solution.payments(self, site: Site, reach: Reach<L>, batch: Int) -> List<Payment> {
  if batch < @outside.size { return @outside[batch] }
  @inside.payments(site, reach, batch - @outside.size, skips_retired: false)
}

// Returns some of the links' money.
fn Forest.payments(
  self,
  site: Site,
  reach: Reach<L>,
  batch: Int,
  skips_retired: Bool,
) -> List<Payment> {
  var payments = List<Payment>()
  payments.reserve(batch_size + batch_size / 2)
  for node in @nodes[batch * batch_size..].first_items(batch_size) {
    if node.parent == no_node or node.amount == 0 { continue }
    if skips_retired and node.label == retired { continue }
    @add_legs(site, reach, node, edit payments)
  }

  payments
}

// Adds the money of the link from a node to its parent, in legs that go up the site's cone.
inline fn Forest.add_legs(
  self,
  site: Site,
  reach: Reach<L>,
  node: Node<L>,
  edit payments: List<Payment>,
) {
  width = reach.plane.width
  (child, parent) = (node.point(reach), @nodes[node.parent].point(reach))
  (ore, waste) = if node.sign > 0 { (child, parent) } else { (parent, child) }
  reach.route(site.cone, ore, waste, (from, to) => payments.push(Payment {
    from: Place { column: u32(from.y * width + from.x), level: u32(from.level) },
    to: Place { column: u32(to.y * width + to.x), level: u32(to.level) },
    amount: node.amount,
  }))
}

// Returns the links that lead from a root to each column's lowest ore, in that order. They're taken
// out of the batches, so each is only paid once.
pub fn Solution.take_trail(edit self, site: Site, reach: Reach<L>) -> List<Payment> {
  var trail = List<Payment>(), path = List<Cell>()
  for spot, floor in @ore_floors {
    if floor == 0 { continue }
    var cell = @inside.cell_at(spot, floor.int() - 1)
    while @inside.nodes[cell].parent != no_node {
      path.push(cell)
      cell = @inside.nodes[cell].parent
    }

    while path.pop() is some(child) {
      (first, sign) = (trail.size, @inside.nodes[child].sign)
      @inside.add_legs(site, reach, @inside.nodes[child], edit trail)
      if trail.size > first + 1 {
        trail[first..].sort_by_int(leg => Int(leg.from.level) * sign)
      }

      @inside.nodes[child].parent = no_node
    }
  }

  trail
}
