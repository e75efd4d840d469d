// Who pays for what: a link carries money from a cell of ore to a cell of waste that it depends on.
// The links form trees, and whatever a tree has left over or still owes sits at its root.
part dealing, settling

import masks
import parallel
import ./ceiling { Payment, Place }
import ./plane { Floors, Plane, Spot, differences }
import ./reach { Fan, Point, Reach, no_level }
import ./site { Site }

// A position among the nodes. A column's cells are together, from the top down.
type Cell = u32

const no_cell: Cell = 0xffff_ffff

data Node {
  // At a root, the tree's balance. Elsewhere, what flows between this cell and its parent.
  amount: Int = 0,
  parent: Cell = no_cell,
  first_child: Cell = no_cell,
  next_sibling: Cell = no_cell,
  previous_sibling: Cell = no_cell,
  spot: Spot = 0,
  level: u8 = 0,
  // 1 for ore, -1 for waste, and 0 for a cell that's worth nothing, which is never linked.
  sign: i8 = 0,
  label: u8 = 0,
  // The strips before this one have been searched under the cell's present label.
  next_strip: u8 = 0,
}

pub type Forest {
  nodes: List<Node>,
  // At each spot, the first level that has a node, and what to add to a level to get its cell.
  tops: List<u8>,
  bases: List<i32>,
}

// Every cell above `floors` begins as a tree of its own. The air above the ground is left out.
pub fn Forest.new(site: Site, reach: Reach, floors: [u8]) -> Forest {
  plane = reach.plane
  var tops = plane.filled(0), bases = List<i32>.filled(plane.size(), 0)
  var row_starts: List<Int> = [0], count = 0
  for y in 0..plane.length {
    for x in 0..plane.width {
      spot = plane.spot(x, y)
      top = site.columns[y * plane.width + x][..floors[spot]].find_where(value => value != 0)
      tops[spot] = u8(top else floors[spot])
      bases[spot] = i32(count - tops[spot])
      count += floors[spot] - tops[spot]
    }

    row_starts.push(count)
  }

  var nodes = List.filled(count, Node {})
  parallel.parts(edit nodes, row_starts, (y, edit row) => {
    for x in 0..plane.width {
      spot = plane.spot(x, y)
      values = site.columns[y * plane.width + x]
      for level in tops[spot]..floors[spot] {
        value = values[level]
        row[Int(bases[spot]) + level - row_starts[y]] = Node {
          amount: value,
          spot: Spot(spot),
          level,
          sign: i8(value.sign()),
        }
      }
    }
  })

  Forest { nodes, tops, bases }
}

inline fn Forest.cell_at(self, spot: Int, level: Int) -> Cell { Cell(Int(@bases[spot]) + level) }

inline fn Forest.attach(edit self, child: Cell, parent: Cell) {
  sibling = replace(edit @nodes[parent].first_child, child)
  if sibling != no_cell { @nodes[sibling].previous_sibling = child }

  edit node = @nodes[child]
  node.parent = parent
  node.previous_sibling = no_cell
  node.next_sibling = sibling
}

inline fn Forest.detach(edit self, child: Cell) {
  parent = replace(edit @nodes[child].parent, no_cell)
  (previous, next) = (@nodes[child].previous_sibling, @nodes[child].next_sibling)
  if previous == no_cell {
    @nodes[parent].first_child = next
  } else {
    @nodes[previous].next_sibling = next
  }

  if next != no_cell { @nodes[next].previous_sibling = previous }
}

// Money that has gathered at a root of waste goes back to the ore that it came from. Returns the
// roots among `cells`, which are then all ore.
fn Forest.refund(edit self, cells: [Cell]) -> List<Cell> {
  for cell in cells {
    while @nodes[cell].parent == no_cell and @nodes[cell].sign < 0 {
      payer = @nodes[cell].first_child
      (surplus, paid) = (@nodes[cell].amount, @nodes[payer].amount)
      @detach(payer)
      if paid < surplus {
        @nodes[cell].amount = surplus - paid
      } else {
        @nodes[payer].amount = surplus
        @nodes[cell].amount = paid - surplus
        @attach(cell, payer)
      }
    }
  }

  cells.filter(cell => @nodes[cell].parent == no_cell)
}

// Returns the best pit among those above `floors`, and the smallest if several tie, or none if the
// labels ran out. `core` is a guess at a pit that's inside that one. Both must be closed.
//
// The pit is found among those that contain the core, which can only make it too large. Then the
// parts of it that don't pay are dropped. So a bad guess only costs time.
pub fn Forest.best_pit(edit self, reach: Reach, core: Floors, floors: Floors) -> Floors? {
  ore = @deal_outside(reach, core, floors)
  paying = try @settle(reach, :profits, core, floors, ore)

  var pit = copy core
  for cell in paying {
    edit node = @nodes[cell]
    pit[node.spot] = max(pit[node.spot], node.level + 1)
    (node.label, node.next_strip) = (0, 0)
  }

  debts = @deal_inside(reach, core, @refund(paying))
  _ = try @settle(reach, :debts, reach.plane.filled(0), pit, debts)

  for spot, edit floor in pit {
    while floor > @tops[spot] and not @nodes[@cell_at(spot, floor - 1)].is_paying_ore() {
      floor -= 1
    }

    if floor <= @tops[spot] { floor = 0 }
  }

  pit
}

fn Node.is_paying_ore(self) -> Bool { @sign > 0 and @label != retired }

fn Node.point(self, reach: Reach) -> Point {
  (x, y) = reach.plane.coordinates(@spot)
  Point { x, y, level: @level }
}

pub fn Forest.payments(self, site: Site, reach: Reach) -> List<Payment> {
  width = reach.plane.width
  var payments = List<Payment>()
  for node in @nodes {
    if node.parent == no_cell or node.amount == 0 { continue }
    (child, parent) = (node.point(reach), @nodes[node.parent].point(reach))
    (ore, waste) = if node.sign > 0 { (child, parent) } else { (parent, child) }
    reach.route(site.cone, ore, waste, (from, to) => payments.push(Payment {
      from: Place { column: u32(from.y * width + from.x), level: u32(from.level) },
      to: Place { column: u32(to.y * width + to.x), level: u32(to.level) },
      amount: node.amount,
    }))
  }

  payments
}
