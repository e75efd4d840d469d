// Searches for the most valuable pit with Hochbaum's pseudoflow algorithm for minimum cuts. This is
// the plain search, which takes any site. search.stet has a faster one, and is tested against this.
//
// Ore pays for the waste in its cone. Cells that share costs form a tree, in which money flows up
// each link from the lower cell to the higher, and whatever is left over or still owed sits at the
// root. A tree with money left over is "strong". While a strong tree has another's cell in one of
// its cones, it's hung from that cell and its money moves on. When none does, the strong trees are
// the pit.
//
// The arcs from a cell to its cone are never stored, since they're the same for every cell.
import ./ceiling { Payment, Place }
import ./site { Site }

// A cell's number is its column times the number of levels, plus its level.
type Cell = u32

// No grid is large enough for a cell to have this number.
const no_cell: Cell = 0xffff_ffff

// The label of a cell that no pit can reach, or that's known to be in the pit.
const out_of_play: u32 = 0xffff_ffff

data PlainNode {
  // At a root, the tree's balance. Elsewhere, what flows between this cell and its parent.
  amount: Int = 0,
  parent: Cell = no_cell,
  first_child: Cell = no_cell,
  next_sibling: Cell = no_cell,
  previous_sibling: Cell = no_cell,
  // The children and the arcs before these have been tried under the cell's present label.
  next_child: Cell = no_cell,
  next_arc: u32 = 0,
}

// A step of the cone. `offset` is what it adds to a cell's number.
data Arc { east: Int, north: Int, offset: Int }

type PlainForest {
  width: Int,
  length: Int,
  levels: Int,
  // The lowest come first, and the first `arc_counts[level]` of them stay under the top of the
  // grid.
  arcs: List<Arc>,
  arc_counts: List<Size>,
  nodes: List<PlainNode>,
  // A cell's label is at most its distance from a debt, in arcs and links that money could follow.
  labels: List<u32>,
  label_counts: List<Int>,
  // The roots of the strong trees, by label. There's none above `highest`.
  strong_roots: List<Deque<Cell>>,
  highest: Int = 0,
}

fn PlainForest.new(site: Site, deepest: [Int]) -> PlainForest {
  extent = site.cone.extent
  steps = site.cone.steps
  var arcs: List<Arc> = [Arc { east: 0, north: 0, offset: -1 }]
  for step in steps {
    offset = (step.north * extent.width + step.east) * extent.levels - step.rise
    arcs.push(Arc { east: step.east, north: step.north, offset })
  }

  cell_count = site.columns.size * extent.levels
  var forest = PlainForest {
    width: extent.width,
    length: extent.length,
    levels: extent.levels,
    arcs,
    arc_counts: List.filled_by(extent.levels, level => {
      if level == 0 { 0 } else { 1 + steps.count(step => step.rise <= level) }
    }),
    nodes: List.filled(cell_count, PlainNode {}),
    labels: List.filled(cell_count, out_of_play),
    label_counts: [0, 0],
    strong_roots: [Deque(), Deque()],
  }

  for at, column in site.columns {
    for level, value in column[..deepest[at]] {
      forest.plant(u32(at * extent.levels + level), value)
    }
  }

  forest
}

// Every cell begins as a tree of its own.
fn PlainForest.plant(edit self, cell: Cell, value: Int) {
  @nodes[cell].amount = value
  @labels[cell] = if value > 0 { 1 } else { 0 }
  @label_counts[@labels[cell]] += 1
  if value > 0 { @add_strong_root(cell) }
}

fn PlainForest.add_strong_root(edit self, root: Cell) {
  @strong_roots[@labels[root]].push_back(root)
  @highest = max(@highest, @labels[root])
}

fn PlainForest.attach(edit self, child: Cell, parent: Cell) {
  sibling = @nodes[parent].first_child
  if sibling != no_cell { @nodes[sibling].previous_sibling = child }
  @nodes[parent].first_child = child

  edit node = @nodes[child]
  node.parent = parent
  node.previous_sibling = no_cell
  node.next_sibling = sibling
}

fn PlainForest.detach(edit self, child: Cell) {
  parent = @nodes[child].parent
  (previous, next) = (@nodes[child].previous_sibling, @nodes[child].next_sibling)
  if previous == no_cell {
    @nodes[parent].first_child = next
  } else {
    @nodes[previous].next_sibling = next
  }

  if next != no_cell { @nodes[next].previous_sibling = previous }
  @nodes[child].parent = no_cell
}

fn PlainForest.level_of(self, cell: Cell) -> Int { Int(cell) % @levels }

// Returns a cell in this one's cone whose label is one less.
fn PlainForest.find_merger(edit self, cell: Cell) -> Cell? {
  if @labels[cell] == 0 { return none }
  wanted = @labels[cell] - 1
  column = Int(cell) / @levels
  (x, y) = (column % @width, column / @width)
  arc_count = @arc_counts[@level_of(cell)]
  for at in Int(@nodes[cell].next_arc)..arc_count {
    arc = @arcs[at]
    target = Int(cell) + arc.offset

    // A matching label is rare, so it's tested before whether the arc has wrapped around an edge.
    if @labels.get(target) == wanted
        and 0 <= x + arc.east < @width
        and 0 <= y + arc.north < @length {
      @nodes[cell].next_arc = u32(at)
      return u32(target)
    }
  }

  @nodes[cell].next_arc = u32(arc_count)
  none
}

// Hangs `cell` from `target`, turning over the links from it to its old root, and sends on that
// root's money.
fn PlainForest.merge(edit self, cell: Cell, target: Cell) {
  var child = cell, parent = target, flow = 0
  loop {
    old_parent = @nodes[child].parent
    if old_parent != no_cell { @detach(child) }
    @attach(child, parent)
    swap(edit flow, edit @nodes[child].amount)
    if old_parent == no_cell { break }
    (child, parent) = (old_parent, child)
  }

  @push(child, flow)
}

// Moves money from a cell to its root. Any amount can go up a link, but money only goes down one by
// taking back what came up. Where that isn't enough, the rest stays behind as a new strong tree.
fn PlainForest.push(edit self, from: Cell, amount: Int) {
  var cell = from, money = amount
  while @nodes[cell].parent != no_cell {
    parent = @nodes[cell].parent
    flow = @nodes[cell].amount
    if @level_of(parent) < @level_of(cell) {
      @nodes[cell].amount = flow + money
    } else if money <= flow {
      // A link that's just been emptied is kept. So a root can always send money to all of its
      // tree, which is why the pit has no part that only breaks even.
      @nodes[cell].amount = flow - money
    } else {
      @detach(cell)
      @nodes[cell].amount = money - flow
      @add_strong_root(cell)
      money = flow
      if money == 0 { return }
    }

    cell = parent
  }

  was_strong = @nodes[cell].amount > 0
  @nodes[cell].amount += money
  if @nodes[cell].amount > 0 and not was_strong { @add_strong_root(cell) }
}

// Returns a child with the cell's own label that hasn't been visited yet.
fn PlainForest.next_child_to_visit(edit self, cell: Cell) -> Cell? {
  var child = @nodes[cell].next_child
  while child != no_cell and @labels[child] != @labels[cell] { child = @nodes[child].next_sibling }
  if child == no_cell { return none }
  @nodes[cell].next_child = @nodes[child].next_sibling
  child
}

fn PlainForest.relabel(edit self, cell: Cell) {
  @label_counts[@labels[cell]] -= 1
  @labels[cell] += 1
  if @labels[cell] == @label_counts.size {
    @label_counts.push(0)
    @strong_roots.push(Deque())
  }

  @label_counts[@labels[cell]] += 1
  @nodes[cell].next_arc = 0
}

// Looks for a merger among the tree's cells that have the root's label, and raises the label of
// each one that has none, children first.
fn PlainForest.advance(edit self, root: Cell) {
  var cell = root
  loop {
    if @find_merger(cell) is some(target) { return @merge(cell, target) }
    @nodes[cell].next_child = @nodes[cell].first_child
    loop {
      if @next_child_to_visit(cell) is some(child) {
        cell = child
        break
      }

      @relabel(cell)
      if cell == root { return @add_strong_root(root) }
      cell = @nodes[cell].parent
    }
  }
}

// Puts a whole tree in the pit.
fn PlainForest.retire(edit self, root: Cell) {
  var waiting: List<Cell> = [root]
  while waiting.pop() is some(cell) {
    @label_counts[@labels[cell]] -= 1
    @labels[cell] = out_of_play
    var child = @nodes[cell].first_child
    while child != no_cell {
      waiting.push(child)
      child = @nodes[child].next_sibling
    }
  }
}

// Works on the strong tree with the highest label, oldest first, which on large deposits was four
// times as fast as the lowest. If no cell has the label below a tree's, its money can never reach a
// debt, so it's done.
fn PlainForest.settle(edit self) {
  while @highest >= 0 {
    root = @strong_roots[@highest].pop_front() else {
      @highest -= 1
      continue
    }

    if @highest > 0 and @label_counts[@highest - 1] == 0 { @retire(root) } else { @advance(root) }
  }
}

fn PlainForest.place_of(self, cell: Cell) -> Place {
  Place { column: u32(Int(cell) / @levels), level: u32(@level_of(cell)) }
}

// Lists each tree's links from its root outward.
fn PlainForest.payments(self) -> List<Payment> {
  var payments = List<Payment>(), waiting = List<Cell>()
  for root, node in @nodes {
    if node.parent == no_cell { waiting.push(u32(root)) }
    while waiting.pop() is some(cell) {
      var next = @nodes[cell].first_child
      while next != no_cell {
        (child, parent) = (@place_of(next), @place_of(cell))
        (from, to) = if child.level > parent.level { (child, parent) } else { (parent, child) }
        payments.push(Payment { from, to, amount: @nodes[next].amount })
        waiting.push(next)
        next = @nodes[next].next_sibling
      }
    }
  }

  payments
}

// A pit, and the payments that show that no other is worth more, or as much and smaller.
pub data PlainProposal { floors: List<Int>, payments: List<Payment> }

// Returns the best pit, and the smallest if several tie. `deepest` is the site's deepest floors.
pub fn search(site: Site, deepest: [Int]) -> PlainProposal {
  var forest = PlainForest(site, deepest)
  forest.settle()
  floors = List.filled_by(deepest.size, at => {
    top = at * forest.levels
    forest.labels[top..top + deepest[at]].count(label => label == out_of_play)
  })

  PlainProposal { floors, payments: forest.payments() }
}
