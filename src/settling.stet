// The pseudoflow algorithm, as in pseudoflow.stet, with two differences.
//
// It runs either way up. Profits look upward for waste to pay for, and those that find none left
// are in the pit. Or debts look downward for ore to pay them, and those that find none left are
// outside it. Only the trees that are looking do any work, so each way is quick where few trees are
// stuck.
//
// And a cell doesn't try its arcs one by one. It searches its cone in a field, which has the
// nearest cell of each column that has the label it needs.
part of forest

// `sign` is that of the cells that search. Breaking even counts as a debt, so that the pit is the
// smallest, and `tie` is what makes a balance of 0 strong when debts are searching.
table Seekers | sign: i8 | tie: Int {
  profits     | 1        | 0
  debts       | -1       | 1
}

// The label of a cell whose side of the pit's wall is known.
const retired: u8 = 255

pub const highest_label = 254

type Round<L: Level> {
  sign: i8,
  tie: Int,
  // A cell's height is `first_height` plus `sign` times its level, so a search always looks for
  // lower heights.
  first_height: Int,
  // For each label, the lowest height at each spot of a sought cell with that label or a lower one.
  fields: List<List<L>>,
  // Label 0 is never taken to have run out, so its cells aren't counted.
  label_counts: [Int; 256] = [0; 256],
  // The roots of the strong trees, by label. There's none above `highest`.
  strong_roots: List<Deque<Cell>>,
  highest: Int = 0,
  // It starts as the number of nodes. Each relabeling adds one, and each merger takes one.
  patience: Int,
}

inline fn Round.height_of(self, level: Int) -> L { L.from_int(@first_height + @sign * level) }
inline fn Round.level_at(self, height: L) -> Int { (height.int() - @first_height) * @sign }
inline fn Round.is_strong(self, balance: Int) -> Bool { @sign * balance + @tie > 0 }

inline fn Round.is_sought(self, node: Node<L>, label: Int) -> Bool {
  node.sign == -@sign and node.label <= label
}

inline fn Round.add_strong_root(edit self, root: Cell, label: u8) {
  @strong_roots[label].push_back(root)
  @highest = max(@highest, label)
}

// The highest label is usually the quickest to work on. But a strong tree with a lower one is still
// sought. While it waits it can draw in every tree nearby, and they then move on together, a cell
// at a time. So once mergers far outnumber relabelings, the lowest goes first.
inline fn Round.next_label(self) -> Int {
  if @patience >= 0 { return @highest }
  @strong_roots[..@highest].find_where(roots => not roots.is_empty()) else @highest
}

// Returns the height of the first sought cell from `start` on whose label is at most `label`.
inline fn Forest.first_sought(self, round: Round<L>, spot: Int, start: Int, label: Int) -> L {
  column = @columns[spot]
  var level = start
  while column.top.int() <= level < column.bottom.int() {
    if round.is_sought(@nodes[column.cell_at(level)], label) { return round.height_of(level) }
    level += round.sign
  }

  L.missing
}

fn Forest.new_round(self, seekers: Seekers) -> Round<L> {
  is_upward = seekers is :profits
  var round = Round<L> {
    sign: seekers.sign,
    tie: seekers.tie,
    first_height: if is_upward {
      0
    } else {
      (@columns.map(column => column.bottom).max()?.int() else 0) - 1
    },
    fields: [],
    patience: @nodes.size,
    strong_roots: [Deque()],
  }

  field = parallel.filled_by(@columns.size, spot => {
    column = @columns[spot]
    @first_sought(
      round,
      spot,
      if is_upward { column.top.int() } else { column.bottom.int() - 1 },
      0,
    )
  })

  round.fields.push(field)
  round
}

// A node only has a byte for `next_strip`, to keep it small, and a wide cone has more strips than
// that counts. Its search then goes back over some, which costs time but misses nothing.
const max_next_strip = u8.max_value()

// Returns a cell in this one's cone whose label is one less.
inline fn Forest.find_merger(edit self, round: Round<L>, fan: Fan<L>, cell: Cell) -> Cell {
  node = copy @nodes[cell]
  if node.sign != round.sign or node.label == 0 { return no_node }
  (field, height) = (round.fields[node.label - 1], round.height_of(node.level.int()))
  strips = fan.strips[height.int()]
  for at in Int(node.next_strip)..strips.size {
    hits = fan.hits(field, node.spot, height, strips[at])
    if hits == 0 { continue }
    @nodes[cell].next_strip = u8(min(at, max_next_strip))
    spot = Int(node.spot) + strips[at].offset + masks.first_set_bit(hits)
    return @cell_at(spot, round.level_at(field[spot]))
  }

  @nodes[cell].next_strip = u8(min(strips.size, max_next_strip))
  no_node
}

// Hangs `cell` from `target`, turning over the links from it to its old root, and sends on that
// root's balance.
inline fn Forest.merge(edit self, edit round: Round<L>, cell: Cell, target: Cell) {
  round.patience -= 1
  var child = cell, parent = target, flow = 0
  loop {
    old_parent = @nodes[child].parent
    if old_parent != no_node { @detach(child) }
    @attach(child, parent)
    swap(edit flow, edit @nodes[child].amount)
    if old_parent == no_node { break }
    (child, parent) = (old_parent, child)
  }

  @push(edit round, child, round.sign * flow)
}

// Moves a profit or a debt from a cell to its root. A link from a seeker takes any amount, but one
// to a seeker only gives back what it has. Where that isn't enough, the rest stays behind as a new
// strong tree. An emptied link is only kept if it hangs from ore, so a root can always pay all of
// its tree.
inline fn Forest.push(edit self, edit round: Round<L>, from: Cell, amount: Int) {
  var cell = from, moving = amount
  while @nodes[cell].parent != no_node {
    edit node = @nodes[cell]
    (parent, flow) = (node.parent, node.amount)
    if node.sign == round.sign {
      node.amount = flow + moving
    } else if moving + round.tie <= flow {
      node.amount = flow - moving
    } else {
      node.amount = round.sign * (moving - flow)
      round.add_strong_root(cell, node.label)
      @detach(cell)
      moving = flow
      if moving + round.tie == 0 { return }
    }

    cell = parent
  }

  edit root = @nodes[cell]
  was_strong = round.is_strong(root.amount)
  root.amount += round.sign * moving
  if round.is_strong(root.amount) and not was_strong { round.add_strong_root(cell, root.label) }
}

// Takes a cell out of one label's field.
inline fn Forest.leave_field(self, edit round: Round<L>, cell: Cell, label: Int) {
  node = @nodes[cell]
  height = round.height_of(node.level.int())
  if node.sign == round.sign or round.fields[label][node.spot] != height { return }

  // It's usually the next node that takes its place.
  next = if @nodes.get(Int(cell) + round.sign) is some(neighbor)
      and neighbor.spot == node.spot
      and neighbor.level.int() == node.level.int() + round.sign
      and round.is_sought(neighbor, label) {
    L.from_int(height.int() + 1)
  } else {
    @first_sought(round, node.spot, node.level.int() + round.sign, label)
  }

  round.fields[label][node.spot] = next
}

inline fn Forest.relabel(edit self, edit round: Round<L>, cell: Cell) {
  edit node = @nodes[cell]
  label = Int(node.label)
  (node.label, node.next_strip) = (u8(label + 1), 0)
  if label + 1 == round.fields.size {
    round.fields.push(round.fields[label])
    round.strong_roots.push(Deque())
  }

  round.label_counts[label] -= 1
  round.label_counts[label + 1] += 1
  round.patience += 1
  @leave_field(edit round, cell, label)
}

// Looks for a merger among the tree's cells that have the root's label, and raises the label of
// each one that has none, children first.
inline fn Forest.advance(edit self, edit round: Round<L>, fan: Fan<L>, root: Cell) {
  label = @nodes[root].label
  var cell = root
  loop {
    @nodes.prefetch(@nodes[cell].first_child)
    @nodes.prefetch(@nodes[cell].next_sibling)
    @nodes.prefetch(Int(cell) + round.sign)
    target = @find_merger(round, fan, cell)
    if target != no_node { return @merge(edit round, cell, target) }
    var next = @nodes[cell].first_child
    loop {
      while next != no_node and @nodes[next].label != label { next = @nodes[next].next_sibling }
      if next != no_node { break }
      @relabel(edit round, cell)
      if cell == root { return round.add_strong_root(root, label + 1) }
      (cell, next) = (@nodes[cell].parent, @nodes[cell].next_sibling)
    }

    cell = next
  }
}

// Takes a whole tree out of play, and adds its cells to `settled`.
fn Forest.retire(edit self, edit round: Round<L>, root: Cell, edit settled: List<Cell>) {
  var at = settled.size
  settled.push(root)
  while settled.get(at) is some(cell) {
    label = replace(edit @nodes[cell].label, retired)
    round.label_counts[label] -= 1
    for field in Int(label)..round.fields.size { @leave_field(edit round, cell, field) }
    var child = @nodes[cell].first_child
    while child != no_node {
      settled.push(child)
      child = @nodes[child].next_sibling
    }

    at += 1
  }
}

// Settles the cells, which must all have the label 0, starting from the strong
// roots among them. Returns the cells that were left with a profit or a debt, or none if a label
// grew too large. If no cell has the label below a tree's, it can never reach a weak one, so it's
// done.
simd fn Forest.settle(
  edit self,
  reach: Reach<L>,
  seekers: Seekers,
  roots: [Cell],
  max_label: u8,
) -> List<Cell>? {
  fan = if seekers is :profits { reach.upward } else { reach.downward }
  var round = @new_round(seekers), settled = List<Cell>()
  for root in roots { round.add_strong_root(root, 0) }
  while round.highest >= 0 {
    label = round.next_label()
    root = round.strong_roots[label].pop_front() else {
      round.highest -= 1
      continue
    }

    if label > 1 and round.label_counts[label - 1] == 0 {
      @retire(edit round, root, edit settled)
    } else if label < max_label {
      @advance(edit round, fan, root)
    } else {
      return none
    }
  }

  settled
}
