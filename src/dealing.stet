// A quick first round of payments, which leaves little for the pseudoflow algorithm to settle.
//
// The cells are taken in layers, from the outside of the pit in. The outermost waste has the fewest
// cells that can pay for it, so it goes first, and is paid by the outermost ore that still has
// money. Nothing here affects the answer, as long as each link goes up a cone and each tree is well
// formed.
part of forest

// Columns are grouped in squares with this side, to remember where a search found nothing.
const tile_side = 3

data Payer<L: Level> { cell: Cell, spot: Spot, tile: u32, level: L }

type Deal<L: Level> {
  // If this is set, ore keeps what's too little for another cell. That's a reserve close to any
  // debt that turns up later, and keeps the trees small.
  keeps_change: Bool,
  // The ore that has money left, outermost first.
  payers: List<Payer<L>> = [],
  // The level of the layer's highest unpaid cell at each spot.
  field: List<L>,
  unpaid_count: Int = 0,
  // In each tile, ore above this level is taken to have nothing left to pay in the layer.
  idle_above: List<L>,
  // The waste that's still a root, once its layer is done.
  debts: List<Cell> = [],
}

fn Deal.new(plane: Plane, keeps_change: Bool) -> Deal<L> {
  tile_count = (plane.width / tile_side + 1) * (plane.length / tile_side + 1)
  Deal { keeps_change, field: plane.filled(L.missing), idle_above: List<L>.filled(tile_count, 0) }
}

fn Forest.payer(self, plane: Plane, cell: Cell) -> Payer<L> {
  node = @nodes[cell]
  (x, y) = plane.coordinates(node.spot)
  tile = y / tile_side * (plane.width / tile_side + 1) + x / tile_side
  Payer { cell, spot: node.spot, tile: u32(tile), level: node.level }
}

// Waste that a whole tree hangs from is left as it is, or the trees would be chained into huge
// ones.
inline fn Forest.takes_payment(self, cell: Cell) -> Bool {
  payer = @nodes[cell].first_child
  @nodes[cell].amount < 0 and (payer == no_node or @nodes[payer].first_child == no_node)
}

// A payer gives up on a column after this many cells that are paid already. Otherwise the time for
// a layer would go by the square of its thickness.
const max_passed = 255

// Pays a column's cells in the layer, from `bottom` up. Returns false once the payer is done.
inline fn Forest.pay_column(
  edit self,
  edit deal: Deal<L>,
  payer: Cell,
  spot: Int,
  bottom: Int,
) -> Bool {
  var passed = 0
  for level in reverse deal.field[spot].int()..=bottom {
    cell = @cell_at(spot, level)
    if not @takes_payment(cell) {
      passed += 1
      if passed > max_passed { break }
      continue
    }

    (money, cost) = (@nodes[payer].amount, -@nodes[cell].amount)
    if money > cost {
      @nodes[payer].amount = money - cost
      @nodes[cell].amount = cost
      @attach(cell, payer)
      deal.unpaid_count -= 1
      continue
    }

    if not deal.keeps_change or @nodes[payer].first_child == no_node {
      @nodes[cell].amount = money - cost
      @attach(payer, cell)
      deal.unpaid_count -= Int(money == cost)
    }

    return false
  }

  true
}

// Spends a payer's money on the layer, nearest rows first. Returns false once the payer is done.
inline fn Forest.spend(
  edit self,
  edit deal: Deal<L>,
  fan: Fan<L>,
  payer: Payer<L>,
  outer: [L],
) -> Bool {
  for strip in fan.strips[payer.level.int()] {
    var hits = fan.hits(deal.field, payer.spot, payer.level, strip)
    while hits != 0 {
      lane = masks.first_set_bit(hits)
      hits = masks.clear_first_set_bit(hits)
      spot = Int(payer.spot) + strip.offset + lane
      end = outer[spot].int()
      bottom = min(payer.level.int() - fan.rise(strip, lane), end - 1)
      has_more = @pay_column(edit deal, payer.cell, spot, bottom)

      var top = deal.field[spot].int()
      while top < end and not @takes_payment(@cell_at(spot, top)) { top += 1 }
      deal.field[spot] = if top < end { L.from_int(top) } else { L.missing }
      if not has_more { return false }
    }
  }

  true
}

// Deals with the cells between two pits, none of which may be linked yet.
simd fn Forest.deal_layer(edit self, edit deal: Deal<L>, reach: Reach<L>, inner: [L], outer: [L]) {
  var waste = List<Cell>()
  first_new = deal.payers.size
  spots = differences(inner, outer)
  for spot in spots {
    for level in reverse max(inner[spot], @columns[spot].top).int()..outer[spot].int() {
      cell = @cell_at(spot, level)
      if @nodes[cell].sign > 0 { deal.payers.push(@payer(reach.plane, cell)) }
      if @nodes[cell].sign < 0 {
        waste.push(cell)
        deal.field[spot] = L.from_int(level)
      }
    }
  }

  deal.unpaid_count = waste.size
  deal.idle_above.fill(0)

  var kept = 0
  for at in 0..deal.payers.size {
    // The layer's own ore is at the wall, and may be alone in reaching some of the waste.
    payer = copy deal.payers[at]
    if deal.unpaid_count > 0 and (at >= first_new or payer.level >= deal.idle_above[payer.tile]) {
      if not @spend(edit deal, reach.upward, payer, outer) { continue }
      deal.idle_above[payer.tile] =
        max(deal.idle_above[payer.tile], L.from_int(payer.level.int() + 1))
    }

    deal.payers[kept] = payer
    kept += 1
  }

  deal.payers.truncate(kept)
  for spot in spots { deal.field[spot] = L.missing }
  for cell in waste {
    if @nodes[cell].parent == no_node { deal.debts.push(cell) }
  }
}

// Beyond this many columns from the core, the layers stop following its shape.
const outer_layers = 20

// Spends the ore between the core and `floors`, as far out as it can. Returns the ore that has
// money left.
fn Forest.deal_outside(
  edit self,
  reach: Reach<L>,
  core: Floors<L>,
  floors: Floors<L>,
) -> List<Cell> {
  var pits: List<Floors<L>> = [core]
  for turn in 0..outer_layers { pits.push(reach.plane.widened(pits[turn], turn, floors)) }
  pits.push(floors)

  var deal = Deal<L>(reach.plane, keeps_change: false)
  for at in reverse 1..pits.size { @deal_layer(edit deal, reach, pits[at - 1], pits[at]) }
  deal.payers.map(payer => payer.cell)
}

// Pays for the core with its own ore. Returns the roots that are left with no profit.
fn Forest.deal_inside(edit self, reach: Reach<L>, core: Floors<L>) -> List<Cell> {
  var deal = Deal<L>(reach.plane, keeps_change: true)
  var outer = copy core, turn = 0
  while outer.max() != 0 {
    var inner = reach.plane.narrowed(outer, turn)

    // In a pit that's much wider than it's deep, the floor is raised too, to save on layers.
    if turn > 3 * reach.levels {
      for edit floor in inner { floor = floor.minus(L.from_int(1)) }
    }

    @deal_layer(edit deal, reach, inner, outer)
    (outer, turn) = (inner, turn + 1)
  }

  deal.debts
}
