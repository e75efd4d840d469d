// Checks that a pit is the smallest of those that tie, which is so if all of them contain it.
//
// A pit that reaches the ceiling has every cell that's left with money. It has whatever those cells
// paid for, and whoever else paid for that, and so on along the trail of payments. And it has the
// cone of each of those.
import parallel
import ./ceiling { Ceiling, Payment, Place, has_cell, honors }
import ./site { Site, is_inside }

// Whether an allowed pit has all that one has to have to reach the ceiling.
spec fn may_tie(site: Site, ceiling: Ceiling, trail: [Payment], floors: [Int]) -> Bool {
  site.allows(floors)
    and is_inside(ceiling.paying_floors, floors)
    and every payment in trail { honors(floors, payment) }
}

inline fn deepen(edit floors: [Int], place: Place) {
  floors[place.column] = max(floors[place.column], Int(place.level) + 1)
}

// Returns floors that every pit which ties goes down to.
fn follow(site: Site, ceiling: Ceiling, trail: [Payment]) -> List<Int> {
  claim result.size == ceiling.paying_floors.size
  claim every other: List<Int> {
    if may_tie(site, ceiling, trail, other) { is_inside(result, other) }
  }

  var needed = copy ceiling.paying_floors
  for payment in trail {
    // A pit that ties honors the payment, so if it has one end, it has the other.
    invariant every other: List<Int> {
      if may_tie(site, ceiling, trail, other) { is_inside(needed, other) }
    }

    if has_cell(needed, payment.from) {
      deepen(edit needed, payment.to)
    } else if payment.amount > 0 and has_cell(needed, payment.to) {
      deepen(edit needed, payment.from)
    }
  }

  needed
}

// Whether a column has to be as deep as it is for the wall of a deeper one to stand.
spec fn is_held(site: Site, floors: [Int], at: Size) -> Bool {
  any from in 0..floors.size { 0 < site.rise(from, at) <= floors[from] - floors[at] }
}

fn check_held(site: Site, floors: [Int], at: Size) -> Bool {
  proved require site.is_in_bounds(floors), at < floors.size
  claim if result { is_held(site, floors, at) }

  (width, length) = (site.cone.extent.width, site.cone.extent.length)
  (x, y) = (at % width, at / width)
  for step in site.cone.steps {
    if not (0 <= x - step.east < width and 0 <= y - step.north < length) { continue }
    from = Size(at - step.north * width - step.east)
    drop = floors[from] - floors[at]
    if step.rise <= drop and 0 < site.rise(from, at) <= drop { return true }
  }

  false
}

// Each column is held by a deeper one, so following those ends at one that's needed.
proof fn holds_column(site: Site, floors: [Int], needed: [Int], other: [Int], at: Size) {
  require site.is_in_bounds(floors), site.allows(other), is_inside(needed, other), at < floors.size
  require every column, floor in floors { floor <= needed[column] or is_held(site, floors, column) }
  claim floors[at] <= other[at]
  decreases site.cone.extent.levels - floors[at]

  prove every from in 0..floors.size {
    if floors[from] > floors[at] { floors[from] <= other[from] }
  } by {
    holds_column(site, floors, needed, other, from)
  }
}

// The trail has to list each payment after one that leads to it, or this may miss a smallest pit.
pub fn check_smallest(site: Site, floors: [Int], ceiling: Ceiling, trail: [Payment]) -> Bool {
  proved require site.is_in_bounds(floors), ceiling.paying_floors.size == floors.size
  claim if result {
    every other: List<Int> {
      if may_tie(site, ceiling, trail, other) { is_inside(floors, other) }
    }
  }

  needed = follow(site, ceiling, trail)
  verdicts =
    parallel.filled_by(floors.size, at => floors[at] <= needed[at] or check_held(site, floors, at))
  if verdicts.has(false) { return false }

  prove every other: List<Int> {
    if may_tie(site, ceiling, trail, other) { is_inside(floors, other) }
  } by {
    prove every at, floor in floors { floor <= other[at] } by {
      holds_column(site, floors, needed, other, at)
    }
  }

  true
}
