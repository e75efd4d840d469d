// Whether the blocks are as close together as their size says. With too small a size they still fit
// a grid, but the places between them are taken for rock that can't be dug.
part of model

type Axis = x | y

// Whether a column has blocks, and is at this place along the axis.
spec fn Model.stands_at(self, at: Int, axis: Axis, place: Int) -> Bool {
  0 <= at < @columns.size
    and @grounds[at] < @columns[at].size
    and place == if axis is :x { at % @extent.width } else { at / @extent.width }
}

spec fn Model.has_place(self, axis: Axis, place: Int) -> Bool {
  any at in 0..@columns.size { @stands_at(at, axis, place) }
}

// Whether the blocks have two or more places along the axis, and no two are one side apart.
spec fn Model.is_spread_along(self, axis: Axis) -> Bool {
  (any low: Int {
    any high: Int {
      low < high and @has_place(axis, low) and @has_place(axis, high)
    }
  }) and not any place: Int { @has_place(axis, place) and @has_place(axis, place + 1) }
}

pub spec fn Model.fits_block_size(self) -> Bool {
  not @is_spread_along(:x) and not @is_spread_along(:y)
}

// Says of each place along the axis whether it has a block.
fn Model.used_places(self, axis: Axis) -> List<Bool> {
  claim every place: Int {
    @has_place(axis, place) == (0 <= place < result.size and result[place])
  }

  Extent { width, length, .. } = @extent
  var is_used = List.filled(if axis is :x { width } else { length }, false)
  for at, column in @columns {
    if @grounds[at] < column.size {
      is_used[if axis is :x { at % width } else { at / width }] = true
    }
  }

  is_used
}

// The least distance between two places that are used, or none if there aren't two.
fn least_step(is_used: [Bool]) -> Int? {
  claim every high in 0..is_used.size {
    every low in 0..high {
      if is_used[low] and is_used[high] { result is some(step) and step <= high - low }
    }
  }

  claim if result is some(step) {
    step > 0 and any high in step..is_used.size { is_used[high - step] and is_used[high] }
  }

  var least: Int? = none, last: Int? = none
  for place, has_block in is_used {
    invariant every low in 0..place {
      if is_used[low] { last is some(before) and low <= before }
    }

    if not has_block { continue }
    if last is some(before) { least = min(place - before, least else is_used.size) }
    last = place
  }

  least
}

fn Model.check_spacing(self, axis: Axis, side: F64) {
  claim fails == @is_spread_along(axis)

  if least_step(@used_places(axis)) is some(step) and step > 1 {
    fail BadInput {
      message: "the smallest spacing of the blocks along {axis.name} is {length_text(F64(step) * side)}, "
        + "so a block size of {length_text(side)} is too small",
    }
  }
}

pub fn Model.check_block_size(self) {
  claim succeeds == @fits_block_size()

  @check_spacing(:x, @grid.size.x)
  @check_spacing(:y, @grid.size.y)
}
