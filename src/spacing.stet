// Whether the blocks are as close together as their size says. With too small a size they still fit
// a grid, but the places between them are taken for rock that can't be dug.
part of model

type Axis = x | y

// Whether a column has blocks, and is at this place along the axis.
spec fn Model.stands_at(self, at: Int, axis: Axis, place: Int) -> Bool {
  0 <= at < @columns.size
    and @grounds[at] < @columns[at].size
    and place == if axis is :x { at % @extent.width } else { at / @extent.width }
}

spec fn Model.has_place(self, axis: Axis, place: Int) -> Bool {
  any at in 0..@columns.size { @stands_at(at, axis, place) }
}

// Whether the blocks have two or more places along the axis, and no two are one side apart.
spec fn Model.is_spread_along(self, axis: Axis) -> Bool {
  (any low: Int {
    any high: Int {
      low < high and @has_place(axis, low) and @has_place(axis, high)
    }
  }) and not any place: Int { @has_place(axis, place) and @has_place(axis, place + 1) }
}

pub spec fn Model.fits_block_size(self) -> Bool {
  not @is_spread_along(:x) and not @is_spread_along(:y)
}
