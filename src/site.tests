import ./cone { Extent }
import ./samples { every_pit, is_closed, random_site, section }

test "a pit's walls, bounds and value" {
  site = section([[-1], [-2, -3, -4], [-5, 20, 7], [-6, -7, -8], []])
  expect site.check_walls([1, 2, 2, 1, 0])
  expect site.value_of([1, 2, 2, 1, 0]) == 3
  expect not site.check_walls([1, 2, 3, 1, 0])
  expect not site.check_walls([2, 2, 2, 1, 0])
  expect not site.check_walls([0, 0, -1, 0, 0])
  expect not site.check_walls([0, 0, 0, 0])
  expect site.deepest_floors() == [1, 2, 2, 1, 0]
}

test "the check accepts just the pits that hold all their cones" (seed: u64) {
  site = random_site(seed, Extent { width: 2, length: 2, levels: 4 })
  for floors in every_pit(site) { expect site.check_walls(floors) == is_closed(site, floors) }
}

test "the deepest floors are themselves an allowed pit" (seed: u64) {
  site = random_site(seed, Extent { width: 9, length: 7, levels: 8 })
  expect is_closed(site, site.deepest_floors())
}
