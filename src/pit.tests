import ./cone { Extent }
import ./samples { random_site, section }

test "the best pit comes with its value" {
  expect best(section([[-2], [-2, 5], [-2, 5], [-2]])) == Pit { floors: [1, 2, 2, 1], value: 2 }
}

test "a site may have any number of levels" {
  levels = each(254, 255, 256, 65_534, 65_535, 65_536)
  expect best(section([List.filled(levels - 1, -1) + [levels]]))
    == Pit { floors: [levels], value: 1 }
}

test "the search passes its checks on sites too large for a slow search" (seed: u64) {
  expect best(random_site(seed, Extent { width: 16, length: 13, levels: 10 })).value >= 0
}
