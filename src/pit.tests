import ./cone { Extent }
import ./samples { random_site, section }

test "the best pit comes with its value" {
  expect best(section([[-2], [-2, 5], [-2, 5], [-2]])) == Pit { floors: [1, 2, 2, 1], value: 2 }
}

test "the search passes its checks on sites too large for a slow search" (seed: u64) {
  expect best(random_site(seed, Extent { width: 16, length: 13, levels: 10 })).value >= 0
}
