import ./cone { Extent }
import ./pseudoflow
import ./samples { every_pit, is_closed, random_site, section }

// Which of the pits that are worth the most pass the check, given the plain search's payments.
fn accepted_ties(site: Site) -> List<(List<Int>, Bool)> {
  deepest = site.deepest_floors()
  trail = pseudoflow.search(site, deepest).payments
  most = ceiling.from_payments(site, deepest, deepest, trail, 0, _ => [])
    else panic("a payment is invalid")
  every_pit(site)
    .filter(floors => is_closed(site, floors) and site.value_of(floors) == most.value)
    .map(floors => (floors, check_smallest(site, floors, most, trail)))
}

test "ore that only breaks even is refused, and so is a cell that's worth nothing" {
  expect accepted_ties(section([[-2], [-2, 90], [-2, 2], [-2]]))
    == [([1, 2, 1, 0], true), ([1, 2, 2, 1], false)]
  expect accepted_ties(section([[0], [0, 1], [0], [0]]))
    == [([1, 2, 1, 0], true), ([1, 2, 1, 1], false)]
}

test "of the pits that tie, just the smallest passes" (seed: u64) {
  pits = accepted_ties(random_site(seed, Extent { width: 3, length: 2, levels: 2 }))
  smallest = pits.map(((floors, _)) => floors.sum()).min()
  for (floors, passes) in pits { expect passes == (floors.sum() == smallest) }
}
