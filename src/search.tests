import random
import ./ceiling
import ./cone { Extent }
import ./samples { random_site }

type Side = Int where 1 <= it <= 12

test "any guess leads to the plain search's pit" (seed: u64, width: Side, levels: Side) {
  site = random_site(seed, Extent { width, length: 9, levels })
  deepest = site.deepest_floors()
  expected = pseudoflow.search(site, deepest).floors
  within = scope(site, deepest) else return

  var rng = random.new(seed)
  nearly = expected.map(floor => max(floor - rng.below(3), 0))
  for floors in [expected.map(_ => 0), nearly, expected, deepest] {
    core = pit_of_ore(site, within.reach.plane, floors)
    found = within.search(site, core) else panic("the labels are small")
    expect found.floors == expected
    most = ceiling.from_payments(site, deepest, found.paid_above, found.batch_count(), batch => {
      found.payments(site, batch)
    })

    expect most == site.value_of(expected)
  }
}

test "a site that's large enough to guess at gets the plain search's pit" (seed: u64) {
  site = random_site(seed, Extent { width: 23, length: 22, levels: 8 })
  deepest = site.deepest_floors()
  expect guess(site) is not none
  expect best(site, deepest, scope(site, deepest), guess(site)).floors
    == pseudoflow.search(site, deepest).floors
}
