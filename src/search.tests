import random
import ./ceiling
import ./cone { Extent }
import ./samples { random_site, section }
import ./ties

type Side = Int where 1 <= it <= 12

fn expect_evidence<L: Level>(site: Site, deepest: [Int], found: Proposal<L>) {
  most = ceiling.from_payments(
    site,
    deepest,
    found.paid_above,
    found.trail,
    found.batch_count(),
    batch => { found.payments(site, batch) },
  ) else panic("a payment is invalid")

  expect most.value == site.value_of(found.floors)
  expect ties.check_smallest(site, found.floors, most, found.trail)
}

fn check_any_guess<L: Level>(site: Site, seed: u64) {
  deepest = site.deepest_floors()
  expected = pseudoflow.search(site, deepest).floors
  within = scope<L>(site, deepest) else return

  var rng = random.new(seed)
  nearly = expected.map(floor => max(floor - rng.below(3), 0))
  for floors in [expected.map(_ => 0), nearly, expected, deepest] {
    core = pit_of_ore<L>(site, within.reach.plane, floors)
    found = within.search(site, core) else panic("the labels are small")
    expect found.floors == expected
    expect_evidence(site, deepest, found)
  }
}

test "any guess leads to the plain search's pit" (seed: u64, width: Side, levels: Side) {
  check_any_guess<u8>(random_site(seed, Extent { width, length: 9, levels }), seed)
}

test "so it does in the wider types" (seed: u64, levels: Side) {
  site = random_site(seed, Extent { width: 7, length: 6, levels })
  check_any_guess<u16>(site, seed)
  check_any_guess<u32>(site, seed)
}

test "so it does under more levels than a byte can count" (seed: u64) {
  extent = Extent { width: 3, length: 2, levels: 300 }
  varied = random_site(seed, extent)
  check_any_guess<u16>(Site { ..varied, limits: varied.limits.map(_ => Size(300)) }, seed)
}

test "so it does in one column of thousands of levels" (seed: u64) {
  var rng = random.new(seed)
  site = section([List.filled_by(2000, _ => rng.between(-100, 100))])
  check_any_guess<u16>(site, seed)
}

test "both searches show that their pit is the smallest, where many tie" (seed: u64) {
  varied = random_site(seed, Extent { width: 9, length: 8, levels: 5 })
  columns = varied.columns.map(column => column.map(value => (value + 1).clamp(-1, 2)))
  site = Site { ..varied, columns: Frozen.of(columns) }
  deepest = site.deepest_floors()
  for guessed in [none, some(deepest), some(deepest.map(_ => 0))] {
    expect_evidence(site, deepest, best(site, deepest, scope<u8>(site, deepest), guessed))
  }
}

test "a site that's large enough to guess at gets the plain search's pit" (seed: u64) {
  site = random_site(seed, Extent { width: 23, length: 22, levels: 8 })
  deepest = site.deepest_floors()
  expect guess<u8>(site) is not none
  expect best(site, deepest, scope<u8>(site, deepest), guess<u8>(site)).floors
    == pseudoflow.search(site, deepest).floors
}

test "a guess never goes a coarse block below what may be dug" (seed: u64) {
  site = random_site(seed, Extent { width: 23, length: 22, levels: 8 })
  for at, floor in guess<u8>(site) else panic("it's large enough") {
    expect floor < site.limits[at] + scale
  }
}

test "the plain search takes over if the labels run out" {
  site = section([[-2], [-2, 5], [-2, 5], [-2], [-2, 1], [-2]])
  deepest = site.deepest_floors()
  within = Scope { ..(scope<u8>(site, deepest) else panic("the cone has no dents")), max_label: 1 }
  guessed = each(deepest, deepest.map(_ => 0))
  expect within.search(site, pit_of_ore<u8>(site, within.reach.plane, guessed)) is none
  expect best(site, deepest, within, guessed).floors == [1, 2, 2, 1, 0, 0]
}

fn check_is_fast<L: Level>(levels: Size) {
  expect level.fits<L>(levels)
  site = section(List.filled(20, List.filled(levels - 1, -1) + [400_000]))
  deepest = site.deepest_floors()
  found = best(site, deepest, scope<L>(site, deepest), guess<L>(site))
  expect found.links is not none and found.floors == deepest
}

test "no site is left to the plain search for its height" {
  check_is_fast<u8>(254)
  for levels in [255, 256, 300, 65_534] { check_is_fast<u16>(levels) }
  for levels in [65_535, 65_536] { check_is_fast<u32>(levels) }
}

test "the deepest site that fits in a byte gets the plain search's pit" {
  site = section(List.filled_by(3, x => List.filled_by(254, level => (x + level) % 5 - 1)))
  deepest = site.deepest_floors()
  within = scope<u8>(site, deepest) else panic("the cone has no dents")
  expect within.search(site, each(within.floors, within.reach.plane.filled<u8>(0)))?.floors
    == pseudoflow.search(site, deepest).floors
}

test "the largest profits and losses that a model may have don't overflow" (seed: u64) {
  small = random_site(seed, Extent { width: 11, length: 10, levels: 6 })
  var rng = random.new(seed)
  largest = 4_000_000_000_000_000_000
  unit = largest / (small.columns.sum(column => column.sum(value => max(value, 0))) + 4)
  loss_share = rng.float() * each(0.02, 0.5)
  columns = small.columns.map(column => column.map(value => {
    if rng.chance(loss_share) { -largest } else { value * unit }
  }))

  site = Site { ..small, columns: Frozen.of(columns) }
  deepest = site.deepest_floors()
  found = best(site, deepest, scope<u8>(site, deepest), each(deepest, deepest.map(_ => 0)))
  expect found.floors == pseudoflow.search(site, deepest).floors
  expect_evidence(site, deepest, found)
}

test "losses that would overflow together are left to the plain search" {
  site = section([List.filled(3, -4_000_000_000_000_000_000) + [5]])
  within = scope<u8>(site, site.deepest_floors()) else panic("the cone has no dents")
  expect within.search(site, within.floors) is none
}
