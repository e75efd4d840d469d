// The search proposes a pit, and three small proved checks decide whether it's the answer.
import parallel
import ./ceiling
import ./level { Level }
import ./search
import ./site { Site, is_inside, worth }
import ./ties

pub data Pit { floors: List<Int>, value: Int }

pub fn best(site: Site) -> Pit {
  claim site.allows(result.floors)
  claim result.value == worth(site.columns, result.floors)
  claim every other: List<Int> {
    if site.allows(other) { worth(site.columns, other) <= result.value }
  }

  // Every pit that ties with it contains it.
  claim every other: List<Int> {
    if site.allows(other) and worth(site.columns, other) == result.value {
      is_inside(result.floors, other)
    }
  }

  // The planner is never told to dig at a loss.
  claim result.value >= 0

  levels = site.cone.extent.levels
  if level.fits<u8>(levels) { return best_in<u8>(site) }
  if level.fits<u16>(levels) { return best_in<u16>(site) }
  best_in<u32>(site)
}

fn best_in<L: Level>(site: Site) -> Pit {
  proof digging_nothing_is_allowed(site, site.columns.map(_ => 0))
  (guess, (deepest, scope)) =
    parallel.both_complete(() => search.guess<L>(site), () => bounds<L>(site))
  proposal = search.best(site, deepest, scope, guess)
  (stands, most) = parallel.both_complete(
    () => site.check_walls(proposal.floors),
    () => ceiling.from_payments(
      site,
      deepest,
      proposal.paid_above,
      proposal.trail,
      proposal.batch_count(),
      batch => { proposal.payments(site, batch) },
    ),
  )

  if not stands { panic("the search found a pit that isn't allowed") }
  value = site.value_of(proposal.floors)
  limit = most else panic("the search made a payment that isn't valid")
  if limit.value != value { panic("the search couldn't show that its pit is the best") }
  if not ties.check_smallest(site, proposal.floors, limit, proposal.trail) {
    panic("the search couldn't show that its pit is the smallest of those that tie")
  }

  Pit { floors: proposal.floors, value }
}

fn bounds<L: Level>(site: Site) -> (List<Int>, search.Scope<L>?) {
  deepest = site.deepest_floors()
  scope = search.scope<L>(site, deepest)
  (deepest, scope)
}

proof fn digging_nothing_is_allowed(site: Site, floors: [Int]) {
  require floors.size == site.columns.size, every floor in floors { floor == 0 }
  claim site.allows(floors) and worth(site.columns, floors) == 0
}
