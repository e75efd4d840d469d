// Searches for the most valuable pit, starting from a guess at it.
import ./forest { Forest }
import ./plane { Floors, Plane }
import ./pseudoflow { Proposal }
import ./reach { Reach }
import ./site { Site }

// Returns the smallest pit that has all the ore above `floors`.
fn pit_of_ore(site: Site, plane: Plane, floors: [Int]) -> Floors {
  var pit = plane.floors(at => {
    (site.columns[at][..floors[at]].find_last_where(value => value > 0) else -1) + 1
  })

  plane.close(site.cone, edit pit)
  pit
}

// `guess` may be any floors. Returns none if the site isn't one that this search can finish.
fn search_from(site: Site, deepest: [Int], reach: Reach, guess: [Int]) -> Proposal? {
  plane = reach.plane
  floors = pit_of_ore(site, plane, deepest)
  core = pit_of_ore(site, plane, List.filled_by(guess.size, at => min(guess[at], deepest[at])))
  var forest = Forest(site, reach, floors)
  var pit = try forest.best_pit(reach, core, floors)
  plane.close(site.cone, edit pit)
  Proposal { floors: plane.by_column(pit), payments: forest.payments(site, reach) }
}
