import random
import sim
import tasks
import ./samples { model_forest }

fn Holdings.is_stopped_by(self, site: Site, link: Link, build: Build) -> Bool {
  tasks.isolated(() => {
    var trial = copy self
    trial.choose(site, link, build)
  }) catch _ {
    return true
  }

  false
}

test "a choice is stopped just when it closes a cycle of its own build's links" (seed: Int) {
  sim.allow_panics(60)
  var rng = random.new(seed)
  size = rng.between(3, 16)
  var holdings = Holdings(size), builds = List.filled(size, 0), choices = Set<(Link, Int)>()
  for _ in 0..60 {
    (site, other) = (rng.below(size), rng.below(size))
    if site == other { continue }
    link = Link { price: 0, low: min(site, other), high: max(site, other) }
    if rng.below(6) == 0 {
      holdings.release(site, other)
      choices.retain(choice => choice.0 != link)
      continue
    }

    build = builds[site] + if rng.below(8) == 0 { 1 } else { 0 }
    var moved = copy builds
    moved[site] = build
    held = choices.union(Set.of([(link, build)]))
      .keys()
      .filter(
        ((its, held_in)) => held_in == build and max(moved[its.low], moved[its.high]) == build
      )
      .map(choice => choice.0)

    has_cycle = model_forest(size, held).size < held.size
    priced = Link { ..link, price: rng.below(3) }
    expect holdings.is_stopped_by(site, priced, build) == has_cycle
    if has_cycle { continue }
    holdings.choose(site, priced, build)
    choices.add((link, build))
    builds = moved
  }
}
