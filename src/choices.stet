// The links that the sites have announced as chosen. This is the simulator's own record. It decides
// which links are spare and which are reported, and the referee only reads it.
import ./messages { Build }
import ./network { Ends, Link }

// For each link, the latest build in which it was chosen. It stays listed once it's given up.
pub type Choices { pub readonly latest: Map<Ends, Build> = Map() }

pub fn Choices.new() -> Choices {
  claim result.latest.is_empty()

  Choices {}
}

pub fn Choices.add(edit self, link: Link, build: Build) {
  claim @latest.get(link.ends()) == max(build, (old @latest).get(link.ends()) else build)

  // No other link is filled in for the sites, or forgotten.
  claim every other: Ends {
    other == link.ends() or @latest.get(other) == (old @latest).get(other)
  }

  edit last = @latest.get_or_insert(link.ends(), build)
  last = max(last, build)
}

// If the link is added again, it hasn't been chosen, even if neither end was up to see the cut.
pub fn Choices.cut(edit self, link: Link) {
  claim not @latest.has(link.ends())
  claim every other: Ends {
    other == link.ends() or @latest.get(other) == (old @latest).get(other)
  }

  @latest.swap_remove(link.ends())
}

// Whether this build or a later one has chosen the link, even if it has since been given up.
pub fn Choices.was_chosen_since(self, link: Link, build: Build) -> Bool {
  @latest.get(link.ends()) is some(latest) and latest >= build
}

// `build` is the later of its ends' builds, since a link is given up once either has moved on.
pub fn Choices.is_chosen_in(self, link: Link, build: Build) -> Bool {
  @latest.get(link.ends()) == build
}

// `builds` has each site's build.
pub fn Choices.is_chosen(self, link: Link, builds: [Build]) -> Bool {
  @is_chosen_in(link, max(builds[link.low], builds[link.high]))
}
