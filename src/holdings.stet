// The links that are chosen and not given up, and the check that those of one build never form a
// cycle. It doesn't look at prices, so no rise can weaken it.
//
// This is kept apart from the simulator's Choices, for speed. A search for a cycle goes from site
// to site, and mustn't wade through links that were given up. Choices has to remember those, since
// a request to connect can arrive after its sender has started over.
import ./forest { spans }
import ./forest_proofs { adds_no_cycle, has_no_cycle, is_closed, no_way_out }
import ./messages { Build }
import ./network { Link, Site }

pub type Holdings {
  builds: List<Build>,  // for each site, the latest build in which it has chosen a link
  neighbors: List<Map<Site, Build>>,  // for each site, the build that chose each link, by far end
}
  claim @builds.size == @neighbors.size
  claim every a: Site {
    every b: Site {
      @build_of(a, b) == @build_of(b, a)
        and if @build_of(a, b) is some(held_in) {
          b < @builds.size and held_in <= max(@builds[a], @builds[b])
        }
    }
  }

  // The links that are held in one build never form a cycle.
  claim every build: Build {
    every links: List<Link> {
      if @holds_all(links, build) and have_own_ends(links) { has_no_cycle(links) }
    }
  }

// The build in which the link between these sites is held, if it is.
spec fn Holdings.build_of(self, a: Site, b: Site) -> Build? {
  if a < @neighbors.size { @neighbors[a].get(b) } else { none }
}

spec fn Holdings.holds_all(self, links: [Link], build: Build) -> Bool {
  every link in links { @build_of(link.low, link.high) == build }
}

// No link is listed at two prices, which would look like a cycle.
spec fn have_own_ends(links: [Link]) -> Bool {
  every a in links {
    every b in links { a == b or a.low != b.low or a.high != b.high }
  }
}

pub fn Holdings.new(site_count: Size) -> Holdings {
  Holdings {
    builds: List<Build>.filled(site_count, 0),
    neighbors: List.filled(site_count, Map<Site, Build>()),
  }
}

// A site chooses a link as it starts over, so that's also when it gives up its older ones.
pub fn Holdings.choose(edit self, site: Site, link: Link, build: Build) {
  require site == link.low or site == link.high
  claim @builds[site] == max(build, (old @builds)[site])
  claim every other, was in old @builds { other == site or @builds[other] == was }

  // The link is held unless an end has moved on, and only this site's older links are given up.
  claim if max(@builds[link.low], @builds[link.high]) == build {
    @build_of(link.low, link.high) == build
  }

  claim every a: Site {
    every b: Site {
      if (old self).build_of(a, b) is some(held_in)
          and (held_in >= build or (a != site and b != site)) {
        @build_of(a, b) == held_in
      }
    }
  }

  if build > @builds[site] {
    @builds[site] = build
    for other, held_in in copy @neighbors[site] {
      if held_in < build { @release(site, other) }
    }
  }

  if max(@builds[link.low], @builds[link.high]) > build { return }
  if @neighbors[link.low].get(link.high) == build { return }
  @hold(link, build)
}

fn Holdings.hold(edit self, link: Link, build: Build) {
  require build <= max(@builds[link.low], @builds[link.high])

  if @has_route(link, build) { panic("the links chosen in one build form a cycle") }
  @neighbors[link.low][link.high] = build
  @neighbors[link.high][link.low] = build
  prove every held_in: Build {
    every links: List<Link> {
      if @holds_all(links, held_in) and have_own_ends(links) { has_no_cycle(links) }
    }
  } by {
    if links.first_where(own => own.low == link.low and own.high == link.high) is some(added) {
      prove (old self).holds_all(links.filter(other => other != added), build)
      adds_no_cycle(links, added)
    } else {
      prove (old self).holds_all(links, held_in)
    }
  }
}

pub fn Holdings.release(edit self, site: Site, other: Site) {
  claim @builds == old @builds
  claim every a: Site {
    every b: Site {
      @build_of(a, b)
        == if (a, b) == (site, other) or (b, a) == (site, other) {
          none
        } else {
          (old self).build_of(a, b)
        }
    }
  }

  @neighbors[site].swap_remove(other)
  @neighbors[other].swap_remove(site)
}

// Whether this build's links connect the link's ends. Both ends are tried with a growing limit, so
// that joining a small tree to a large one takes time in proportion to the small one.
fn Holdings.has_route(self, link: Link, build: Build) -> Bool {
  claim every links: List<Link> {
    if @holds_all(links, build) and spans(links, link) { result }
  }

  var limit = 4
  loop {
    if (@tree_of(link.low, build, limit) else @tree_of(link.high, build, limit)) is some(sites) {
      prove every links: List<Link> {
        if @holds_all(links, build) and spans(links, link) {
          sites.has(link.low) == sites.has(link.high)
        }
      } by {
        no_way_out(sites, links, link)
      }

      return sites.has(link.low) and sites.has(link.high)
    }

    limit *= 2
  }
}

// The sites that this build's links connect to `start`, unless they hold more than `limit` links.
fn Holdings.tree_of(self, start: Site, build: Build, limit: Int) -> Set<Site>? {
  claim if result is some(tree) {
    tree.has(start) and every links: List<Link> {
      if @holds_all(links, build) { is_closed(tree, links) }
    }
  }

  var sites = Set<Site>.of([start]), unvisited: List<Site> = [start], link_count = 0
  while unvisited.pop() is some(site) {
    invariant every a in sites {
      unvisited.has(a) or every b: Site { @build_of(a, b) != build or sites.has(b) }
    }

    own = @neighbors[site]
    link_count += own.size
    if link_count > limit { return none }
    for other, held_in in own {
      invariant every a in sites {
        unvisited.has(a) or every b: Site {
          @build_of(a, b) != build or sites.has(b) or (a == site and _rest.has(b))
        }
      }

      if held_in == build and sites.add(other) { unvisited.push(other) }
    }
  }

  sites
}
