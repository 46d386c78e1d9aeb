// The links that are chosen and not given up, and the check that those of one build never form a
// cycle. It doesn't look at prices, so no rise can weaken it.
import ./forest { spans }
import ./forest_proofs { adds_no_cycle, has_no_cycle, is_closed, no_way_out }
import ./messages { Epoch }
import ./network { Link, Site }

pub type Holdings {
  epochs: List<Epoch>,  // for each site, the latest build in which it has chosen a link
  neighbors: List<Map<Site, Epoch>>,  // for each site, the build that chose each link, by far end
}
  claim @epochs.size == @neighbors.size
  claim every a: Site {
    every b: Site {
      @build_of(a, b) == @build_of(b, a)
        and if @build_of(a, b) is some(build) {
          b < @epochs.size and build <= max(@epochs[a], @epochs[b])
        }
    }
  }

  // The links that are held in one build never form a cycle.
  claim every epoch: Epoch {
    every links: List<Link> {
      if @holds_all(links, epoch) and have_own_ends(links) { has_no_cycle(links) }
    }
  }

// The build in which the link between these sites is held, if it is.
spec fn Holdings.build_of(self, a: Site, b: Site) -> Epoch? {
  if a < @neighbors.size { @neighbors[a].get(b) } else { none }
}

spec fn Holdings.holds_all(self, links: [Link], epoch: Epoch) -> Bool {
  every link in links { @build_of(link.low, link.high) == epoch }
}

// No link is listed at two prices, which would look like a cycle.
spec fn have_own_ends(links: [Link]) -> Bool {
  every a in links {
    every b in links { a == b or a.low != b.low or a.high != b.high }
  }
}

pub fn Holdings.new(site_count: Size) -> Holdings {
  Holdings {
    epochs: List<Epoch>.filled(site_count, 0),
    neighbors: List.filled(site_count, Map<Site, Epoch>()),
  }
}

// A site chooses a link as it starts over, so that's also when it gives up its older ones.
pub fn Holdings.choose(edit self, site: Site, link: Link, epoch: Epoch) {
  require site == link.low or site == link.high
  claim @epochs[site] == max(epoch, (old @epochs)[site])
  claim every other, was in old @epochs { other == site or @epochs[other] == was }

  // The link is held unless an end has moved on, and only this site's older links are given up.
  claim if max(@epochs[link.low], @epochs[link.high]) == epoch {
    @build_of(link.low, link.high) == epoch
  }

  claim every a: Site {
    every b: Site {
      if (old self).build_of(a, b) is some(build)
          and (build >= epoch or (a != site and b != site)) {
        @build_of(a, b) == build
      }
    }
  }

  if epoch > @epochs[site] {
    @epochs[site] = epoch
    for other, build in copy @neighbors[site] {
      if build < epoch { @release(site, other) }
    }
  }

  if max(@epochs[link.low], @epochs[link.high]) > epoch { return }
  if @neighbors[link.low].get(link.high) == epoch { return }
  @hold(link, epoch)
}

fn Holdings.hold(edit self, link: Link, epoch: Epoch) {
  require epoch <= max(@epochs[link.low], @epochs[link.high])

  if @has_route(link, epoch) { panic("the links chosen in one build form a cycle") }
  @neighbors[link.low][link.high] = epoch
  @neighbors[link.high][link.low] = epoch
  prove every build: Epoch {
    every links: List<Link> {
      if @holds_all(links, build) and have_own_ends(links) { has_no_cycle(links) }
    }
  } by {
    if links.first_where(own => own.low == link.low and own.high == link.high) is some(added) {
      prove (old self).holds_all(links.filter(other => other != added), epoch)
      adds_no_cycle(links, added)
    } else {
      prove (old self).holds_all(links, build)
    }
  }
}

pub fn Holdings.release(edit self, site: Site, other: Site) {
  claim @epochs == old @epochs
  claim every a: Site {
    every b: Site {
      @build_of(a, b)
        == if (a, b) == (site, other) or (b, a) == (site, other) {
          none
        } else {
          (old self).build_of(a, b)
        }
    }
  }

  @neighbors[site].swap_remove(other)
  @neighbors[other].swap_remove(site)
}

// Whether this build's links connect the link's ends. Both ends are tried with a growing limit, so
// that joining a small tree to a large one takes time in proportion to the small one.
fn Holdings.has_route(self, link: Link, epoch: Epoch) -> Bool {
  claim every links: List<Link> {
    if @holds_all(links, epoch) and spans(links, link) { result }
  }

  var limit = 4
  loop {
    if (@tree_of(link.low, epoch, limit) else @tree_of(link.high, epoch, limit)) is some(sites) {
      prove every links: List<Link> {
        if @holds_all(links, epoch) and spans(links, link) {
          sites.has(link.low) == sites.has(link.high)
        }
      } by {
        no_way_out(sites, links, link)
      }

      return sites.has(link.low) and sites.has(link.high)
    }

    limit *= 2
  }
}

// The sites that this build's links connect to `start`, unless they hold more than `limit` links.
fn Holdings.tree_of(self, start: Site, epoch: Epoch, limit: Int) -> Set<Site>? {
  claim if result is some(tree) {
    tree.has(start) and every links: List<Link> {
      if @holds_all(links, epoch) { is_closed(tree, links) }
    }
  }

  var sites = Set<Site>.of([start]), unvisited: List<Site> = [start], link_count = 0
  while unvisited.pop() is some(site) {
    invariant every a in sites {
      unvisited.has(a) or every b: Site { @build_of(a, b) != epoch or sites.has(b) }
    }

    own = @neighbors[site]
    link_count += own.size
    if link_count > limit { return none }
    for other, build in own {
      invariant every a in sites {
        unvisited.has(a) or every b: Site {
          @build_of(a, b) != epoch or sites.has(b) or (a == site and _rest.has(b))
        }
      }

      if build == epoch and sites.add(other) { unvisited.push(other) }
    }
  }

  sites
}
