// The cheapest tree of each part of a network, worked out from a central map by Kruskal's method.
// No site uses this. It's what the referee holds their choices against.
import graph
import ./network { Link, Site }

// The lowest site that these links connect to `site`.
pub spec fn part_of(links: [Link], site: Int) -> Int {
  claim result <= site and (site < 0 or result >= 0)

  last = links.last() else return site
  before = links[..links.size - 1]
  a = part_of(before, last.low)
  b = part_of(before, last.high)
  if part_of(before, site) == max(a, b) { min(a, b) } else { part_of(before, site) }
}

// Whether there's a route over `links` between the ends of `link`.
pub spec fn spans(links: [Link], link: Link) -> Bool {
  part_of(links, link.low) == part_of(links, link.high)
}

// The links whose ends aren't connected by those that are listed before them.
pub spec fn forest_of(links: [Link]) -> [Link] {
  claim every link in result { links.has(link) }

  last = links.last() else return []
  before = links[..links.size - 1]
  if spans(before, last) { forest_of(before) } else { forest_of(before) + [last] }
}

// `parts` gives each site the lowest site that it's connected to.
pub data Forest { links: List<Link>, parts: List<Site> }

pub fn cheapest(map: network.Network) -> Forest {
  claim result.links == forest_of(map.links)
  claim result.parts.size == map.site_count()
  claim every site, part in result.parts { part == part_of(map.links, site) }

  var sets = graph.UnionFind.new(), links = List<Link>()
  for at, link in map.links {
    invariant every site: Int { sets.smallest_in_set(site) == part_of(map.links[..at], site) }

    if sets.union(link.low, link.high) { links.push(link) }
  }

  Forest { links, parts: sets.labels(map.site_count()) }
}
