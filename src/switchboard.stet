// The transport and a site each number the site's links cheapest first. They take up a raised price
// at different times, so their numbers can differ, and this translates between them.
import ./messages { Edge }
import ./network { Ends, Link, Site, is_aligned }

data Patch { inward: List<Edge>, outward: List<Edge> }

// A site has a patch only if its list differed when it was last fitted.
pub type Switchboard { patches: Map<Site, Patch> }

pub fn Switchboard.new() -> Switchboard { Switchboard { patches: Map() } }

// What the site calls the transport's edge.
pub fn Switchboard.inward(self, site: Site, edge: Edge) -> Edge {
  if @patches.get(site) is some(patch) { patch.inward[edge] } else { edge }
}

// What the transport calls the site's edge.
pub fn Switchboard.outward(self, site: Site, edge: Edge) -> Edge {
  if @patches.get(site) is some(patch) { patch.outward[edge] } else { edge }
}

// Each way, an edge is translated to one with the same ends. `wired` has the site's links in the
// transport's order, and `held` in its own.
pub spec fn Switchboard.fits(self, site: Site, wired: [Link], held: [Link]) -> Bool {
  patch = @patches.get(site) else return is_aligned(wired, held)
  leads_to(patch.inward, wired, held) and leads_to(patch.outward, held, wired)
}

pub spec fn Switchboard.is_direct(self, site: Site) -> Bool { not @patches.has(site) }

spec fn leads_to(edges: [Edge], from: [Link], to: [Link]) -> Bool {
  edges.size == from.size and every edge, link in from {
    edges[edge] < to.size and to[edges[edge]].ends() == link.ends()
  }
}

// The two lists have to have the same links, apart from their prices and their order.
pub fn Switchboard.fit(edit self, site: Site, wired: [Link], held: [Link]) {
  claim @fits(site, wired, held)
  claim every other: Site {
    other == site or @patches.get(other) == (old @patches).get(other)
  }

  if wired == held {
    @patches.swap_remove(site)
  } else {
    @patches[site] = Patch { inward: positions(wired, held), outward: positions(held, wired) }
  }
}

fn positions(from: [Link], to: [Link]) -> List<Edge> {
  claim leads_to(result, from, to)

  var edges = Map<Ends, Edge>()
  for edge, link in to {
    invariant every ends, at in edges { at < to.size and to[at].ends() == ends }

    edges[link.ends()] = edge
  }

  from.map(link => edges[link.ends()])
}

test "edges are translated by their ends, for just the site and the time that they differ" {
  wired = List.filled_by(3, at => Link { price: at, low: 0, high: at + 1 })
  var board = Switchboard()
  board.fit(0, wired, [wired[1], wired[2], Link { ..wired[0], price: 9 }])
  expect [0, 1, 2].map(edge => board.inward(0, edge)) == [2, 0, 1]
  expect [0, 1, 2].map(edge => board.outward(0, edge)) == [1, 2, 0]
  expect board.inward(1, 0) == 0 and board.outward(1, 0) == 0
  board.fit(0, wired, wired)
  expect board.inward(0, 0) == 0 and board.outward(0, 0) == 0
}
