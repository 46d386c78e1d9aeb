// The network that each build is held to, kept site by site so that a little of it can be looked up
// without working out the rest. A build has the links that were there at its tick. Each follows its
// rises, until some other change to it takes both of its ends out of that build.
import ./agenda { Tick }
import ./changes { Change }
import ./forest { forest_of }
import ./forest_proofs { no_way_out, settles_ties }
import ./messages { Build }
import ./network { Link, Network, Price, Site, comes_before, link_between }

// A change other than a notice to the link to `other`, and the price that it had, if it was there.
data Revision { tick: Tick, other: Site, was: Price? }

// One site's links.
type Record { prices: Map<Site, Price> = Map(), revisions: List<Revision> = [] }
  claim every later, revision in @revisions {
    every earlier in 0..later { @revisions[earlier].tick <= revision.tick }
  }

pub type Archive { records: List<Record> }

spec fn Record.price_in(self, build: Build, other: Site) -> Price? {
  price_before(@revisions, build, other, @prices.get(other))
}

// The link's price just before the first revision to it after `build`, or else its price `now`.
spec fn price_before(revisions: [Revision], build: Build, other: Site, now: Price?) -> Price? {
  claim if every revision in revisions { revision.tick <= build } { result == now }

  first = revisions.first() else return now
  if first.tick > build and first.other == other {
    first.was
  } else {
    price_before(revisions[1..], build, other, now)
  }
}

spec fn Archive.lists(self, link: Link, build: Build, site: Site, other: Site) -> Bool {
  site < @records.size and @records[site].price_in(build, other) == link.price
}

// This is the network that the build is held to.
pub spec fn Archive.shows(self, map: Network, build: Build) -> Bool {
  every link: Link {
    map.links.has(link) == @lists(link, build, link.low, link.high)
      and map.links.has(link) == @lists(link, build, link.high, link.low)
  }
}

pub fn Archive.new(map: Network) -> Archive {
  var archive = Archive { records: List.filled(map.site_count(), Record {}) }
  for link in map.links { archive.set_price(link, link.price) }
  archive
}

pub fn Archive.record_rise(edit self, link: Link, price: Price) { @set_price(link, price) }

// This is for any change but a notice.
pub fn Archive.record_change(edit self, tick: Tick, change: Change) {
  match change {
    :add(link) => @revise_link(tick, link, link.price)
    :reprice(link, price) => @revise_link(tick, link, price)
    :cut(_) | :retire(_, _) => for link in change.severed() { @revise_link(tick, link, none) }
  }
}

fn Archive.revise_link(edit self, tick: Tick, link: Link, price: Price?) {
  @records[link.low].remember(tick, link.high)
  @records[link.high].remember(tick, link.low)
  @set_price(link, price)
}

fn Archive.set_price(edit self, link: Link, price: Price?) {
  for (site, other) in [(link.low, link.high), (link.high, link.low)] {
    edit prices = @records[site].prices
    if price is some(new) { prices[other] = new } else { prices.swap_remove(other) }
  }
}

fn Record.remember(edit self, tick: Tick, other: Site) {
  require tick >= (@revisions.last()?.tick else 0)

  @revisions.push(Revision { tick, other, was: @prices.get(other) })
}

fn Record.prices_in(self, build: Build) -> Map<Site, Price> {
  claim every other: Site { result.get(other) == @price_in(build, other) }

  var prices = copy @prices
  for at, revision in reverse @revisions {
    invariant every other: Site {
      prices.get(other) == price_before(@revisions[at..], build, other, @prices.get(other))
    }

    if revision.tick <= build { break }
    if revision.was is some(price) {
      prices[revision.other] = price
    } else {
      prices.swap_remove(revision.other)
    }
  }

  prices
}

// Whether the link is in this build's cheapest forest, which it is unless cheaper links make a way
// around it. The search starts at the end that chose it. A right choice is the cheapest way out of
// that end's fragment, so the search stays inside it, and a fragment chooses just once.
pub fn Archive.is_in_forest(self, link: Link, build: Build, chooser: Site) -> Bool {
  claim every map: Network {
    if result and @shows(map, build) { forest_of(map.links).has(link) }
  }

  far_end = link.other_end(chooser)
  if @records[chooser].prices_in(build).get(far_end) != link.price { return false }
  reached = @reach(chooser, build, link)
  prove every map: Network {
    if not reached.has(far_end) and @shows(map, build) { forest_of(map.links).has(link) }
  } by {
    settles_ties(map, link)
    no_way_out(reached, map.links.filter(other => comes_before(other, link)), link)
  }

  not reached.has(far_end)
}

// The sites that this build's links connect to `start`, using only those cheaper than `limit`.
fn Archive.reach(self, start: Site, build: Build, limit: Link) -> Set<Site> {
  claim result.has(start)
  claim every a in result {
    every b: Site { not @is_step(a, b, build, limit) or result.has(b) }
  }

  var sites = Set<Site>.of([start]), unvisited: List<Site> = [start]
  while unvisited.pop() is some(site) {
    invariant every a in sites {
      unvisited.has(a) or every b: Site { not @is_step(a, b, build, limit) or sites.has(b) }
    }

    prices = @records[site].prices_in(build)
    for other, price in prices {
      invariant every a in sites {
        unvisited.has(a) or every b: Site {
          not @is_step(a, b, build, limit) or sites.has(b) or (a == site and _rest.has(b))
        }
      }

      if link_between(site, other, price).is_cheaper_than(limit) and sites.add(other) {
        unvisited.push(other)
      }
    }
  }

  sites
}

spec fn Archive.is_step(self, a: Site, b: Site, build: Build, limit: Link) -> Bool {
  a < @records.size
    and a != b
    and @records[a].price_in(build, b) is some(price)
    and comes_before(Link { price, low: min(a, b), high: max(a, b) }, limit)
}
