// The network that each build is held to, kept site by site so that a little of it can be looked up
// without working out the rest. A build has the links that were there at its tick. Each follows its
// rises, until some other change to it takes both of its ends out of that build.
import graph
import ./changes { Change }
import ./forest { forest_of }
import ./messages { Epoch }
import ./network { Link, Network, Price, Site, link_between }

// A change other than a rise to the link to `other`, and the price that it had, if it was there.
data Revision { tick: Epoch, other: Site, was: Price? }

// One site's links.
type Record { prices: Map<Site, Price> = Map(), revisions: List<Revision> = [] }

pub type Archive { records: List<Record> }

spec fn Record.price_in(self, epoch: Epoch, other: Site) -> Price? {
  next = @revisions.first_where(revision => revision.tick > epoch and revision.other == other)
  if next is some(revision) { revision.was } else { @prices.get(other) }
}

spec fn Archive.lists(self, link: Link, epoch: Epoch, site: Site, other: Site) -> Bool {
  site < @records.size and @records[site].price_in(epoch, other) == link.price
}

// This is the network that the build is held to.
pub spec fn Archive.shows(self, map: Network, epoch: Epoch) -> Bool {
  every link: Link {
    map.links.has(link) == @lists(link, epoch, link.low, link.high)
      and map.links.has(link) == @lists(link, epoch, link.high, link.low)
  }
}

pub fn Archive.new(map: Network) -> Archive {
  var archive = Archive { records: List.filled(map.site_count(), Record {}) }
  for link in map.links { archive.set_price(link, link.price) }
  archive
}

pub fn Archive.raise(edit self, link: Link, price: Price) { @set_price(link, price) }

// Records a change that isn't a rise.
pub fn Archive.revise(edit self, tick: Epoch, change: Change) {
  match change {
    :add(link) => @revise_link(tick, link, link.price)
    :reprice(link, price) => @revise_link(tick, link, price)
    :cut(_) | :retire(_, _) => for link in change.severed() { @revise_link(tick, link, none) }
  }
}

fn Archive.revise_link(edit self, tick: Epoch, link: Link, price: Price?) {
  @records[link.low].remember(tick, link.high)
  @records[link.high].remember(tick, link.low)
  @set_price(link, price)
}

fn Archive.set_price(edit self, link: Link, price: Price?) {
  for (site, other) in [(link.low, link.high), (link.high, link.low)] {
    edit prices = @records[site].prices
    if price is some(new) { prices[other] = new } else { prices.swap_remove(other) }
  }
}

fn Record.remember(edit self, tick: Epoch, other: Site) {
  require tick >= (@revisions.last()?.tick else 0)

  @revisions.push(Revision { tick, other, was: @prices.get(other) })
}

fn Record.prices_in(self, epoch: Epoch) -> Map<Site, Price> {
  var prices = copy @prices
  for revision in reverse @revisions {
    if revision.tick <= epoch { break }
    if revision.was is some(price) {
      prices[revision.other] = price
    } else {
      prices.swap_remove(revision.other)
    }
  }

  prices
}

fn Archive.links_at(self, site: Site, epoch: Epoch) -> List<Link> {
  @records[site].prices_in(epoch).map((other, price) => link_between(site, other, price))
}

// Whether the link is in this build's cheapest forest, which it is unless cheaper links make a way
// around it. The search starts at the end that chose it. A right choice is the cheapest way out of
// that end's fragment, so the search stays inside it, and a fragment chooses just once.
pub fn Archive.is_in_forest(self, link: Link, epoch: Epoch, chooser: Site) -> Bool {
  claim every map: Network {
    if result and @shows(map, epoch) { forest_of(map.links).has(link) }
  }

  if not @links_at(chooser, epoch).has(link) { return false }
  reached = graph.reachable([chooser], site => {
    @links_at(site, epoch).filter(own => own.is_cheaper_than(link)).map(own => own.other_end(site))
  })

  not reached.has(link.other_end(chooser))
}
