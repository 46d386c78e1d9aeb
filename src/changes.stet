// The changes that a script can make to a network.
import ./agenda { Tick }
import ./network { Link, Network, Price, Site }

// A link that's there already is given at the price that it had until then.
pub type Change =
  | add(Link)
  | reprice(Link, price: Price)
  | cut(Link)
  | retire(Site, links: List<Link>)  // all of the site's links, in order of their ends

// A price that a link's ends only have to learn: a spare link's higher one (a rise), or any link's
// unchanged one (a repeat). It calls for no rebuild, since a link that was rightly chosen stays
// right when others get dearer.
pub data Notice { tick: Tick, price: Price }

// The links whose ends this change disconnects.
pub fn Change.severed(self) -> List<Link> {
  match self {
    :add(_) | :reprice(_, _) => []
    :cut(link) => [link]
    :retire(_, links) => links
  }
}

// The sites that learn of this change without a message. One may be listed more than once.
pub fn Change.ends(self) -> List<Site> {
  match self {
    :add(link) | :reprice(link, _) | :cut(link) => [link.low, link.high]
    :retire(_, links) => links.flat_map(link => [link.low, link.high])
  }
}

// Whether the network has this link, at this price, once these changes have been made in turn.
pub spec fn is_left(link: Link, links: [Link], changes: [Change]) -> Bool {
  last = changes.last() else return links.has(link)
  was_there = is_left(link, links, changes[..changes.size - 1])
  match last {
    :add(added) => link == added or was_there
    :reprice(was, price) => link == Link { ..was, price } or (was_there and link != was)
    :cut(gone) => was_there and link != gone
    :retire(_, gone) => was_there and not gone.has(link)
  }
}

// A retired site keeps its position, with no links. The links are sorted just once, however many
// changes there are.
pub fn apply(map: Network, changes: [Change]) -> Network {
  claim result.numbers == map.numbers
  claim every link: Link { result.links.has(link) == is_left(link, map.links, changes) }
  claim if changes.is_empty() { result.links == map.links }

  if changes.is_empty() { return map }
  var is_there = Map<Link, Bool>()
  for at, change in changes {
    invariant every link: Link {
      is_left(link, map.links, changes[..at]) == (is_there.get(link) else map.links.has(link))
    }

    match change {
      :add(link) => is_there[link] = true
      :reprice(link, price) => {
        is_there[link] = false
        is_there[Link { ..link, price }] = true
      }
      :cut(link) => is_there[link] = false
      :retire(_, links) => for link in links { is_there[link] = false }
    }
  }

  untouched = map.links.filter(link => not is_there.has(link))
  Network(map.numbers, untouched + is_there.keys().filter(link => is_there[link]))
}
