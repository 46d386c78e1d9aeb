// The sites and their priced links. Only the simulator and its referee see a whole Network.

// What an operator calls a site.
pub type SiteNumber = Int where it >= 0

// A site's position among the network's sites. Positions are in the same order as numbers, so
// either one settles a tie in the same way.
pub type Site = Size

pub type Price = Int where it >= 0
pub data Link { price: Price, low: Site, high: Site } where low < high

pub fn link_between(a: Site, b: Site, price: Price) -> Link {
  Link { price, low: min(a, b), high: max(a, b) }
}

// Equal prices are settled by the lower endpoint, and then by the higher.
pub fn Link.is_cheaper_than(self, other: Link) -> Bool {
  claim result == comes_before(self, other)

  if @price != other.price { return @price < other.price }
  if @low != other.low { return @low < other.low }
  @high < other.high
}

pub spec fn comes_before(a: Link, b: Link) -> Bool {
  a.price < b.price
    or (a.price == b.price and (a.low < b.low or (a.low == b.low and a.high < b.high)))
}

pub spec fn in_order(links: [Link]) -> Bool {
  every later in 0..links.size {
    every earlier in 0..later { not comes_before(links[later], links[earlier]) }
  }
}

// What identifies a link, whatever its price.
pub data Ends { low: Site, high: Site } where low < high

pub fn Link.ends(self) -> Ends {
  claim result.low == @low and result.high == @high

  Ends { low: @low, high: @high }
}

// The lists have the same links in the same order, apart from their prices.
pub spec fn is_aligned(a: [Link], b: [Link]) -> Bool {
  a.size == b.size and every at, link in a { b[at].low == link.low and b[at].high == link.high }
}

pub fn Link.other_end(self, site: Site) -> Site {
  require site == @low or site == @high

  if site == @low { @high } else { @low }
}

pub type Network { pub readonly numbers: List<SiteNumber>, pub readonly links: List<Link> }
  claim every link in @links { link.high < @numbers.size }

  // The links are listed cheapest first.
  claim every later in 0..@links.size {
    every earlier in 0..later { not @links[later].is_cheaper_than(@links[earlier]) }
  }

pub fn Network.new(take numbers: List<SiteNumber>, take links: List<Link>) -> Network {
  require numbers.is_sorted(), every link in links { link.high < numbers.size }
  claim result.numbers == old numbers and is_permutation(result.links, old links)

  links.sort_with((a, b) => a.is_cheaper_than(b))
  Network { numbers, links }
}

pub fn Network.site_count(self) -> Size { @numbers.size }

// The links that have this site at one end, in the same order.
pub spec fn links_at(links: [Link], site: Int) -> [Link] {
  links.filter(link => link.low == site or link.high == site)
}

// Finds a site among numbers that are in rising order.
pub fn find_site(numbers: [SiteNumber], number: SiteNumber) -> Site? {
  site = numbers.partition_point(other => other < number)
  if numbers.get(site) == number { site } else { none }
}

test "links are ordered by price, then by the lower endpoint, then by the higher" {
  in_order: List<Link> = [
    Link { price: 1, low: 2, high: 3 },
    Link { price: 2, low: 0, high: 2 },
    Link { price: 2, low: 0, high: 3 },
    Link { price: 2, low: 1, high: 2 },
  ]

  expect Network([1, 2, 3, 4], in_order.reversed()).links == in_order
}

test find_site {
  [2, 10], 2  => 0
  [2, 10], 10 => 1
  [2, 10], 5  => none
  [2, 10], 11 => none
  [], 0       => none
}
