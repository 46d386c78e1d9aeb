// Why `forest_of` is the right answer: it connects all that can be connected, has no cycle, and
// costs no more than any other choice of links.
import ./forest { forest_of, part_of, spans }
import ./network { Link, Network, Site, comes_before, in_order }

// Whether `others` connects the ends of each of these links.
pub spec fn spans_all(others: [Link], links: [Link]) -> Bool {
  every link in links { spans(others, link) }
}

// A link is on a cycle if its ends are still connected without it.
pub spec fn has_no_cycle(links: [Link]) -> Bool {
  every link in links { not spans(links.filter(other => other != link), link) }
}

// The forest connects the ends of every link, and so each part of the network gets a tree.
pub proof fn connects_each_part(links: [Link]) {
  claim spans_all(forest_of(links), links)

  prove every link in links { spans(forest_of(links), link) } by { same_parts(links, link.low) }
}

// However many of the forest's links have been chosen so far, they have no cycle.
pub proof fn never_has_a_cycle(links: [Link], chosen: [Link]) {
  require every link in chosen { forest_of(links).has(link) }
  claim has_no_cycle(chosen)

  prove every link in chosen { not spans(chosen.filter(other => other != link), link) } by {
    is_needed(links, chosen.filter(other => other != link), link)
  }
}

// No other choice of the network's links connects as much for less.
pub proof fn is_cheapest(map: Network, rival: [Link]) {
  require spans_all(rival, map.links), every link in rival { map.links.has(link) }
  claim forest_of(map.links).sum(link => link.price) <= rival.sum(link => link.price)

  cheapest_up_to(map.links, rival, map.site_count(), Int.max_value())
}

// A link is left out exactly if there's a way around it, over links that each have a lower price,
// or the same price and lower endpoints. That leaves only one possible forest.
pub proof fn settles_ties(map: Network, link: Link) {
  require map.links.has(link)
  claim forest_of(map.links).has(link)
    == not spans(map.links.filter(other => comes_before(other, link)), link)

  kept_if_needed(map.links, link)
}

// None of these links leaves the set of sites.
pub spec fn is_closed(sites: Set<Site>, links: [Link]) -> Bool {
  every link in links { sites.has(link.low) == sites.has(link.high) }
}

// If no link leaves a set of sites, no route does.
pub proof fn no_way_out(sites: Set<Site>, links: [Link], link: Link) {
  require is_closed(sites, links)
  claim if spans(links, link) { sites.has(link.low) == sites.has(link.high) }

  stays_inside(sites, links, link.low)
}

proof fn stays_inside(sites: Set<Site>, links: [Link], site: Site) {
  require is_closed(sites, links)
  claim sites.has(part_of(links, site)) == sites.has(site)

  if links.last() is some(last) {
    before = links[..links.size - 1]
    stays_inside(sites, before, site)
    stays_inside(sites, before, last.low)
    stays_inside(sites, before, last.high)
  }
}

// A link makes no cycle if the rest have none, and don't connect its ends.
pub proof fn adds_no_cycle(links: [Link], added: Link) {
  spec rest = links.filter(link => link != added)

  require has_no_cycle(rest), not spans(rest, added)

  claim has_no_cycle(links)

  prove every link in rest { forest_of(rest).has(link) } by {
    if not forest_of(rest).has(link) {
      others = rest.filter(other => other != link)
      connects_each_part(rest)
      spans_itself(others)
      covered(forest_of(rest), others, link.low)
      covered(forest_of(rest), others, link.high)
    }
  }

  never_has_a_cycle(rest + [added], links)
}

proof fn settled(links: [Link], site: Int) {
  claim part_of(links, part_of(links, site)) == part_of(links, site)

  if links.last() is some(last) {
    before = links[..links.size - 1]
    settled(before, site)
    settled(before, last.low)
    settled(before, last.high)
  }
}

pub proof fn spans_itself(links: [Link]) {
  claim spans_all(links, links)

  if not links.is_empty() { spans_itself(links[..links.size - 1]) }
}

// Whatever `links` connects, so does anything that spans them all.
proof fn covered(links: [Link], others: [Link], site: Int) {
  require spans_all(others, links)
  claim part_of(others, part_of(links, site)) == part_of(others, site)

  if links.last() is some(last) {
    before = links[..links.size - 1]
    covered(before, others, site)
    covered(before, others, last.low)
    covered(before, others, last.high)
  }
}

// The forest divides the sites into the same parts as the whole network does.
pub proof fn same_parts(links: [Link], site: Int) {
  claim part_of(forest_of(links), site) == part_of(links, site)

  if links.last() is some(last) {
    before = links[..links.size - 1]
    same_parts(before, site)
    same_parts(before, last.low)
    same_parts(before, last.high)
  }
}

// The number of parts that `links` leaves among the sites below `size`.
spec fn part_count(links: [Link], size: Int) -> Int {
  range_list(0, size).count(site => part_of(links, site) == site)
}

spec fn fits(links: [Link], size: Int) -> Bool {
  every link in links { link.high < size }
}

// Another link joins two parts into one, unless its ends are connected already.
proof fn one_more(links: [Link], link: Link, size: Int) {
  require link.high < size
  claim part_count(links + [link], size)
    == part_count(links, size) - if spans(links, link) { 0 } else { 1 }

  settled(links, link.low)
  merged = max(part_of(links, link.low), part_of(links, link.high))
  count_differs_at(
    range_list(0, size),
    merged,
    site => part_of(links, site) == site,
    site => part_of(links + [link], site) == site,
  )
}

proof fn fewer_parts(links: [Link], others: [Link], size: Int) {
  require spans_all(others, links)
  claim part_count(others, size) <= part_count(links, size)

  prove every site in 0..size {
    if part_of(others, site) == site { part_of(links, site) == site }
  } by {
    covered(links, others, site)
  }
}

// No link takes away more than one part.
proof fn many_more(links: [Link], more: [Link], size: Int) {
  require fits(more, size)
  claim part_count(links + more, size) >= part_count(links, size) - more.size

  if more.last() is some(last) {
    before = more[..more.size - 1]
    many_more(links, before, size)
    one_more(links + before, last, size)
  }
}

proof fn forest_size(links: [Link], size: Int) {
  require fits(links, size)
  claim forest_of(links).size == part_count([], size) - part_count(links, size)

  if links.last() is some(last) {
    before = links[..links.size - 1]
    forest_size(before, size)
    one_more(before, last, size)
  }
}

// If the forest's other links connected this one's ends, fewer links would do the forest's job.
proof fn is_needed(links: [Link], others: [Link], link: Link) {
  require forest_of(links).has(link)
  require every other in others { other != link and forest_of(links).has(other) }
  claim not spans(others, link)

  if spans(others, link) {
    size = bound(links)
    tree = forest_of(links)
    rest = tree.filter(other => other != link)
    spans_itself(rest)
    covered(others, rest, link.low)
    connects_each_part(links)
    fewer_parts(tree, rest, size)
    fewer_parts(links, tree, size)
    many_more([], rest, size)
    forest_size(links, size)
    prove rest.size < tree.size  // Yet the counts above say that it needs as many links.
  }
}

spec fn bound(links: [Link]) -> Int {
  claim fits(links, result)

  last = links.last() else return 0
  max(bound(links[..links.size - 1]), last.high + 1)
}

proof fn kept_if_needed(links: [Link], link: Link) {
  require in_order(links), links.has(link)
  claim forest_of(links).has(link)
    == not spans(links.filter(other => comes_before(other, link)), link)

  before = links[..links.size - 1]
  if before.has(link) { kept_if_needed(before, link) }
}

// The forest has one link above `price` for each gap that the links up to that price leave.
proof fn dear_links(links: [Link], size: Int, price: Int) {
  require in_order(links), fits(links, size)
  claim forest_of(links).count(link => link.price > price)
    == part_count(links.filter(link => link.price <= price), size) - part_count(links, size)

  if links.last() is some(last) {
    before = links[..links.size - 1]
    if last.price <= price {
      prove links.filter(link => link.price <= price) == links
    } else {
      dear_links(before, size, price)
      one_more(before, last, size)
    }
  }
}

// A rival has to close the same gaps, so it has at least as many links above that price.
proof fn fewest_dear_links(links: [Link], rival: [Link], size: Int, price: Int) {
  require in_order(links), fits(links, size)
  require spans_all(rival, links), every link in rival { links.has(link) }
  claim forest_of(links).count(link => link.price > price)
    <= rival.count(link => link.price > price)

  cheap = links.filter(link => link.price <= price)
  dear = rival.filter(link => link.price > price)
  dear_links(links, size, price)
  many_more(cheap, dear, size)
  spans_itself(cheap + dear)
  fewer_parts(rival, cheap + dear, size)
  fewer_parts(links, rival, size)
}

// The total if no price could be more than `cap`. Raising the cap by one adds one for each link
// that's above it, so comparing those counts compares the totals.
spec fn capped_cost(links: [Link], cap: Int) -> Int { links.sum(link => min(link.price, cap)) }

proof fn raised_cap(links: [Link], cap: Int) {
  claim capped_cost(links, cap + 1)
    == capped_cost(links, cap) + links.count(link => link.price > cap)
}

proof fn cheapest_up_to(links: [Link], rival: [Link], size: Int, cap: Int) {
  require in_order(links), fits(links, size), cap >= 0
  require spans_all(rival, links), every link in rival { links.has(link) }
  claim capped_cost(forest_of(links), cap) <= capped_cost(rival, cap)
  decreases cap

  if cap > 0 {
    cheapest_up_to(links, rival, size, cap - 1)
    fewest_dear_links(links, rival, size, cap - 1)
    raised_cap(forest_of(links), cap - 1)  // The forest's total rises by the first of those counts,
    raised_cap(rival, cap - 1)             // and the rival's by the second.
  }
}
