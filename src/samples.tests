// Random networks for tests, and a slow model of the right answer that shares no code with the
// program.
import random
import ./network { Link, Network }

// Sparse ones fall into several parts, and those with few different prices have many ties.
pub fn random_network(edit rng: random.Rng, max_sites: Int) -> Network {
  site_count = rng.between(1, max_sites)
  density = rng.between(1, site_count)
  dearest = [0, 2, 1000][rng.below(3)]
  var links = List<Link>()
  for high in 0..site_count {
    for low in 0..high {
      if rng.below(site_count) < density {
        links.push(Link { price: rng.between(0, dearest), low, high })
      }
    }
  }

  rng.shuffle(edit links)
  Network(List.filled_by(site_count, site => site), links)
}

// Pairs of sites, pairs of pairs and so on are cheapest to link, so fragments reach high levels.
// Some links are missing, which leaves fragments of each level to join higher ones. The last two
// sites are dear to reach, so a fragment can gain several levels before it hears from them.
pub fn nested_network(edit rng: random.Rng, max_sites: Int) -> Network {
  site_count = rng.between(max_sites / 2, max_sites)
  var links = List<Link>()
  for high in 0..site_count {
    for low in 0..high {
      distance = low ^ high
      price = if high >= site_count - 2 { 1000 } else { distance }
      if rng.below(10 * distance.isqrt()) < 9 { links.push(Link { price, low, high }) }
    }
  }

  Network(List.filled_by(site_count, site => site), links)
}

pub fn rank(link: Link) -> (Int, Int, Int) { (link.price, link.low, link.high) }

// Prim's method: grow a tree from each site in turn, by the cheapest link that leaves it.
pub fn model_forest(site_count: Size, links: [Link]) -> List<Link> {
  var is_reached = List.filled(site_count, false), chosen = List<Link>()
  for start in 0..site_count {
    is_reached[start] = true
    loop {
      ways_out = links.filter(link => is_reached[link.low] != is_reached[link.high])
      next = ways_out.min_by(link => rank(link)) else break
      is_reached[next.low] = true
      is_reached[next.high] = true
      chosen.push(next)
    }
  }

  chosen.sorted_by(link => rank(link))
}
