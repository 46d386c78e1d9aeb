// Networks, scripts and conditions for tests, and a slow model of the right answer that shares no
// code with the program.
import random
import ./network { Link, Network, Site }
import ./prices
import ./script { Happening, Incident }
import ./transport { Conditions }

// Every packet arrives once, a tick after it was sent.
pub const perfect = Conditions { loss: 0, duplication: 0, max_delay: 1, seed: 1 }

pub fn random_conditions(edit rng: random.Rng) -> Conditions {
  Conditions {
    loss: rng.below(50),
    duplication: 10,
    max_delay: rng.between(1, 12),
    seed: rng.below(1000),
  }
}

// A triangle with a tail. Its backbone leaves out only the link from 1 to 3.
pub const kite_prices = "1 2 1\n2 3 2\n1 3 3\n3 4 4"

pub fn kite() -> Network { prices.parse(kite_prices) }

// Sparse ones fall into several parts, and those with few different prices have many ties.
pub fn random_network(edit rng: random.Rng, max_sites: Int) -> Network {
  site_count = rng.between(1, max_sites)
  density = rng.between(1, site_count)
  dearest = [0, 2, 1000][rng.below(3)]
  var links = List<Link>()
  for high in 0..site_count {
    for low in 0..high {
      if rng.below(site_count) < density {
        links.push(Link { price: rng.between(0, dearest), low, high })
      }
    }
  }

  rng.shuffle(edit links)
  Network(List.filled_by(site_count, site => site), links)
}

// Pairs of sites, pairs of pairs and so on are cheapest to link, so fragments reach high levels.
// Some links are missing, which leaves fragments of each level to join higher ones. The last two
// sites are dear to reach, so a fragment can gain several levels before it hears from them.
pub fn nested_network(edit rng: random.Rng, max_sites: Int) -> Network {
  site_count = rng.between(max_sites / 2, max_sites)
  var links = List<Link>()
  for high in 0..site_count {
    for low in 0..high {
      distance = low ^ high
      price = if high >= site_count - 2 { 1000 } else { distance }
      if rng.below(10 * distance.isqrt()) < 9 { links.push(Link { price, low, high }) }
    }
  }

  Network(List.filled_by(site_count, site => site), links)
}

// Each site takes turns to crash and to recover, and an odd count of turns leaves it down. The
// count is one of `turn_counts`, and each turn comes within one of `gaps` of the one before.
pub fn random_outages(
  edit rng: random.Rng,
  site_count: Size,
  turn_counts: [Int],
  gaps: [Int],
) -> List<Incident> {
  var incidents = List<Incident>()
  for site in 0..site_count {
    var tick = 0
    for turn in 0..turn_counts[rng.below(turn_counts.size)] {
      tick += rng.below(gaps[rng.below(gaps.size)])
      what: Happening = if turn % 2 == 0 { :crash(site) } else { :recover(site) }
      incidents.push(Incident { tick, what })
    }
  }

  incidents.sorted_by(incident => incident.tick)
}

// A script, both as text and as incidents, and what it leaves of the network.
pub data Story {
  text: Text = "",
  incidents: List<Incident> = [],
  links: List<Link>,
  down: Set<Site> = Set(),
  retired: Set<Site> = Set(),
}

// Lines of all six kinds. They may share a tick, come during a build, or wait for it to end. Half
// of the scripts also have a stream of prices that go up or stay the same.
pub fn random_script(edit rng: random.Rng, map: Network) -> Story {
  var story = Story { links: map.links }, tick = 0
  has_rises = rng.below(2) == 0
  for _ in 0..rng.below(24) {
    while has_rises and rng.below(3) > 0 {
      tick += rng.below(4)
      story.add_rise_or_repeat(edit rng, tick)
    }

    tick += rng.below([1, 2, 8, 60, 600][rng.below(5)])
    site = rng.below(map.site_count())
    if rng.below(3) == 0 {
      story.crash_or_recover(tick, site)
    } else {
      story.add_change(edit rng, tick, map.site_count())
    }
  }

  if rng.below(2) == 0 {
    for site in story.down.keys() {
      tick += rng.below(50)
      story.crash_or_recover(tick, site)
    }
  }

  story
}

fn Story.write(edit self, tick: Int, line: Str, take what: Happening) {
  @text.add("{tick} {line}\n")
  @incidents.push(Incident { tick, what })
}

fn Story.crash_or_recover(edit self, tick: Int, site: Site) {
  if @retired.has(site) { return }
  if @down.add(site) {
    @write(tick, "crash {site}", :crash(site))
  } else {
    @down.swap_remove(site)
    @write(tick, "recover {site}", :recover(site))
  }
}

fn Story.add_rise_or_repeat(edit self, edit rng: random.Rng, tick: Int) {
  if @links.is_empty() { return }
  was = @links.remove(rng.below(@links.size))
  price = was.price + rng.below([3, 1000][rng.below(2)])
  @write(tick, "price {was.low} {was.high} {price}", :change(:reprice(was, price)))
  @links.push(Link { ..was, price })
}

// Adds nothing if it picks a site that has retired.
pub fn Story.add_change(edit self, edit rng: random.Rng, tick: Int, site_count: Size) {
  (a, b, price) = (rng.below(site_count), rng.below(site_count), rng.below([3, 1000][rng.below(2)]))
  if @retired.has(a) or @retired.has(b) { return }
  if a == b {
    if rng.below(2) == 0 { return }
    own = @links.filter(link => link.low == a or link.high == a)
    @links.retain(link => not own.has(link))
    @retired.add(a)
    @write(tick, "retire {a}", :change(:retire(a, own.sorted_by(link => (link.low, link.high)))))
    return
  }

  link = Link { price, low: min(a, b), high: max(a, b) }
  if @links.find_where(other => other.low == link.low and other.high == link.high) is some(at) {
    was = @links.remove(at)
    if rng.below(2) == 0 { return @write(tick, "cut {a} {b}", :change(:cut(was))) }
    @write(tick, "price {a} {b} {price}", :change(:reprice(was, price)))
  } else {
    @write(tick, "link {a} {b} {price}", :change(:add(link)))
  }

  @links.push(link)
}

pub fn rank(link: Link) -> (Int, Int, Int) { (link.price, link.low, link.high) }

// Prim's method: grow a tree from each site in turn, by the cheapest link that leaves it.
pub fn model_forest(site_count: Size, links: [Link]) -> List<Link> {
  var is_reached = List.filled(site_count, false), chosen = List<Link>()
  for start in 0..site_count {
    is_reached[start] = true
    loop {
      ways_out = links.filter(link => is_reached[link.low] != is_reached[link.high])
      next = ways_out.min_by(link => rank(link)) else break
      is_reached[next.low] = true
      is_reached[next.high] = true
      chosen.push(next)
    }
  }

  chosen.sorted_by(link => rank(link))
}
