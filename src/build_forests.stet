// The cheapest forest that each build is held to. It's known in two ways, which stay apart for
// speed:
// - The forest at a build's tick is worked out whole, so nearly every choice takes one lookup. That
//   costs a pass over the network, which is too much to repeat for each rise.
// - Later rises can bring other links in. The archive finds those one at a time, by a search of the
//   chooser's fragment, which is too much to spend on every choice.
import ./agenda { Tick }
import ./archive { Archive }
import ./changes { Change }
import ./forest { Forest, forest_of, part_of }
import ./messages { Build }
import ./network { Link, Network, Price, Site }

// A link was in the cheapest forest from one build until just before another.
data Term { from: Build, until: Build }

pub type BuildForests {
  pub readonly cheapest: Forest,  // at the latest build's tick
  latest: Build = 0,
  since: Map<Link, Build>,  // when each of that forest's links came into it
  past: Map<Link, List<Term>> = Map(),
  archive: Archive,

  // The links that the archive has found. A link's second end chooses it too, and a search from
  // there could cover a far larger fragment.
  pub readonly stand_ins: Set<(Link, Build)> = Set(),
}
  claim every link: Link { @since.has(link) == @cheapest.links.has(link) }
  claim every _, build in @since { build <= @latest }
  claim every _, terms in @past {
    every term in terms { term.from < term.until <= @latest }
  }

  // A link's terms are in order, so they can be searched.
  claim every link, terms in @past {
    every later, term in terms {
      term.until <= (@since.get(link) else @latest)
        and every earlier in 0..later { terms[earlier].until <= term.from }
    }
  }

// The latest forest is this network's.
pub spec fn BuildForests.knows(self, map: Network) -> Bool {
  @cheapest.links == forest_of(map.links)
    and @cheapest.parts.size == map.numbers.size
    and every site, part in @cheapest.parts { part == part_of(map.links, site) }
}

pub fn BuildForests.new(map: Network) -> BuildForests {
  claim result.knows(map)
  claim every link: Link {
    every build: Build {
      result.began_with(link, build) == forest_of(map.links).has(link)
    }
  }

  cheapest = forest.cheapest(map)
  BuildForests { cheapest, since: Map.of(cheapest.links, link => (link, 0)), archive: Archive(map) }
}

// The network has become `map`. Earlier builds may still be going on, and each is still held to the
// cheapest forest of its own time.
pub fn BuildForests.begin_build(edit self, map: Network, now: Build) {
  require now > @latest
  claim @knows(map)
  claim every link: Link {
    every build: Build {
      @began_with(link, build)
        == if build < now {
          (old self).began_with(link, build)
        } else {
          forest_of(map.links).has(link)
        }
    }
  }

  cheapest = forest.cheapest(map)
  since = Map.of(cheapest.links, link => (link, @since.get(link) else now))
  for link, from in @since {
    invariant every other: Link {
      every build: Build {
        covers(@past, other, build)
          == (covers(old @past, other, build)
            or (not _rest.has(other)
              and not since.has(other)
              and @since.get(other) is some(start)
              and start <= build < now))
      }
    }

    invariant every other, terms in @past {
      every later, term in terms {
        term.from < term.until
          and term.until
            <= (if _rest.has(other) or since.has(other) { @since.get(other) else now } else { now })
          and every earlier in 0..later { terms[earlier].until <= term.from }
      }
    }

    if not since.has(link) {
      @past.get_or_insert(link, []).push(Term { from, until: now })
    }
  }

  @cheapest = cheapest
  @since = since
  @latest = now
}

// Whether the link was in the cheapest forest at this build's tick.
pub fn BuildForests.began_with(self, link: Link, build: Build) -> Bool {
  claim result
    == ((@since.get(link) is some(start) and start <= build) or covers(@past, link, build))

  if @since.get(link) is some(from) and from <= build { return true }
  terms = @past.get(link) else return false
  terms.get(terms.partition_point(term => term.until <= build)) is some(next) and next.from <= build
}

spec fn covers(past: Map<Link, List<Term>>, link: Link, build: Build) -> Bool {
  past.get(link) is some(terms) and terms.any(term => term.from <= build < term.until)
}

pub fn BuildForests.is_in_cheapest(self, link: Link) -> Bool { @since.has(link) }

// This is for any change but a notice.
pub fn BuildForests.record_change(edit self, tick: Tick, change: Change) {
  @archive.record_change(tick, change)
}

pub fn BuildForests.record_rise(edit self, link: Link, price: Price) {
  @archive.record_rise(link, price)
}

// Whether the build began with this link in its forest, or rises have since brought it in.
pub fn BuildForests.admits(edit self, link: Link, build: Build, chooser: Site) -> Bool {
  claim result == ((old self).began_with(link, build) or @stand_ins.has((link, build)))

  // Only a link of the raised prices' forest stands in, and only in this build.
  claim every entry: (Link, Build) {
    if @stand_ins.has(entry) and not (old @stand_ins).has(entry) {
      entry == (link, build) and every map: Network {
        if @archive.shows(map, build) { forest_of(map.links).has(link) }
      }
    }
  }

  if @began_with(link, build) or @stand_ins.has((link, build)) { return true }
  if not @archive.is_in_forest(link, build, chooser) { return false }
  @stand_ins.add((link, build))
  true
}
