// Watches a run with the whole map in hand, and stops the program if a site ever makes a wrong
// choice. Nothing that it works out from the map reaches a site.
import ./agenda { Tick }
import ./archive { Archive }
import ./changes { Change, Notice }
import ./choices { Choices }
import ./forest { Forest, forest_of, part_of }
import ./forest_proofs { has_no_cycle, never_has_a_cycle }
import ./holdings { Holdings }
import ./messages { Build }
import ./network { Ends, Link, Network, Price, Site }
import ./peaks { Peaks }

// How far a site has got. It's outdated if it's still in a build from before its part's last
// change.
pub type Progress = outdated | building | finished

// A link was in the cheapest forest from one build until just before another.
data Term { from: Build, until: Build }

pub type Referee {
  pub readonly cheapest: Forest,  // of the network as it is now
  latest: Build = 0,
  since: Map<Link, Build>,  // when each of that forest's links came into it
  past: Map<Link, List<Term>> = Map(),
  holdings: Holdings,
  archive: Archive,
  rises: Map<Ends, Peaks> = Map(),
  stand_ins: Set<(Link, Build)> = Set(),  // the links that rises have brought into a build's forest
}
  claim every link: Link { @since.has(link) == @cheapest.links.has(link) }
  claim every _, build in @since { build <= @latest }
  claim every _, terms in @past {
    every term in terms { term.from < term.until <= @latest }
  }

  // A link's terms are in order, so they can be searched.
  claim every link, terms in @past {
    every later, term in terms {
      term.until <= (@since.get(link) else @latest)
        and every earlier in 0..later { terms[earlier].until <= term.from }
    }
  }

// The referee's answer is the one for this network.
pub spec fn Referee.knows(self, map: Network) -> Bool {
  @cheapest.links == forest_of(map.links)
    and @cheapest.parts.size == map.numbers.size
    and every site, part in @cheapest.parts { part == part_of(map.links, site) }
}

pub fn Referee.new(map: Network) -> Referee {
  claim result.knows(map)
  claim every link: Link {
    every build: Build { result.allows(link, build) == forest_of(map.links).has(link) }
  }

  cheapest = forest.cheapest(map)
  Referee {
    cheapest,
    since: Map.of(cheapest.links, link => (link, 0)),
    holdings: Holdings(map.site_count()),
    archive: Archive(map),
  }
}

// The network has become `map`. Earlier builds may still be going on, and each is still held to the
// cheapest forest of its own time.
pub fn Referee.begin_build(edit self, map: Network, now: Build) {
  require now > @latest
  claim @knows(map)
  claim every link: Link {
    every build: Build {
      @allows(link, build)
        == if build < now { (old self).allows(link, build) } else { forest_of(map.links).has(link) }
    }
  }

  cheapest = forest.cheapest(map)
  since = Map.of(cheapest.links, link => (link, @since.get(link) else now))
  for link, from in @since {
    invariant every other: Link {
      every build: Build {
        covers(@past, other, build)
          == (covers(old @past, other, build)
            or (not _rest.has(other)
              and not since.has(other)
              and @since.get(other) is some(start)
              and start <= build < now))
      }
    }

    invariant every other, terms in @past {
      every later, term in terms {
        term.from < term.until
          and term.until
            <= (if _rest.has(other) or since.has(other) { @since.get(other) else now } else { now })
          and every earlier in 0..later { terms[earlier].until <= term.from }
      }
    }

    if not since.has(link) {
      @past.get_or_insert(link, []).push(Term { from, until: now })
    }
  }

  @cheapest = cheapest
  @since = since
  @latest = now
}

fn Referee.allows(self, link: Link, build: Build) -> Bool {
  claim result
    == ((@since.get(link) is some(start) and start <= build) or covers(@past, link, build))

  if @since.get(link) is some(from) and from <= build { return true }
  terms = @past.get(link) else return false
  terms.get(terms.partition_point(term => term.until <= build)) is some(next) and next.from <= build
}

spec fn covers(past: Map<Link, List<Term>>, link: Link, build: Build) -> Bool {
  past.get(link) is some(terms) and terms.any(term => term.from <= build < term.until)
}

// This is for any change but a notice.
pub fn Referee.witness_change(edit self, tick: Tick, change: Change) {
  @archive.record_change(tick, change)
  for link in change.severed() { @holdings.release(link.low, link.high) }
}

// A repeat is left out, since it gives `approves` no reason to let a choice off.
pub fn Referee.witness_notice(edit self, link: Link, notice: Notice) {
  if notice.price == link.price { return }
  @archive.record_rise(link, notice.price)
  @rises.get_or_insert(link.ends(), Peaks()).add(notice)
}

// The highest price that a rise has given the link since this build's tick.
fn Referee.raised_price(self, link: Link, build: Build) -> Price? {
  rises = try @rises.get(link.ends())
  rises.highest_after(build)
}

// Lets the link in if rises have brought it into this build's forest. That takes a search, so it's
// put off until a choice isn't approved.
pub fn Referee.reconsider(edit self, link: Link, build: Build, chooser: Site) {
  // Only a link of that forest is let in, and only to this build.
  claim every entry: (Link, Build) {
    if @stand_ins.has(entry) and not (old @stand_ins).has(entry) {
      entry == (link, build) and every map: Network {
        if @archive.shows(map, build) { forest_of(map.links).has(link) }
      }
    }
  }

  if @archive.is_in_forest(link, build, chooser) { @stand_ins.add((link, build)) }
}

pub fn Referee.approves(self, link: Link, build: Build, earlier: Choices) -> Bool {
  // No link is first chosen at a price that has since risen, or from outside its build's forest.
  claim if result and not earlier.was_chosen_since(link, build) {
    (@allows(link, build) or @stand_ins.has((link, build)))
      and if @rises.get(link.ends()) is some(rises) {
        every rise in rises.all { rise.tick <= build or rise.price <= link.price }
      }
  }

  if @raised_price(link, build) is some(price) {
    // A site that lets a newcomer in goes by the newcomer's choice, and not by its own price.
    if earlier.was_chosen_since(link, build) { return true }
    if price > link.price { return false }
  }

  @allows(link, build) or @stand_ins.has((link, build))
}

pub fn Referee.witness_choice(
  edit self,
  link: Link,
  build: Build,
  chooser: Site,
  earlier: Choices,
) {
  // A wrong choice is never passed over, and a right one is never left out.
  claim (old self).approves(link, build, earlier)
  claim if @rises.is_empty() and @stand_ins.is_empty() { (old self).allows(link, build) }

  // Even a link that's approved is checked for a cycle.
  claim Holdings.choose(_, chooser, link, build) returned _

  if not @approves(link, build, earlier) {
    panic("a site chose a link that isn't in the cheapest tree")
  }

  @holdings.choose(chooser, link, build)
}

// The links that are still chosen, cheapest first. `map` is the network as it is now.
pub fn Referee.final_links(
  self,
  map: Network,
  choices: Choices,
  builds: [Build],
  progress: [Progress],
) -> List<Link> {
  require builds.size == map.site_count(), progress.size == map.site_count()
  proved require @cheapest.links == forest_of(map.links)
  claim every link: Link {
    result.has(link) == (map.links.has(link) and choices.is_chosen(link, builds))
  }

  claim has_no_cycle(result)
  claim every link in @cheapest.links {
    if progress[link.low] == :finished or progress[link.high] == :finished { result.has(link) }
  }

  claim if every stage in progress { stage == :finished } { result == @cheapest.links }

  // Only between outdated sites can a link be left over from an earlier build.
  claim every link in result {
    @cheapest.links.has(link)
      or (progress[link.low] == :outdated and progress[link.high] == :outdated)
  }

  claim if not progress.has(:outdated) {
    result == @cheapest.links.filter(link => choices.is_chosen(link, builds))
  }

  for link in @cheapest.links {
    if (progress[link.low] == :finished or progress[link.high] == :finished)
        and not choices.is_chosen(link, builds) {
      panic("a site finished before its tree was complete")
    }
  }

  right = @cheapest.links.filter(link => choices.is_chosen(link, builds))
  left_over = map.links.filter(link => choices.is_chosen(link, builds) and not @since.has(link))
  proof never_has_a_cycle(map.links, right)
  if left_over.is_empty() { return right }
  if left_over.any(link => progress[link.low] != :outdated or progress[link.high] != :outdated) {
    panic("a site kept a link that's no longer in the cheapest tree")
  }

  held = Network(map.numbers, right + left_over)
  if forest.cheapest(held).links != held.links { panic("the chosen links form a cycle") }
  proof never_has_a_cycle(held.links, held.links)
  held.links
}

// Once nothing more can happen, a site may be unfinished only if one in its part is down.
pub fn Referee.check_stalls(self, is_finished: [Bool], is_down: [Bool]) {
  require is_finished.size == @cheapest.parts.size, is_down.size == @cheapest.parts.size
  claim every site, part in @cheapest.parts {
    is_finished[site]
      or any other, its_part in @cheapest.parts { its_part == part and is_down[other] }
  }

  var is_held_up = List.filled(@cheapest.parts.size, false)
  for site, part in @cheapest.parts {
    invariant every lowest, is_held in is_held_up {
      if is_held {
        any other in 0..site { @cheapest.parts[other] == lowest and is_down[other] }
      }
    }

    if is_down[site] { is_held_up[part] = true }
  }

  for site, part in @cheapest.parts {
    if not is_finished[site] and not is_held_up[part] { panic("a site stalled for no reason") }
  }
}
