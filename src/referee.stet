// Watches a run with the whole map in hand, and stops the program if a site ever makes a wrong
// choice. Nothing that it works out from the map reaches a site.
import ./agenda { Tick }
import ./build_forests { BuildForests }
import ./changes { Change, Notice }
import ./choices { Choices }
import ./forest { forest_of }
import ./forest_proofs { has_no_cycle, never_has_a_cycle }
import ./holdings { Holdings }
import ./messages { Build }
import ./network { Ends, Link, Network, Price, Site }
import ./peaks { Peaks }
import ./roster { Progress }

pub type Referee {
  pub readonly forests: BuildForests,
  rises: Map<Ends, Peaks> = Map(),
  holdings: Holdings,
}

// The referee's answer is the one for this network.
pub spec fn Referee.knows(self, map: Network) -> Bool { @forests.knows(map) }

pub fn Referee.new(map: Network) -> Referee {
  claim result.knows(map)

  Referee { forests: BuildForests(map), holdings: Holdings(map.site_count()) }
}

// The network has become `map`, and builds from `now` on are held to it.
pub fn Referee.begin_build(edit self, map: Network, now: Build) {
  claim @knows(map) and BuildForests.begin_build(_, map, now) returned _

  @forests.begin_build(map, now)
}

// This is for any change but a notice.
pub fn Referee.witness_change(edit self, tick: Tick, change: Change) {
  @forests.record_change(tick, change)
  for link in change.severed() { @holdings.release(link.low, link.high) }
}

// A repeat is left out, since it gives `approves` no reason to let a choice off.
pub fn Referee.witness_notice(edit self, link: Link, notice: Notice) {
  if notice.price == link.price { return }
  @forests.record_rise(link, notice.price)
  @rises.get_or_insert(link.ends(), Peaks()).add(notice)
}

// The highest price that a rise has given the link since this build's tick.
fn Referee.raised_price(self, link: Link, build: Build) -> Price? {
  rises = try @rises.get(link.ends())
  rises.highest_after(build)
}

// Stops the program unless this is a right choice. `earlier` has those that came before it.
pub fn Referee.witness_choice(
  edit self,
  link: Link,
  build: Build,
  chooser: Site,
  earlier: Choices,
) {
  // A wrong choice is never passed over.
  claim Referee.approves(_, link, build, chooser) returned true
  claim if @rises.is_empty() and @forests.stand_ins.is_empty() {
    (old @forests).began_with(link, build)
  }

  // Even a link that's approved is checked for a cycle.
  claim Holdings.choose(_, chooser, link, build) returned _

  if not @approves(link, build, chooser, earlier) {
    panic("a site chose a link that isn't in the cheapest tree")
  }

  @holdings.choose(chooser, link, build)
}

fn Referee.approves(edit self, link: Link, build: Build, chooser: Site, earlier: Choices) -> Bool {
  // No link is first chosen at a price that has since risen, or from outside its build's forest.
  claim if result and not earlier.was_chosen_since(link, build) {
    ((old @forests).began_with(link, build) or @forests.stand_ins.has((link, build)))
      and if @rises.get(link.ends()) is some(rises) {
        every rise in rises.all { rise.tick <= build or rise.price <= link.price }
      }
  }

  if @raised_price(link, build) is some(price) {
    // A site that lets a newcomer in goes by the newcomer's choice, and not by its own price.
    if earlier.was_chosen_since(link, build) { return true }
    if price > link.price { return false }
  }

  @forests.admits(link, build, chooser)
}

// The links that are still chosen, cheapest first. `map` is the network as it is now.
pub fn Referee.final_links(
  self,
  map: Network,
  choices: Choices,
  builds: [Build],
  progress: [Progress],
) -> List<Link> {
  require builds.size == map.site_count(), progress.size == map.site_count()
  proved require @forests.cheapest.links == forest_of(map.links)
  claim every link: Link {
    result.has(link) == (map.links.has(link) and choices.is_chosen(link, builds))
  }

  claim has_no_cycle(result)
  claim every link in @forests.cheapest.links {
    if progress[link.low].is_done() or progress[link.high].is_done() { result.has(link) }
  }

  claim if every stage in progress { stage.is_done() } { result == @forests.cheapest.links }

  // Only between outdated sites can a link be left over from an earlier build.
  claim every link in result {
    @forests.cheapest.links.has(link)
      or (progress[link.low] == :outdated and progress[link.high] == :outdated)
  }

  claim if not progress.has(:outdated) {
    result == @forests.cheapest.links.filter(link => choices.is_chosen(link, builds))
  }

  for link in @forests.cheapest.links {
    if (progress[link.low].is_done() or progress[link.high].is_done())
        and not choices.is_chosen(link, builds) {
      panic("a site finished before its tree was complete")
    }
  }

  right = @forests.cheapest.links.filter(link => choices.is_chosen(link, builds))
  left_over =
    map.links.filter(link => choices.is_chosen(link, builds) and not @forests.is_in_cheapest(link))
  proof never_has_a_cycle(map.links, right)
  if left_over.is_empty() { return right }
  if left_over.any(link => progress[link.low] != :outdated or progress[link.high] != :outdated) {
    panic("a site kept a link that's no longer in the cheapest tree")
  }

  held = Network(map.numbers, right + left_over)
  if forest.cheapest(held).links != held.links { panic("the chosen links form a cycle") }
  proof never_has_a_cycle(held.links, held.links)
  held.links
}

// Once nothing more can happen, a site may be unfinished only if one in its part is down.
pub fn Referee.check_stalls(self, progress: [Progress], is_down: [Bool]) {
  require progress.size == @forests.cheapest.parts.size,
    is_down.size == @forests.cheapest.parts.size
  claim every site, part in @forests.cheapest.parts {
    progress[site].is_done()
      or any other, its_part in @forests.cheapest.parts { its_part == part and is_down[other] }
  }

  var is_held_up = List.filled(@forests.cheapest.parts.size, false)
  for site, part in @forests.cheapest.parts {
    invariant every lowest, is_held in is_held_up {
      if is_held {
        any other in 0..site { @forests.cheapest.parts[other] == lowest and is_down[other] }
      }
    }

    if is_down[site] { is_held_up[part] = true }
  }

  for site, part in @forests.cheapest.parts {
    if not progress[site].is_done() and not is_held_up[part] {
      panic("a site stalled for no reason")
    }
  }
}
