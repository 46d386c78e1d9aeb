// Watches a run with the whole map in hand, and stops the program if a site ever makes a wrong
// choice. Nothing that it knows reaches a site.
import ./forest { Forest, forest_of, part_of }
import ./network { Link, Network }

pub type Referee { pub readonly cheapest: Forest, allowed: Set<Link>, chosen: Set<Link> = Set() }
  claim every link in @allowed { @cheapest.links.has(link) }
  claim every link in @chosen { @cheapest.links.has(link) }

pub fn Referee.new(map: Network) -> Referee {
  claim result.cheapest.links == forest_of(map.links)
  claim result.cheapest.parts.size == map.site_count()
  claim every site, part in result.cheapest.parts { part == part_of(map.links, site) }
  claim result.chosen.is_empty()

  cheapest = forest.cheapest(map)
  Referee { cheapest, allowed: Set.of(cheapest.links) }
}

pub fn Referee.witness_choice(edit self, link: Link) {
  // A wrong choice is never passed over, and a right one is never left out.
  claim @cheapest.links.has(link) and @chosen.has(link)

  // The referee never fills in a link for the sites, or forgets one that they chose.
  claim every other: Link {
    @chosen.has(other) == (other == link or (old @chosen).has(other))
  }

  if not @allowed.has(link) { panic("a site chose a link that isn't in the cheapest tree") }
  _ = @chosen.add(link)
}

// The links that were chosen, cheapest first. `is_finished` says which sites think that they're
// done.
pub fn Referee.final_links(self, is_finished: [Bool]) -> List<Link> {
  claim result == @cheapest.links.filter(link => @chosen.has(link))
  claim every link in @cheapest.links {
    if is_finished[link.low] or is_finished[link.high] { result.has(link) }
  }

  for link in @cheapest.links {
    if (is_finished[link.low] or is_finished[link.high]) and not @chosen.has(link) {
      panic("a site finished before its tree was complete")
    }
  }

  @cheapest.links.filter(link => @chosen.has(link))
}

// Once nothing more can happen, a site may be unfinished only if one in its part is down.
pub fn Referee.check_stalls(self, is_finished: [Bool], is_down: [Bool]) {
  require is_finished.size == @cheapest.parts.size, is_down.size == @cheapest.parts.size
  claim every site, part in @cheapest.parts {
    is_finished[site]
      or any other, its_part in @cheapest.parts { its_part == part and is_down[other] }
  }

  var is_held_up = List.filled(@cheapest.parts.size, false)
  for site, part in @cheapest.parts {
    invariant every lowest, is_held in is_held_up {
      if is_held {
        any other in 0..site { @cheapest.parts[other] == lowest and is_down[other] }
      }
    }

    if is_down[site] { is_held_up[part] = true }
  }

  for site, part in @cheapest.parts {
    if not is_finished[site] and not is_held_up[part] { panic("a site stalled for no reason") }
  }
}
