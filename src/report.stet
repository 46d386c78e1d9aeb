// Words the outcome of a run for the operator.
import ./changes { Change }
import ./difference
import ./forest
import ./network { Ends, Link, Network, Site }
import ./simulation { Milestone, Outcome }

// One connected part of the network, and the links that were chosen in it.
data Part { sites: List<Site> = [], links: List<Link> = [] }

// The sections are the history, each part's tree, what the changes came to, and the totals. `map`
// is the price list's network.
pub fn describe(map: Network, outcome: Outcome) -> Text {
  var text = ""
  for entry in outcome.history {
    text.add("tick {entry.time}: {describe_milestone(map, entry.milestone)}\n")
  }

  if not outcome.history.is_empty() { text.add("\n") }
  var retired = List<Site>()
  for part in parts_of(outcome) {
    if part.sites is [site] and outcome.progress[site] == :retired {
      retired.push(site)
    } else {
      text.add("{describe_part(map, outcome, part)}\n")
    }
  }

  if not retired.is_empty() { text.add("retired {list_sites(map, retired)}\n\n") }
  if outcome.is_finished() and outcome.history.any(entry => entry.milestone is :change(_)) {
    text.add("{describe_difference(map, outcome.links)}\n")
  }

  text.add("{describe_total(outcome)}\n")
  text.add("{describe_traffic(outcome)}\n")
  text
}

fn name(map: Network, link: Link) -> Text { name_ends(map, link.ends()) }

fn name_ends(map: Network, ends: Ends) -> Text {
  "{map.numbers[ends.low]}-{map.numbers[ends.high]}"
}

fn describe_milestone(map: Network, milestone: Milestone) -> Text {
  match milestone {
    :merge(core, level) => "merge over {name(map, core)}: two level {level - 1} fragments"
      + " become level {level} fragment {name(map, core)}"
    :join(link, newcomer, level, host) => {
      core = host.core else panic("a host is above level 0, so it has a core")
      "join over {name(map, link)}: site {map.numbers[newcomer]}'s level {level} fragment"
        + " joins level {host.level} fragment {name(map, core)}"
    }
    :crash(site) => "site {map.numbers[site]} crashes"
    :recovery(site) => "site {map.numbers[site]} recovers"
    :change(change) => describe_change(map, change)
    :drop(ends) => "drop {name_ends(map, ends)}"
  }
}

fn describe_change(map: Network, change: Change) -> Text {
  match change {
    :add(link) => "link {name(map, link)} is added, price {link.price}"
    :reprice(link, price) => "link {name(map, link)} goes from price {link.price} to {price}"
    :cut(link) => "link {name(map, link)} is cut"
    :retire(site, _) => "site {map.numbers[site]} retires"
  }
}

// In order of their lowest sites.
fn parts_of(outcome: Outcome) -> List<Part> {
  // No site is left out, and each is listed with just the sites of its own part.
  claim every site in 0..outcome.parts.size {
    any part in result { part.sites.has(site) }
  }

  claim every part in result {
    every site in part.sites {
      every other, lowest in outcome.parts {
        part.sites.has(other) == (outcome.parts.get(site) == lowest)
      }
    }
  }

  // Each part lists all of the links that were chosen in it, and no others.
  claim every part in result {
    every site in part.sites {
      part.links == links_in(outcome.links, outcome.parts, outcome.parts[site])
    }
  }

  var parts = Map<Site, Part>()
  for site, lowest in outcome.parts {
    invariant groups(parts, outcome.parts[..site])
    invariant every _, part in parts { part.links.is_empty() }

    parts.get_or_insert(lowest, Part {}).sites.push(site)
  }

  for at, link in outcome.links {
    invariant groups(parts, outcome.parts)
    invariant every lowest, part in parts {
      part.links == links_in(outcome.links[..at], outcome.parts, lowest)
    }

    parts[outcome.parts[link.low]].links.push(link)
  }

  parts.values()
}

spec fn links_in(links: [Link], lowest_of: [Site], lowest: Site) -> [Link] {
  links.filter(link => lowest_of.get(link.low) == lowest)
}

// Each site is filed under the lowest one in its part, and nowhere else.
spec fn groups(parts: Map<Site, Part>, lowest_of: [Site]) -> Bool {
  (every site, lowest in lowest_of {
    parts.get(lowest) is some(part) and any listed in part.sites { listed == site }
  })
    and every lowest, part in parts {
      every site in part.sites { lowest_of.get(site) == lowest }
    }
}

fn describe_part(map: Network, outcome: Outcome, part: Part) -> Text {
  // A part is called a tree just when every one of its sites has finished.
  claim if every site in part.sites { outcome.progress.get(site) is some(:finished(_)) } {
    result.starts_with("tree of ")
  } else {
    result.starts_with("unfinished part of ")
  }

  times = part.sites.filter_map(site => outcome.progress[site].finished_at())
  is_finished = times.size == part.sites.size
  var text = if is_finished {
    last = times.max() else panic("a part has a site")
    "tree of {list_sites(map, part.sites)}, finished at tick {last}\n"
  } else {
    down = part.sites.filter(site => outcome.is_down[site])
    "unfinished part of {list_sites(map, part.sites)}, with {list_sites(map, down)} down\n"
  }

  for link in part.links { text.add("  link {name(map, link)}, price {link.price}\n") }
  label = if is_finished { "cost" } else { "cost so far" }
  text.add("  {label} {cost(part.links)}\n")
  text
}

// The sites may never have finished the price list's backbone, so it's worked out centrally.
fn describe_difference(map: Network, links: [Link]) -> Text {
  listed = forest.cheapest(map).links
  net = difference.between(listed, links)
  var text = "against the price list's backbone, cost {cost(listed)}\n"
  for link in net.removed { text.add("  remove {name(map, link)}, price {link.price}\n") }
  for link in net.added { text.add("  add {name(map, link)}, price {link.price}\n") }
  for (link, price) in net.repriced {
    text.add("  keep {name(map, link)}, price {link.price} to {price}\n")
  }

  text
}

fn list_sites(map: Network, sites: [Site]) -> Text {
  numbers = sites.map(site => "{map.numbers[site]}").join(" ")
  if sites.size == 1 { "site {numbers}" } else { "sites {numbers}" }
}

// Prices can add up to more than an Int holds.
fn cost(links: [Link]) -> i128 {
  claim result == links.sum(link => link.price)

  var total: i128 = 0
  for link in links { total += link.price }
  total
}

fn describe_total(outcome: Outcome) -> Text {
  // A cost is called the total just when every site has finished.
  claim result.starts_with(if outcome.is_finished() { "total cost " } else { "unfinished, " })

  label = if outcome.is_finished() { "total cost" } else { "unfinished, with a cost so far of" }
  "{label} {cost(outcome.links)}"
}

fn describe_traffic(outcome: Outcome) -> Text {
  traffic = outcome.traffic
  "messages {traffic.messages}, early questions {outcome.early_questions},"
    + " retries {traffic.retries}, packets lost {traffic.lost}, duplicated {traffic.duplicated}"
}
