import random
import ./prices
import ./script
import ./rounds { Choice, model_growth }
import ./samples {
  model_forest, nested_network, random_network, random_outages, random_script, rank,
}

const rough = Conditions { loss: 30, duplication: 20, max_delay: 20, seed: 1 }

fn expect_cheapest(map: Network, outcome: Outcome) {
  expect outcome.progress.all(stage => stage is :finished(_))
  expect outcome.links == model_forest(map.site_count(), map.links)

  // Each link of the tree comes from exactly one merge or join.
  announced = outcome.history.filter_map(entry => match entry.milestone {
    :merge(link, _) | :join(link, _, _, _) => some(link)
    :crash(_) | :recovery(_) | :change(_) | :drop(_) => none
  })

  expect announced.sorted_by(link => rank(link)) == outcome.links
  expect_model_history(map, outcome.history)

  // The paper's bound is 5 N log N + 2 E messages, and telling everyone the end takes N more.
  var levels = 0
  while 1 << levels < map.site_count() { levels += 1 }
  expect outcome.traffic.messages <= (5 * levels + 1) * map.site_count() + 2 * map.links.size
}

// The merges and joins are the model's. Timing decides a host's level, but it has to be a higher
// fragment that has already formed, and that the link's other end belongs to.
fn expect_model_history(map: Network, history: [Entry]) {
  growth = model_growth(map)
  var choices = List<Choice>(), formed = Set<Fragment>()
  for entry in history {
    match entry.milestone {
      :merge(link, level) => {
        choices.push(Choice { link, from: link.low, level: level - 1, is_merge: true })
        for end in [link.low, link.high] {
          half = Fragment { level: level - 1, core: growth.cores[level - 1][end] }
          expect level == 1 or formed.has(half)
        }

        _ = formed.add(Fragment { level, core: link })
      }
      :join(link, newcomer, level, host) => {
        choices.push(Choice { link, from: newcomer, level, is_merge: false })
        expect host.level > level and formed.has(host)
        expect host.core == growth.cores[host.level][link.low + link.high - newcomer]
      }
      :crash(_) | :recovery(_) => {}
      :change(_) | :drop(_) => panic("nothing was changed")
    }
  }

  expect choices.size == growth.choices.size and Set.of(choices) == Set.of(growth.choices)
  expect history.map(entry => entry.time).is_sorted()
}

test "the sites build the model's forest" (seed: Int) {
  var rng = random.new(seed)
  map = random_network(edit rng, 24)
  expect_cheapest(map, run(map, [], Conditions { ..rough, seed }))
}

test "the sites build the model's forest, however bad the links" (conditions: Conditions) {
  set_time_limit(120s)  // At a loss of 99%, a round trip takes ten thousand tries.
  var rng = random.new(conditions.seed)
  map = random_network(edit rng, 4)
  expect_cheapest(map, run(map, [], conditions))
}

test "equal prices are settled by endpoint numbers" {
  square = prices.parse("2 3 1\n0 3 1\n1 2 1\n0 1 1")
  ends = run(square, [], rough).links.map(link => (link.low, link.high))
  expect ends == [(0, 1), (0, 3), (1, 2)]
}

test "each part of a disconnected network gets its own tree" {
  map = prices.parse("0 2 4\n1 3 2\n3 5 9\n1 5 3\n4")
  outcome = run(map, [], rough)
  expect_cheapest(map, outcome)
  expect outcome.parts == [0, 1, 0, 1, 4, 1]
}

test "an empty network has nothing to do" { expect run(prices.parse(""), [], rough).links == [] }

// Each site goes down up to three times, and always comes back.
fn passing_outages(edit rng: random.Rng, map: Network) -> List<Incident> {
  random_outages(edit rng, map.site_count(), turn_counts: [0, 2, 4, 6], gaps: [2, 50, 600])
}

test "crashes change nothing about the forest, if every site recovers" (seed: Int) {
  var rng = random.new(seed)
  map = random_network(edit rng, 16)
  incidents = passing_outages(edit rng, map)
  expect_cheapest(map, run(map, incidents, Conditions { ..rough, seed }))
}

test "merges and joins at high levels are the model's" {
  var highest_merge = 0, highest_newcomer = 0, widest_gap = 0
  for seed in 0..100 {
    var rng = random.new(seed)
    map = nested_network(edit rng, 48)
    outcome = run(map, passing_outages(edit rng, map), Conditions { ..rough, seed })
    expect_cheapest(map, outcome)
    for entry in outcome.history {
      if entry.milestone is :merge(_, level) { highest_merge = max(highest_merge, level) }
      if entry.milestone is :join(_, _, level, host) {
        highest_newcomer = max(highest_newcomer, level)
        widest_gap = max(widest_gap, host.level - level)
      }
    }
  }

  expect highest_merge >= 4 and highest_newcomer >= 3 and widest_gap >= 2
}

test "a site that stays down holds up only its own part" (seed: Int, tick: u8) {
  var rng = random.new(seed)
  map = random_network(edit rng, 12)
  victim = rng.below(map.site_count())
  incidents = [Incident { tick, what: :crash(victim) }]
  outcome = run(map, incidents, Conditions { ..rough, seed })
  model = model_forest(map.site_count(), map.links)
  expect outcome.links.all(link => model.has(link))
  for site, part in outcome.parts {
    expect part == outcome.parts[victim] or outcome.progress[site] is :finished(_)
  }
}

test "a script that's cut short holds up only the parts where it leaves a site down" (seed: Int) {
  var rng = random.new(seed)
  map = random_network(edit rng, 12)
  var incidents = passing_outages(edit rng, map)
  incidents.truncate(rng.below(incidents.size + 1))
  outcome = run(map, incidents, Conditions { ..rough, seed })

  // A site's crashes and recoveries take turns.
  sites = List.filled_by(map.site_count(), site => site)
  down = sites.filter(site => {
    turns =
      incidents.count(incident => incident.what == :crash(site) or incident.what == :recover(site))
    turns % 2 == 1
  })

  for site, part in outcome.parts {
    expect outcome.is_down[site] == down.has(site)
    expect outcome.progress[site] is :finished(_) or down.any(other => outcome.parts[other] == part)
  }
}

test "an outage may last as long as a script can say" {
  map = prices.parse("0 1 1\n1 2 2")
  outcome = run(map, script.parse("0 crash 1\n9223372036854775807 recover 1", map), rough)
  expect_cheapest(map, outcome)
  expect outcome.progress.all(stage => stage is :finished(tick) and tick > Int.max_value())
}

test "whenever changes come, each part with no site down finishes with the model's tree" (
  seed: Int,
) {
  var rng = random.new(seed)
  for max_sites in [3, 5, 12] {
    map = random_network(edit rng, max_sites)
    story = random_script(edit rng, map)
    outcome = run(map, story.incidents, Conditions { ..rough, max_delay: rng.between(1, 9), seed })
    model = model_forest(map.site_count(), story.links)
    for site, stage in outcome.progress { expect (stage == :retired) == story.retired.has(site) }
    for part in Set.of(outcome.parts) {
      sites =
        List.filled_by(map.site_count(), site => site).filter(site => outcome.parts[site] == part)
      if sites.all(site => outcome.progress[site].is_done()) {
        expect outcome.links.filter(link => sites.has(link.low))
          == model.filter(link => sites.has(link.low))
      } else {
        expect sites.any(site => story.down.has(site) and not story.retired.has(site))
      }
    }
  }
}

// Read from the sites themselves: the links that one end holds, unless the other end has moved on
// to a later build, or the link was cut after that build began.
fn World.held_links(self, cut_at: Map<Ends, Tick>) -> List<Link> {
  var held = Map<Ends, Link>()  // The two ends may have it at different prices.
  for site, station in @stations {
    for edge, link in station.links() {
      given_up_at = max(@stations[link.other_end(site)].build, cut_at.get(link.ends()) else 0)
      if station.node.state.marks[edge] == :chosen and given_up_at <= station.build {
        held[link.ends()] = link
      }
    }
  }

  held.values()
}

// One piece of news, and the links that the sites held before and after it.
data Step { news: News, held_before: List<Link>, held_after: List<Link> }

fn steps_of(map: Network, incidents: [Incident], conditions: Conditions) -> List<Step> {
  var world = World(map, incidents, conditions)
  var referee = Referee(world.atlas.map)
  var cut_at = Map<Ends, Tick>(), held = List<Link>(), steps = List<Step>()
  while world.transport.next_news() is some(news) {
    if news is :changed(tick, change) {
      for link in change.severed() { cut_at[link.ends()] = tick }
    }

    world.follow(news, edit referee)
    held_before = replace(edit held, world.held_links(cut_at))
    steps.push(Step { news, held_before, held_after: held })
  }

  steps
}

fn ends_of(links: [Link]) -> Set<Ends> { Set.of(links.map(link => link.ends())) }

test "chosen links never form a cycle, even while sites are in different builds" (seed: Int) {
  var rng = random.new(seed)
  map = random_network(edit rng, 8)
  story = random_script(edit rng, map)
  conditions = Conditions { ..rough, max_delay: rng.between(1, 9), seed }
  steps = steps_of(map, story.incidents, conditions)
  for step in steps {
    expect model_forest(map.site_count(), step.held_after).size == step.held_after.size
  }

  reported = run(map, story.incidents, conditions).links
  expect ends_of(reported) == ends_of(steps[steps.size - 1].held_after)
}

// For each of the script's changes, whether it repeats a link's price, or raises that of one that
// no site holds at its turn.
fn find_notices(map: Network, incidents: [Incident], conditions: Conditions) -> List<Bool> {
  steps_of(map, incidents, conditions).filter_map(step => {
    :changed(_, change) = step.news else return none
    :reprice(link, price) = change else return some(false)
    is_held = ends_of(step.held_before).has(link.ends())
    some(price == link.price or (price > link.price and not is_held))
  })
}

test "a site counts as finished only since its part's last change, or a notice of its own" (
  seed: Int,
) {
  var rng = random.new(seed)
  map = random_network(edit rng, 5)
  story = random_script(edit rng, map)
  conditions = Conditions { ..rough, max_delay: 2, seed }
  outcome = run(map, story.incidents, conditions)
  is_notice = find_notices(map, story.incidents, conditions)
  for at, incident in story.incidents.filter(line => line.what is :change(_)) {
    links: List<Link> = match incident.what {
      :change(:add(link) | :reprice(link, _) | :cut(link)) => [link]
      :change(:retire(_, own)) => own
      :crash(_) | :recover(_) => []
    }

    ends = links.flat_map(link => [link.low, link.high])
    for site, part in outcome.parts {
      is_touched = if is_notice[at] {
        ends.has(site)
      } else {
        ends.any(end => outcome.parts[end] == part)
      }

      if is_touched and outcome.progress[site] is :finished(time) { expect time >= incident.tick }
    }
  }
}
