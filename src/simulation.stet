// Runs a node at each site of a network until nothing more can happen.
import ./agenda { Time }
import ./forest { forest_of, part_of }
import ./forest_proofs { has_no_cycle, never_has_a_cycle, same_parts }
import ./messages { Edge, Fragment, Stamped }
import ./method { Action }
import ./network { Link, Network, Site, links_at }
import ./node { Node }
import ./referee { Progress, Referee }
import ./script { Incident, is_left_down, left_down }
import ./station { Station }
import ./transport { Conditions, Traffic, Transport }

pub type Milestone =
  | merge(core: Link, level: Size)
  | join(Link, newcomer: Site, level: Size, host: Fragment)
  | crash(Site)
  | recovery(Site)

pub data Entry { time: Time, milestone: Milestone }

pub data Outcome {
  history: List<Entry>,
  links: List<Link>,         // those that the sites chose, cheapest first
  parts: List<Site>,         // for each site, the lowest one in its part of the network
  finished_at: List<Time?>,  // for each site, when it learned that its tree was complete
  is_down: List<Bool>,       // for each site, whether the script left it down
  traffic: Traffic,
  early_questions: Int,
}

pub spec fn Outcome.has_finished(self, site: Int) -> Bool {
  0 <= site < @finished_at.size and @finished_at[site] is not none
}

pub fn Outcome.is_finished(self) -> Bool {
  claim result == every site in 0..@finished_at.size { @has_finished(site) }

  @finished_at.all(time => time is not none)
}

type World {
  stations: List<Station>,
  transport: Transport,
  finished_at: List<Time?>,
  history: List<Entry> = [],
  early_questions: Int = 0,
}
  // The nodes and the transport agree on which link each edge stands for.
  claim every site, station in @stations {
    station.node.state.site == site and station.node.state.links == links_at(@transport.links, site)
  }

pub fn run(map: Network, incidents: [Incident], conditions: Conditions) -> Outcome {
  require every at in 1..incidents.size { incidents[at - 1].tick <= incidents[at].tick }

  // Only links of the cheapest forest are chosen, and all of those at a site that has finished.
  claim every link in result.links { forest_of(map.links).has(link) }
  claim result.finished_at.size == map.site_count()
  claim every link in forest_of(map.links) {
    if result.has_finished(link.low) or result.has_finished(link.high) { result.links.has(link) }
  }

  claim if result.is_finished() { result.links == forest_of(map.links) }
  claim has_no_cycle(result.links) by { never_has_a_cycle(map.links, result.links) }

  // Every site is in its own part of the network, and the finished trees connect just those parts.
  claim result.parts.size == map.site_count()
  claim every site, part in result.parts { part == part_of(map.links, site) }
  claim every link in map.links { result.parts[link.low] == result.parts[link.high] }
  claim every site, part in result.parts {
    if result.is_finished() { part == part_of(result.links, site) }
  } by {
    same_parts(map.links, site)
  }

  // A run that returns has finished each part in which the script left no site down.
  claim result.is_down.size == map.site_count()
  claim every site, is_down in result.is_down { is_down == is_left_down(incidents, site) }
  claim every site, part in result.parts {
    result.has_finished(site)
      or any other, its_part in result.parts { its_part == part and result.is_down[other] }
  }

  claim if not result.is_down.has(true) { result.is_finished() }

  var world = World(map, incidents, conditions), judge = Referee(map)
  while world.transport.next_news() is some(news) {
    match news {
      :started(site) => world.wake(site, edit judge)
      :crashed(site) => world.record(:crash(site))
      :recovered(site) => {
        world.record(:recovery(site))
        world.wake(site, edit judge)  // It may have been down from the start.
      }
      :delivered(site, edge, batch) => for stamped in batch {
        world.deliver(site, edge, stamped, edit judge)
      }
    }
  }

  is_finished = world.finished_at.map(time => time is not none)

  epochs = world.stations.map(station => station.epoch)
  progress = is_finished.map(is_done => if is_done { Progress.finished } else { :building })

  // This comes from the script, so a recovery that the transport missed can't excuse a stall.
  is_down = left_down(incidents, map.site_count())
  judge.check_stalls(is_finished, is_down)
  Outcome {
    history: world.history,
    links: judge.final_links(map, epochs, progress),
    parts: judge.cheapest.parts,
    finished_at: world.finished_at,
    is_down,
    traffic: world.transport.traffic,
    early_questions: world.early_questions,
  }
}

pub fn nodes_for(map: Network) -> List<Node> {
  // Each site gets a node, with all of its own links and no others.
  claim result.size == map.site_count()
  claim every site, node in result {
    node.state.site == site and node.state.links == links_at(map.links, site)
  }

  var own_links = List.filled(map.site_count(), List<Link>())
  for at, link in map.links {
    invariant every site, own in own_links { own == links_at(map.links[..at], site) }

    own_links[link.low].push(link)
    own_links[link.high].push(link)
  }

  List.filled_by(map.site_count(), site => Node(site, own_links[site]))
}

fn World.new(map: Network, incidents: [Incident], conditions: Conditions) -> World {
  claim result.transport.links == map.links

  World {
    stations: nodes_for(map).map(node => Station(node)),
    transport: Transport(map, incidents, conditions),
    finished_at: List.filled(map.site_count(), none),
  }
}

fn World.wake(edit self, site: Site, edit judge: Referee) {
  actions = @stations[site].wake()
  @perform(site, actions, edit judge)
}

fn World.deliver(edit self, site: Site, edge: Edge, stamped: Stamped, edit judge: Referee) {
  if @stations[site].is_early_question(edge, stamped) { @early_questions += 1 }
  actions = @stations[site].receive(edge, stamped)
  @perform(site, actions, edit judge)
}

fn World.perform(edit self, site: Site, actions: [Action], edit judge: Referee) {
  // Each message goes out from this site, and the referee hears of its choices and no others.
  spec links = (old @stations)[site].node.state.links
  claim every action in actions {
    match action {
      :send(way, said) => Transport.send(from: site, edge: way, message: Stamped {
        epoch: (old @stations)[site].epoch,
        message: said,
      }) called
      :choose(edge) => links.get(edge) is some(own) and Referee.witness_choice(link: own) called
      else => true
    }
  }

  claim before Referee.witness_choice(_, link) {
    any action in actions { action is :choose(edge) and links.get(edge) == link }
  }

  epoch = @stations[site].epoch
  for action in actions {
    match action {
      :send(edge, message) => @transport.send(site, edge, Stamped { epoch, message })
      :choose(edge) => judge.witness_choice(@stations[site].node.state.links[edge], epoch)
      :merge(edge, level) => @record(:merge(@stations[site].node.state.links[edge], level))
      :absorb(edge, level, host) => {
        link = @stations[site].node.state.links[edge]
        @record(:join(link, link.other_end(site), level, host))
      }
    }
  }

  if @stations[site].node.is_finished() and @finished_at[site] is none {
    @finished_at[site] = @transport.now()
  }
}

fn World.record(edit self, milestone: Milestone) {
  @history.push(Entry { time: @transport.now(), milestone })
}
