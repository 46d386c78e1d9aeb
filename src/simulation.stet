// Runs a station at each site of a network until nothing more can happen.
import ./agenda { Time }
import ./changes { Change, Notice }
import ./choices { Choices }
import ./forest { forest_of, part_of }
import ./forest_proofs { has_no_cycle, same_parts, spans_itself }
import ./messages { Edge, Build, Fragment, Stamped }
import ./method { Action }
import ./network { Ends, Link, Network, Price, Site, links_at }
import ./node { Node }
import ./referee { Progress, Referee }
import ./script { Incident, changes_in, is_left_down, left_down }
import ./station { Station }
import ./switchboard { Switchboard }
import ./transport { Conditions, News, Traffic, Transport }

pub type Milestone =
  | merge(core: Link, level: Size)
  | join(Link, newcomer: Site, level: Size, host: Fragment)
  | crash(Site)
  | recovery(Site)
  | change(Change)
  | drop(Ends)

pub data Entry { time: Time, milestone: Milestone }

// This describes the final network, where a retired site is alone and counts as finished.
pub data Outcome {
  history: List<Entry>,
  links: List<Link>,         // those chosen and not given up, cheapest first
  parts: List<Site>,         // for each site, the lowest one in its part of the network
  finished_at: List<Time?>,  // for each site, when it learned that its tree was complete
  is_down: List<Bool>,       // for each site, whether the script left it down
  traffic: Traffic,
  early_questions: Int,
}

pub spec fn Outcome.has_finished(self, site: Int) -> Bool {
  0 <= site < @finished_at.size and @finished_at[site] is not none
}

pub fn Outcome.is_finished(self) -> Bool {
  claim result == every site in 0..@finished_at.size { @has_finished(site) }

  @finished_at.all(time => time is not none)
}

type World {
  map: Network,
  stations: List<Station>,
  transport: Transport,
  board: Switchboard = Switchboard(),
  finished_at: List<Time?>,    // for each site, when it finished the build that it's in
  pending: List<Change> = [],  // not in `map` yet: this tick's changes, and any notices before them
  // the sites that have yet to start over, and in which build
  unheard: Map<Site, agenda.Tick> = Map(),
  // those that have yet to learn of a notice, and its tick
  unheard_notices: Map<Site, agenda.Tick> = Map(),
  rebuild_ends: List<Site> = [],     // the ends of this tick's changes, apart from notices
  notice_ends: List<Site> = [],      // the ends of this tick's notices
  own_links: List<List<Link>> = [],  // each site's links in `map`, once there has been a change
  choices: Choices = Choices(),
  standing: Set<Ends> = Set(),
  history: List<Entry> = [],
  early_questions: Int = 0,
}
  claim @transport.links == @map.links
  claim every method { @map.numbers == (old @map).numbers }
  claim every site, own in @own_links { own == links_at(@map.links, site) }

  // Once a site has heard of any change, it and the transport agree on what each edge stands for.
  claim every site, station in @stations {
    station.node.state.site == site
      and (@unheard.has(site)
        or @board.fits(site, links_at(@map.links, site), station.node.state.links))
  }

pub fn run(map: Network, incidents: [Incident], conditions: Conditions) -> Outcome {
  require every at in 1..incidents.size { incidents[at - 1].tick <= incidents[at].tick }

  spec links = changes.apply(map, changes_in(incidents)).links

  // A site that has finished has all of its links in the final network's cheapest forest, and no
  // others. Only a change can leave another link chosen anywhere.
  claim every link in result.links {
    if changes_in(incidents).is_empty()
        or result.has_finished(link.low)
        or result.has_finished(link.high) {
      forest_of(links).has(link)
    }
  }

  claim every link in result.links { links.has(link) }
  claim result.finished_at.size == map.site_count()
  claim every link in forest_of(links) {
    if result.has_finished(link.low) or result.has_finished(link.high) { result.links.has(link) }
  }

  claim if result.is_finished() { result.links == forest_of(links) }
  claim has_no_cycle(result.links)

  // Every site is in its own part of the network, and the finished trees connect just those parts.
  claim result.parts.size == map.site_count()
  claim every site, part in result.parts { part == part_of(links, site) }
  claim every link in links { result.parts[link.low] == result.parts[link.high] } by {
    spans_itself(links)
  }

  claim every site, part in result.parts {
    if result.is_finished() { part == part_of(result.links, site) }
  } by {
    same_parts(links, site)
  }

  // A run that returns has finished each part in which the script left no site down.
  claim result.is_down.size == map.site_count()
  claim every site, is_down in result.is_down { is_down == is_left_down(incidents, site) }
  claim every site, part in result.parts {
    result.has_finished(site)
      or any other, its_part in result.parts { its_part == part and result.is_down[other] }
  }

  claim if not result.is_down.has(true) { result.is_finished() }

  var world = World(map, incidents, conditions), referee = Referee(world.map)
  while world.transport.next_news() is some(news) {
    invariant referee.knows(world.map) and world.map.numbers == map.numbers

    world.follow(news, edit referee)
  }

  if incidents.last() is some(last) and not world.pending.is_empty() {
    world.update_map(last.tick, edit referee)
  }

  // These come from the script, so a line that the run missed can't excuse a wrong tree or a stall.
  is_down = left_down(incidents, map.site_count())
  if world.map.links != changes.apply(map, changes_in(incidents)).links {
    panic("the run missed a change")
  }

  builds = world.stations.map(station => station.build)
  due = List<Build>.filled_by(builds.size, site => world.unheard.get(site) else builds[site])
  changed_at = last_changes(incidents, referee.forests.cheapest.parts, due)
  is_outdated = List.filled_by(builds.size, site => builds[site] < changed_at[site])
  finished_at = world.finish_times(incidents, is_outdated)
  is_finished = finished_at.map(time => time is not none)
  progress = List.filled_by(builds.size, site => progress_of(is_finished[site], is_outdated[site]))
  referee.check_stalls(is_finished, is_down)
  Outcome {
    history: world.history,
    links: referee.final_links(world.map, world.choices, builds, progress),
    parts: referee.forests.cheapest.parts,
    finished_at,
    is_down,
    traffic: world.transport.traffic,
    early_questions: world.early_questions,
  }
}

// A site hasn't really finished if a later build has been called for in its part.
fn World.finish_times(self, incidents: [Incident], is_outdated: [Bool]) -> List<Time?> {
  var times = copy @finished_at
  for site, is_behind in is_outdated {
    if is_behind { times[site] = none }
  }

  for incident in incidents {
    if incident.what is :change(:retire(site, _)) { times[site] = incident.tick }
  }

  times
}

table progress_of(is_finished: Bool, is_outdated: Bool) -> Progress {
  true  | _     => :finished
  false | true  => :outdated
  false | false => :building
}

// For each site, the tick of the last change to a link of any site in its part, or else 0. `due`
// has the build that each site is in or has yet to start, and a later notice doesn't count.
fn last_changes(incidents: [Incident], parts: [Site], due: [Build]) -> List<agenda.Tick> {
  claim result.size == parts.size
  claim if changes_in(incidents).is_empty() {
    every tick in result { tick == 0 }
  }

  var latest = List<agenda.Tick>.filled(parts.size, 0)
  for incident in incidents {
    :change(change) = incident.what else continue
    for site in change.ends() {
      if incident.tick <= due[site] { latest[parts[site]] = incident.tick }
    }
  }

  parts.map(part => latest[part])
}

pub fn nodes_for(map: Network) -> List<Node> {
  // Each site gets a node, with all of its own links and no others.
  claim result.size == map.site_count()
  claim every site, node in result {
    node.state.site == site and node.state.links == links_at(map.links, site)
  }

  own_links = links_by_site(map)
  List.filled_by(map.site_count(), site => Node(site, own_links[site]))
}

fn links_by_site(map: Network) -> List<List<Link>> {
  claim result.size == map.site_count()
  claim every site, own in result { own == links_at(map.links, site) }

  var own_links = List.filled(map.site_count(), List<Link>())
  for at, link in map.links {
    invariant every site, own in own_links { own == links_at(map.links[..at], site) }

    own_links[link.low].push(link)
    own_links[link.high].push(link)
  }

  own_links
}

// The changes at tick 0 come before any site starts, so they're made here and need no rebuild.
fn World.new(listed: Network, incidents: [Incident], conditions: Conditions) -> World {
  map = changes.apply(listed, changes_in(incidents.filter(incident => incident.tick == 0)))
  World {
    stations: nodes_for(map).map(node => Station(node)),
    transport: Transport(map, incidents, conditions),
    finished_at: List.filled(map.site_count(), none),
    map,
  }
}

fn World.follow(edit self, news: News, edit referee: Referee) {
  proved require referee.knows(@map)
  claim referee.knows(@map)

  match news {
    :started(site) => @wake(site, edit referee)
    :crashed(site) => @record(:crash(site))
    :recovered(site) => {
      @record(:recovery(site))
      if @unheard_notices.get(site) is some(tick) and tick < @transport.now() {
        @unheard_notices.swap_remove(site)
      }

      match @unheard.get(site) {
        none => @wake(site, edit referee)  // It may have been down from the start.
        some(tick) => if tick < @transport.now() { @tell(site, edit referee) }
      }
    }
    :changed(tick, change) => @note(tick, change, edit referee)
    :settled(tick) => @settle(tick, edit referee)
    :delivered(site, edge, batch) => for stamped in batch {
      @deliver(site, edge, stamped, edit referee)
    }
  }
}

// A change goes in the history at once, but its ends are told only when the tick is settled.
fn World.note(edit self, tick: agenda.Tick, change: Change, edit referee: Referee) {
  // Any link's repeat, or a spare link's rise, gets its line in the history, and calls on no site
  // to start over.
  claim if change is :reprice(link, price)
      and link.high < old @stations.size
      and (price == link.price or (price > link.price and (old self).is_spare(link))) {
    @history.size == old @history.size + 1
      and @transport.traffic == (old @transport).traffic
      and @unheard == old @unheard
      and @rebuild_ends == old @rebuild_ends
  }

  @record(:change(change))
  for site in change.ends() { @finished_at[site] = none }
  if tick == 0 { return }
  @pending.push(change)
  if change is :reprice(link, price) and @is_notice(link, price) {
    return @give_notice(link, Notice { tick, price }, edit referee)
  }

  referee.witness_change(tick, change)
  @rebuild_ends.extend(change.ends())
  for site in change.ends() { @unheard[site] = tick }
  for link in change.severed() {
    @choices.cut(link)
    @drop_link(link)
  }
}

fn World.is_notice(self, link: Link, price: Price) -> Bool {
  price == link.price or (price > link.price and @is_spare(link))
}

// This goes only by the choices that the link's own ends have announced.
fn World.is_spare(self, link: Link) -> Bool {
  not @choices.is_chosen_in(link, max(@stations[link.low].build, @stations[link.high].build))
}

// The price is left at both ends now, so that one that's down finds it before it next acts.
fn World.give_notice(edit self, link: Link, notice: Notice, edit referee: Referee) {
  if @own_links.is_empty() { @own_links = links_by_site(@map) }
  referee.witness_notice(link, notice)
  for site in [link.low, link.high] {
    @stations[site].take_notice(link, notice)
    @unheard_notices[site] = notice.tick
    @notice_ends.push(site)
  }
}

// All of a tick's changes are made together, so that they share one build.
fn World.settle(edit self, tick: agenda.Tick, edit referee: Referee) {
  proved require referee.knows(@map)
  claim referee.knows(@map)

  // Notices alone cost no message and no drop.
  claim if (old @rebuild_ends).is_empty() {
    @history == old @history and @transport.traffic == (old @transport).traffic
  }

  if not @rebuild_ends.is_empty() { @update_map(tick, edit referee) }
  for site in replace(edit @rebuild_ends, []) {
    if not @transport.is_down[site] { @tell(site, edit referee) }
  }

  for site in replace(edit @notice_ends, []) {
    if @transport.is_down[site] { continue }
    @unheard_notices.swap_remove(site)
    @note_finish(site)
  }
}

// This takes a pass over the whole network, so notices alone wait for the end of the run.
fn World.update_map(edit self, tick: agenda.Tick, edit referee: Referee) {
  claim referee.knows(@map)

  batch = replace(edit @pending, [])
  map = changes.apply(@map, batch)
  own_links = links_by_site(map)
  var board = Switchboard()
  for site, station in @stations {
    invariant every other, its in @stations {
      if other < site {
        @unheard.has(other) or board.fits(other, own_links[other], its.node.state.links)
      } else {
        board.is_direct(other)
      }
    }

    if @unheard.has(site) { continue }
    if station.notices.is_empty() and station.node.state.links == own_links[site] { continue }
    if Set.of(station.latest_links()) != Set.of(own_links[site]) {
      panic("a site's links or prices aren't the network's")
    }

    board.fit(site, own_links[site], station.node.state.links)
  }

  referee.begin_build(map, tick)
  @transport.rewire(map, batch.flat_map(change => change.severed()))
  @map = map
  @own_links = own_links
  @board = board
}

// A site joins the build of its latest change, however late it hears, and doesn't begin another.
fn World.tell(edit self, site: Site, edit referee: Referee) {
  tick = @unheard.swap_remove(site) else return
  actions = @stations[site].start_over(tick, @own_links[site])
  @board.fit(site, @own_links[site], @stations[site].node.state.links)
  @give_up_links(site)
  @perform(site, actions, edit referee)
}

fn World.wake(edit self, site: Site, edit referee: Referee) {
  has_notices = not @stations[site].notices.is_empty()
  actions = @stations[site].wake()
  if has_notices {
    @board.fit(site, @own_links[site], @stations[site].node.state.links)
  }

  @perform(site, actions, edit referee)
}

fn World.deliver(edit self, site: Site, arrival: Edge, stamped: Stamped, edit referee: Referee) {
  edge = @board.inward(site, arrival)
  if @stations[site].is_early_question(edge, stamped) { @early_questions += 1 }
  build = @stations[site].build
  actions = @stations[site].respond(edge, stamped)
  if @stations[site].build != build {
    @board.fit(site, @own_links[site], @stations[site].node.state.links)
    @give_up_links(site)
  }

  @perform(site, actions, edit referee)
}

fn World.perform(edit self, site: Site, actions: [Action], edit referee: Referee) {
  require not @unheard.has(site)

  // Each message goes out from this site, and its choices and no others are judged and recorded.
  spec links = (old @stations)[site].node.state.links
  claim every action in actions {
    match action {
      :send(way, said) => Transport.send(
        from: site,
        edge: (old @board).outward(site, way),
        message: Stamped { build: (old @stations)[site].build, message: said },
      ) called
      :choose(edge) => links.get(edge) is some(own)
        and Referee.witness_choice(link: own) called
        and Choices.add(link: own) called
      else => true
    }
  }

  claim before Referee.witness_choice(_, link) {
    any action in actions { action is :choose(edge) and links.get(edge) == link }
  }

  claim before Choices.add(_, added, _) { Referee.witness_choice(link: added) returned _ }

  build = @stations[site].build
  for action in actions {
    match action {
      :send(edge, message) =>
        @transport.send(site, @board.outward(site, edge), Stamped { build, message })
      :choose(edge) => {
        link = @stations[site].node.state.links[edge]
        referee.witness_choice(link, build, site, @choices)
        @choices.add(link, build)
      }
      :merge(edge, level) => {
        link = @stations[site].node.state.links[edge]
        @stand(link, :merge(link, level))
      }
      :absorb(edge, level, host) => {
        link = @stations[site].latest(@stations[site].node.state.links[edge])
        @stand(link, :join(link, link.other_end(site), level, host))
      }
    }
  }

  @note_finish(site)
}

fn World.note_finish(edit self, site: Site) {
  if @unheard_notices.has(site) { return }
  if @stations[site].node.is_finished() and @finished_at[site] is none {
    @finished_at[site] = @transport.now()
  }
}

// A request to connect may arrive after its sender has started over, and so given the link up.
fn World.stand(edit self, link: Link, milestone: Milestone) {
  if @stations[link.low].build != @stations[link.high].build { return }
  if not @standing.add(link.ends()) { panic("a link was made to stand twice") }
  @record(milestone)
}

// The site has just started over.
fn World.give_up_links(edit self, site: Site) {
  @finished_at[site] = none
  for link in copy @stations[site].node.state.links { @drop_link(link) }
}

fn World.drop_link(edit self, link: Link) {
  if @standing.swap_remove(link.ends()) { @record(:drop(link.ends())) }
}

fn World.record(edit self, milestone: Milestone) {
  @history.push(Entry { time: @transport.now(), milestone })
}
