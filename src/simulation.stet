// Runs a station at each site of a network until nothing more can happen.
import ./agenda { Tick, Time }
import ./atlas { Atlas, links_by_site }
import ./changes { Change, Notice }
import ./choices { Choices }
import ./forest { forest_of, part_of }
import ./forest_proofs { has_no_cycle, same_parts, spans_itself }
import ./messages { Build, Edge, Fragment, Stamped }
import ./method { Action }
import ./network { Ends, Link, Network, Price, Site, links_at }
import ./node { Node }
import ./referee { Referee }
import ./roster { Progress, Roster }
import ./script { Incident, changes_in, is_left_down, left_down }
import ./station { Station }
import ./switchboard { Switchboard }
import ./transport { Conditions, News, Traffic, Transport }

pub type Milestone =
  | merge(core: Link, level: Size)
  | join(Link, newcomer: Site, level: Size, host: Fragment)
  | crash(Site)
  | recovery(Site)
  | change(Change)
  | drop(Ends)

pub data Entry { time: Time, milestone: Milestone }

// This describes the final network, where a retired site is alone.
pub data Outcome {
  history: List<Entry>,
  links: List<Link>,         // those chosen and not given up, cheapest first
  parts: List<Site>,         // for each site, the lowest one in its part of the network
  progress: List<Progress>,  // for each site, whether it finished, and when
  is_down: List<Bool>,       // for each site, whether the script left it down
  traffic: Traffic,
  early_questions: Int,
}

pub spec fn Outcome.is_done(self, site: Int) -> Bool {
  0 <= site < @progress.size and @progress[site] is :finished(_) | :retired
}

pub fn Outcome.is_finished(self) -> Bool {
  claim result == every site in 0..@progress.size { @is_done(site) }

  @progress.all(stage => stage.is_done())
}

type World {
  atlas: Atlas,
  stations: List<Station>,
  transport: Transport,
  board: Switchboard = Switchboard(),
  roster: Roster,
  pending: List<Change> = [],  // not in the atlas yet: this tick's changes, and earlier notices
  choices: Choices = Choices(),
  standing: Set<Ends> = Set(),
  history: List<Entry> = [],
  early_questions: Int = 0,
}
  claim @transport.links == @atlas.map.links
  claim every method { @atlas.map.numbers == (old @atlas).map.numbers }

  // Once a site has heard of any change, it and the transport agree on what each edge stands for.
  claim every site, station in @stations {
    station.node.state.site == site
      and (@roster.must_start_over(site)
        or @board.fits(site, links_at(@atlas.map.links, site), station.links()))
  }

pub fn run(map: Network, incidents: [Incident], conditions: Conditions) -> Outcome {
  require every at in 1..incidents.size { incidents[at - 1].tick <= incidents[at].tick }

  spec links = changes.apply(map, changes_in(incidents)).links

  // A site that has finished has all of its links in the final network's cheapest forest, and no
  // others. Only a change can leave another link chosen anywhere.
  claim every link in result.links {
    if changes_in(incidents).is_empty() or result.is_done(link.low) or result.is_done(link.high) {
      forest_of(links).has(link)
    }
  }

  claim every link in result.links { links.has(link) }
  claim result.progress.size == map.site_count()
  claim every link in forest_of(links) {
    if result.is_done(link.low) or result.is_done(link.high) { result.links.has(link) }
  }

  claim if result.is_finished() { result.links == forest_of(links) }
  claim has_no_cycle(result.links)

  // Every site is in its own part of the network, and the finished trees connect just those parts.
  claim result.parts.size == map.site_count()
  claim every site, part in result.parts { part == part_of(links, site) }
  claim every link in links { result.parts[link.low] == result.parts[link.high] } by {
    spans_itself(links)
  }

  claim every site, part in result.parts {
    if result.is_finished() { part == part_of(result.links, site) }
  } by {
    same_parts(links, site)
  }

  // A run that returns has finished each part in which the script left no site down.
  claim result.is_down.size == map.site_count()
  claim every site, is_down in result.is_down { is_down == is_left_down(incidents, site) }
  claim every site, part in result.parts {
    result.is_done(site)
      or any other, its_part in result.parts { its_part == part and result.is_down[other] }
  }

  claim if not result.is_down.has(true) { result.is_finished() }

  var world = World(map, incidents, conditions), referee = Referee(world.atlas.map)
  while world.transport.next_news() is some(news) {
    invariant referee.knows(world.atlas.map) and world.atlas.map.numbers == map.numbers

    world.follow(news, edit referee)
  }

  if incidents.last() is some(last) and not world.pending.is_empty() {
    world.update_map(last.tick, edit referee)
  }

  // These come from the script, so a line that the run missed can't excuse a wrong tree or a stall.
  is_down = left_down(incidents, map.site_count())
  if world.atlas.map.links != changes.apply(map, changes_in(incidents)).links {
    panic("the run missed a change")
  }

  builds = world.stations.map(station => station.build)
  parts = referee.forests.cheapest.parts
  progress = world.roster.progress(incidents, parts, builds)
  referee.check_stalls(progress, is_down)
  Outcome {
    history: world.history,
    links: referee.final_links(world.atlas.map, world.choices, builds, progress),
    parts,
    progress,
    is_down,
    traffic: world.transport.traffic,
    early_questions: world.early_questions,
  }
}

pub fn nodes_for(map: Network) -> List<Node> {
  // Each site gets a node, with all of its own links and no others.
  claim result.size == map.site_count()
  claim every site, node in result {
    node.state.site == site and node.state.links == links_at(map.links, site)
  }

  own_links = links_by_site(map)
  List.filled_by(map.site_count(), site => Node(site, own_links[site]))
}

// The changes at tick 0 come before any site starts, so they're made here and need no rebuild.
fn World.new(listed: Network, incidents: [Incident], conditions: Conditions) -> World {
  map = changes.apply(listed, changes_in(incidents.filter(incident => incident.tick == 0)))
  World {
    stations: nodes_for(map).map(node => Station(node)),
    transport: Transport(map, incidents, conditions),
    roster: Roster(map.site_count()),
    atlas: Atlas(map),
  }
}

fn World.follow(edit self, news: News, edit referee: Referee) {
  proved require referee.knows(@atlas.map)
  claim referee.knows(@atlas.map)

  match news {
    :started(site) => @prompt(site, :wake, edit referee)
    :crashed(site) => @record(:crash(site))
    :recovered(site) => {
      @record(:recovery(site))
      if @roster.awaits_settling(site) { return }
      @prompt(site, :catch_up, edit referee)
      @prompt(site, :wake, edit referee)  // It may have been down from the start.
    }
    :changed(tick, change) => @note(tick, change, edit referee)
    :settled(tick) => @settle(tick, edit referee)
    :delivered(site, edge, batch) => for stamped in batch {
      @prompt(site, :message(edge, stamped), edit referee)
    }
  }
}

// A change goes in the history at once, but its ends are told only when the tick is settled.
fn World.note(edit self, tick: Tick, change: Change, edit referee: Referee) {
  // Any link's repeat, or a spare link's rise, gets its line in the history, and calls on no site
  // to start over.
  claim if change is :reprice(link, price)
      and link.high < old @stations.size
      and (price == link.price or (price > link.price and (old self).is_spare(link))) {
    @history.size == old @history.size + 1
      and @transport.traffic == (old @transport).traffic
      and @roster.rebuilders == (old @roster).rebuilders
      and every site: Site { @roster.due_build(site) == (old @roster).due_build(site) }
  }

  @record(:change(change))
  if tick == 0 {
    // The sites were given the network with this change made, so there's nothing to learn.
    for site in change.ends() { @roster.unfinish(site) }
    return
  }

  @pending.push(change)
  if change is :reprice(link, price) and @is_notice(link, price) {
    return @give_notice(link, Notice { tick, price }, edit referee)
  }

  referee.witness_change(tick, change)
  for site in change.ends() { @roster.post_change(site, tick) }
  for link in change.severed() {
    @choices.cut(link)
    @drop_link(link)
  }
}

fn World.is_notice(self, link: Link, price: Price) -> Bool {
  price == link.price or (price > link.price and @is_spare(link))
}

// This goes only by the choices that the link's own ends have announced.
fn World.is_spare(self, link: Link) -> Bool {
  not @choices.is_chosen_in(link, max(@stations[link.low].build, @stations[link.high].build))
}

// The price is left at both ends now, so that one that's down finds it before it next acts.
fn World.give_notice(edit self, link: Link, notice: Notice, edit referee: Referee) {
  referee.witness_notice(link, notice)
  for site in [link.low, link.high] {
    @stations[site].take_notice(link, notice)
    @roster.post_notice(site, notice.tick)
  }
}

// All of a tick's changes are made together, so that they share one build.
fn World.settle(edit self, tick: Tick, edit referee: Referee) {
  proved require referee.knows(@atlas.map)
  claim referee.knows(@atlas.map)

  // Notices alone cost no message and no drop.
  claim if (old @roster).rebuilders.is_empty() {
    @history == old @history and @transport.traffic == (old @transport).traffic
  }

  if not @roster.rebuilders.is_empty() { @update_map(tick, edit referee) }
  for site in @roster.settle(tick) {
    if not @transport.is_down[site] { @prompt(site, :catch_up, edit referee) }
  }
}

// This takes a pass over the whole network, so notices alone wait for the end of the run.
fn World.update_map(edit self, tick: Tick, edit referee: Referee) {
  claim referee.knows(@atlas.map)

  batch = replace(edit @pending, [])
  map = changes.apply(@atlas.map, batch)
  own_links = links_by_site(map)
  var board = Switchboard()
  for site, station in @stations {
    invariant every other, its in @stations {
      if other < site {
        @roster.must_start_over(other) or board.fits(other, own_links[other], its.links())
      } else {
        board.is_direct(other)
      }
    }

    if @roster.must_start_over(site) { continue }
    own = own_links[site]
    if station.notices.is_empty() and station.links() == own { continue }
    if Set.of(station.latest_links()) != Set.of(own) {
      panic("a site's links or prices aren't the network's")
    }

    board.fit(site, own, station.links())
  }

  referee.begin_build(map, tick)
  @transport.rewire(map, batch.flat_map(change => change.severed()))
  @atlas = Atlas(map, own_links)
  @board = board
}

// What can set a site to work.
type Prompt = wake | catch_up | message(Edge, Stamped)

// Gives a site its turn, and carries out all that it does. It's inline because every message comes
// through here.
inline fn World.prompt(edit self, site: Site, prompt: Prompt, edit referee: Referee) {
  // Catching up on notices alone costs no message and no drop.
  claim if prompt is :catch_up and not (old @roster).must_start_over(site) {
    @history == old @history
      and @transport.traffic == (old @transport).traffic
      and every other: Site { @roster.due_build(other) == (old @roster).due_build(other) }
  }

  edit station = @stations[site]
  was_in = station.build
  wakes_to_notices = prompt is :wake and not station.notices.is_empty()
  actions: List<Action> = match prompt {
    :wake => station.wake()
    :catch_up => match @roster.catch_up(site) {
      some(build) => station.start_over(build, @atlas.own_links(site))
      none => []
    }
    :message(arrival, stamped) => {
      edge = @board.inward(site, arrival)
      if station.is_early_question(edge, stamped) { @early_questions += 1 }
      station.respond(edge, stamped)
    }
  }

  // These are the only times that a site sorts its links again, which can move them to other edges.
  has_started_over = station.build != was_in
  if has_started_over or wakes_to_notices {
    @board.fit(site, @atlas.own_links(site), station.links())
  }

  if has_started_over { @give_up_links(site) }
  @perform(site, actions, edit referee)
  if @stations[site].node.is_finished() { @roster.finish(site, @transport.now()) }
}

fn World.perform(edit self, site: Site, actions: [Action], edit referee: Referee) {
  require not @roster.must_start_over(site)

  // Each message goes out from this site, and its choices and no others are judged and recorded.
  spec links = (old @stations)[site].links()
  claim every action in actions {
    match action {
      :send(way, said) => Transport.send(
        from: site,
        edge: (old @board).outward(site, way),
        message: Stamped { build: (old @stations)[site].build, message: said },
      ) called
      :choose(edge) => links.get(edge) is some(own)
        and Referee.witness_choice(link: own) called
        and Choices.add(link: own) called
      else => true
    }
  }

  claim before Referee.witness_choice(_, link) {
    any action in actions { action is :choose(edge) and links.get(edge) == link }
  }

  claim before Choices.add(_, added, _) { Referee.witness_choice(link: added) returned _ }

  build = @stations[site].build
  for action in actions {
    match action {
      :send(edge, message) =>
        @transport.send(site, @board.outward(site, edge), Stamped { build, message })
      :choose(edge) => {
        link = @stations[site].links()[edge]
        referee.witness_choice(link, build, site, @choices)
        @choices.add(link, build)
      }
      :merge(edge, level) => {
        link = @stations[site].links()[edge]
        @stand(link, :merge(link, level))
      }
      :absorb(edge, level, host) => {
        link = @stations[site].latest(@stations[site].links()[edge])
        @stand(link, :join(link, link.other_end(site), level, host))
      }
    }
  }
}

// A request to connect may arrive after its sender has started over, and so given the link up.
fn World.stand(edit self, link: Link, milestone: Milestone) {
  if @stations[link.low].build != @stations[link.high].build { return }
  if not @standing.add(link.ends()) { panic("a link was made to stand twice") }
  @record(milestone)
}

// The site has just started over.
fn World.give_up_links(edit self, site: Site) {
  @roster.unfinish(site)
  for edge in 0..@stations[site].links().size { @drop_link(@stations[site].links()[edge]) }
}

fn World.drop_link(edit self, link: Link) {
  if @standing.swap_remove(link.ends()) { @record(:drop(link.ends())) }
}

fn World.record(edit self, milestone: Milestone) {
  @history.push(Entry { time: @transport.now(), milestone })
}
