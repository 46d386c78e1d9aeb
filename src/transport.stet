// Carries the sites' messages over simulated links, which lose, repeat and delay packets at random,
// and runs the timers that make a sender try again. It also plays the script. It takes sites down
// and up itself, and gives each change as news, for its caller to make and then `rewire` it.
import random
import ./agenda { Agenda, Tick, Time }
import ./changes { Change }
import ./channel { Channel, Ticket }
import ./messages { Edge, Stamped }
import ./network { Ends, Link, Network, Site, links_at }
import ./script { Incident }

// No number of retries could get through a loss of 100%.
pub type Loss = Int where 0 <= it <= 99
pub type Percent = Int where 0 <= it <= 100
pub type Delay = Int where it >= 1
pub data Conditions { loss: Loss, duplication: Percent, max_delay: Delay, seed: Int }

pub data Traffic { messages: Int = 0, retries: Int = 0, lost: Int = 0, duplicated: Int = 0 }

// One direction of a link. `edge` is what the receiving site calls that link, and is none once the
// link has been cut.
type Lane {
  from: Site,
  to: Site,
  edge: Edge? = none,
  channel: Channel = Channel(),
  retry_at: Time? = none,
}

fn Lane.is_cut(self) -> Bool { @edge is none }

// Each link's two lanes are next to each other.
type LaneId = Size

fn opposite(lane: LaneId) -> LaneId { lane ^ 1 }

type Event = start(Site) | incident(at: Size) | settle(Tick) | land(LaneId, Ticket) | retry(LaneId)

// Something that has happened at a site, or to the network.
pub type News =
  | started(Site)
  | crashed(Site)
  | recovered(Site)
  | changed(Tick, Change)
  | settled(Tick)                         // the script has no more lines for this tick
  | delivered(Site, Edge, List<Stamped>)  // in the order that they were sent

pub type Transport {
  conditions: Conditions,
  rng: random.Rng,
  agenda: Agenda<Event>,
  incidents: List<Incident>,
  lanes: List<Lane>,
  first_lanes: Map<Ends, LaneId>,  // for each link, the lane from its lower end
  outgoing: List<List<LaneId>>,    // for each site, by edge
  upcoming: List<Deque<Tick>>,     // for each site, when the script will next crash or recover it
  pub readonly is_down: List<Bool>,
  pub readonly traffic: Traffic = Traffic {},
  pub readonly links: ProofOnly<List<Link>>,
}
  claim is_wired(@links, @lanes, @outgoing)
  claim is_indexed(@lanes, @first_lanes)
  claim every _, id in @first_lanes { not @lanes[id].is_cut() and not @lanes[id + 1].is_cut() }
  claim every id, lane in @lanes { lane.is_cut() or is_listed(@first_lanes, id) }
  claim every method except [rewire] { @links == old @links }

  // A lane that has been cut is never used for a link again.
  claim every method {
    every id, lane in old @lanes {
      if lane.is_cut() { @lanes.get(id) is some(now) and now.is_cut() }
    }
  }

  // Whatever the script and the timers do, only `send` changes what was sent, and only a landing
  // changes the count delivered. `transmit` runs its caller's code, so the caller answers for it.
  claim every method except [send, transmit, rewire] { same_sent(old @lanes, @lanes, but: none) }
  claim every method except [next_news, land, transmit, rewire] {
    same_delivered(old @lanes, @lanes, but: none)
  }

// A site has a lane for each of its links. It leads to that link's other end, and arrives by the
// edge that stands for the same link there.
spec fn is_wired(links: [Link], lanes: [Lane], outgoing: [List<LaneId>]) -> Bool {
  every site, ids in outgoing {
    ids.size == links_at(links, site).size and every edge, link in links_at(links, site) {
      lanes.get(ids[edge]) is some(lane)
        and lane.from == site
        and lane.to == link.low + link.high - site
        and lane.edge is some(arrival)
        and links_at(links, lane.to).get(arrival) == link
    }
  }
}

spec fn is_indexed(lanes: [Lane], first_lanes: Map<Ends, LaneId>) -> Bool {
  every ends, id in first_lanes {
    id + 1 < lanes.size
      and (lanes[id].from, lanes[id].to) == (ends.low, ends.high)
      and (lanes[id + 1].from, lanes[id + 1].to) == (ends.high, ends.low)
  }
}

spec fn same_sent(was: [Lane], now: [Lane], but: Int?) -> Bool {
  now.size == was.size
    and every id, lane in now { id == but or lane.channel.sent == was[id].channel.sent }
}

spec fn same_delivered(was: [Lane], now: [Lane], but: Int?) -> Bool {
  now.size == was.size
    and every id, lane in now { id == but or lane.delivered() == was[id].delivered() }
}

spec fn Lane.delivered(self) -> Int { @channel.receiver.delivered }

// Whether the news has exactly the messages that have just been counted as delivered, in order, and
// is addressed to the far end of their lane.
spec fn accounts_for(news: News?, was: [Lane], now: [Lane]) -> Bool {
  some(:delivered(site, edge, batch)) = news else return same_delivered(was, now, but: none)
  any id, lane in now {
    same_delivered(was, now, but: id)
      and site == lane.to
      and lane.edge == edge
      and lane.delivered() == was[id].delivered() + batch.size
      and every at, message in batch { lane.channel.sent.get(was[id].delivered() + at) == message }
  }
}

// The incidents are in order of time.
pub fn Transport.new(map: Network, incidents: [Incident], conditions: Conditions) -> Transport {
  claim result.links == map.links

  var lanes = List<Lane>(), first_lanes = Map<Ends, LaneId>()
  outgoing = wire(map, edit lanes, edit first_lanes)

  // The script is added first, so it acts before anything else at the same tick.
  var agenda = Agenda.new<Event>(), upcoming = List.filled(map.site_count(), Deque<Tick>())
  for at, incident in incidents {
    agenda.add(incident.tick, :incident(at))
    if incident.what is :crash(site) | :recover(site) { upcoming[site].push_back(incident.tick) }
    if incidents.get(at + 1)?.tick != incident.tick {
      agenda.add(incident.tick, :settle(incident.tick))
    }
  }

  for site in 0..map.site_count() { agenda.add(0, :start(site)) }

  is_down = List.filled(map.site_count(), false)
  rng = random.new(conditions.seed)
  Transport {
    conditions,
    rng,
    agenda,
    incidents,
    lanes,
    first_lanes,
    outgoing,
    upcoming,
    is_down,
    links: proof_only(map.links),
  }
}

// Moves to a changed network. The lanes of the `severed` links are cut, and one that has been added
// again gets new ones. Every other link carries on with its messages, even if its edge has moved.
pub fn Transport.rewire(edit self, map: Network, severed: [Link]) {
  claim @links == map.links and keeps_channels(old @lanes, @lanes)
  claim every link in severed {
    if (old @first_lanes).get(link.ends()) is some(id) {
      @lanes[id].is_cut() and @lanes[id + 1].is_cut()
    }
  }

  // The lanes of links that were cut earlier pile up, so only those in use are visited.
  for _, id in @first_lanes {
    invariant every at, lane in @lanes {
      lane.is_cut()
        or any ends, first in @first_lanes { _rest.has(ends) and (at == first or at == first + 1) }
    }

    @lanes[id].edge = none
    @lanes[id + 1].edge = none
  }

  for link in severed { @first_lanes.swap_remove(link.ends()) }
  prove every id, lane in old @lanes { not (lane.is_cut() and is_listed(@first_lanes, id)) }
  prove every link in severed {
    if (old @first_lanes).get(link.ends()) is some(id) {
      not is_listed(@first_lanes, id) and not is_listed(@first_lanes, id + 1)
    }
  }

  @outgoing = wire(map, edit @lanes, edit @first_lanes)
  @links = proof_only(map.links)
}

spec fn is_listed(first_lanes: Map<Ends, LaneId>, id: Int) -> Bool {
  any _, first in first_lanes { id == first or id == first + 1 }
}

spec fn keeps_channels(was: [Lane], now: [Lane]) -> Bool {
  was.size <= now.size and every id, lane in was { now[id].channel == lane.channel }
}

// Gives each link the lanes that are listed for it, or else new ones, and leaves the rest cut.
// Returns each site's outgoing lanes.
fn wire(
  map: Network,
  edit lanes: List<Lane>,
  edit first_lanes: Map<Ends, LaneId>,
) -> List<List<LaneId>> {
  proved require is_indexed(lanes, first_lanes), every lane in lanes { lane.is_cut() }
  claim is_wired(map.links, lanes, result) and is_indexed(lanes, first_lanes)
  claim every _, id in first_lanes { not lanes[id].is_cut() and not lanes[id + 1].is_cut() }
  claim keeps_channels(old lanes, lanes)
  claim every id in 0..old lanes.size { lanes[id].is_cut() or is_listed(old first_lanes, id) }
  claim every id, lane in lanes { lane.is_cut() or is_listed(first_lanes, id) }

  var outgoing = List.filled(map.site_count(), List<LaneId>())

  // The links come cheapest first, which is also how each site numbers its edges.
  for at, link in map.links {
    invariant is_wired(map.links[..at], lanes, outgoing)
    invariant is_indexed(lanes, first_lanes) and keeps_channels(old lanes, lanes)
    invariant every ends, first in first_lanes {
      first >= old lanes.size or (old first_lanes).get(ends) == first
    }

    invariant every lane in 0..old lanes.size {
      lanes[lane].is_cut() or is_listed(old first_lanes, lane)
    }

    invariant every other, lane in lanes {
      lane.is_cut() or any _, first in first_lanes {
        (other == first or other == first + 1)
          and not lanes[first].is_cut()
          and not lanes[first + 1].is_cut()
      }
    }

    id = first_lanes.get_or_insert(link.ends(), lanes.size)
    if id == lanes.size {
      lanes.push(Lane { from: link.low, to: link.high })
      lanes.push(Lane { from: link.high, to: link.low })
    }

    if not (lanes[id].is_cut() and lanes[id + 1].is_cut()) { panic("two links have the same ends") }
    lanes[id].edge = outgoing[link.high].size
    lanes[id + 1].edge = outgoing[link.low].size
    outgoing[link.low].push(id)
    outgoing[link.high].push(id + 1)
  }

  first_lanes.retain((_, id) => not lanes[id].is_cut() and not lanes[id + 1].is_cut())
  outgoing
}

pub fn Transport.now(self) -> Time { @agenda.now }

pub fn Transport.send(edit self, from: Site, edge: Edge, message: Stamped) {
  spec id = (old @outgoing)[from][edge]
  claim same_sent(old @lanes, @lanes, but: id)
  claim @lanes[id].channel.sent == (old @lanes)[id].channel.sent + [message]

  lane = @outgoing[from][edge]
  position = @lanes[lane].channel.send(message)
  @traffic.messages += 1
  @transmit(lane, channel => channel.launch_frame(position))
  @set_timer(lane, @now() + retry_interval(@conditions.max_delay))
}

// Runs the clock until there's news. Returns none once nothing more can happen.
pub fn Transport.next_news(edit self) -> News? {
  claim accounts_for(result, old @lanes, @lanes)

  // A site that's down neither starts nor hears anything.
  claim if result is some(:started(site) | :delivered(site, _, _)) { not @is_down[site] }

  while @agenda.advance() is some(event) {
    match event {
      :start(site) => if not @is_down[site] { return :started(site) }
      :incident(at) => return match @incidents[at].what {
        :crash(site) => @crash(site)
        :recover(site) => @recover(site)
        :change(change) => :changed(@incidents[at].tick, change)
      }
      :settle(tick) => return :settled(tick)
      :land(lane, ticket) => if @land(lane, ticket) is some(news) { return news }
      :retry(lane) => if @lanes[lane].retry_at == @now() { @retry(lane) }
    }
  }

  none
}

// Puts a packet on the link, which may carry it once, twice or not at all.
fn Transport.transmit(edit self, lane: LaneId, launch: fn(edit Channel) -> Ticket) {
  if @rng.below(100) < @conditions.loss {
    @traffic.lost += 1
    return
  }

  copies = if @rng.below(100) < @conditions.duplication { 2 } else { 1 }
  @traffic.duplicated += copies - 1
  for _ in 0..copies {
    ticket = launch(edit @lanes[lane].channel)
    delay = 1 + @rng.below(@conditions.max_delay)
    @agenda.add(@now() + delay, :land(lane, ticket))
  }
}

fn Transport.land(edit self, lane: LaneId, ticket: Ticket) -> News? {
  claim accounts_for(result, old @lanes, @lanes)

  is_frame = @lanes[lane].channel.in_flight[ticket] is :frame(_)
  site = if is_frame { @lanes[lane].to } else { @lanes[lane].from }
  (some(edge), false) = (@lanes[lane].edge, @is_down[site]) else {
    @lanes[lane].channel.lose(ticket)
    @traffic.lost += 1
    return none
  }

  delivered = @lanes[lane].channel.land(ticket)

  // Even a repeat is acknowledged, since the first acknowledgment may have been lost.
  if is_frame { @transmit(lane, channel => channel.launch_acknowledgment()) }
  if delivered.is_empty() { return none }
  :delivered(site, edge, delivered)
}

// This outlasts the slowest round trip, so nothing is sent again unless a packet went missing.
fn retry_interval(max_delay: Delay) -> Time {
  claim result == 2 * max_delay + 1

  2 * i128(max_delay) + 1
}

fn Transport.set_timer(edit self, lane: LaneId, time: Time) {
  @lanes[lane].retry_at = time
  @agenda.add(time, :retry(lane))
}

fn Transport.retry(edit self, lane: LaneId) {
  @lanes[lane].retry_at = none
  pending = @lanes[lane].channel.sender.pending.size
  if pending == 0 or @lanes[lane].is_cut() { return }

  // A real sender would go on trying a site that's down. The simulation keeps to its beat, but
  // skips the tries that could only land during the outage. That makes a long outage cost no more
  // to run than a short one, and lets a run end if the site never comes back.
  (from, to) = (@lanes[lane].from, @lanes[lane].to)
  if @is_down[to] {
    recovery = @upcoming[to].first() else return
    time = first_try_to_reach(recovery, @now(), @conditions.max_delay)
    if time > @now() {
      // A timer that the sender's own crash would cancel isn't kept, or they could pile up.
      is_canceled = @upcoming[from].first() is some(crash) and crash <= time
      if not is_canceled { @set_timer(lane, time) }
      return
    }
  }

  for position in 0..pending { @transmit(lane, channel => channel.launch_frame(position)) }
  @traffic.retries += pending
  @set_timer(lane, @now() + retry_interval(@conditions.max_delay))
}

// Of the tries that a sender makes from `now` on, the first that could land at `tick` or later.
fn first_try_to_reach(tick: Tick, now: Time, max_delay: Delay) -> Time {
  spec interval = 2 * max_delay + 1
  claim result >= now and (result - now) % interval == 0
  claim result + max_delay >= tick

  // Even at its slowest, the try before this one would have landed too soon.
  claim result == now or result - interval + max_delay < tick

  step = retry_interval(max_delay)
  wait = max(tick - now - max_delay, 0)
  now + (wait + step - 1) / step * step
}

fn Transport.crash(edit self, site: Site) -> News {
  @upcoming[site].pop_front()
  @is_down[site] = true
  for lane in copy @outgoing[site] {
    @lanes[lane].retry_at = none
    @lanes[opposite(lane)].channel.crash_receiver()
  }

  :crashed(site)
}

fn Transport.recover(edit self, site: Site) -> News {
  @upcoming[site].pop_front()
  @is_down[site] = false
  for lane in copy @outgoing[site] { @retry(lane) }
  :recovered(site)
}
