import random
import ./prices
import ./samples { random_outages }
import ./script

fn nth(number: Size) -> Stamped { Stamped { build: number, message: :connect(number) } }

// Site 0 sends five messages to site 2, which is its dearer link and site 2's cheaper one.
fn sending(conditions: Conditions, incidents: Str = "") -> Transport {
  map = prices.parse("0 1 1\n0 2 2\n1 2 3")
  var transport = Transport(map, script.parse(incidents, map), conditions)
  for n in 0..5 { transport.send(0, 1, nth(n)) }
  transport
}

fn expect_all_delivered(edit transport: Transport) {
  var received = List<Stamped>()
  while transport.next_news() is some(news) {
    :delivered(site, edge, batch) = news else continue
    expect site == 2 and edge == 0 and not transport.is_down[2]
    received += batch
  }

  expect received == List.filled_by(5, n => nth(n))
}

test "messages arrive once and in order, however bad the link" (conditions: Conditions) {
  set_time_limit(120s)  // At a loss of 99%, a round trip takes ten thousand tries.
  var transport = sending(conditions)
  expect_all_delivered(edit transport)
}

test "a link that loses nothing needs no retries" (max_delay: Delay, seed: Int) {
  var transport = sending(Conditions { loss: 0, duplication: 0, max_delay, seed })
  expect_all_delivered(edit transport)
  expect transport.traffic == Traffic { messages: 5 }
}

test "a bad link really does lose and repeat packets" {
  var transport = sending(Conditions { loss: 50, duplication: 50, max_delay: 9, seed: 1 })
  expect_all_delivered(edit transport)
  expect transport.traffic.lost > 0 and transport.traffic.duplicated > 0
  expect transport.traffic.retries > 0
}

test "messages outlast a crash of either end, or of both" (seed: Int) {
  incidents = each(
    "3 crash 0\n500 recover 0",
    "3 crash 2\n500 recover 2",
    "3 crash 2\n3 recover 2",
    "3 crash 0\n4 crash 2\n500 recover 0\n900 recover 2",
    "3 crash 0\n4 crash 2\n500 recover 2\n900 recover 0",
  )

  conditions = Conditions { loss: 50, duplication: 20, max_delay: 6, seed }
  var transport = sending(conditions, incidents)
  expect_all_delivered(edit transport)
}

test "a site that's down sends nothing" {
  conditions = Conditions { loss: 50, duplication: 0, max_delay: 6, seed: 1 }
  var transport = sending(conditions, "1 crash 0\n1 crash 2\n50 recover 2")
  while transport.next_news() is some(news) { expect news is not :delivered(_, _, _) }
  expect transport.traffic.retries == 0
}

test "messages outlast a new price, and arrive by the link's new edge" (seed: Int) {
  conditions = Conditions { loss: 50, duplication: 20, max_delay: 6, seed }
  var transport = Transport(prices.parse("0 1 1\n0 2 4\n1 2 3"), [], conditions)
  for n in 0..3 { transport.send(0, 1, nth(n)) }
  transport.rewire(prices.parse("0 1 1\n0 2 0\n1 2 3"), [])
  for n in 3..5 { transport.send(0, 0, nth(n)) }
  expect_all_delivered(edit transport)
}

test "nothing that was sent before a cut arrives, even if the link is added again" (seed: Int) {
  map = prices.parse("0 1 1\n0 2 2\n1 2 3")
  var transport = Transport(map, [], Conditions { loss: 50, duplication: 20, max_delay: 6, seed })
  transport.send(0, 1, nth(8))
  transport.send(2, 0, nth(9))
  if each(false, true) {
    transport.rewire(map, [map.links[1]])
    for n in 0..5 { transport.send(0, 1, nth(n)) }
    expect_all_delivered(edit transport)
  } else {
    transport.rewire(prices.parse("0 1 1\n1 2 3"), [map.links[1]])
    while transport.next_news() is some(news) { expect news is :started(_) }
    expect transport.traffic.retries == 0
  }
}

fn is_up(incidents: [Incident], site: Site, tick: Int) -> Bool {
  past = incidents.filter(incident => incident.tick <= tick).map(incident => incident.what)
  past.last_where(what => what == :crash(site) or what == :recover(site)) is not some(:crash(_))
}

// A model of site 0 as a real sender, which can't tell whether site 1 is up. These are the ticks at
// which it tries a message that it first sent at tick 0, and that's never acknowledged.
fn model_tries(incidents: [Incident], max_delay: Int) -> List<Int> {
  round_trip = 2 * max_delay
  var tries: List<Int> = [0], latest = 0
  for tick in 0..=(incidents.last()?.tick else 0) + round_trip + 1 {
    has_recovered = incidents.has(Incident { tick, what: :recover(0) })
    if has_recovered or (is_up(incidents, 0, tick) and tick - latest > round_trip) {
      tries.push(tick)
      latest = tick
    }
  }

  tries
}

fn arrival(incidents: [Incident], conditions: Conditions) -> Time? {
  var transport = Transport(prices.parse("0 1 1"), incidents, conditions)
  transport.send(0, 0, nth(0))
  while transport.next_news() is some(news) {
    if news is :delivered(_, _, _) { return transport.now() }
  }

  none
}

// With a delay of one tick, this allows just one answer.
test "whatever the outages, a message arrives when a real sender's would" (seed: Int) {
  var rng = random.new(seed)
  for max_delay in [1, 1, 1, 2, 3, 10] {
    // Both ends go down and up many times, and either may be left down.
    turn_counts = List<Int>.filled_by(12, count => count)
    incidents = random_outages(edit rng, 2, turn_counts, gaps: [2, 3 * max_delay, 10 * max_delay])
    arrived = arrival(incidents, Conditions { loss: 0, duplication: 0, max_delay, seed })
    landings = model_tries(incidents, max_delay)
      .map(sent => List.filled_by(max_delay, delay => sent + delay + 1))

    // It came by one of those tries, and no later than the first that couldn't miss.
    if arrived is some(time) {
      expect landings.any(ticks => ticks.any(tick => tick == time and is_up(incidents, 1, tick)))
    }

    for ticks in landings {
      if ticks.all(tick => is_up(incidents, 1, tick)) {
        expect arrived is some(time) and time <= ticks[max_delay - 1]
      }
    }
  }
}
