// A spare link's rise, or any link's repeat, starts no rebuild and still leaves the cheapest tree.
import random
import server/scenarios
import ./command { expect_printed }
import ./network { Ends, Link, Network }
import ./prices
import ./replay { printed }
import ./samples {
  kite, kite_prices, model_forest, perfect, random_conditions, random_network, random_script,
}
import ./script
import ./simulation { Outcome }

// A chain from 1 to 4, with the spare links 1-3 and 2-4.
const two_spares = "1 2 1\n2 3 2\n3 4 3\n1 3 4\n2 4 5"

// The history opens like this for both that network and the kite.
const first_build = """
  tick 1: merge over 1-2: two level 0 fragments become level 1 fragment 1-2
  tick 2: join over 2-3: site 3's level 0 fragment joins level 1 fragment 1-2
  tick 3: join over 3-4: site 4's level 0 fragment joins level 1 fragment 1-2
  """

const kite_links = "  link 1-2, price 1\n  link 2-3, price 2\n  link 3-4, price 4"
const kite_traffic = "messages 18, early questions 2, retries 0, packets lost 0, duplicated 0"

// The whole report of a run in which the kite is built just once.
fn finished_kite(history: Str, tick: Int) -> Text {
  """
    {history}

    tree of sites 1 2 3 4, finished at tick {tick}
    {kite_links}
      cost 7

    against the price list's backbone, cost 7

    total cost 7
    {kite_traffic}

    """
}

// The same, where a site that's down has yet to learn of a price.
fn unfinished_kite(history: Str, down: Int) -> Text {
  """
    {history}

    unfinished part of sites 1 2 3 4, with site {down} down
    {kite_links}
      cost so far 7

    unfinished, with a cost so far of 7
    {kite_traffic}

    """
}

test "a spare link's rise costs no message, and its ends finish again" with scenarios {
  lines = "100 price 1 3 9"
  history = """
    {first_build}
    tick 100: link 1-3 goes from price 3 to 9
    """

  expect_printed(kite_prices, lines, finished_kite(history, tick: 100))
}

test "a finished site that's down elsewhere doesn't hold up a rise" with scenarios {
  lines = "50 crash 2\n100 price 1 3 9"
  history = """
    {first_build}
    tick 50: site 2 crashes
    tick 100: link 1-3 goes from price 3 to 9
    """

  expect_printed(kite_prices, lines, finished_kite(history, tick: 100))
}

test "an end that's down learns of a rise when it recovers" with scenarios {
  lines = "50 crash 3\n100 price 1 3 9\n150 recover 3"
  history = """
    {first_build}
    tick 50: site 3 crashes
    tick 100: link 1-3 goes from price 3 to 9
    tick 150: site 3 recovers
    """

  expect_printed(kite_prices, lines, finished_kite(history, tick: 150))
}

test "a part is unfinished until both ends have learned of a rise" with scenarios {
  lines = "50 crash 3\n100 price 1 3 9"
  history = """
    {first_build}
    tick 50: site 3 crashes
    tick 100: link 1-3 goes from price 3 to 9
    """

  expect_printed(kite_prices, lines, unfinished_kite(history, down: 3), exit_code: 1)
}

test "repeating a chosen link's price leaves the tree standing, with a site down" with scenarios {
  lines = "50 crash 4\n100 price 1 2 1"
  history = """
    {first_build}
    tick 50: site 4 crashes
    tick 100: link 1-2 goes from price 1 to 1
    """

  expect_printed(kite_prices, lines, finished_kite(history, tick: 100))
}

test "an end that's down learns of a chosen link's repeat when it recovers" with scenarios {
  lines =
    "50 crash 4\n100 price 2 1 1\n100 price 2 3 2\n100 price 1 3 9\n100 price 3 4 4\n150 recover 4"
  history = """
    {first_build}
    tick 50: site 4 crashes
    tick 100: link 1-2 goes from price 1 to 1
    tick 100: link 2-3 goes from price 2 to 2
    tick 100: link 1-3 goes from price 3 to 9
    tick 100: link 3-4 goes from price 4 to 4
    tick 150: site 4 recovers
    """

  expect_printed(kite_prices, lines, finished_kite(history, tick: 150))
}

test "a part is unfinished until both ends have learned of a chosen link's repeat" with scenarios {
  lines = "50 crash 4\n100 price 3 4 4"
  history = """
    {first_build}
    tick 50: site 4 crashes
    tick 100: link 3-4 goes from price 4 to 4
    """

  expect_printed(kite_prices, lines, unfinished_kite(history, down: 4), exit_code: 1)
}

test "repeating a chosen link's price doesn't disturb a build" with scenarios {
  lines = "2 price 1 2 1"
  history = """
    tick 1: merge over 1-2: two level 0 fragments become level 1 fragment 1-2
    tick 2: link 1-2 goes from price 1 to 1
    tick 2: join over 2-3: site 3's level 0 fragment joins level 1 fragment 1-2
    tick 3: join over 3-4: site 4's level 0 fragment joins level 1 fragment 1-2
    """

  expect_printed(kite_prices, lines, finished_kite(history, tick: 8))
}

test "several rises, and a repeated price, start no rebuild" with scenarios {
  expected = """
    {first_build}
    tick 100: link 1-3 goes from price 4 to 9
    tick 100: link 2-4 goes from price 5 to 6
    tick 130: link 2-4 goes from price 6 to 6

    tree of sites 1 2 3 4, finished at tick 130
      link 1-2, price 1
      link 2-3, price 2
      link 3-4, price 3
      cost 6

    against the price list's backbone, cost 6

    total cost 6
    messages 22, early questions 3, retries 0, packets lost 0, duplicated 0

    """

  expect_printed(two_spares, "100 price 3 1 9\n100 price 2 4 6\n130 price 4 2 6", expected)
}

test "a later rebuild uses the raised price" with scenarios {
  expected = """
    {first_build}
    tick 100: link 1-3 goes from price 4 to 9
    tick 200: link 2-3 is cut
    tick 200: drop 2-3
    tick 200: drop 1-2
    tick 200: drop 3-4
    tick 201: merge over 1-2: two level 0 fragments become level 1 fragment 1-2
    tick 202: merge over 3-4: two level 0 fragments become level 1 fragment 3-4
    tick 206: merge over 2-4: two level 1 fragments become level 2 fragment 2-4

    tree of sites 1 2 3 4, finished at tick 213
      link 1-2, price 1
      link 3-4, price 3
      link 2-4, price 5
      cost 9

    against the price list's backbone, cost 6
      remove 2-3, price 2
      add 2-4, price 5

    total cost 9
    messages 56, early questions 4, retries 0, packets lost 0, duplicated 0

    """

  expect_printed(two_spares, "100 price 1 3 9\n200 cut 2 3", expected)
}

test "a fall from a raised price rebuilds" with scenarios {
  expected = """
    {first_build}
    tick 100: link 1-3 goes from price 3 to 9
    tick 200: link 1-3 goes from price 9 to 5
    tick 200: drop 1-2
    tick 200: drop 2-3
    tick 200: drop 3-4
    tick 202: merge over 1-2: two level 0 fragments become level 1 fragment 1-2
    tick 203: join over 2-3: site 3's level 0 fragment joins level 1 fragment 1-2
    tick 206: join over 3-4: site 4's level 0 fragment joins level 1 fragment 1-2

    tree of sites 1 2 3 4, finished at tick 211
      link 1-2, price 1
      link 2-3, price 2
      link 3-4, price 4
      cost 7

    against the price list's backbone, cost 7

    total cost 7
    messages 38, early questions 5, retries 0, packets lost 0, duplicated 0

    """

  expect_printed(kite_prices, "100 price 1 3 9\n200 price 1 3 5", expected)
}

test "a repeat is judged against the price just before it" with scenarios {
  expected = """
    tick 1: merge over 1-2: two level 0 fragments become level 1 fragment 1-2
    tick 20: link 1-2 goes from price 5 to 9
    tick 20: drop 1-2
    tick 21: merge over 1-2: two level 0 fragments become level 1 fragment 1-2
    tick 40: link 1-2 goes from price 9 to 9
    tick 60: link 1-2 goes from price 9 to 5
    tick 60: drop 1-2
    tick 61: merge over 1-2: two level 0 fragments become level 1 fragment 1-2

    tree of sites 1 2, finished at tick 63
      link 1-2, price 5
      cost 5

    against the price list's backbone, cost 5

    total cost 5
    messages 18, early questions 0, retries 0, packets lost 0, duplicated 0

    """

  expect_printed("1 2 5", "20 price 1 2 9\n40 price 1 2 9\n60 price 1 2 5", expected)
}

test "an end that crashes at the tick of a repeat finishes when it recovers" with scenarios {
  expected = """
    tick 1: merge over 1-2: two level 0 fragments become level 1 fragment 1-2
    tick 20: link 1-2 goes from price 3 to 3
    tick 20: site 2 crashes
    tick 30: site 2 recovers

    tree of sites 1 2, finished at tick 30
      link 1-2, price 3
      cost 3

    against the price list's backbone, cost 3

    total cost 3
    messages 6, early questions 0, retries 0, packets lost 0, duplicated 0

    """

  expect_printed("1 2 3\n", "20 price 1 2 3\n20 crash 2\n30 recover 2\n", expected)
}

test "a repeat doesn't hide a rebuild from an end that was down for both" with scenarios {
  expected = """
    tick 1: merge over 1-2: two level 0 fragments become level 1 fragment 1-2
    tick 10: site 2 crashes
    tick 20: link 1-2 goes from price 5 to 9
    tick 20: drop 1-2
    tick 30: link 1-2 goes from price 9 to 9
    tick 40: site 2 recovers
    tick 41: merge over 1-2: two level 0 fragments become level 1 fragment 1-2

    tree of sites 1 2, finished at tick 44
      link 1-2, price 9
      cost 9

    against the price list's backbone, cost 5
      keep 1-2, price 5 to 9

    total cost 9
    messages 12, early questions 0, retries 1, packets lost 1, duplicated 0

    """

  expect_printed("1 2 5\n", "10 crash 2\n20 price 1 2 9\n30 price 1 2 9\n40 recover 2\n", expected)
}

test "rises during a staged rollout cause no drop" with scenarios {
  expected = """
    tick 0: site 2 crashes
    tick 0: site 3 crashes
    tick 1: merge over 0-1: two level 0 fragments become level 1 fragment 0-1
    tick 150: link 1-2 goes from price 20 to 21
    tick 200: site 2 recovers
    tick 201: join over 1-2: site 2's level 0 fragment joins level 1 fragment 0-1
    tick 250: link 2-3 goes from price 30 to 31
    tick 300: site 3 recovers
    tick 301: join over 2-3: site 3's level 0 fragment joins level 1 fragment 0-1

    tree of sites 0 1 2 3, finished at tick 306
      link 0-1, price 10
      link 1-2, price 21
      link 2-3, price 31
      cost 62

    against the price list's backbone, cost 60
      keep 1-2, price 20 to 21
      keep 2-3, price 30 to 31

    total cost 62
    messages 18, early questions 2, retries 2, packets lost 2, duplicated 0

    """

  expect_printed(
    "0 1 10\n1 2 20\n2 3 30",
    "0 crash 2\n200 recover 2\n150 price 1 2 21\n0 crash 3\n300 recover 3\n250 price 2 3 31",
    expected,
  )
}

// The merges, joins and drops, by their links' ends.
fn building_work(outcome: Outcome) -> List<(i128, Ends)> {
  outcome.history.filter_map(entry => match entry.milestone {
    :merge(link, _) | :join(link, _, _, _) => some((entry.time, link.ends()))
    :drop(ends) => some((entry.time, ends))
    :crash(_) | :recovery(_) | :change(_) => none
  })
}

// Raises or repeats the price of each link outside the cheapest forest twice, within 200 ticks of
// `start`. Returns the script's lines, and the network that they leave.
fn raise_spares(edit rng: random.Rng, map: Network, start: Int) -> (Text, Network) {
  backbone = model_forest(map.site_count(), map.links)
  var lines = "", links = copy map.links
  for edit link in links {
    if backbone.has(link) { continue }
    for round in 0..2 {
      link.price += rng.below([2, 1000, 1 << 61][rng.below(3)])
      lines.add(
        "{start + 100 * round + rng.below(100)} price {link.low} {link.high} {link.price}\n"
      )
    }
  }

  (lines, Network(map.numbers, links))
}

test "raising links outside the backbone costs nothing, during its build or after" (seed: Int) {
  var rng = random.new(seed)
  map = random_network(edit rng, 12)
  conditions = random_conditions(edit rng)
  for start in [1, 100_000] {
    (rises, _) = raise_spares(edit rng, map, start)
    outage = "{start + rng.below(100)} crash 0\n{start + 100 + rng.below(200)} recover 0\n"
    usual = simulation.run(map, script.parse(outage, map), conditions)
    raised = simulation.run(map, script.parse(rises + outage, map), conditions)
    expect raised.is_finished() and raised.links == usual.links
    expect raised.traffic == usual.traffic and building_work(raised) == building_work(usual)
  }
}

// Repeats the price of each link, within 200 ticks of `start`.
fn rate_sheet(edit rng: random.Rng, links: [Link], start: Int) -> Text {
  links.map(link => "{start + rng.below(200)} price {link.low} {link.high} {link.price}\n").join("")
}

test "a rate sheet that changes no price costs nothing, during a build or after" (seed: Int) {
  var rng = random.new(seed)
  map = random_network(edit rng, 12)
  conditions = random_conditions(edit rng)
  story = random_script(edit rng, map)
  outage = "{rng.below(100)} crash 0\n{100 + rng.below(200)} recover 0\n"
  for (lines, sheet) in [
    (outage, rate_sheet(edit rng, map.links, 1)),
    (story.text, rate_sheet(edit rng, story.links, 1_000_000)),
  ] {
    usual = simulation.run(map, script.parse(lines, map), conditions)
    repeated = simulation.run(map, script.parse(sheet + lines, map), conditions)
    expect repeated.links == usual.links and repeated.traffic == usual.traffic
    expect building_work(repeated) == building_work(usual)
  }
}

test "a later rebuild goes as if the raised prices had been listed" (seed: Int) {
  var rng = random.new(seed)
  map = random_network(edit rng, 12)
  link = map.links.first() else return
  (rises, dearer) = raise_spares(edit rng, map, 2000)

  // The second is called for before the rises, but can't begin until after them.
  (a, b) = (link.low, link.high)
  for lines in [
    "3000 cut {a} {b}\n",
    "1000 crash {a}\n1000 crash {b}\n1000 cut {a} {b}\n3000 recover {a}\n3000 recover {b}\n",
  ] {
    listed = simulation.run(dearer, script.parse(lines, dearer), perfect)
    raised = simulation.run(map, script.parse(rises + lines, map), perfect)
    expect raised.links == listed.links
    expect raised.history.filter(entry => entry.time >= 3000)
      == listed.history.filter(entry => entry.time >= 3000)
  }
}

// Two pairs, which 2-3 joins unless it gets dearer than 1-4.
fn square() -> Network { prices.parse("1 2 1\n3 4 1\n2 3 5\n1 4 6") }

test "a link that's priced out of the tree is left out, however far the build has got" {
  var rng = random.new(1)
  for tick in 0..=200 {
    for conditions in [perfect, random_conditions(edit rng)] {
      text = printed(square(), "{tick} price 2 3 9", conditions)
      expect text.contains("\n  link 1-4, price 6\n  cost 8\n")
    }
  }
}

// Sites 2 and 3 report their link at tick 4, after any line for that tick, and choose it at tick 5.
test "a rise during a build causes drops only if the build would go by the old price" {
  expect not printed(square(), "{each(1..=4)} price 2 3 {each(5, 9)}", perfect).contains("drop")
  expect not printed(square(), "5 price 2 3 5", perfect).contains("drop")
  expect printed(square(), "5 price 2 3 9", perfect).contains("drop")
}

test "a site that was down from the start joins by its raised prices, with no rebuild" {
  map = prices.parse("1 2 1\n1 3 2\n2 3 3")
  text = printed(map, "0 crash 3\n100 price 1 3 9\n{each(100, 150)} recover 3", perfect)
  expect text.contains("\ntotal cost 4\n") and not text.contains("drop")
}

test "a link that just one end has chosen isn't spare" {
  text = printed(kite(), "0 crash 3\n100 price 3 4 5\n150 recover 3", perfect)
  expect text.contains("drop 1-2")
}

test "a site that a later line crashes learns of a rise on recovering" {
  lines =
    each("100 price 1 3 9\n100 crash 3", "50 crash 3\n100 price 1 3 9\n100 recover 3\n100 crash 3")
  expect printed(kite(), lines, perfect).contains("\nunfinished part of ")
  expect printed(kite(), "{lines}\n150 recover 3", perfect).contains(", finished at tick 150\n")
}

test "a rise doesn't hide a fall from ends that were down for both" {
  changes = each("60 price 1 3 0\n70 price 1 3 1", "60 price 1 3 9\n70 price 1 3 1")
  text = printed(kite(), "50 crash 1\n50 crash 3\n{changes}\n80 recover 1\n90 recover 3", perfect)
  expect text.contains("  add 1-3, price 1\n\ntotal cost 6\n")
}

// In the first build, site 1 chooses 1-2 and site 3 chooses 1-3. Site 1 then gives both up, so 1-2
// is spare when it rises, and site 2, which wakes in the first build, rightly chooses 2-3.
test "links that have been given up don't make a cycle with one that's chosen later" {
  map = prices.parse("1 2 1\n1 3 10\n2 3 50\n4")
  lines = "0 crash 2\n0 crash 4\n10 link 1 4 0\n20 price 1 2 100\n30 recover 2\n100 recover 4"
  expect printed(map, lines, perfect).contains("\ntotal cost 60\n")
}
