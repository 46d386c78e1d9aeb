// What an operator sees when the network changes.
import random
import server/scenarios
import ./command { expect_printed }
import ./network { Network }
import ./prices
import ./replay { expect_sound_history, printed }
import ./samples {
  Story, kite, kite_prices, model_forest, perfect, random_conditions, random_network, random_script,
}
import ./script
import ./simulation

test "standing links never form a cycle, and end up as the tree" (seed: Int) {
  var rng = random.new(seed)
  for max_sites in [3, 5, 12] {
    map = random_network(edit rng, max_sites)
    story = random_script(edit rng, map)
    expect_sound_history(simulation.run(map, story.incidents, random_conditions(edit rng)))
  }
}

test "the sites build around a dead one, whenever it's retired" {
  ending = """
      link 1-3, price 3
      link 3-4, price 4
      cost 7

    retired site 2

    against the price list's backbone, cost 7
      remove 1-2, price 1
      remove 2-3, price 2
      add 1-3, price 3

    total cost 7
    """

  var rng = random.new(1)
  for tick in 0..=400 {
    for conditions in [perfect, random_conditions(edit rng)] {
      text = printed(kite(), "0 crash 2\n{tick} retire 2", conditions)
      expect text.contains("\ntree of sites 1 3 4, ") and text.contains(ending)
    }
  }
}

test "a link that comes to tie wins by its lower end, whenever its price moves" {
  ending = """
      link 1-2, price 1
      link 1-3, price 2
      link 3-4, price 4
      cost 7

    against the price list's backbone, cost 7
      remove 2-3, price 2
      add 1-3, price 2

    total cost 7
    """

  var rng = random.new(1)
  for tick in 0..=400 {
    for conditions in [perfect, random_conditions(edit rng)] {
      expect printed(kite(), "{tick} price 1 3 2", conditions).contains(ending)
    }
  }
}

// Leaves out the lines that only a script with changes prints, and the blank ones.
fn usual_lines(text: Str) -> List<Text> {
  added = ["tick 0: ", "retired ", "against ", "  remove ", "  add ", "  keep "]
  text.lines()
    .filter(line => line != "" and not added.any(start => line.starts_with(start)))
    .map(line => "{line}")
}

test "changes at tick 0 run as the edited price list would" (seed: Int) {
  var rng = random.new(seed)
  map = random_network(edit rng, 10)
  var story = Story { links: map.links }
  for _ in 0..12 { story.add_change(edit rng, 0, map.site_count()) }
  var edited = story.links.map(link => "{link.low} {link.high} {link.price}")
  for site in 0..map.site_count() {
    if not story.retired.has(site) { edited.push("{site}") }
  }

  conditions = random_conditions(edit rng)
  expect usual_lines(printed(map, story.text, conditions))
    == usual_lines(printed(prices.parse(edited.join("\n")), "", conditions))
}

fn message_count(map: Network, lines: Str) -> Int {
  simulation.run(map, script.parse(lines, map), perfect).traffic.messages
}

test "a part that no change touches sends no extra message" {
  lines = "{each(1, 3, 100)} price 8 9 5"
  both = prices.parse("{kite_prices}\n8 9 4")
  expect message_count(both, lines)
    == message_count(kite(), "") + message_count(prices.parse("8 9 4"), lines)
}

// Each build makes a link stand at most once, so the merges and joins count the builds.
test "changes that share a tick share one build, even if their ends recover apart" (seed: Int) {
  var rng = random.new(seed), lines = ""
  map = random_network(edit rng, 16)
  for site in 0..map.site_count() by 3 {
    lines.add("999 crash {site}\n{2000 + 500 * site} recover {site}\n")
  }

  backbone = model_forest(map.site_count(), map.links)
  var rebuilders = List<Int>()
  for link in map.links {
    price = rng.below(9)
    lines.add("1000 price {link.low} {link.high} {price}\n")
    if price < link.price or (price > link.price and backbone.has(link)) {
      rebuilders.push(link.low)
    }
  }

  outcome = simulation.run(map, script.parse(lines, map), perfect)
  rebuilt = rebuilders.map(site => outcome.parts[site])
  later = outcome.history.filter(entry => entry.time >= 1000)
  expect later.count(entry => entry.milestone is :merge(_, _) | :join(_, _, _, _))
    == outcome.links.count(link => rebuilt.has(outcome.parts[link.low]))
}

test "a rebuild sends no messages but the method's" {
  pair = prices.parse("1 2 3")
  expect message_count(pair, "50 cut 1 2\n50 link 1 2 4\n50 price 1 2 5")
    == 2 * message_count(pair, "")
}

test "a site that's cut off no longer holds up the rest" {
  text = printed(kite(), "0 crash 4\n100 cut 3 4", perfect)
  expect text.contains("\ntree of sites 1 2 3, ") and not text.contains("against")
  expect text.contains("\nunfinished part of site 4, with site 4 down\n")
}

test "a change that neither end hears of leaves their part unfinished" {
  (pair, outage) = (prices.parse("1 2 3"), "40 crash 1\n40 crash 2\n")
  expect printed(pair, "{outage}50 price 1 2 9", perfect)
    .contains("down\n  link 1-2, price 9\n  cost so far 9\n")
  expect printed(pair, "{outage}50 cut 1 2\n50 link 1 2 3", perfect)
    .contains("down\n  cost so far 0\n")
}

test "a change may come as late as a script can say" {
  expect printed(kite(), "9223372036854775807 cut 1 2", perfect).contains("\ntotal cost 9\n")
}

test "a site that's down hears of a cut when it recovers" with scenarios {
  expected = """
    tick 1: merge over 1-2: two level 0 fragments become level 1 fragment 1-2
    tick 40: site 2 crashes
    tick 50: link 1-2 is cut
    tick 50: drop 1-2
    tick 70: site 2 recovers

    tree of site 1, finished at tick 50
      cost 0

    tree of site 2, finished at tick 70
      cost 0

    against the price list's backbone, cost 3
      remove 1-2, price 3

    total cost 0
    messages 6, early questions 0, retries 0, packets lost 0, duplicated 0

    """

  expect_printed("1 2 3", "40 crash 2\n50 cut 2 1\n70 recover 2", expected)
}

test "finished sites are unfinished again if they're linked while down" with scenarios {
  expected = """
    tick 5: site 1 crashes
    tick 5: site 2 crashes
    tick 9: link 1-2 is added, price 4

    unfinished part of sites 1 2, with sites 1 2 down
      cost so far 0

    unfinished, with a cost so far of 0
    messages 0, early questions 0, retries 0, packets lost 0, duplicated 0

    """

  expect_printed("1\n2", "5 crash 1\n5 crash 2\n9 link 1 2 4", expected, exit_code: 1)
}

test "a link can go and come back again and again" with scenarios {
  expected = """
    tick 1: merge over 1-2: two level 0 fragments become level 1 fragment 1-2
    tick 1000: link 1-2 is cut
    tick 1000: drop 1-2
    tick 2000: link 1-2 is added, price 1
    tick 2001: merge over 1-2: two level 0 fragments become level 1 fragment 1-2
    tick 3000: link 1-2 is cut
    tick 3000: drop 1-2
    tick 4000: link 1-2 is added, price 1
    tick 4001: merge over 1-2: two level 0 fragments become level 1 fragment 1-2

    tree of sites 1 2, finished at tick 4003
      link 1-2, price 1
      cost 1

    against the price list's backbone, cost 1

    total cost 1
    messages 18, early questions 0, retries 0, packets lost 0, duplicated 0

    """

  expect_printed("1 2 1", "1000 cut 1 2\n2000 link 1 2 1\n3000 cut 1 2\n4000 link 1 2 1", expected)
}

test "a site that was down for many changes joins the last one's build" with scenarios {
  expected = """
    tick 1: merge over 3-4: two level 0 fragments become level 1 fragment 3-4
    tick 50: site 4 crashes
    tick 1000: link 3-4 goes from price 4 to 5
    tick 1000: drop 3-4
    tick 2000: link 3-4 goes from price 5 to 4
    tick 3000: link 3-4 goes from price 4 to 5
    tick 4000: link 3-4 goes from price 5 to 4
    tick 5000: site 4 recovers
    tick 5001: merge over 3-4: two level 0 fragments become level 1 fragment 3-4

    tree of sites 3 4, finished at tick 5003
      link 3-4, price 4
      cost 4

    against the price list's backbone, cost 4

    total cost 4
    messages 15, early questions 0, retries 4, packets lost 4, duplicated 0

    """

  expect_printed(
    "3 4 4",
    "50 crash 4\n1000 price 3 4 5\n2000 price 3 4 4\n3000 price 3 4 5\n4000 price 3 4 4\n5000 recover 4",
    expected,
  )
}

test "a chosen link is listed at its new price while both its ends are down" with scenarios {
  expected = """
    tick 1: merge over 1-2: two level 0 fragments become level 1 fragment 1-2
    tick 2: join over 2-3: site 3's level 0 fragment joins level 1 fragment 1-2
    tick 40: site 1 crashes
    tick 40: site 2 crashes
    tick 50: link 1-2 goes from price 3 to 9

    unfinished part of sites 1 2 3, with sites 1 2 down
      link 2-3, price 4
      link 1-2, price 9
      cost so far 13

    unfinished, with a cost so far of 13
    messages 12, early questions 1, retries 0, packets lost 0, duplicated 0

    """

  expect_printed(
    "1 2 3\n2 3 4\n",
    "40 crash 1\n40 crash 2\n50 price 1 2 9\n",
    expected,
    exit_code: 1,
  )
}

// Site 1 starts as it recovers, and finishes at once, since it's given the network with no link.
test "even at tick 0, a site has to be up after a change to count as finished" {
  (pair, lines) = (prices.parse("1 2 3"), "0 crash 1\n0 recover 1\n0 cut 1 2\n0 crash 1")
  expect printed(pair, lines, perfect).contains("\nunfinished part of site 1, ")
  expect printed(pair, "{lines}\n5 recover 1", perfect).contains("site 1, finished at tick 5\n")
}
