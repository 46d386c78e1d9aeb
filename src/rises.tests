// A spare link's rise, or any link's repeat, starts no rebuild and still leaves the cheapest tree.
import random
import ./network { Ends, Link, Network }
import ./prices
import ./replay { printed }
import ./samples { kite, model_forest, perfect, random_conditions, random_network, random_script }
import ./script
import ./simulation { Outcome }

// The merges, joins and drops, by their links' ends.
fn building_work(outcome: Outcome) -> List<(i128, Ends)> {
  outcome.history.filter_map(entry => match entry.milestone {
    :merge(link, _) | :join(link, _, _, _) => some((entry.time, link.ends()))
    :drop(ends) => some((entry.time, ends))
    :crash(_) | :recovery(_) | :change(_) => none
  })
}

// Raises or repeats the price of each link outside the cheapest forest twice, within 200 ticks of
// `start`. Returns the script's lines, and the network that they leave.
fn raise_spares(edit rng: random.Rng, map: Network, start: Int) -> (Text, Network) {
  backbone = model_forest(map.site_count(), map.links)
  var lines = "", links = copy map.links
  for edit link in links {
    if backbone.has(link) { continue }
    for round in 0..2 {
      link.price += rng.below([2, 1000, 1 << 61][rng.below(3)])
      lines.add(
        "{start + 100 * round + rng.below(100)} price {link.low} {link.high} {link.price}\n"
      )
    }
  }

  (lines, Network(map.numbers, links))
}

test "raising links outside the backbone costs nothing, during its build or after" (seed: Int) {
  var rng = random.new(seed)
  map = random_network(edit rng, 12)
  conditions = random_conditions(edit rng)
  for start in [1, 100_000] {
    (rises, _) = raise_spares(edit rng, map, start)
    outage = "{start + rng.below(100)} crash 0\n{start + 100 + rng.below(200)} recover 0\n"
    usual = simulation.run(map, script.parse(outage, map), conditions)
    raised = simulation.run(map, script.parse(rises + outage, map), conditions)
    expect raised.is_finished() and raised.links == usual.links
    expect raised.traffic == usual.traffic and building_work(raised) == building_work(usual)
  }
}

// Repeats the price of each link, within 200 ticks of `start`.
fn rate_sheet(edit rng: random.Rng, links: [Link], start: Int) -> Text {
  links.map(link => "{start + rng.below(200)} price {link.low} {link.high} {link.price}\n").join("")
}

test "a rate sheet that changes no price costs nothing, during a build or after" (seed: Int) {
  var rng = random.new(seed)
  map = random_network(edit rng, 12)
  conditions = random_conditions(edit rng)
  story = random_script(edit rng, map)
  outage = "{rng.below(100)} crash 0\n{100 + rng.below(200)} recover 0\n"
  for (lines, sheet) in [
    (outage, rate_sheet(edit rng, map.links, 1)),
    (story.text, rate_sheet(edit rng, story.links, 1_000_000)),
  ] {
    usual = simulation.run(map, script.parse(lines, map), conditions)
    repeated = simulation.run(map, script.parse(sheet + lines, map), conditions)
    expect repeated.links == usual.links and repeated.traffic == usual.traffic
    expect building_work(repeated) == building_work(usual)
  }
}

test "a later rebuild goes as if the raised prices had been listed" (seed: Int) {
  var rng = random.new(seed)
  map = random_network(edit rng, 12)
  link = map.links.first() else return
  (rises, dearer) = raise_spares(edit rng, map, 2000)

  // The second is called for before the rises, but can't begin until after them.
  (a, b) = (link.low, link.high)
  for lines in [
    "3000 cut {a} {b}\n",
    "1000 crash {a}\n1000 crash {b}\n1000 cut {a} {b}\n3000 recover {a}\n3000 recover {b}\n",
  ] {
    listed = simulation.run(dearer, script.parse(lines, dearer), perfect)
    raised = simulation.run(map, script.parse(rises + lines, map), perfect)
    expect raised.links == listed.links
    expect raised.history.filter(entry => entry.time >= 3000)
      == listed.history.filter(entry => entry.time >= 3000)
  }
}

// Two pairs, which 2-3 joins unless it gets dearer than 1-4.
fn square() -> Network { prices.parse("1 2 1\n3 4 1\n2 3 5\n1 4 6") }

test "a link that's priced out of the tree is left out, however far the build has got" {
  var rng = random.new(1)
  for tick in 0..=200 {
    for conditions in [perfect, random_conditions(edit rng)] {
      text = printed(square(), "{tick} price 2 3 9", conditions)
      expect text.contains("\n  link 1-4, price 6\n  cost 8\n")
    }
  }
}

// Sites 2 and 3 report their link at tick 4, after any line for that tick, and choose it at tick 5.
test "a rise during a build causes drops only if the build would go by the old price" {
  expect not printed(square(), "{each(1..=4)} price 2 3 {each(5, 9)}", perfect).contains("drop")
  expect not printed(square(), "5 price 2 3 5", perfect).contains("drop")
  expect printed(square(), "5 price 2 3 9", perfect).contains("drop")
}

test "a site that was down from the start joins by its raised prices, with no rebuild" {
  map = prices.parse("1 2 1\n1 3 2\n2 3 3")
  text = printed(map, "0 crash 3\n100 price 1 3 9\n{each(100, 150)} recover 3", perfect)
  expect text.contains("\ntotal cost 4\n") and not text.contains("drop")
}

test "a link that just one end has chosen isn't spare" {
  text = printed(kite(), "0 crash 3\n100 price 3 4 5\n150 recover 3", perfect)
  expect text.contains("drop 1-2")
}

test "a site that a later line crashes learns of a rise on recovering" {
  lines =
    each("100 price 1 3 9\n100 crash 3", "50 crash 3\n100 price 1 3 9\n100 recover 3\n100 crash 3")
  expect printed(kite(), lines, perfect).contains("\nunfinished part of ")
  expect printed(kite(), "{lines}\n150 recover 3", perfect).contains(", finished at tick 150\n")
}

test "a rise doesn't hide a fall from ends that were down for both" {
  changes = each("60 price 1 3 0\n70 price 1 3 1", "60 price 1 3 9\n70 price 1 3 1")
  text = printed(kite(), "50 crash 1\n50 crash 3\n{changes}\n80 recover 1\n90 recover 3", perfect)
  expect text.contains("  add 1-3, price 1\n\ntotal cost 6\n")
}

// In the first build, site 1 chooses 1-2 and site 3 chooses 1-3. Site 1 then gives both up, so 1-2
// is spare when it rises, and site 2, which wakes in the first build, rightly chooses 2-3.
test "links that have been given up don't make a cycle with one that's chosen later" {
  map = prices.parse("1 2 1\n1 3 10\n2 3 50\n4")
  lines = "0 crash 2\n0 crash 4\n10 link 1 4 0\n20 price 1 2 100\n30 recover 2\n100 recover 4"
  expect printed(map, lines, perfect).contains("\ntotal cost 60\n")
}
