// What an operator sees when the network changes.
import random
import ./network { Ends, Link, Network }
import ./prices
import ./report
import ./samples { Story, model_forest, random_network, random_script }
import ./script
import ./simulation { Milestone, Outcome }
import ./transport { Conditions }

const perfect = Conditions { loss: 0, duplication: 0, max_delay: 1, seed: 1 }

fn random_conditions(edit rng: random.Rng) -> Conditions {
  Conditions {
    loss: rng.below(50),
    duplication: 10,
    max_delay: rng.between(1, 12),
    seed: rng.below(1000),
  }
}

// Replays the history. Standing links never form a cycle, and end up as each finished part's tree.
fn expect_sound_history(outcome: Outcome) {
  var standing = Map<Ends, Link>(), has_changed = false
  for at, entry in outcome.history {
    match entry.milestone {
      :merge(link, _) | :join(link, _, _, _) => {
        expect not standing.has(link.ends())
        standing[link.ends()] = link
        expect model_forest(outcome.parts.size, standing.values()).size == standing.size
      }
      :drop(ends) => expect has_changed and standing.swap_remove(ends) is not none
      :change(change) => {
        has_changed = true
        for turn, link in change.severed().filter(gone => standing.has(gone.ends())) {
          expect outcome.history[at + 1 + turn].milestone == Milestone.drop(link.ends())
        }
      }
      :crash(_) | :recovery(_) => {}
    }
  }

  var unfinished = Set<Int>()
  for site, part in outcome.parts {
    if outcome.finished_at[site] is none { unfinished.add(part) }
  }

  for link in standing.values() + outcome.links {
    if unfinished.has(outcome.parts[link.low]) { continue }
    expect standing.get(link.ends()) == link and outcome.links.has(link)
  }
}

fn printed(map: Network, lines: Str, conditions: Conditions) -> Text {
  outcome = simulation.run(map, script.parse(lines, map), conditions)
  expect_sound_history(outcome)
  report.describe(map, outcome)
}

test "standing links never form a cycle, and end up as the tree" (seed: Int) {
  var rng = random.new(seed)
  for max_sites in [3, 5, 12] {
    map = random_network(edit rng, max_sites)
    story = random_script(edit rng, map)
    expect_sound_history(simulation.run(map, story.incidents, random_conditions(edit rng)))
  }
}

fn kite() -> Network { prices.parse("1 2 1\n2 3 2\n1 3 3\n3 4 4") }

test "the sites build around a dead one, whenever it's retired" {
  ending = """
      link 1-3, price 3
      link 3-4, price 4
      cost 7

    retired site 2

    against the price list's backbone, cost 7
      remove 1-2, price 1
      remove 2-3, price 2
      add 1-3, price 3

    total cost 7
    """

  var rng = random.new(1)
  for tick in 0..=400 {
    for conditions in [perfect, random_conditions(edit rng)] {
      text = printed(kite(), "0 crash 2\n{tick} retire 2", conditions)
      expect text.contains("\ntree of sites 1 3 4, ") and text.contains(ending)
    }
  }
}

test "a link that comes to tie wins by its lower end, whenever its price moves" {
  ending = """
      link 1-2, price 1
      link 1-3, price 2
      link 3-4, price 4
      cost 7

    against the price list's backbone, cost 7
      remove 2-3, price 2
      add 1-3, price 2

    total cost 7
    """

  var rng = random.new(1)
  for tick in 0..=400 {
    for conditions in [perfect, random_conditions(edit rng)] {
      expect printed(kite(), "{tick} price 1 3 2", conditions).contains(ending)
    }
  }
}

// Leaves out the lines that only a script with changes prints, and the blank ones.
fn usual_lines(text: Str) -> List<Text> {
  added = ["tick 0: ", "retired ", "against ", "  remove ", "  add ", "  keep "]
  text.lines()
    .filter(line => line != "" and not added.any(start => line.starts_with(start)))
    .map(line => "{line}")
}

test "changes at tick 0 run as the edited price list would" (seed: Int) {
  var rng = random.new(seed)
  map = random_network(edit rng, 10)
  var story = Story { links: map.links }
  for _ in 0..12 { story.add_change(edit rng, 0, map.site_count()) }
  var edited = story.links.map(link => "{link.low} {link.high} {link.price}")
  for site in 0..map.site_count() {
    if not story.retired.has(site) { edited.push("{site}") }
  }

  conditions = random_conditions(edit rng)
  expect usual_lines(printed(map, story.text, conditions))
    == usual_lines(printed(prices.parse(edited.join("\n")), "", conditions))
}

fn message_count(map: Network, lines: Str) -> Int {
  simulation.run(map, script.parse(lines, map), perfect).traffic.messages
}

test "a part that no change touches sends no extra message" {
  lines = "{each(1, 3, 100)} price 8 9 5"
  both = prices.parse("1 2 1\n2 3 2\n1 3 3\n3 4 4\n8 9 4")
  expect message_count(both, lines)
    == message_count(kite(), "") + message_count(prices.parse("8 9 4"), lines)
}

// Each build makes a link stand at most once, so the merges and joins count the builds.
test "changes that share a tick share one build, even if their ends recover apart" (seed: Int) {
  var rng = random.new(seed), lines = ""
  map = random_network(edit rng, 16)
  for site in 0..map.site_count() by 3 {
    lines.add("999 crash {site}\n{2000 + 500 * site} recover {site}\n")
  }

  backbone = model_forest(map.site_count(), map.links)
  var rebuilders = List<Int>()
  for link in map.links {
    price = rng.below(9)
    lines.add("1000 price {link.low} {link.high} {price}\n")
    if price < link.price or (price > link.price and backbone.has(link)) {
      rebuilders.push(link.low)
    }
  }

  outcome = simulation.run(map, script.parse(lines, map), perfect)
  rebuilt = rebuilders.map(site => outcome.parts[site])
  later = outcome.history.filter(entry => entry.time >= 1000)
  expect later.count(entry => entry.milestone is :merge(_, _) | :join(_, _, _, _))
    == outcome.links.count(link => rebuilt.has(outcome.parts[link.low]))
}

test "a rebuild sends no messages but the method's" {
  pair = prices.parse("1 2 3")
  expect message_count(pair, "50 cut 1 2\n50 link 1 2 4\n50 price 1 2 5")
    == 2 * message_count(pair, "")
}

test "a site that's cut off no longer holds up the rest" {
  text = printed(kite(), "0 crash 4\n100 cut 3 4", perfect)
  expect text.contains("\ntree of sites 1 2 3, ") and not text.contains("against")
  expect text.contains("\nunfinished part of site 4, with site 4 down\n")
}

test "a change that neither end hears of leaves their part unfinished" {
  (pair, outage) = (prices.parse("1 2 3"), "40 crash 1\n40 crash 2\n")
  expect printed(pair, "{outage}50 price 1 2 9", perfect)
    .contains("down\n  link 1-2, price 9\n  cost so far 9\n")
  expect printed(pair, "{outage}50 cut 1 2\n50 link 1 2 3", perfect)
    .contains("down\n  cost so far 0\n")
}

test "a change may come as late as a script can say" {
  expect printed(kite(), "9223372036854775807 cut 1 2", perfect).contains("\ntotal cost 9\n")
}

// The merges, joins and drops, by their links' ends.
fn building_work(outcome: Outcome) -> List<(i128, Ends)> {
  outcome.history.filter_map(entry => match entry.milestone {
    :merge(link, _) | :join(link, _, _, _) => some((entry.time, link.ends()))
    :drop(ends) => some((entry.time, ends))
    :crash(_) | :recovery(_) | :change(_) => none
  })
}

// Raises or repeats the price of each link outside the cheapest forest twice, within 200 ticks of
// `start`. Returns the script's lines, and the network that they leave.
fn raise_spares(edit rng: random.Rng, map: Network, start: Int) -> (Text, Network) {
  backbone = model_forest(map.site_count(), map.links)
  var lines = "", links = copy map.links
  for edit link in links {
    if backbone.has(link) { continue }
    for round in 0..2 {
      link.price += rng.below([2, 1000, 1 << 61][rng.below(3)])
      lines.add(
        "{start + 100 * round + rng.below(100)} price {link.low} {link.high} {link.price}\n"
      )
    }
  }

  (lines, Network(map.numbers, links))
}

test "raising links outside the backbone costs nothing, during its build or after" (seed: Int) {
  var rng = random.new(seed)
  map = random_network(edit rng, 12)
  conditions = random_conditions(edit rng)
  for start in [1, 100_000] {
    (rises, _) = raise_spares(edit rng, map, start)
    outage = "{start + rng.below(100)} crash 0\n{start + 100 + rng.below(200)} recover 0\n"
    usual = simulation.run(map, script.parse(outage, map), conditions)
    raised = simulation.run(map, script.parse(rises + outage, map), conditions)
    expect raised.is_finished() and raised.links == usual.links
    expect raised.traffic == usual.traffic and building_work(raised) == building_work(usual)
  }
}

// Repeats the price of each link, within 200 ticks of `start`.
fn rate_sheet(edit rng: random.Rng, links: [Link], start: Int) -> Text {
  links.map(link => "{start + rng.below(200)} price {link.low} {link.high} {link.price}\n").join("")
}

test "a rate sheet that changes no price costs nothing, during a build or after" (seed: Int) {
  var rng = random.new(seed)
  map = random_network(edit rng, 12)
  conditions = random_conditions(edit rng)
  story = random_script(edit rng, map)
  outage = "{rng.below(100)} crash 0\n{100 + rng.below(200)} recover 0\n"
  for (lines, sheet) in [
    (outage, rate_sheet(edit rng, map.links, 1)),
    (story.text, rate_sheet(edit rng, story.links, 1_000_000)),
  ] {
    usual = simulation.run(map, script.parse(lines, map), conditions)
    repeated = simulation.run(map, script.parse(sheet + lines, map), conditions)
    expect repeated.links == usual.links and repeated.traffic == usual.traffic
    expect building_work(repeated) == building_work(usual)
  }
}

test "a later rebuild goes as if the raised prices had been listed" (seed: Int) {
  var rng = random.new(seed)
  map = random_network(edit rng, 12)
  link = map.links.first() else return
  (rises, dearer) = raise_spares(edit rng, map, 2000)

  // The second is called for before the rises, but can't begin until after them.
  (a, b) = (link.low, link.high)
  for lines in [
    "3000 cut {a} {b}\n",
    "1000 crash {a}\n1000 crash {b}\n1000 cut {a} {b}\n3000 recover {a}\n3000 recover {b}\n",
  ] {
    listed = simulation.run(dearer, script.parse(lines, dearer), perfect)
    raised = simulation.run(map, script.parse(rises + lines, map), perfect)
    expect raised.links == listed.links
    expect raised.history.filter(entry => entry.time >= 3000)
      == listed.history.filter(entry => entry.time >= 3000)
  }
}

// Two pairs, which 2-3 joins unless it gets dearer than 1-4.
fn square() -> Network { prices.parse("1 2 1\n3 4 1\n2 3 5\n1 4 6") }

test "a link that's priced out of the tree is left out, however far the build has got" {
  var rng = random.new(1)
  for tick in 0..=200 {
    for conditions in [perfect, random_conditions(edit rng)] {
      text = printed(square(), "{tick} price 2 3 9", conditions)
      expect text.contains("\n  link 1-4, price 6\n  cost 8\n")
    }
  }
}

// Sites 2 and 3 report their link at tick 4, after any line for that tick, and choose it at tick 5.
test "a rise during a build causes drops only if the build would go by the old price" {
  expect not printed(square(), "{each(1..=4)} price 2 3 {each(5, 9)}", perfect).contains("drop")
  expect not printed(square(), "5 price 2 3 5", perfect).contains("drop")
  expect printed(square(), "5 price 2 3 9", perfect).contains("drop")
}

test "a site that was down from the start joins by its raised prices, with no rebuild" {
  map = prices.parse("1 2 1\n1 3 2\n2 3 3")
  text = printed(map, "0 crash 3\n100 price 1 3 9\n{each(100, 150)} recover 3", perfect)
  expect text.contains("\ntotal cost 4\n") and not text.contains("drop")
}

test "a link that just one end has chosen isn't spare" {
  text = printed(kite(), "0 crash 3\n100 price 3 4 5\n150 recover 3", perfect)
  expect text.contains("drop 1-2")
}

test "a site that a later line crashes learns of a rise on recovering" {
  lines =
    each("100 price 1 3 9\n100 crash 3", "50 crash 3\n100 price 1 3 9\n100 recover 3\n100 crash 3")
  expect printed(kite(), lines, perfect).contains("\nunfinished part of ")
  expect printed(kite(), "{lines}\n150 recover 3", perfect).contains(", finished at tick 150\n")
}

test "a rise doesn't hide a fall from ends that were down for both" {
  changes = each("60 price 1 3 0\n70 price 1 3 1", "60 price 1 3 9\n70 price 1 3 1")
  text = printed(kite(), "50 crash 1\n50 crash 3\n{changes}\n80 recover 1\n90 recover 3", perfect)
  expect text.contains("  add 1-3, price 1\n\ntotal cost 6\n")
}

// In the first build, site 1 chooses 1-2 and site 3 chooses 1-3. Site 1 then gives both up, so 1-2
// is spare when it rises, and site 2, which wakes in the first build, rightly chooses 2-3.
test "links that have been given up don't make a cycle with one that's chosen later" {
  map = prices.parse("1 2 1\n1 3 10\n2 3 50\n4")
  lines = "0 crash 2\n0 crash 4\n10 link 1 4 0\n20 price 1 2 100\n30 recover 2\n100 recover 4"
  expect printed(map, lines, perfect).contains("\ntotal cost 60\n")
}
