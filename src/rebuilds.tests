// What an operator sees when the network changes.
import random
import ./network { Ends, Link, Network }
import ./prices
import ./report
import ./samples { Story, model_forest, random_network, random_script }
import ./script
import ./simulation { Milestone, Outcome }
import ./transport { Conditions }

const perfect = Conditions { loss: 0, duplication: 0, max_delay: 1, seed: 1 }

fn random_conditions(edit rng: random.Rng) -> Conditions {
  Conditions {
    loss: rng.below(50),
    duplication: 10,
    max_delay: rng.between(1, 12),
    seed: rng.below(1000),
  }
}

// Replays the history. Standing links never form a cycle, and end up as each finished part's tree.
fn expect_sound_history(outcome: Outcome) {
  var standing = Map<Ends, Link>(), has_changed = false
  for at, entry in outcome.history {
    match entry.milestone {
      :merge(link, _) | :join(link, _, _, _) => {
        expect not standing.has(link.ends())
        standing[link.ends()] = link
        expect model_forest(outcome.parts.size, standing.values()).size == standing.size
      }
      :drop(ends) => expect has_changed and standing.swap_remove(ends) is not none
      :change(change) => {
        has_changed = true
        for turn, link in change.severed().filter(gone => standing.has(gone.ends())) {
          expect outcome.history[at + 1 + turn].milestone == Milestone.drop(link.ends())
        }
      }
      :crash(_) | :recovery(_) => {}
    }
  }

  var unfinished = Set<Int>()
  for site, part in outcome.parts {
    if outcome.finished_at[site] is none { unfinished.add(part) }
  }

  for link in standing.values() + outcome.links {
    if unfinished.has(outcome.parts[link.low]) { continue }
    expect standing.get(link.ends()) == link and outcome.links.has(link)
  }
}

fn printed(map: Network, lines: Str, conditions: Conditions) -> Text {
  outcome = simulation.run(map, script.parse(lines, map), conditions)
  expect_sound_history(outcome)
  report.describe(map, outcome)
}

test "standing links never form a cycle, and end up as the tree" (seed: Int) {
  var rng = random.new(seed)
  for max_sites in [3, 5, 12] {
    map = random_network(edit rng, max_sites)
    story = random_script(edit rng, map)
    expect_sound_history(simulation.run(map, story.incidents, random_conditions(edit rng)))
  }
}

fn kite() -> Network { prices.parse("1 2 1\n2 3 2\n1 3 3\n3 4 4") }

test "the sites build around a dead one, whenever it's retired" {
  ending = """
      link 1-3, price 3
      link 3-4, price 4
      cost 7

    retired site 2

    against the price list's backbone, cost 7
      remove 1-2, price 1
      remove 2-3, price 2
      add 1-3, price 3

    total cost 7
    """

  var rng = random.new(1)
  for tick in 0..=400 {
    for conditions in [perfect, random_conditions(edit rng)] {
      text = printed(kite(), "0 crash 2\n{tick} retire 2", conditions)
      expect text.contains("\ntree of sites 1 3 4, ") and text.contains(ending)
    }
  }
}

test "a link that comes to tie wins by its lower end, whenever its price moves" {
  ending = """
      link 1-2, price 1
      link 1-3, price 2
      link 3-4, price 4
      cost 7

    against the price list's backbone, cost 7
      remove 2-3, price 2
      add 1-3, price 2

    total cost 7
    """

  var rng = random.new(1)
  for tick in 0..=400 {
    for conditions in [perfect, random_conditions(edit rng)] {
      expect printed(kite(), "{tick} price 1 3 2", conditions).contains(ending)
    }
  }
}

// Leaves out the lines that only a script with changes prints, and the blank ones.
fn usual_lines(text: Str) -> List<Text> {
  added = ["tick 0: ", "retired ", "against ", "  remove ", "  add ", "  keep "]
  text.lines()
    .filter(line => line != "" and not added.any(start => line.starts_with(start)))
    .map(line => "{line}")
}

test "changes at tick 0 run as the edited price list would" (seed: Int) {
  var rng = random.new(seed)
  map = random_network(edit rng, 10)
  var story = Story { links: map.links }
  for _ in 0..12 { story.add_change(edit rng, 0, map.site_count()) }
  var edited = story.links.map(link => "{link.low} {link.high} {link.price}")
  for site in 0..map.site_count() {
    if not story.retired.has(site) { edited.push("{site}") }
  }

  conditions = random_conditions(edit rng)
  expect usual_lines(printed(map, story.text, conditions))
    == usual_lines(printed(prices.parse(edited.join("\n")), "", conditions))
}

fn message_count(map: Network, lines: Str) -> Int {
  simulation.run(map, script.parse(lines, map), perfect).traffic.messages
}

test "a part that no change touches sends no extra message" {
  lines = "{each(1, 3, 100)} price 8 9 5"
  both = prices.parse("1 2 1\n2 3 2\n1 3 3\n3 4 4\n8 9 4")
  expect message_count(both, lines)
    == message_count(kite(), "") + message_count(prices.parse("8 9 4"), lines)
}

// Each build makes a link stand at most once, so the merges and joins count the builds.
test "changes that share a tick share one build, even if their ends recover apart" (seed: Int) {
  var rng = random.new(seed), lines = ""
  map = random_network(edit rng, 16)
  for site in 0..map.site_count() by 3 {
    lines.add("999 crash {site}\n{2000 + 500 * site} recover {site}\n")
  }

  for link in map.links {
    lines.add("1000 price {link.low} {link.high} {rng.below(9)}\n")
  }

  outcome = simulation.run(map, script.parse(lines, map), perfect)
  later = outcome.history.filter(entry => entry.time >= 1000)
  expect later.count(entry => entry.milestone is :merge(_, _) | :join(_, _, _, _))
    == outcome.links.size
}

test "a rebuild sends no messages but the method's" {
  pair = prices.parse("1 2 3")
  expect message_count(pair, "50 cut 1 2\n50 link 1 2 4\n50 price 1 2 5")
    == 2 * message_count(pair, "")
}

test "a site that's cut off no longer holds up the rest" {
  text = printed(kite(), "0 crash 4\n100 cut 3 4", perfect)
  expect text.contains("\ntree of sites 1 2 3, ") and not text.contains("against")
  expect text.contains("\nunfinished part of site 4, with site 4 down\n")
}

test "a change that neither end hears of leaves their part unfinished" {
  (pair, outage) = (prices.parse("1 2 3"), "40 crash 1\n40 crash 2\n")
  expect printed(pair, "{outage}50 price 1 2 9", perfect)
    .contains("down\n  link 1-2, price 9\n  cost so far 9\n")
  expect printed(pair, "{outage}50 cut 1 2\n50 link 1 2 3", perfect)
    .contains("down\n  cost so far 0\n")
}

test "a change may come as late as a script can say" {
  expect printed(kite(), "9223372036854775807 cut 1 2", perfect).contains("\ntotal cost 9\n")
}
