// These tests run the real main on a simulated machine.
import random
import server/scenarios { CommandResult, run_command, write_file }
import ./command { perfect_options, with_prices }
import ./network { Link, Network }
import ./rounds { model_growth }
import ./samples { model_forest, nested_network, random_network }

test "prints the merges, each part's links and the total cost" with scenarios {
  expected = """
    tick 1: merge over 2-10: two level 0 fragments become level 1 fragment 2-10
    tick 2: join over 10-30: site 30's level 0 fragment joins level 1 fragment 2-10

    tree of sites 2 10 30, finished at tick 6
      link 2-10, price 3
      link 10-30, price 4
      cost 7

    tree of site 9, finished at tick 0
      cost 0

    total cost 7
    messages 14, early questions 2, retries 0, packets lost 0, duplicated 0

    """

  with_prices("10 2 3\n10 30 4\n30 2 8\n9\n", () => {
    expect run_command("prices {perfect_options}") == CommandResult { stdout: expected }
  })
}

test "ties are settled by site number, in a file with comments and CR LF" with scenarios {
  expected = """
    tick 1: merge over 2-10: two level 0 fragments become level 1 fragment 2-10
    tick 2: join over 2-30: site 30's level 0 fragment joins level 1 fragment 2-10

    tree of sites 2 10 30, finished at tick 6
      link 2-10, price 5
      link 2-30, price 5
      cost 10

    tree of site 9, finished at tick 0
      cost 0

    total cost 10
    messages 14, early questions 1, retries 0, packets lost 0, duplicated 0

    """

  with_prices("# equal prices\r\n30 10 5\r\n30 2 5  # fiber\r\n\r\n10 2 5\r\n9\r\n", () => {
    expect run_command("prices {perfect_options}") == CommandResult { stdout: expected }
  })
}

const example_prices: [u8] = embed "../examples/prices.txt"
const example_outage: [u8] = embed "../examples/outage.txt"

test "the examples print what README.md shows" with scenarios {
  expected = """
    tick 2: merge over 1-2: two level 0 fragments become level 1 fragment 1-2
    tick 6: merge over 3-4: two level 0 fragments become level 1 fragment 3-4
    tick 20: site 4 crashes
    tick 40: merge over 8-9: two level 0 fragments become level 1 fragment 8-9
    tick 150: site 4 recovers
    tick 156: join over 4-5: site 5's level 0 fragment joins level 1 fragment 3-4
    tick 201: merge over 1-4: two level 1 fragments become level 2 fragment 1-4

    tree of sites 1 2 3 4 5, finished at tick 235
      link 3-4, price 2
      link 1-2, price 3
      link 1-4, price 6
      link 4-5, price 7
      cost 18

    tree of sites 8 9, finished at tick 54
      link 8-9, price 4
      cost 4

    total cost 22
    messages 50, early questions 1, retries 12, packets lost 13, duplicated 5

    """

  scenarios.run(main, autostart: false, () => {
    write_file("prices", example_prices)
    write_file("outage", example_outage)
    expect run_command("prices outage") == CommandResult { stdout: expected }
  })
}

const example_changes: [u8] = embed "../examples/changes.txt"

test "the example's changes come to what README.md shows" with scenarios {
  expected = """
    retired site 4

    against the price list's backbone, cost 22
      remove 1-4, price 6
      remove 3-4, price 2
      remove 4-5, price 7
      add 2-3, price 6
      add 3-5, price 5
      keep 1-2, price 3 to 4

    total cost 19
    """

  scenarios.run(main, autostart: false, () => {
    write_file("prices", example_prices)
    write_file("changes", example_changes)
    expect run_command("prices changes").stdout.contains(expected)
  })
}

// Numbers such as 7 and 14 would be out of order if they were compared as text.
fn price_list(edit rng: random.Rng, map: Network) -> Text {
  var lines = map.links.map(link => "{7 * link.high} {7 * link.low} {link.price}")
  for site in 0..map.site_count() { lines.push("{7 * site}") }
  rng.shuffle(edit lines)
  lines.join("\n")
}

fn name(link: Link) -> Text { "{7 * link.low}-{7 * link.high}" }

test "the printed links and total are the model's" (seed: Int) with scenarios {
  var rng = random.new(seed)
  map = random_network(edit rng, 12)
  tree = model_forest(map.site_count(), map.links)
  expected = tree.map(link => "  link {name(link)}, price {link.price}")
  with_prices(price_list(edit rng, map), () => {
    result = run_command("prices --seed={seed}")
    printed = result.stdout.lines().map(line => "{line}")
    expect result.exit_code == 0
    expect printed.filter(line => line.starts_with("  link")).sorted() == expected.sorted()
    expect printed.has("total cost {tree.sum(link => link.price)}")
    expect printed.count(line => line.starts_with("tree of")) == map.site_count() - tree.size
  })
}

test "the printed merges and joins are the model's" (seed: Int) with scenarios {
  var rng = random.new(seed)
  map = nested_network(edit rng, 24)
  growth = model_growth(map)
  with_prices(price_list(edit rng, map), () => {
    result = run_command("prices --seed={seed}")
    printed = result.stdout.lines().filter(line => line.starts_with("tick "))
    expect result.exit_code == 0 and printed.size == growth.choices.size
    for choice in growth.choices {
      (link, level) = (name(choice.link), choice.level)
      var allowed = List<Text>()
      if choice.is_merge {
        allowed.push(
          "merge over {link}: two level {level} fragments become level {level + 1} fragment {link}"
        )
      } else {
        // The host may have reached any higher level by then.
        for host_level in level + 1..growth.cores.size {
          core = growth.cores[host_level][choice.from] else break
          allowed.push(
            "join over {link}: site {7 * choice.from}'s level {level} fragment"
              + " joins level {host_level} fragment {name(core)}"
          )
        }
      }

      expect printed.count(line => allowed.any(text => line.ends_with(": {text}"))) == 1
    }
  })
}

test "a seed repeats its run, and another seed gives another" with scenarios {
  with_prices("1 2 3\n2 3 4\n1 3 5", () => {
    expect run_command("prices --seed 5") == run_command("prices --seed 5")
    expect run_command("prices --seed 5") != run_command("prices --seed 6")
  })
}

test "a comment ends with its line, even if that ends with a carriage return alone" with scenarios {
  with_prices("# SITE SITE PRICE\r1 2 3\r2 3 4\r", () => {
    expect run_command("prices").stdout.contains("\ntotal cost 7\n")
    write_file("script", "# an outage\r0 crash 1\r")
    expect run_command("prices script").exit_code == 1
  })
}

test "the largest prices add up exactly" with scenarios {
  with_prices("1 2 9223372036854775807\n2 3 9223372036854775807", () => {
    expect run_command("prices").stdout.contains("\ntotal cost 18446744073709551614\n")
  })
}

fn refused(message: Str) -> CommandResult {
  CommandResult { exit_code: 2, stderr: "backbone: {message}\n" }
}

test "wrong input is refused" with scenarios {
  with_prices("1 2 3\n2 2 4", () => {
    expect run_command("prices") == refused("prices:2: site 2 can't be linked to itself")
    expect run_command("missing") == refused("missing: no such file or folder")
    write_file("prices", "1 2 3")
    write_file("script", "\n5 crash 7")
    expect run_command("prices script") == refused("script:2: site 7 isn't in the price list")
    write_file("script", "30 price 1 2 9\n20 cut 2 1")
    expect run_command("prices script")
      == refused("script:1: sites 1 and 2 have no link at tick 30")
    for option in ["--loss 100", "--duplicate 101", "--delay 0"] {
      expect run_command("prices {option}").exit_code == 2
    }
  })
}

test "a link that's listed twice, or added from a site to itself, is refused" with scenarios {
  with_prices("1 2 3\n2 1 4\n", () => {
    expect run_command("prices") == refused("prices:2: sites 2 and 1 already have a link")
    write_file("prices", "1 2 3\n")
    write_file("script", "5 link 2 2 1\n")
    expect run_command("prices script")
      == refused("script:1: site 2 can't be linked to itself at tick 5")
  })
}
