// These tests run the real main on a simulated machine.
import random
import server/scenarios { CommandResult, run_command, write_file }
import ./command { expect_printed, perfect_options, with_prices }
import ./network { Link, Network }
import ./rounds { model_growth }
import ./samples { model_forest, nested_network, random_network }

test "prints the merges, each part's links and the total cost" with scenarios {
  expected = """
    tick 1: merge over 2-10: two level 0 fragments become level 1 fragment 2-10
    tick 2: join over 10-30: site 30's level 0 fragment joins level 1 fragment 2-10

    tree of sites 2 10 30, finished at tick 6
      link 2-10, price 3
      link 10-30, price 4
      cost 7

    tree of site 9, finished at tick 0
      cost 0

    total cost 7
    messages 14, early questions 2, retries 0, packets lost 0, duplicated 0

    """

  with_prices("10 2 3\n10 30 4\n30 2 8\n9\n", () => {
    expect run_command("prices {perfect_options}") == CommandResult { stdout: expected }
  })
}

const example_prices: [u8] = embed "../examples/prices.txt"
const example_outage: [u8] = embed "../examples/outage.txt"

test "the examples print what README.md shows" with scenarios {
  expected = """
    tick 2: merge over 1-2: two level 0 fragments become level 1 fragment 1-2
    tick 6: merge over 3-4: two level 0 fragments become level 1 fragment 3-4
    tick 20: site 4 crashes
    tick 40: merge over 8-9: two level 0 fragments become level 1 fragment 8-9
    tick 150: site 4 recovers
    tick 156: join over 4-5: site 5's level 0 fragment joins level 1 fragment 3-4
    tick 201: merge over 1-4: two level 1 fragments become level 2 fragment 1-4

    tree of sites 1 2 3 4 5, finished at tick 235
      link 3-4, price 2
      link 1-2, price 3
      link 1-4, price 6
      link 4-5, price 7
      cost 18

    tree of sites 8 9, finished at tick 54
      link 8-9, price 4
      cost 4

    total cost 22
    messages 50, early questions 1, retries 12, packets lost 13, duplicated 5

    """

  scenarios.run(main, autostart: false, () => {
    write_file("prices", example_prices)
    write_file("outage", example_outage)
    expect run_command("prices outage") == CommandResult { stdout: expected }
  })
}

const example_changes: [u8] = embed "../examples/changes.txt"

test "the example's changes come to what README.md shows" with scenarios {
  expected = """
    retired site 4

    against the price list's backbone, cost 22
      remove 1-4, price 6
      remove 3-4, price 2
      remove 4-5, price 7
      add 2-3, price 6
      add 3-5, price 5
      keep 1-2, price 3 to 4

    total cost 19
    """

  scenarios.run(main, autostart: false, () => {
    write_file("prices", example_prices)
    write_file("changes", example_changes)
    expect run_command("prices changes").stdout.contains(expected)
  })
}

// Numbers such as 7 and 14 would be out of order if they were compared as text.
fn price_list(edit rng: random.Rng, map: Network) -> Text {
  var lines = map.links.map(link => "{7 * link.high} {7 * link.low} {link.price}")
  for site in 0..map.site_count() { lines.push("{7 * site}") }
  rng.shuffle(edit lines)
  lines.join("\n")
}

fn name(link: Link) -> Text { "{7 * link.low}-{7 * link.high}" }

test "the printed links and total are the model's" (seed: Int) with scenarios {
  var rng = random.new(seed)
  map = random_network(edit rng, 12)
  tree = model_forest(map.site_count(), map.links)
  expected = tree.map(link => "  link {name(link)}, price {link.price}")
  with_prices(price_list(edit rng, map), () => {
    result = run_command("prices --seed={seed}")
    printed = result.stdout.lines().map(line => "{line}")
    expect result.exit_code == 0
    expect printed.filter(line => line.starts_with("  link")).sorted() == expected.sorted()
    expect printed.has("total cost {tree.sum(link => link.price)}")
    expect printed.count(line => line.starts_with("tree of")) == map.site_count() - tree.size
  })
}

test "the printed merges and joins are the model's" (seed: Int) with scenarios {
  var rng = random.new(seed)
  map = nested_network(edit rng, 24)
  growth = model_growth(map)
  with_prices(price_list(edit rng, map), () => {
    result = run_command("prices --seed={seed}")
    printed = result.stdout.lines().filter(line => line.starts_with("tick "))
    expect result.exit_code == 0 and printed.size == growth.choices.size
    for choice in growth.choices {
      (link, level) = (name(choice.link), choice.level)
      var allowed = List<Text>()
      if choice.is_merge {
        allowed.push(
          "merge over {link}: two level {level} fragments become level {level + 1} fragment {link}"
        )
      } else {
        // The host may have reached any higher level by then.
        for host_level in level + 1..growth.cores.size {
          core = growth.cores[host_level][choice.from] else break
          allowed.push(
            "join over {link}: site {7 * choice.from}'s level {level} fragment"
              + " joins level {host_level} fragment {name(core)}"
          )
        }
      }

      expect printed.count(line => allowed.any(text => line.ends_with(": {text}"))) == 1
    }
  })
}

test "a seed repeats its run, and another seed gives another" with scenarios {
  with_prices("1 2 3\n2 3 4\n1 3 5", () => {
    expect run_command("prices --seed 5") == run_command("prices --seed 5")
    expect run_command("prices --seed 5") != run_command("prices --seed 6")
  })
}

test "a comment ends with its line, even if that ends with a carriage return alone" with scenarios {
  with_prices("# SITE SITE PRICE\r1 2 3\r2 3 4\r", () => {
    expect run_command("prices").stdout.contains("\ntotal cost 7\n")
    write_file("script", "# an outage\r0 crash 1\r")
    expect run_command("prices script").exit_code == 1
  })
}

test "the largest prices add up exactly" with scenarios {
  with_prices("1 2 9223372036854775807\n2 3 9223372036854775807", () => {
    expect run_command("prices").stdout.contains("\ntotal cost 18446744073709551614\n")
  })
}

fn refused(message: Str) -> CommandResult {
  CommandResult { exit_code: 2, stderr: "backbone: {message}\n" }
}

test "wrong input is refused" with scenarios {
  with_prices("1 2 3\n2 2 4", () => {
    expect run_command("prices") == refused("prices:2: site 2 can't be linked to itself")
    expect run_command("missing") == refused("missing: no such file or folder")
    write_file("prices", "1 2 3")
    write_file("script", "\n5 crash 7")
    expect run_command("prices script") == refused("script:2: site 7 isn't in the price list")
    write_file("script", "30 price 1 2 9\n20 cut 2 1")
    expect run_command("prices script")
      == refused("script:1: sites 1 and 2 have no link at tick 30")
    for option in ["--loss 100", "--duplicate 101", "--delay 0"] {
      expect run_command("prices {option}").exit_code == 2
    }
  })
}

test "a spare link's rise costs no message, and its ends finish again" with scenarios {
  expected = """
    tick 1: merge over 1-2: two level 0 fragments become level 1 fragment 1-2
    tick 2: join over 2-3: site 3's level 0 fragment joins level 1 fragment 1-2
    tick 3: join over 3-4: site 4's level 0 fragment joins level 1 fragment 1-2
    tick 100: link 1-3 goes from price 3 to 9

    tree of sites 1 2 3 4, finished at tick 100
      link 1-2, price 1
      link 2-3, price 2
      link 3-4, price 4
      cost 7

    against the price list's backbone, cost 7

    total cost 7
    messages 18, early questions 2, retries 0, packets lost 0, duplicated 0

    """

  expect_printed("1 2 1\n2 3 2\n1 3 3\n3 4 4", "100 price 1 3 9", expected)
}

test "several rises, and a repeated price, start no rebuild" with scenarios {
  expected = """
    tick 1: merge over 1-2: two level 0 fragments become level 1 fragment 1-2
    tick 2: join over 2-3: site 3's level 0 fragment joins level 1 fragment 1-2
    tick 3: join over 3-4: site 4's level 0 fragment joins level 1 fragment 1-2
    tick 100: link 1-3 goes from price 4 to 9
    tick 100: link 2-4 goes from price 5 to 6
    tick 130: link 2-4 goes from price 6 to 6

    tree of sites 1 2 3 4, finished at tick 130
      link 1-2, price 1
      link 2-3, price 2
      link 3-4, price 3
      cost 6

    against the price list's backbone, cost 6

    total cost 6
    messages 22, early questions 3, retries 0, packets lost 0, duplicated 0

    """

  expect_printed(
    "1 2 1\n2 3 2\n3 4 3\n1 3 4\n2 4 5",
    "100 price 3 1 9\n100 price 2 4 6\n130 price 4 2 6",
    expected,
  )
}

test "a finished site that's down elsewhere doesn't hold up a rise" with scenarios {
  expected = """
    tick 1: merge over 1-2: two level 0 fragments become level 1 fragment 1-2
    tick 2: join over 2-3: site 3's level 0 fragment joins level 1 fragment 1-2
    tick 3: join over 3-4: site 4's level 0 fragment joins level 1 fragment 1-2
    tick 50: site 2 crashes
    tick 100: link 1-3 goes from price 3 to 9

    tree of sites 1 2 3 4, finished at tick 100
      link 1-2, price 1
      link 2-3, price 2
      link 3-4, price 4
      cost 7

    against the price list's backbone, cost 7

    total cost 7
    messages 18, early questions 2, retries 0, packets lost 0, duplicated 0

    """

  expect_printed("1 2 1\n2 3 2\n1 3 3\n3 4 4", "50 crash 2\n100 price 1 3 9", expected)
}

test "an end that's down learns of a rise when it recovers" with scenarios {
  expected = """
    tick 1: merge over 1-2: two level 0 fragments become level 1 fragment 1-2
    tick 2: join over 2-3: site 3's level 0 fragment joins level 1 fragment 1-2
    tick 3: join over 3-4: site 4's level 0 fragment joins level 1 fragment 1-2
    tick 50: site 3 crashes
    tick 100: link 1-3 goes from price 3 to 9
    tick 150: site 3 recovers

    tree of sites 1 2 3 4, finished at tick 150
      link 1-2, price 1
      link 2-3, price 2
      link 3-4, price 4
      cost 7

    against the price list's backbone, cost 7

    total cost 7
    messages 18, early questions 2, retries 0, packets lost 0, duplicated 0

    """

  expect_printed(
    "1 2 1\n2 3 2\n1 3 3\n3 4 4",
    "50 crash 3\n100 price 1 3 9\n150 recover 3",
    expected,
  )
}

test "a part is unfinished until both ends have learned of a rise" with scenarios {
  expected = """
    tick 1: merge over 1-2: two level 0 fragments become level 1 fragment 1-2
    tick 2: join over 2-3: site 3's level 0 fragment joins level 1 fragment 1-2
    tick 3: join over 3-4: site 4's level 0 fragment joins level 1 fragment 1-2
    tick 50: site 3 crashes
    tick 100: link 1-3 goes from price 3 to 9

    unfinished part of sites 1 2 3 4, with site 3 down
      link 1-2, price 1
      link 2-3, price 2
      link 3-4, price 4
      cost so far 7

    unfinished, with a cost so far of 7
    messages 18, early questions 2, retries 0, packets lost 0, duplicated 0

    """

  expect_printed(
    "1 2 1\n2 3 2\n1 3 3\n3 4 4",
    "50 crash 3\n100 price 1 3 9",
    expected,
    exit_code: 1,
  )
}

test "a later rebuild uses the raised price" with scenarios {
  expected = """
    tick 1: merge over 1-2: two level 0 fragments become level 1 fragment 1-2
    tick 2: join over 2-3: site 3's level 0 fragment joins level 1 fragment 1-2
    tick 3: join over 3-4: site 4's level 0 fragment joins level 1 fragment 1-2
    tick 100: link 1-3 goes from price 4 to 9
    tick 200: link 2-3 is cut
    tick 200: drop 2-3
    tick 200: drop 1-2
    tick 200: drop 3-4
    tick 201: merge over 1-2: two level 0 fragments become level 1 fragment 1-2
    tick 202: merge over 3-4: two level 0 fragments become level 1 fragment 3-4
    tick 206: merge over 2-4: two level 1 fragments become level 2 fragment 2-4

    tree of sites 1 2 3 4, finished at tick 213
      link 1-2, price 1
      link 3-4, price 3
      link 2-4, price 5
      cost 9

    against the price list's backbone, cost 6
      remove 2-3, price 2
      add 2-4, price 5

    total cost 9
    messages 56, early questions 4, retries 0, packets lost 0, duplicated 0

    """

  expect_printed("1 2 1\n2 3 2\n3 4 3\n1 3 4\n2 4 5", "100 price 1 3 9\n200 cut 2 3", expected)
}

test "a fall from a raised price rebuilds" with scenarios {
  expected = """
    tick 1: merge over 1-2: two level 0 fragments become level 1 fragment 1-2
    tick 2: join over 2-3: site 3's level 0 fragment joins level 1 fragment 1-2
    tick 3: join over 3-4: site 4's level 0 fragment joins level 1 fragment 1-2
    tick 100: link 1-3 goes from price 3 to 9
    tick 200: link 1-3 goes from price 9 to 5
    tick 200: drop 1-2
    tick 200: drop 2-3
    tick 200: drop 3-4
    tick 202: merge over 1-2: two level 0 fragments become level 1 fragment 1-2
    tick 203: join over 2-3: site 3's level 0 fragment joins level 1 fragment 1-2
    tick 206: join over 3-4: site 4's level 0 fragment joins level 1 fragment 1-2

    tree of sites 1 2 3 4, finished at tick 211
      link 1-2, price 1
      link 2-3, price 2
      link 3-4, price 4
      cost 7

    against the price list's backbone, cost 7

    total cost 7
    messages 38, early questions 5, retries 0, packets lost 0, duplicated 0

    """

  expect_printed("1 2 1\n2 3 2\n1 3 3\n3 4 4", "100 price 1 3 9\n200 price 1 3 5", expected)
}

test "repeating a chosen link's price leaves the tree standing, with a site down" with scenarios {
  expected = """
    tick 1: merge over 1-2: two level 0 fragments become level 1 fragment 1-2
    tick 2: join over 2-3: site 3's level 0 fragment joins level 1 fragment 1-2
    tick 3: join over 3-4: site 4's level 0 fragment joins level 1 fragment 1-2
    tick 50: site 4 crashes
    tick 100: link 1-2 goes from price 1 to 1

    tree of sites 1 2 3 4, finished at tick 100
      link 1-2, price 1
      link 2-3, price 2
      link 3-4, price 4
      cost 7

    against the price list's backbone, cost 7

    total cost 7
    messages 18, early questions 2, retries 0, packets lost 0, duplicated 0

    """

  expect_printed("1 2 1\n2 3 2\n1 3 3\n3 4 4", "50 crash 4\n100 price 1 2 1", expected)
}

test "an end that's down learns of a chosen link's repeat when it recovers" with scenarios {
  expected = """
    tick 1: merge over 1-2: two level 0 fragments become level 1 fragment 1-2
    tick 2: join over 2-3: site 3's level 0 fragment joins level 1 fragment 1-2
    tick 3: join over 3-4: site 4's level 0 fragment joins level 1 fragment 1-2
    tick 50: site 4 crashes
    tick 100: link 1-2 goes from price 1 to 1
    tick 100: link 2-3 goes from price 2 to 2
    tick 100: link 1-3 goes from price 3 to 9
    tick 100: link 3-4 goes from price 4 to 4
    tick 150: site 4 recovers

    tree of sites 1 2 3 4, finished at tick 150
      link 1-2, price 1
      link 2-3, price 2
      link 3-4, price 4
      cost 7

    against the price list's backbone, cost 7

    total cost 7
    messages 18, early questions 2, retries 0, packets lost 0, duplicated 0

    """

  expect_printed(
    "1 2 1\n2 3 2\n1 3 3\n3 4 4",
    "50 crash 4\n100 price 2 1 1\n100 price 2 3 2\n100 price 1 3 9\n100 price 3 4 4\n150 recover 4",
    expected,
  )
}

test "a part is unfinished until both ends have learned of a chosen link's repeat" with scenarios {
  expected = """
    tick 1: merge over 1-2: two level 0 fragments become level 1 fragment 1-2
    tick 2: join over 2-3: site 3's level 0 fragment joins level 1 fragment 1-2
    tick 3: join over 3-4: site 4's level 0 fragment joins level 1 fragment 1-2
    tick 50: site 4 crashes
    tick 100: link 3-4 goes from price 4 to 4

    unfinished part of sites 1 2 3 4, with site 4 down
      link 1-2, price 1
      link 2-3, price 2
      link 3-4, price 4
      cost so far 7

    unfinished, with a cost so far of 7
    messages 18, early questions 2, retries 0, packets lost 0, duplicated 0

    """

  expect_printed(
    "1 2 1\n2 3 2\n1 3 3\n3 4 4",
    "50 crash 4\n100 price 3 4 4",
    expected,
    exit_code: 1,
  )
}

test "repeating a chosen link's price doesn't disturb a build" with scenarios {
  expected = """
    tick 1: merge over 1-2: two level 0 fragments become level 1 fragment 1-2
    tick 2: link 1-2 goes from price 1 to 1
    tick 2: join over 2-3: site 3's level 0 fragment joins level 1 fragment 1-2
    tick 3: join over 3-4: site 4's level 0 fragment joins level 1 fragment 1-2

    tree of sites 1 2 3 4, finished at tick 8
      link 1-2, price 1
      link 2-3, price 2
      link 3-4, price 4
      cost 7

    against the price list's backbone, cost 7

    total cost 7
    messages 18, early questions 2, retries 0, packets lost 0, duplicated 0

    """

  expect_printed("1 2 1\n2 3 2\n1 3 3\n3 4 4", "2 price 1 2 1", expected)
}

test "a repeat is judged against the price just before it" with scenarios {
  expected = """
    tick 1: merge over 1-2: two level 0 fragments become level 1 fragment 1-2
    tick 20: link 1-2 goes from price 5 to 9
    tick 20: drop 1-2
    tick 21: merge over 1-2: two level 0 fragments become level 1 fragment 1-2
    tick 40: link 1-2 goes from price 9 to 9
    tick 60: link 1-2 goes from price 9 to 5
    tick 60: drop 1-2
    tick 61: merge over 1-2: two level 0 fragments become level 1 fragment 1-2

    tree of sites 1 2, finished at tick 63
      link 1-2, price 5
      cost 5

    against the price list's backbone, cost 5

    total cost 5
    messages 18, early questions 0, retries 0, packets lost 0, duplicated 0

    """

  expect_printed("1 2 5", "20 price 1 2 9\n40 price 1 2 9\n60 price 1 2 5", expected)
}

test "rises during a staged rollout cause no drop" with scenarios {
  expected = """
    tick 0: site 2 crashes
    tick 0: site 3 crashes
    tick 1: merge over 0-1: two level 0 fragments become level 1 fragment 0-1
    tick 150: link 1-2 goes from price 20 to 21
    tick 200: site 2 recovers
    tick 201: join over 1-2: site 2's level 0 fragment joins level 1 fragment 0-1
    tick 250: link 2-3 goes from price 30 to 31
    tick 300: site 3 recovers
    tick 301: join over 2-3: site 3's level 0 fragment joins level 1 fragment 0-1

    tree of sites 0 1 2 3, finished at tick 306
      link 0-1, price 10
      link 1-2, price 21
      link 2-3, price 31
      cost 62

    against the price list's backbone, cost 60
      keep 1-2, price 20 to 21
      keep 2-3, price 30 to 31

    total cost 62
    messages 18, early questions 2, retries 2, packets lost 2, duplicated 0

    """

  expect_printed(
    "0 1 10\n1 2 20\n2 3 30",
    "0 crash 2\n200 recover 2\n150 price 1 2 21\n0 crash 3\n300 recover 3\n250 price 2 3 31",
    expected,
  )
}
