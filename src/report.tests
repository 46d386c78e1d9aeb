// How retired sites, and the difference from the price list's backbone, are printed.
import server/scenarios { run_command, write_file }
import ./command { expect_printed, perfect_options, with_prices }

test "a site that retires at tick 0 is built around" with scenarios {
  expected = """
    tick 0: site 2 retires
    tick 1: merge over 1-3: two level 0 fragments become level 1 fragment 1-3
    tick 2: join over 3-4: site 4's level 0 fragment joins level 1 fragment 1-3

    tree of sites 1 3 4, finished at tick 5
      link 1-3, price 3
      link 3-4, price 4
      cost 7

    retired site 2

    against the price list's backbone, cost 7
      remove 1-2, price 1
      remove 2-3, price 2
      add 1-3, price 3

    total cost 7
    messages 12, early questions 1, retries 0, packets lost 0, duplicated 0

    """

  expect_printed("1 2 1\n2 3 2\n1 3 3\n3 4 4", "0 retire 2", expected)
}

test "the difference lists removals, additions and new prices" with scenarios {
  expected = """
    tick 0: link 1-2 goes from price 3 to 5
    tick 0: link 3-4 is cut
    tick 0: link 2-4 is added, price 1
    tick 1: merge over 2-4: two level 0 fragments become level 1 fragment 2-4
    tick 2: join over 1-2: site 1's level 0 fragment joins level 1 fragment 2-4
    tick 2: join over 2-3: site 3's level 0 fragment joins level 1 fragment 2-4

    tree of sites 1 2 3 4, finished at tick 6
      link 2-4, price 1
      link 2-3, price 2
      link 1-2, price 5
      cost 8

    against the price list's backbone, cost 9
      remove 3-4, price 4
      add 2-4, price 1
      keep 1-2, price 3 to 5

    total cost 8
    messages 18, early questions 1, retries 0, packets lost 0, duplicated 0

    """

  expect_printed("1 2 3\n2 3 2\n1 3 5\n3 4 4", "0 price 2 1 5\n0 cut 4 3\n0 link 4 2 1", expected)
}

test "a retirement drops its links, and leaves other parts alone" with scenarios {
  expected = """
    tick 1: merge over 1-2: two level 0 fragments become level 1 fragment 1-2
    tick 1: merge over 8-9: two level 0 fragments become level 1 fragment 8-9
    tick 40: site 5 retires
    tick 50: site 2 crashes
    tick 60: site 2 retires
    tick 60: drop 1-2

    tree of site 1, finished at tick 60
      cost 0

    tree of sites 8 9, finished at tick 3
      link 8-9, price 4
      cost 4

    retired sites 2 5

    against the price list's backbone, cost 7
      remove 1-2, price 3

    total cost 4
    messages 12, early questions 0, retries 0, packets lost 0, duplicated 0

    """

  expect_printed("1 2 3\n8 9 4\n5", "60 retire 2\n50 crash 2\n40 retire 5", expected)
}

test "drops, retired sites and each group of the difference go by number" with scenarios {
  drops = "site 9 retires\ntick 900: drop 2-9\ntick 900: drop 9-10\ntick 900: drop 9-11\n"
  blocks = """

    retired sites 9 12

    against the price list's backbone, cost 15
      remove 2-9, price 3
      remove 9-10, price 2
      remove 9-11, price 1
      add 2-10, price 8
      add 10-11, price 7
      keep 1-2, price 5 to 6
      keep 2-3, price 4 to 0

    total cost 21
    """

  with_prices("2 9 3\n9 10 2\n9 11 1\n2 10 8\n10 11 7\n1 2 5\n2 3 4\n12", () => {
    write_file("script", "1 retire 12\n900 retire 9\n900 cut 2 3\n901 link 3 2 0\n902 price 1 2 6")
    printed = run_command("prices script {perfect_options}").stdout
    expect printed.contains(drops) and printed.contains(blocks)
  })
}

test "a repeated price is a change, and leaves the difference's heading alone" with scenarios {
  with_prices("1 2 3", () => {
    write_file("script", "50 price 1 2 3")
    printed = run_command("prices script {perfect_options}").stdout
    expect printed.contains("tick 50: link 1-2 goes from price 3 to 3\n\n")
    expect printed.contains("\ntree of sites 1 2, finished at tick 50\n")
    expect printed.contains("\n\nagainst the price list's backbone, cost 3\n\ntotal cost 3\n")
  })
}

test "once every site has retired, the backbone is finished and costs nothing" with scenarios {
  expected = """
    tick 1: merge over 1-2: two level 0 fragments become level 1 fragment 1-2
    tick 10: site 2 retires
    tick 10: drop 1-2
    tick 10: site 1 retires

    retired sites 1 2

    against the price list's backbone, cost 3
      remove 1-2, price 3

    total cost 0
    messages 6, early questions 0, retries 0, packets lost 0, duplicated 0

    """

  expect_printed("1 2 3\n", "10 retire 2\n10 retire 1\n", expected)
}

test "a retired site is listed even if another part is unfinished" with scenarios {
  expected = """
    tick 0: site 1 crashes
    tick 0: site 5 crashes
    tick 7: site 5 retires

    unfinished part of sites 1 2, with site 1 down
      link 1-2, price 3
      cost so far 3

    retired site 5

    unfinished, with a cost so far of 3
    messages 1, early questions 0, retries 0, packets lost 1, duplicated 0

    """

  expect_printed("1 2 3\n5\n", "0 crash 1\n0 crash 5\n7 retire 5\n", expected, exit_code: 1)
}
