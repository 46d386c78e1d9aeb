// What an operator sees when sites crash and recover.
import server/scenarios { CommandResult, run_command, write_file }
import ./command { expect_printed, perfect_options, with_prices }
import ./prices
import ./script
import ./simulation
import ./transport { Conditions }

test "a site that's down from the start catches up when it recovers" with scenarios {
  expected = """
    tick 0: site 1 crashes
    tick 100: site 1 recovers
    tick 100: merge over 1-2: two level 0 fragments become level 1 fragment 1-2

    tree of sites 1 2, finished at tick 103
      link 1-2, price 3
      cost 3

    total cost 3
    messages 6, early questions 0, retries 1, packets lost 1, duplicated 0

    """

  expect_printed("1 2 3", "0 crash 1\n100 recover 1", expected)
}

test "a site that keeps crashing is reached by retries while it's up" with scenarios {
  // It's up for 20 ticks in every 25, and a sender tries again every 21.
  var lines = "0 crash 1\n"
  for round in 0..100 {
    lines.add("{25 * round + 15} recover 1\n{25 * round + 35} crash 1\n")
  }

  with_prices("1 2 3", () => {
    write_file("script", lines)
    result = run_command("prices script --loss 0 --duplicate 0 --delay 10")
    expect result.exit_code == 0 and result.stdout.contains("\ntotal cost 3\n")
  })
}

test "a site that never recovers leaves its part unfinished" with scenarios {
  expected = """
    tick 0: site 1 crashes
    tick 1: merge over 3-4: two level 0 fragments become level 1 fragment 3-4

    unfinished part of sites 1 2, with site 1 down
      link 1-2, price 3
      cost so far 3

    tree of sites 3 4, finished at tick 3
      link 3-4, price 5
      cost 5

    unfinished, with a cost so far of 8
    messages 7, early questions 0, retries 0, packets lost 1, duplicated 0

    """

  expect_printed("1 2 3\n3 4 5", "0 crash 1", expected, exit_code: 1)
}

// Over perfect links, site 2 finishes at tick 4, and the other two hear from it at tick 5.
const chain = "1 2 3\n2 3 4"

test "a part is unfinished while one site hasn't heard, though the rest have" with scenarios {
  expected = """
    tick 1: merge over 1-2: two level 0 fragments become level 1 fragment 1-2
    tick 2: join over 2-3: site 3's level 0 fragment joins level 1 fragment 1-2
    tick 5: site 3 crashes

    unfinished part of sites 1 2 3, with site 3 down
      link 1-2, price 3
      link 2-3, price 4
      cost so far 7

    unfinished, with a cost so far of 7
    messages 12, early questions 1, retries 0, packets lost 3, duplicated 0

    """

  with_prices(chain, () => {
    write_file("script", "5 crash 3")
    expect run_command("prices script {perfect_options}")
      == CommandResult { exit_code: 1, stdout: expected }

    // Site 2 tries every three ticks from tick 4, so one try lands just as site 3 recovers.
    write_file("script", "5 crash 3\n50 recover 3")
    result = run_command("prices script {perfect_options}")
    expect result.exit_code == 0
    expect result.stdout.contains("\ntree of sites 1 2 3, finished at tick 50\n")
  })
}

test "a site that goes down for good after it finished leaves a finished tree" with scenarios {
  expected = """
    tick 1: merge over 1-2: two level 0 fragments become level 1 fragment 1-2
    tick 2: join over 2-3: site 3's level 0 fragment joins level 1 fragment 1-2
    tick 5: site 2 crashes
    tick 20: site 1 crashes
    tick 30: site 1 recovers

    tree of sites 1 2 3, finished at tick 5
      link 1-2, price 3
      link 2-3, price 4
      cost 7

    total cost 7
    messages 12, early questions 1, retries 0, packets lost 2, duplicated 0

    """

  // Site 1's later outage mustn't move the tick at which it finished.
  expect_printed(chain, "5 crash 2\n20 crash 1\n30 recover 1", expected)
}

test "a finished site that goes down holds up its part if its last word is lost" with scenarios {
  map = prices.parse(chain)
  var exit_codes = Set<Int>()
  with_prices(
    chain,
    () => for seed in 0..8 {
      conditions = Conditions { loss: 30, duplication: 0, max_delay: 1, seed }
      :finished(tick) =
        simulation.run(map, [], conditions).progress[1] else panic("nothing crashed")
      crash = "{tick + 1} crash 2"
      progress = simulation.run(map, script.parse(crash, map), conditions).progress
      expect progress[1] == :finished(tick)

      write_file("script", crash)
      result = run_command("prices script --loss 30 --duplicate 0 --delay 1 --seed {seed}")
      _ = exit_codes.add(result.exit_code)
      if progress.any(stage => stage is not :finished(_)) {
        expect result.exit_code == 1 and not result.stdout.contains("total cost")
        expect result.stdout.contains("\nunfinished part of sites 1 2 3, with site 2 down\n")
      } else {
        expect result.exit_code == 0 and result.stdout.contains("\ntotal cost 7\n")
      }
    },
  )

  expect exit_codes.size == 2  // The seeds reach both endings.
}
