import ./prices
import ./script

// Sites 0 and 1 are linked, site 2 is alone, and all of them finished at tick 3.
fn finished_roster() -> Roster {
  var roster = Roster(3)
  for site in 0..3 { roster.finish(site, 3) }
  roster
}

fn Roster.progress_after(self, lines: Str, builds: [Build]) -> List<Progress> {
  @progress(script.parse(lines, prices.parse("0 1 5\n2")), [0, 0, 2], builds)
}

test "a notice holds up just its ends, each until it has caught up after the tick is settled" {
  var roster = finished_roster()
  for site in [0, 1] { roster.post_notice(site, 10) }
  expect roster.catch_up(1) is none
  expect roster.settle(10) == [0, 1]
  expect roster.catch_up(0) is none
  for site in 0..3 { roster.finish(site, 10) }
  expect roster.progress_after("10 price 0 1 5", [0; 3]) == [:finished(10), :building, :finished(3)]
}

test "a site starts over once, in the build of its last change that wasn't a notice" {
  var roster = finished_roster()
  for tick in [10, 20] {
    roster.post_change(0, tick)
    expect roster.awaits_settling(0)
    expect roster.settle(tick) == [0]
  }

  roster.post_notice(0, 30)
  expect roster.settle(30) == []
  expect roster.catch_up(0) == 20
  expect roster.catch_up(0) is none
}

test "a later build outdates the rest of its own part, and a retired site has no finishing time" {
  roster = finished_roster()
  expect roster.progress_after("10 price 0 1 4", [10, 0, 0])[1..] == [:outdated, :finished(3)]
  expect roster.progress_after("10 retire 2", [0; 3]) == [:finished(3), :finished(3), :retired]
}
