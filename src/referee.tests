import sim
import tasks
import ./forest { Forest }
import ./prices

// A triangle of equal prices, in which the link from 1 to 2 loses the tie, and a lone site.
fn triangle_map() -> Network { prices.parse("1 2 5\n0 2 5\n0 1 5\n3") }
fn triangle() -> Referee { Referee(triangle_map()) }

const first = Link { price: 5, low: 0, high: 1 }
const second = Link { price: 5, low: 0, high: 2 }
const third = Link { price: 5, low: 1, high: 2 }

// Has a choice judged and then recorded, as the simulator does.
fn Referee.choose(edit self, edit choices: Choices, link: Link, build: Build, chooser: Site) {
  @witness_choice(link, build, chooser, choices)
  choices.add(link, build)
}

// The final links, or none if the referee stops the run.
fn verdict(links: [Link], is_finished: [Bool]) -> List<Link>? {
  tasks.isolated(() => {
    var referee = triangle(), choices = Choices()
    for link in links { referee.choose(edit choices, link, 0, link.low) }
    progress = is_finished.map(is_done => if is_done { Progress.finished(9) } else { :building })
    referee.final_links(triangle_map(), choices, [0; 4], progress)
  }) catch _ {
    return none
  }
}

expect triangle().forests.cheapest == Forest { links: [first, second], parts: [0, 0, 0, 3] }

test "the referee allows the cheapest tree, or a start on it" {
  expect verdict([second, first, second], [true; 4]) == [first, second]
  expect verdict([second], [false, false, false, true]) == [second]
}

test "the referee stops a wrong link, and a site that finishes too soon" {
  sim.allow_panics(2)
  expect verdict([third], [false; 4]) is none
  expect verdict([second], [true; 4]) is none
}

test "only a site that's down in the same part excuses a stall" {
  sim.allow_panics(1)
  progress: List<Progress> = [:finished(9), :building, :finished(9), :finished(0)]
  triangle().check_stalls(progress, [false, false, true, false])
  expect tasks.isolated(() => triangle()
    .check_stalls(progress, [false, false, false, true])) fails tasks.StopReport { .. }
}

// The second link is dearer here, so the third takes its place.
fn repriced() -> Network { prices.parse("1 2 5\n0 2 9\n0 1 5\n3") }

test "each build is held to the cheapest forest of its own time" {
  var referee = triangle()
  referee.begin_build(repriced(), 10)
  referee.begin_build(triangle_map(), 20)
  build = each(0, 10, 20)
  expect referee.forests.began_with(first, build)
  expect referee.forests.began_with(second, build) == (build != 10)
  expect referee.forests.began_with(third, build) == (build == 10)
}

test "an earlier build's link stays, at its new price, until it's cut or an end starts over" {
  var referee = triangle(), choices = Choices()
  referee.choose(edit choices, second, 0, 0)
  referee.begin_build(repriced(), 10)
  progress = [Progress.outdated; 4]
  expect referee.final_links(repriced(), choices, [0; 4], progress)
    == [Link { price: 9, low: 0, high: 2 }]
  expect referee.final_links(repriced(), choices, [0, 0, 10, 0], progress) == []
  choices.cut(second)
  expect referee.final_links(repriced(), choices, [0; 4], progress) == []
}

test "the referee stops a left-over link at a site that's up to date, or that closes a cycle" {
  sim.allow_panics(2)
  var referee = triangle(), choices = Choices()
  for link in [first, second] { referee.choose(edit choices, link, 0, link.low) }
  referee.begin_build(repriced(), 10)
  expect tasks.isolated(
    () => referee.final_links(repriced(), choices, [0; 4], [Progress.building; 4])
  ) fails tasks.StopReport { .. }

  referee.choose(edit choices, first, 10, 1)
  referee.choose(edit choices, third, 10, 1)
  expect tasks.isolated(
    () => referee.final_links(repriced(), choices, [0, 10, 0, 0], [Progress.outdated; 4])
  ) fails tasks.StopReport { .. }
}

// Whether the link's lower end may choose it, after every link has had its chance to stand in.
fn Referee.would_approve(self, link: Link, build: Build, earlier: Choices = Choices()) -> Bool {
  var trial = copy self
  for other in [first, second, third] {
    for price in [5, 9] {
      _ = trial.forests.admits(Link { ..other, price }, build, other.low)
    }
  }

  trial.approves(link, build, link.low, earlier)
}

test "after a rise, a build is held to the forest of the raised prices" {
  var referee = triangle()
  referee.witness_notice(second, Notice { tick: 10, price: 9 })
  expect referee.would_approve(first, 0) and referee.would_approve(third, 0)
  expect not referee.would_approve(Link { ..second, price: each(5, 9) }, 0)
}

test "a repeated price, or a rise from before the build, lets no other link in" {
  var referee = triangle()
  if each(true, false) {
    referee.witness_notice(second, Notice { tick: 30, price: 5 })
  } else {
    referee.witness_notice(second, Notice { tick: 20, price: 9 })
    referee.witness_change(20, :reprice(Link { ..second, price: 9 }, 5))
  }

  expect referee.would_approve(second, 20) and not referee.would_approve(third, 20)
}

test "a site may let a newcomer in at the old price, once the newcomer has chosen at the new" {
  var referee = triangle(), choices = Choices()
  for link in [second, third] { referee.witness_notice(link, Notice { tick: 10, price: 9 }) }
  expect not referee.would_approve(second, 0, choices)
  referee.choose(edit choices, Link { ..second, price: 9 }, 0, 0)
  expect referee.would_approve(second, 0, choices)
}

test "repeating a link that a later build has chosen doesn't let it into an earlier one" {
  var referee = triangle(), choices = Choices()
  referee.begin_build(repriced(), 10)
  referee.choose(edit choices, third, 10, 1)
  referee.witness_notice(third, Notice { tick: 20, price: 5 })
  expect not referee.would_approve(third, 0, choices)
}

test "the referee stops a cycle in one build, though a rise has had each of its links approved" {
  sim.allow_panics(1)
  var referee = triangle(), choices = Choices()
  for link in [first, second] { referee.choose(edit choices, link, 0, 0) }
  referee.witness_notice(second, Notice { tick: 10, price: 9 })
  expect referee.would_approve(third, 0, choices)
  expect tasks.isolated(() => {
    var trial = copy referee
    trial.witness_choice(third, 0, 1, choices)
  }) fails tasks.StopReport { .. }
}
