import sim
import tasks
import ./prices

// A triangle of equal prices, in which the link from 1 to 2 loses the tie, and a lone site.
fn triangle() -> Referee { Referee(prices.parse("1 2 5\n0 2 5\n0 1 5\n3")) }

const first = Link { price: 5, low: 0, high: 1 }
const second = Link { price: 5, low: 0, high: 2 }
const third = Link { price: 5, low: 1, high: 2 }

// The final links, or none if the referee stops the run.
fn verdict(choices: [Link], is_finished: [Bool]) -> List<Link>? {
  tasks.isolated(() => {
    var referee = triangle()
    for link in choices { referee.witness_choice(link) }
    referee.final_links(is_finished)
  }) catch _ {
    return none
  }
}

expect triangle().cheapest == Forest { links: [first, second], parts: [0, 0, 0, 3] }

test "the referee allows the cheapest tree, or a start on it" {
  expect verdict([second, first, second], [true; 4]) == [first, second]
  expect verdict([second], [false, false, false, true]) == [second]
}

test "the referee stops a wrong link, and a site that finishes too soon" {
  sim.allow_panics(2)
  expect verdict([third], [false; 4]) is none
  expect verdict([second], [true; 4]) is none
}

test "only a site that's down in the same part excuses a stall" {
  sim.allow_panics(1)
  is_finished = [true, false, true, true]
  triangle().check_stalls(is_finished, [false, false, true, false])
  expect tasks.isolated(() => triangle()
    .check_stalls(is_finished, [false, false, false, true])) fails tasks.StopReport { .. }
}
