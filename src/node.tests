import sim
import tasks
import ./messages { Fragment, Message }

// Site 1's links, cheapest first, are to sites 0, 2 and 3.
const to_0 = Link { price: 1, low: 0, high: 1 }
const to_2 = Link { price: 5, low: 1, high: 2 }
const to_3 = Link { price: 5, low: 1, high: 3 }
const pair = Fragment { level: 1, core: to_0 }
const distant = Fragment { level: 2, core: Link { price: 3, low: 7, high: 8 } }

fn Node.hear(edit self, edge: Size, message: Message) -> List<Action> {
  @receive(Letter { edge, message })
}

// Site 1, once it has merged with site 0 and asked site 2 whether that's outside.
fn searching_node() -> Node {
  var node = Node(1, [to_3, to_0, to_2])
  expect node.wake() == [:choose(0), :send(0, :connect(0))]
  expect node.hear(0, :connect(0)) == [:send(0, :initiate(pair, true))]
  expect node.hear(0, :initiate(pair, true)) == [:send(1, :question(pair))]
  node
}

test "a site with no links finishes as it wakes" {
  var node = Node(0, [])
  expect node.wake() == [] and node.is_finished()
}

test "a sleeping site keeps its messages, and the lower end announces a merge" {
  var node = Node(0, [to_0])
  expect node.hear(0, :connect(0)) == []
  expect node.wake()
    == [:choose(0), :send(0, :connect(0)), :merge(0, 1), :send(0, :initiate(pair, true))]
  expect node.wake() == []
}

test "an early question waits, and is rejected if the site turns out to be inside" {
  var node = Node(1, [to_0, to_2])
  _ = node.wake()
  expect node.hear(1, :question(distant)) == []
  expect node.hear(0, :initiate(distant, false)) == [:send(1, :reject)]
  expect node.waiting == []
}

test "an early question is accepted once the site reaches that level in another fragment" {
  var node = Node(1, [to_0, to_2])
  _ = node.wake()
  expect node.hear(1, :question(distant)) == []
  expect node.hear(0, :initiate(pair, false)) == []
  expect node.hear(0, :initiate(Fragment { level: 2, core: to_0 }, false)) == [:send(1, :accept)]
}

test "several early messages are each answered once, as the site becomes ready for them" {
  var node = Node(1, [to_0, to_2, to_3])
  _ = node.wake()
  expect node.hear(1, :question(distant)) == [] and node.hear(2, :connect(0)) == []
  expect node.hear(0, :initiate(pair, false))
    == [:choose(2), :absorb(2, 0, pair), :send(2, :initiate(pair, false))]
  expect node.hear(0, :initiate(distant, false))
    == [:send(2, :initiate(distant, false)), :send(1, :reject)]
  expect node.waiting == []
}

test "questions that cross answer each other" {
  var node = searching_node()
  expect node.hear(1, :question(pair)) == [:send(2, :question(pair))]
}

test "a lower fragment joins the search, which then waits for its report" {
  var node = searching_node()
  expect node.hear(2, :connect(0))
    == [:choose(2), :absorb(2, 0, pair), :send(2, :initiate(pair, true))]
  expect node.hear(1, :accept) == []
  expect node.hear(2, :report(none)) == [:send(0, :report(to_2))]
}

test "the other half's report waits for this half's, and the cheaper half connects" {
  var node = searching_node()
  expect node.hear(0, :report(Link { price: 6, low: 0, high: 4 })) == []
  expect node.hear(1, :accept) == [:send(0, :report(to_2)), :choose(1), :send(1, :connect(1))]
}

test "the dearer half leaves it to the other" {
  var node = searching_node()
  expect node.hear(1, :accept) == [:send(0, :report(to_2))]
  expect node.hear(0, :report(Link { price: 5, low: 0, high: 4 })) == []
}

test "a fragment with no way out finishes" {
  var node = searching_node()
  expect node.hear(1, :reject) == [:send(2, :question(pair))]
  expect node.hear(2, :reject) == [:send(0, :report(none))]
  expect node.hear(0, :report(none)) == [] and node.is_finished()
}

test "a site stops the run if it's offered a level that isn't higher" {
  sim.allow_panics(1)
  stale = Fragment { ..distant, level: each(0, 1) }
  expect tasks.isolated(() => {
    var node = searching_node()
    node.hear(1, :initiate(stale, true))
  }) fails tasks.StopReport { .. }
}
