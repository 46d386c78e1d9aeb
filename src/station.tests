import ./messages { Fragment, Message }

// Site 1's links, cheapest first, are to sites 0 and 2.
const to_0 = Link { price: 1, low: 0, high: 1 }
const to_2 = Link { price: 5, low: 1, high: 2 }
const pair = Fragment { level: 1, core: to_0 }

fn Station.hear(edit self, edge: Edge, build: Build, message: Message) -> List<Action> {
  @respond(edge, Stamped { build, message })
}

// Site 1, once it has merged with site 0 in the first build.
fn merged_station() -> Station {
  var station = Station(Node(1, [to_0, to_2]))
  _ = station.wake()
  expect station.hear(0, 0, :connect(0)) == [:send(0, :initiate(pair, true))]
  expect station.hear(0, 0, :initiate(pair, true)) == [:send(1, :question(pair))]
  station
}

test "a site whose links change starts alone, and ignores the earlier build" {
  var station = merged_station()
  expect station.start_over(7, [to_2]) == [:choose(0), :send(0, :connect(0))]
  expect station.hear(0, 0, :finish) == [] and not station.node.is_finished()
  expect station.start_over(9, []) == [] and station.node.is_finished()
}

test "a later build's message makes a site start over, and is then handled" {
  var station = merged_station()
  expect station.hear(0, 7, :connect(0))
    == [:choose(0), :send(0, :connect(0)), :send(0, :initiate(pair, true))]
  expect station.build == 7
}

test "a question counts as early just when it's kept waiting" {
  var station = merged_station()
  question = Stamped {
    build: each(0, 7, 9),
    message: :question(Fragment { ..pair, level: each(1, 2) }),
  }

  if each(false, true) { _ = station.start_over(7, [to_0, to_2]) }
  is_early = station.is_early_question(1, question)
  _ = station.receive(1, question)
  expect is_early == not station.node.waiting.is_empty()
}

test "a site wakes with the prices that rose while it was asleep" {
  var station = Station(Node(1, [to_0, to_2]))
  station.take_notice(to_0, Notice { tick: 3, price: 6 })
  expect station.wake() == [:choose(0), :send(0, :connect(0))]
  expect station.node.state.links == [to_2, Link { ..to_0, price: 6 }] and station.build == 0
}

test "a site starts over with its raised prices, even in a build from before they rose" {
  var station = merged_station()
  station.take_notice(to_2, Notice { tick: 8, price: 6 })
  _ = if each(true, false) {
    station.hear(0, each(7, 8, 9), :connect(0))
  } else {
    station.start_over(7, [to_0, to_2])
  }

  expect station.node.state.links == [to_0, Link { ..to_2, price: 6 }]
}

test "a rise doesn't outlast a later price" {
  var station = merged_station()
  station.take_notice(to_2, Notice { tick: 8, price: 6 })
  _ = station.start_over(each(8, 9), [to_0, to_2])
  expect station.latest_links() == [to_0, to_2]
}

test "a site that's searching reports a raised price, if the link keeps its place" {
  var station = merged_station()
  station.take_notice(to_2, Notice { tick: 8, price: 6 })
  expect station.hear(1, 0, :accept) == [:send(0, :report(Link { ..to_2, price: 6 }))]
}

// Site 1 has reported its link to site 2 as a way out, and then that's given this price.
fn overtaken_station(price: Int) -> Station {
  var station = merged_station()
  expect station.hear(1, 0, :accept) == [:send(0, :report(to_2))]
  station.take_notice(to_2, Notice { tick: 8, price })
  station
}

test "a site rebuilds rather than connect over a link that won at its old price" {
  var station = overtaken_station(9)
  rival = Link { price: 6, low: 0, high: 2 }
  expect station.hear(0, 0, :report(rival)) == [:choose(0), :send(0, :connect(0))]
  expect station.build == 8 and station.node.state.links == [to_0, Link { ..to_2, price: 9 }]
}

test "a site goes on if its raised link loses even at the old price" {
  var station = overtaken_station(9)
  expect station.hear(0, 0, :report(Link { price: 4, low: 0, high: 2 })) == []
  expect station.build == 0
}

test "a site connects over a link whose price was only repeated" {
  var station = overtaken_station(5)
  expect station.hear(0, 0, :report(none)) == [:choose(1), :send(1, :connect(1))]
}

test "the message that makes a site start over keeps its link, though a rise has moved it" {
  var station = Station(Node(1, [to_0, to_2]))
  station.take_notice(to_0, Notice { tick: 3, price: 6 })
  offer = Message.initiate(Fragment { level: 1, core: to_2 }, true)
  expect station.hear(1, 7, :connect(0)).last() == Action.send(0, offer)
}
