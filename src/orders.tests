// Drives the nodes directly, over reliable links, to try the orders of delivery that random delays
// seldom produce. The referee isn't used, so these tests don't rely on it.
import random
import ./messages { Letter, Message }
import ./method { Action }
import ./network { Link, Network, Site }
import ./node { Node }
import ./prices
import ./rounds { Growth, model_growth }
import ./samples { model_forest, nested_network, random_network }
import ./simulation { nodes_for }

// `queues[to][edge]` holds the messages that are on their way to a site over one of its links.
data Snapshot { nodes: List<Node>, queues: List<List<List<Message>>> }

// Waking late is no different from having slow links, so every site wakes at the start.
fn start(map: Network) -> Snapshot {
  nodes = nodes_for(map)
  queues = nodes.map(node => List.filled(node.state.links.size, List<Message>()))
  var snapshot = Snapshot { nodes, queues }
  for site in 0..map.site_count() {
    actions = snapshot.nodes[site].wake()
    snapshot.post(site, actions)
  }

  snapshot
}

fn Snapshot.post(edit self, from: Site, actions: [Action]) {
  for action in actions {
    :send(edge, message) = action else continue
    link = @nodes[from].state.links[edge]
    to = link.other_end(from)
    arrival = @nodes[to].state.links.find(link) else panic("both ends know a link")
    @queues[to][arrival].push(message)
  }
}

// Each site and edge where a message could be delivered next.
fn Snapshot.moves(self) -> List<(Site, Size)> {
  var moves = List<(Site, Size)>()
  for site, queues in @queues {
    for edge, queue in queues {
      if not queue.is_empty() { moves.push((site, edge)) }
    }
  }

  moves
}

fn Snapshot.deliver(edit self, site: Site, edge: Size) -> List<Action> {
  message = @queues[site][edge].remove(0)
  actions = @nodes[site].receive(Letter { edge, message })
  @post(site, actions)
  actions
}

// A site only ever holds links of the tree, and holds all of its own once it has finished. It
// rejects none of them, and at each level it's in the model's fragment.
fn expect_sound(node: Node, tree: [Link], growth: Growth) {
  fragment = node.state.stage.fragment
  expect fragment.core == growth.cores[fragment.level][node.state.site]
  for edge, link in node.state.links {
    is_chosen = node.state.marks[edge] == :chosen
    expect if tree.has(link) { is_chosen or not node.is_finished() } else { not is_chosen }
    expect node.state.marks[edge] != :rejected or not tree.has(link)
  }
}

fn Snapshot.expect_finished(self) {
  expect @nodes.all(node => node.is_finished() and node.waiting.is_empty())
}

type Union = merge(level: Size) | join(level: Size, host_level: Size)

// Visits every state that the network can reach, and returns the kinds of union that it saw.
fn explore(map: Network) -> Set<Union> {
  tree = model_forest(map.site_count(), map.links)
  growth = model_growth(map)
  var unions = Set<Union>()
  var seen = Set<Snapshot>(), frontier: List<Snapshot> = [start(map)]
  while frontier.pop() is some(snapshot) {
    for node in snapshot.nodes { expect_sound(node, tree, growth) }
    moves = snapshot.moves()
    if moves.is_empty() { snapshot.expect_finished() }
    for (site, edge) in moves {
      var next = copy snapshot
      for action in next.deliver(site, edge) {
        if action is :merge(_, level) { _ = unions.add(:merge(level)) }
        if action is :absorb(_, level, host) { _ = unions.add(:join(level, host.level)) }
      }

      if seen.add(next) { frontier.push(next) }
    }
  }

  unions
}

// Only the order of the prices matters, so this tries each list of different links, cheapest first.
fn explore_extensions(site_count: Size, links: [Link]) {
  _ = explore(Network(List.filled_by(site_count, site => site), links))
  for high in 0..site_count {
    for low in 0..high {
      if links.any(link => link.low == low and link.high == high) { continue }
      explore_extensions(site_count, links + [Link { price: links.size, low, high }])
    }
  }
}

// Any network with a link can be renumbered so that its cheapest one joins sites 0 and 1.
test "every order of delivery works, on every network of up to four sites" {
  set_time_limit(120s)
  explore_extensions(4, [Link { price: 0, low: 0, high: 1 }])
}

// Tries each way to give every pair of sites either no link, or one of `price_count` prices.
fn explore_ties(site_count: Size, price_count: Int) {
  options = price_count + 1
  for code in 0..options.pow(site_count * (site_count - 1) / 2) {
    var links = List<Link>(), digits = code
    for high in 0..site_count {
      for low in 0..high {
        if digits % options > 0 { links.push(Link { price: digits % options, low, high }) }
        digits /= options
      }
    }

    _ = explore(Network(List.filled_by(site_count, site => site), links))
  }
}

test "every order of delivery works, on every network of four sites and up to three prices" {
  set_time_limit(120s)
  explore_ties(4, 3)
}

test "every order of delivery works, on every network of five sites with equal prices" {
  set_time_limit(240s)
  explore_ties(5, 1)
}

test "every order of delivery works, when a level 1 fragment joins a higher one" {
  set_time_limit(120s)
  between_pairs = each(
    "1 2 2\n3 4 2",                // a chain
    "1 2 2\n2 4 2",                // the newcomer joins at the core
    "1 2 2\n3 4 2\n0 5 2",         // a ring
    "1 2 2\n3 4 2\n3 5 2\n0 4 3",  // the newcomer is asked about its other links
  )

  unions = explore(prices.parse("0 1 1\n2 3 1\n4 5 1\n{between_pairs}"))
  expect unions == Set.of([Union.merge(1), :merge(2), :join(1, 2)])
}

test "every order of delivery works, when a lone site may join at either of two levels" {
  unions = explore(prices.parse("0 1 1\n2 3 1\n1 2 2\n1 4 3\n2 4 3"))
  expect unions == Set.of([Union.merge(1), :merge(2), :join(0, 1), :join(0, 2)])
}

test "every order of delivery works, when level 2 fragments find a way out and merge" {
  set_time_limit(240s)
  between_fours = each(
    "3 4 3\n0 7 3",  // each half has a way out, and they tie on price
    "2 5 3\n3 4 4",  // the core's own way out beats its child's
  )

  unions = explore(prices.parse("0 1 1\n2 3 1\n4 5 1\n6 7 1\n1 2 2\n5 6 2\n{between_fours}"))
  expect unions == Set.of([Union.merge(1), :merge(2), :merge(3)])
}

test "larger networks work, even if some links are far slower than others" (seed: Int) {
  var rng = random.new(seed)
  expect_works_at_random_speeds(random_network(edit rng, 20), edit rng)
  expect_works_at_random_speeds(nested_network(edit rng, 24), edit rng)
}

fn expect_works_at_random_speeds(map: Network, edit rng: random.Rng) {
  tree = model_forest(map.site_count(), map.links)
  growth = model_growth(map)
  var snapshot = start(map)
  speeds = snapshot.queues.map(queues => queues.map(_ => F64(1 << rng.below(16))))
  loop {
    moves = snapshot.moves()
    pick = rng.weighted(moves.map(((site, edge)) => speeds[site][edge])) else break
    (site, edge) = moves[pick]
    _ = snapshot.deliver(site, edge)
    expect_sound(snapshot.nodes[site], tree, growth)
  }

  snapshot.expect_finished()
}
