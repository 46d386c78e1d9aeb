// Drives the nodes directly, over reliable links, to try the orders of delivery that random delays
// seldom produce. The referee isn't used, so these tests don't rely on it.
import random
import ./messages { Letter, Message }
import ./method { Action }
import ./network { Link, Network, Site }
import ./node { Node }
import ./samples { model_forest, random_network }
import ./simulation { nodes_for }

// `queues[to][edge]` holds the messages that are on their way to a site over one of its links.
data Snapshot { nodes: List<Node>, queues: List<List<List<Message>>> }

// Waking late is no different from having slow links, so every site wakes at the start.
fn start(map: Network) -> Snapshot {
  nodes = nodes_for(map)
  queues = nodes.map(node => List.filled(node.state.links.size, List<Message>()))
  var snapshot = Snapshot { nodes, queues }
  for site in 0..map.site_count() {
    actions = snapshot.nodes[site].wake()
    snapshot.post(site, actions)
  }

  snapshot
}

fn Snapshot.post(edit self, from: Site, actions: [Action]) {
  for action in actions {
    :send(edge, message) = action else continue
    link = @nodes[from].state.links[edge]
    to = link.other_end(from)
    arrival = @nodes[to].state.links.find(link) else panic("both ends know a link")
    @queues[to][arrival].push(message)
  }
}

// Each site and edge where a message could be delivered next.
fn Snapshot.moves(self) -> List<(Site, Size)> {
  var moves = List<(Site, Size)>()
  for site, queues in @queues {
    for edge, queue in queues {
      if not queue.is_empty() { moves.push((site, edge)) }
    }
  }

  moves
}

fn Snapshot.deliver(edit self, site: Site, edge: Size) {
  message = @queues[site][edge].remove(0)
  actions = @nodes[site].receive(Letter { edge, message })
  @post(site, actions)
}

// A site only ever holds links of the tree, and holds all of its own once it has finished.
fn expect_sound(node: Node, tree: [Link]) {
  for edge, link in node.state.links {
    is_chosen = node.state.marks[edge] == :chosen
    expect if tree.has(link) { is_chosen or not node.is_finished() } else { not is_chosen }
  }
}

fn Snapshot.expect_finished(self) {
  expect @nodes.all(node => node.is_finished() and node.waiting.is_empty())
}

// Visits every state that the network can reach.
fn explore(map: Network) {
  tree = model_forest(map.site_count(), map.links)
  var seen = Set<Snapshot>(), frontier: List<Snapshot> = [start(map)]
  while frontier.pop() is some(snapshot) {
    for node in snapshot.nodes { expect_sound(node, tree) }
    moves = snapshot.moves()
    if moves.is_empty() { snapshot.expect_finished() }
    for (site, edge) in moves {
      var next = copy snapshot
      next.deliver(site, edge)
      if seen.add(next) { frontier.push(next) }
    }
  }
}

// Only the order of the prices matters, so this tries each list of different links, cheapest first.
fn explore_extensions(site_count: Size, links: [Link]) {
  explore(Network(List.filled_by(site_count, site => site), links))
  for high in 0..site_count {
    for low in 0..high {
      if links.any(link => link.low == low and link.high == high) { continue }
      explore_extensions(site_count, links + [Link { price: links.size, low, high }])
    }
  }
}

// Any network with a link can be renumbered so that its cheapest one joins sites 0 and 1.
test "every order of delivery works, on every network of up to four sites" {
  set_time_limit(120s)
  explore_extensions(4, [Link { price: 0, low: 0, high: 1 }])
}

test "larger networks work, even if some links are far slower than others" (seed: Int) {
  var rng = random.new(seed)
  map = random_network(edit rng, 20)
  tree = model_forest(map.site_count(), map.links)
  var snapshot = start(map)
  speeds = snapshot.queues.map(queues => queues.map(_ => F64(1 << rng.below(16))))
  loop {
    moves = snapshot.moves()
    pick = rng.weighted(moves.map(((site, edge)) => speeds[site][edge])) else break
    (site, edge) = moves[pick]
    snapshot.deliver(site, edge)
    expect_sound(snapshot.nodes[site], tree)
  }

  snapshot.expect_finished()
}
