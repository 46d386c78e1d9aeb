// A site that takes part in one build after another. Each build is a separate run of the method, on
// the network as it was at the build's tick, but for spare links' rises since. The ends of the
// changed links start it, and the rest start over as its messages reach them. The method sends a
// message over every link, and lets any sites wake first, so a rebuild reaches the whole part with
// no message of its own.
import ./changes { Notice }
import ./messages { Build, Edge, Letter, Stamped }
import ./method { Action, keeps_marks }
import ./network { Ends, Link, Site, in_order, is_aligned }
import ./node { Node }

pub type Station {
  pub readonly build: Build = 0,
  pub readonly node: Node,
  // each link's latest, since the site last started
  pub readonly notices: Map<Ends, Notice> = Map(),
}
  claim every method {
    @node.state.site == (old @node).state.site and @build >= old @build
  }

  // Only a later build can make a level fall, or a link be given up.
  claim every method {
    if @build == old @build {
      @node.state.stage.fragment.level >= (old @node).state.stage.fragment.level
        and keeps_marks((old @node).state.marks, @node.state.marks)
    }
  }

  claim every method except [start_over] { @node.state.links.size == (old @node).state.links.size }

  // Without a notice, a site's links stay just as they were given.
  claim every method except [start_over, take_notice] {
    if (old @notices).is_empty() {
      @notices.is_empty() and @node.state.links == (old @node).state.links
    }
  }

pub fn Station.new(take node: Node) -> Station { Station { node } }

// The site's links by edge, at the prices that it has in this build.
pub fn Station.links(self) -> [Link] { @node.state.links }

// Learns a link's price, and stays where it was in its build. `link` has the price from before.
pub fn Station.take_notice(edit self, link: Link, notice: Notice) {
  spec was = (old @node).state
  claim @build == old @build and @node.waiting == (old @node).waiting
  claim @node.state.stage == was.stage and @node.state.marks == was.marks
  claim is_aligned(was.links, @node.state.links)
  claim every own: Link {
    @latest(own).price
      == if own.ends() == link.ends() { notice.price } else { (old self).latest(own).price }
  }

  @notices[link.ends()] = notice
  @node.raise(link, notice.price)
}

// One of the site's links, at the last price that it has learned.
pub fn Station.latest(self, link: Link) -> Link {
  Link { ..link, price: @notices.get(link.ends())?.price else link.price }
}

pub fn Station.latest_links(self) -> List<Link> { @node.state.links.map(link => @latest(link)) }

// Waking a site that's awake does nothing.
pub fn Station.wake(edit self) -> List<Action> {
  claim @build == old @build and last Node.wake returned done and done == result

  // A site that was asleep keeps all of its links, at their latest prices.
  spec was = (old @node).state
  claim if was.stage.phase == :asleep {
    every link in was.links { @node.state.links.has((old self).latest(link)) }
  } else {
    @node.state.links == was.links
  }

  if @node.state.stage.phase == :asleep and not @notices.is_empty() {
    if not @node.waiting.is_empty() { panic("a site heard a message before it started") }
    @node = Node(@node.state.site, @latest_links())
    @notices.clear()
  }

  @node.wake()
}

// Forgets the last build, and wakes alone in a later one. `links` are the site's own, and any
// notice since that build's tick is applied to them.
pub fn Station.start_over(edit self, build: Build, take links: List<Link>) -> List<Action> {
  require build > @build
  proved require every link in links {
    link.low == @node.state.site or link.high == @node.state.site
  }

  claim @build == build and last Node.wake returned done and done == result
  claim if in_order(old links) and (old @notices).is_empty() { @node.state.links == old links }
  claim @notices.is_empty()
  claim every link in old links {
    @node.state.links.has(
      if (old @notices).get(link.ends()) is some(notice) and notice.tick > build {
        Link { ..link, price: notice.price }
      } else {
        link
      }
    )
  }

  for edit link in links {
    if @notices.get(link.ends()) is some(notice) and notice.tick > build {
      link.price = notice.price
    }
  }

  @notices.clear()
  @build = build
  @node = Node(@node.state.site, links)
  @node.wake()
}

// A search may go by prices from before a rise. Those are too low, so if the winner's own price
// still holds, it's truly the cheapest way out. If it doesn't, this site can't tell, and begins the
// rebuild that the rise was spared.
pub fn Station.respond(edit self, edge: Edge, stamped: Stamped) -> List<Action> {
  // A site never asks to connect on the strength of a price that has since risen.
  claim if asks_to_connect(result) and @node.state.way_out() is some(link) {
    @latest(link).price <= link.price
  }

  // Nothing else makes it depart from the method, or begin a build.
  claim last Station.receive(stepped, way, heard) returned done
    and (way, heard) == (edge, stamped)
    and if asks_to_connect(done)
        and stepped.node.state.way_out() is some(link)
        and stepped.latest(link).price > link.price {
          last Station.start_over returned waking and waking == result
        } else {
          result == done and identical(self, stepped)
        }

  actions = @receive(edge, stamped)
  link = @node.state.way_out() else return actions
  notice = @notices.get(link.ends()) else return actions
  if notice.price <= link.price or not asks_to_connect(actions) { return actions }
  @start_over(notice.tick, @latest_links())
}

fn asks_to_connect(actions: [Action]) -> Bool {
  actions.any(action => action is :send(_, :connect(_)))
}

fn Station.receive(edit self, edge: Edge, stamped: Stamped) -> List<Action> {
  claim @build == max(old @build, stamped.build)

  // A message of an earlier build has no effect. The method gets any other, and all that it asks
  // for is passed on.
  claim if stamped.build < old @build {
    result.is_empty() and identical(self, old self)
  } else {
    last Node.receive(_, letter) returned done
      and letter.message == stamped.message
      and (letter.edge == edge or stamped.build > old @build)
      and @node.state.links.get(letter.edge)?.ends() == (old @node).state.links.get(edge)?.ends()
      and done.size <= result.size
      and result[result.size - done.size..] == done
  }

  claim every Station.start_over returned done { done.is_prefix_of(result) }

  // A later build gets the raised prices, however long ago it was called for.
  claim if stamped.build > old @build {
    every link in (old @node).state.links { @node.state.links.has((old self).latest(link)) }
  } else {
    @node.state.links == (old @node).state.links
  }

  if stamped.build < @build { return [] }
  letter = Letter { edge, message: stamped.message }
  if stamped.build == @build { return @node.receive(letter) }

  // Starting over with raised prices may move the link to another edge.
  ends = @node.state.links[edge].ends()
  waking = @start_over(stamped.build, @latest_links())
  moved =
    @node.state.links.find_where(link => link.ends() == ends) else panic("a site keeps its links")
  waking + @node.receive(Letter { ..letter, edge: moved })
}

// A site that has to start over first is then at level 0, which is below any asker's.
pub fn Station.is_early_question(self, edge: Edge, stamped: Stamped) -> Bool {
  if stamped.message is not :question(_) or stamped.build < @build { return false }
  stamped.build > @build or @node.state.stage.must_wait(Letter { edge, message: stamped.message })
}
