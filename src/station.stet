// A site that takes part in one build after another. Each build is a separate run of the method, on
// the network as it was at the build's epoch. The ends of the changed links start it, and the rest
// start over as its messages reach them. The method sends a message over every link, and lets any
// sites wake first, so a rebuild reaches the whole part with no message of its own.
import ./messages { Edge, Epoch, Letter, Stamped }
import ./method { Action, keeps_marks }
import ./network { Link, Site, in_order }
import ./node { Node }

pub type Station { pub readonly epoch: Epoch = 0, pub readonly node: Node }
  claim every method {
    @node.state.site == (old @node).state.site and @epoch >= old @epoch
  }

  // Only a later build can make a level fall, or a link be given up.
  claim every method {
    if @epoch == old @epoch {
      @node.state.stage.fragment.level >= (old @node).state.stage.fragment.level
        and keeps_marks((old @node).state.marks, @node.state.marks)
    }
  }

  claim every method except [start_over] { @node.state.links == (old @node).state.links }

pub fn Station.new(take node: Node) -> Station { Station { node } }

// Waking a site that's awake does nothing.
pub fn Station.wake(edit self) -> List<Action> {
  claim @epoch == old @epoch and last Node.wake returned done and done == result

  @node.wake()
}

// Forgets the last build, and wakes alone in a later one. `links` are the site's own.
pub fn Station.start_over(edit self, epoch: Epoch, take links: List<Link>) -> List<Action> {
  require epoch > @epoch
  proved require every link in links {
    link.low == @node.state.site or link.high == @node.state.site
  }

  claim @epoch == epoch and last Node.wake returned done and done == result
  claim if in_order(old links) { @node.state.links == old links }

  @epoch = epoch
  @node = Node(@node.state.site, links)
  @node.wake()
}

pub fn Station.receive(edit self, edge: Edge, stamped: Stamped) -> List<Action> {
  claim @epoch == max(old @epoch, stamped.epoch)

  // A message of an earlier build has no effect. The method gets any other, and all that it asks
  // for is passed on.
  claim if stamped.epoch < old @epoch {
    result.is_empty() and identical(self, old self)
  } else {
    last Node.receive(_, letter) returned done
      and letter == Letter { edge, message: stamped.message }
      and done.size <= result.size
      and result[result.size - done.size..] == done
  }

  claim every Station.start_over returned done { done.is_prefix_of(result) }

  if stamped.epoch < @epoch { return [] }
  letter = Letter { edge, message: stamped.message }
  if stamped.epoch == @epoch { return @node.receive(letter) }
  waking = @start_over(stamped.epoch, @node.state.links)
  waking + @node.receive(letter)
}

// A site that has to start over first is then at level 0, which is below any asker's.
pub fn Station.is_early_question(self, edge: Edge, stamped: Stamped) -> Bool {
  if stamped.message is not :question(_) or stamped.epoch < @epoch { return false }
  stamped.epoch > @epoch or @node.state.stage.must_wait(Letter { edge, message: stamped.message })
}
