// A site that follows the method, and holds back each message until it's ready for it.
import ./messages { Letter, Stage }
import ./method { Action, State, keeps_marks }
import ./network { Link, Price, Site }

pub type Node { pub readonly state: State, pub readonly waiting: List<Letter> = [] }
  // No message is left waiting once the site is ready for it.
  claim every letter in @waiting { @state.stage.must_wait(letter) }
  claim every method { @state.site == (old @state).site }
  claim every method except [raise] { @state.links == (old @state).links }

  // A site that's still asleep has nothing to forget.
  claim if @state.stage.phase == :asleep {
    @state.stage.fragment.level == 0 and every mark in @state.marks { mark == :untested }
  }

  // The state is never swapped for one that has forgotten a level or a choice.
  claim every method {
    @state.stage.fragment.level >= (old @state).stage.fragment.level
  }
  claim every method { keeps_marks((old @state).marks, @state.marks) }

// `links` are the site's own, in any order.
pub fn Node.new(site: Site, take links: List<Link>) -> Node {
  proved require every link in links { link.low == site or link.high == site }

  Node { state: State(site, links) }
}

pub fn Node.is_finished(self) -> Bool { @state.stage.phase == :finished }

pub fn Node.raise(edit self, link: Link, price: Price) { @state.raise(link, price) }

// Waking a site that's awake does nothing.
pub fn Node.wake(edit self) -> List<Action> {
  claim @state.stage.phase != :asleep

  // All that the site asks for is passed on, in order.
  claim State.wake called
  claim every State.wake(actions: done) returned _ { done.is_prefix_of(result) }
  claim every State.handle(actions: done) returned _ { done.is_prefix_of(result) }

  // No waiting message is thrown away or handled twice.
  claim State.handle.calls.size + @waiting.size == old @waiting.size
  claim every held in old @waiting { @waiting.has(held) or State.handle(letter: held) called }
  claim every held in old @waiting { @waiting.has(held) or is_answered(held, @state, result) }

  var actions = List<Action>()
  before = @state.stage
  @state.wake(edit actions)
  review(edit @state, edit @waiting, before, edit actions)
  actions
}

// Each link's messages have to be received once, and in the order that they were sent.
pub fn Node.receive(edit self, letter: Letter) -> List<Action> {
  // Neither this message nor a waiting one is thrown away or handled twice.
  claim State.handle.calls.size + @waiting.size == old @waiting.size + 1
  claim every held in old @waiting + [letter] {
    @waiting.has(held) or State.handle(letter: held) called
  }

  claim every held in old @waiting + [letter] {
    @waiting.has(held) or is_answered(held, @state, result)
  }

  // All that the site asks for is passed on, in order.
  claim every State.handle(actions: done) returned _ { done.is_prefix_of(result) }

  // The site stays as its last step left it.
  claim if State.handle called {
    last State.handle(stepped, _, _) returned _ and stepped == @state
  }

  // A message that comes too early is kept, and has no other effect.
  claim if (old @state).stage.must_wait(letter) {
    result.is_empty() and @state == old @state and @waiting == old @waiting + [letter]
  }

  if @state.stage.must_wait(letter) {
    @waiting.push(letter)
    return []
  }

  var actions = List<Action>()
  before = @state.stage
  @state.handle(letter, edit actions)
  review(edit @state, edit @waiting, before, edit actions)
  actions
}

// Handles the waiting messages that the site has become ready for since it was at stage `before`.
// A stage changes just a few times at each level, so even a site with many links seldom looks.
fn review(
  edit state: State,
  edit waiting: List<Letter>,
  before: Stage,
  edit actions: List<Action>,
) {
  proved require every letter in waiting { before.must_wait(letter) }
  claim every letter in waiting { state.stage.must_wait(letter) }
  claim State.handle.calls.size + waiting.size == old waiting.size
  claim every held in old waiting { waiting.has(held) or State.handle(letter: held) called }
  claim every held in old waiting { waiting.has(held) or is_answered(held, state, actions) }
  claim (old actions).is_prefix_of(actions) and keeps_marks(old state.marks, state.marks)
  claim every State.handle(actions: done) returned _ { done.is_prefix_of(actions) }
  claim if State.handle called {
    last State.handle(stepped, _, _) returned _ and stepped == state
  } else {
    state == old state
  }

  var may_be_ready = state.stage != before
  while may_be_ready {
    // Handling one message can make the site ready for one that was just put back.
    invariant may_be_ready or every letter in waiting { state.stage.must_wait(letter) }

    may_be_ready = false
    batch = replace(edit waiting, [])
    for at, letter in batch {
      invariant State.handle.calls.size + waiting.size + batch.size - at == old waiting.size
      invariant every held in old waiting {
        waiting.has(held) or batch[at..].has(held) or is_answered(held, state, actions)
      }

      if state.stage.must_wait(letter) {
        waiting.push(letter)
      } else {
        state.handle(letter, edit actions)
        may_be_ready = true
      }
    }
  }
}

// A question or a request to connect has had its reply. A question that crossed the site's own
// needs none, and just settles its link.
spec fn is_answered(letter: Letter, state: State, actions: [Action]) -> Bool {
  edge = letter.edge
  match letter.message {
    :question(_) => actions.has(:send(edge, :accept))
      or actions.has(:send(edge, :reject))
      or state.marks.get(edge) is some(:chosen | :rejected)
    :connect(_) => any action in actions { action is :send(to, :initiate(_, _)) and to == edge }
    else => true
  }
}
