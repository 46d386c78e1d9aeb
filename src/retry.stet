// The two ends of a stream of messages over a link that loses, repeats and reorders packets. The
// sender numbers its messages, and repeats each until it's acknowledged. The receiver passes them
// on in the order of their numbers.
import ./messages { Stamped }

pub data Frame { number: Size, message: Stamped }

// All of this survives a crash.
pub type Sender {
  pub readonly acknowledged: Size = 0,
  pub readonly pending: Deque<Stamped> = Deque(),
}

pub fn Sender.new() -> Sender { Sender {} }

// Returns the message's position among the pending ones.
pub fn Sender.push(edit self, message: Stamped) -> Size {
  @pending.push_back(message)
  @pending.size - 1
}

pub fn Sender.frame(self, position: Size) -> Frame {
  Frame { number: @acknowledged + position, message: @pending[position] }
}

// The receiver has passed on the first `count` messages. That may be old news.
pub fn Sender.acknowledge(edit self, count: Size) {
  if count <= @acknowledged { return }
  for _ in @acknowledged..count { @pending.remove(0) }
  @acknowledged = count
}

// `delivered` survives a crash. `early` holds the frames that overtook another, and doesn't.
pub type Receiver {
  pub readonly delivered: Size = 0,
  pub readonly early: Map<Size, Stamped> = Map(),
}

pub fn Receiver.new() -> Receiver { Receiver {} }

// Returns the messages that are next in order, now that this frame has come.
pub fn Receiver.accept(edit self, frame: Frame) -> List<Stamped> {
  if frame.number < @delivered { return [] }
  if frame.number > @delivered {
    @early[frame.number] = frame.message
    return []
  }

  var ready: List<Stamped> = [frame.message]
  @delivered += 1
  while @early.swap_remove(@delivered) is some(message) {
    ready.push(message)
    @delivered += 1
  }

  ready
}

// Early frames haven't been acknowledged, so their sender will repeat them.
pub fn Receiver.crash(edit self) { @early.clear() }
