// One direction of a simulated link: its two ends, and the packets that are between them. The
// caller may launch, lose and land packets in any order, and the claims hold whatever it does.
import ./messages { Stamped }
import ./retry { Frame, Receiver, Sender }

// Frames travel toward the receiver, and acknowledgments travel back.
pub type Packet = frame(Frame) | acknowledgment(count: Size)

// Names a packet that's in flight.
pub type Ticket = Size

pub type Channel {
  pub readonly sender: Sender = Sender(),
  pub readonly receiver: Receiver = Receiver(),
  pub readonly in_flight: Map<Ticket, Packet> = Map(),
  next_ticket: Ticket = 0,
  pub readonly sent: ProofOnly<List<Stamped>> = proof_only([]),
}
  // The sender still holds every message that hasn't been delivered.
  claim @sender.acknowledged <= @receiver.delivered <= @sent.size
  claim @sender.pending.items() == @sent[@sender.acknowledged..]
  claim every number, message in @receiver.early { is_genuine(number, message, @sent) }
  claim every _, packet in @in_flight {
    match packet {
      :frame(frame) => is_genuine(frame.number, frame.message, @sent)
      :acknowledgment(count) => count <= @receiver.delivered
    }
  }

  // A crash, a loss, a retry or an acknowledgment can't make a message be skipped or repeated.
  claim every method except [send] { @sent == old @sent }
  claim every method except [land] { @receiver.delivered == old @receiver.delivered }

spec fn is_genuine(number: Int, message: Stamped, sent: [Stamped]) -> Bool {
  0 <= number < sent.size and sent[number] == message
}

pub fn Channel.new() -> Channel {
  claim result.sent.is_empty()

  Channel {}
}

// Queues a message, and returns its position among the pending ones.
pub fn Channel.send(edit self, message: Stamped) -> Size {
  claim @sent == old @sent + [message]

  @sent = proof_only(@sent + [message])
  @sender.push(message)
}

// Puts a copy of a pending message in flight.
pub fn Channel.launch_frame(edit self, position: Size) -> Ticket {
  claim @in_flight.get(result) is some(:frame(frame))
    and frame.number == @sender.acknowledged + position

  @in_flight[@next_ticket] = :frame(@sender.frame(position))
  @next_ticket += 1
  @next_ticket - 1
}

pub fn Channel.launch_acknowledgment(edit self) -> Ticket {
  claim @in_flight.get(result) == :acknowledgment(@receiver.delivered)

  @in_flight[@next_ticket] = :acknowledgment(@receiver.delivered)
  @next_ticket += 1
  @next_ticket - 1
}

pub fn Channel.lose(edit self, ticket: Ticket) { _ = @in_flight.swap_remove(ticket) }

// Hands a packet to the end that it's for, and returns the messages that it delivers.
pub fn Channel.land(edit self, ticket: Ticket) -> List<Stamped> {
  // What's delivered is exactly what was sent next: nothing is skipped, repeated or reordered.
  claim old @receiver.delivered <= @receiver.delivered
  claim result == @sent[old @receiver.delivered..@receiver.delivered]

  // A message is delivered as soon as it lands, if those before it have been.
  claim if (old @in_flight).get(ticket) is some(:frame(frame)) {
    if frame.number == old @receiver.delivered { not result.is_empty() }
  }

  // An acknowledged message isn't repeated again.
  claim if (old @in_flight).get(ticket) is some(:acknowledgment(count)) {
    @sender.acknowledged >= count
  }

  match @in_flight.swap_remove(ticket) else panic("a ticket is used once") {
    :frame(frame) => @receiver.accept(frame)
    :acknowledgment(count) => {
      @sender.acknowledge(count)
      []
    }
  }
}

pub fn Channel.crash_receiver(edit self) { @receiver.crash() }
