fn nth(number: Size) -> Stamped { Stamped { build: 0, message: :connect(number) } }
fn numbered(count: Size) -> List<Stamped> { List.filled_by(count, n => nth(n)) }

fn channel_with(count: Size) -> Channel {
  var channel = Channel()
  for message in numbered(count) { _ = channel.send(message) }
  channel
}

fn Channel.carry_frame(edit self, position: Size) -> List<Stamped> {
  ticket = @launch_frame(position)
  @land(ticket)
}

fn Channel.carry_acknowledgment(edit self) {
  ticket = @launch_acknowledgment()
  expect @land(ticket) == []
}

test "a frame that overtakes another waits for it, and a repeat is ignored" {
  var channel = channel_with(2)
  expect channel.carry_frame(1) == []
  expect channel.carry_frame(0) == numbered(2)
  expect channel.carry_frame(0) == [] and channel.carry_frame(1) == []
}

test "an early frame that's lost in a crash is still pending" {
  var channel = channel_with(2)
  expect channel.carry_frame(1) == []
  channel.crash_receiver()
  expect channel.carry_frame(0) == [nth(0)]
  channel.carry_acknowledgment()
  expect channel.sender.pending == Deque.of([nth(1)])
  expect channel.carry_frame(0) == [nth(1)]
}

type Step = send | launch(u8) | acknowledge | lose(u8) | land(u8) | crash

test "after any faults, one clean retry delivers the rest, in order" (steps: List<Step>) {
  var channel = channel_with(3), sent = 3, delivered = List<Stamped>()
  for step in steps {
    tickets = channel.in_flight.keys()
    pending = channel.sender.pending.size
    match step {
      :send => {
        _ = channel.send(nth(sent))
        sent += 1
      }
      :launch(pick) => if pending > 0 { _ = channel.launch_frame(Int(pick) % pending) }
      :acknowledge => _ = channel.launch_acknowledgment()
      :lose(pick) => if tickets.size > 0 { channel.lose(tickets[Int(pick) % tickets.size]) }
      :land(pick) => if tickets.size > 0 {
        delivered += channel.land(tickets[Int(pick) % tickets.size])
      }
      :crash => channel.crash_receiver()
    }
  }

  for position in 0..channel.sender.pending.size { delivered += channel.carry_frame(position) }
  channel.carry_acknowledgment()
  expect delivered == numbered(sent)
  expect channel.sender.pending.is_empty()
}
