// The simulation's clock, and what's due to happen.

// A tick of the clock. It's wide enough for the largest times and delays to be added up.
pub type Time = i128

// A tick that a script can name.
pub type Tick = Int where it >= 0

data Appointment<E> { time: Time, order: Int, event: E }

pub type Agenda<E> { pub readonly now: Time = 0, due: Heap<Appointment<E>>, added: Int = 0 }

pub fn Agenda.new<E>() -> Agenda<E> { Agenda { due: Heap() } }

// Events at the same tick happen in the order that they were added.
fn is_sooner<E>(a: Appointment<E>, b: Appointment<E>) -> Bool {
  (a.time, a.order) < (b.time, b.order)
}

pub fn Agenda.add(edit self, time: Time, take event: E) {
  require time >= @now

  @due.push(Appointment { time, order: @added, event }, (a, b) => is_sooner(a, b))
  @added += 1
}

// Moves the clock on to the next event, and returns it.
pub fn Agenda.advance(edit self) -> E? {
  next = try @due.pop((a, b) => is_sooner(a, b))
  @now = next.time
  next.event
}

test "events come by time, and then in the order that they were added" {
  var agenda = Agenda.new<Int>()
  for event, time in [7, 2, 7, 2] { agenda.add(time, event) }
  for expected in [1, 3, 0, 2] { expect agenda.advance() == expected }
  expect agenda.now == 7 and agenda.advance() is none
}
