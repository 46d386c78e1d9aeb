import ./prices
import ./script

// Site 0 sends five messages to site 2, which is its dearer link and site 2's cheaper one.
fn sending(conditions: Conditions, incidents: Str = "") -> Transport {
  map = prices.parse("0 1 1\n0 2 2\n1 2 3")
  var transport = Transport(map, script.parse(incidents, map), conditions)
  for n in 0..5 { transport.send(0, 1, :connect(n)) }
  transport
}

fn expect_all_delivered(edit transport: Transport) {
  var letters = List<Letter>()
  while transport.next_news() is some(news) {
    :delivered(site, batch) = news else continue
    expect site == 2 and not transport.is_down[2]
    letters += batch
  }

  expect letters == List.filled_by(5, n => Letter { edge: 0, message: :connect(n) })
}

test "messages arrive once and in order, however bad the link" (conditions: Conditions) {
  set_time_limit(120s)  // At a loss of 99%, a round trip takes ten thousand tries.
  var transport = sending(conditions)
  expect_all_delivered(edit transport)
}

test "a link that loses nothing needs no retries" (max_delay: Delay, seed: Int) {
  var transport = sending(Conditions { loss: 0, duplication: 0, max_delay, seed })
  expect_all_delivered(edit transport)
  expect transport.traffic == Traffic { messages: 5 }
}

test "a bad link really does lose and repeat packets" {
  var transport = sending(Conditions { loss: 50, duplication: 50, max_delay: 9, seed: 1 })
  expect_all_delivered(edit transport)
  expect transport.traffic.lost > 0 and transport.traffic.duplicated > 0
  expect transport.traffic.retries > 0
}

test "messages outlast a crash of either end, or of both" (seed: Int) {
  incidents = each(
    "3 crash 0\n500 recover 0",
    "3 crash 2\n500 recover 2",
    "3 crash 2\n3 recover 2",
    "3 crash 0\n4 crash 2\n500 recover 0\n900 recover 2",
    "3 crash 0\n4 crash 2\n500 recover 2\n900 recover 0",
  )

  conditions = Conditions { loss: 50, duplication: 20, max_delay: 6, seed }
  var transport = sending(conditions, incidents)
  expect_all_delivered(edit transport)
}

test "a site that's down sends nothing" {
  conditions = Conditions { loss: 50, duplication: 0, max_delay: 6, seed: 1 }
  var transport = sending(conditions, "1 crash 0\n1 crash 2\n50 recover 2")
  while transport.next_news() is some(news) { expect news is not :delivered(_, _) }
  expect transport.traffic.retries == 0
}
