import ./prices

// Site 0 sends five messages to site 2, which is its dearer link and site 2's cheaper one.
fn sending(conditions: Conditions) -> Transport {
  var transport = Transport(prices.parse("0 1 1\n0 2 2\n1 2 3"), conditions)
  for n in 0..5 { transport.send(0, 1, :connect(n)) }
  transport
}

fn expect_all_delivered(edit transport: Transport) {
  var letters = List<Letter>()
  while transport.next_delivery() is some(delivery) {
    expect delivery.site == 2
    letters += delivery.letters
  }

  expect letters == List.filled_by(5, n => Letter { edge: 0, message: :connect(n) })
}

test "messages arrive once and in order, however bad the link" (conditions: Conditions) {
  var transport = sending(conditions)
  expect_all_delivered(edit transport)
}

test "a link that loses nothing needs no retries" (max_delay: Delay, seed: Int) {
  var transport = sending(Conditions { loss: 0, duplication: 0, max_delay, seed })
  expect_all_delivered(edit transport)
  expect transport.traffic == Traffic { messages: 5 }
}

test "a bad link really does lose and repeat packets" {
  var transport = sending(Conditions { loss: 50, duplication: 50, max_delay: 9, seed: 1 })
  expect_all_delivered(edit transport)
  expect transport.traffic.lost > 0 and transport.traffic.duplicated > 0
  expect transport.traffic.retries > 0
}
