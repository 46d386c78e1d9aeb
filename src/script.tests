import ./prices

fn pair() -> Network { prices.parse("4 9 1") }

fn refusal(text: Str) -> Text {
  _ = parse(text, pair()) catch e { return "{e.line_number}: {e.reason}" }
  "accepted"
}

test "incidents are put in order of time, and then of lines" {
  expect parse("20 recover 9\n# storm\n5 crash 9\n5 crash 4", pair()) == [
    Incident { tick: 5, what: :crash(1) },
    Incident { tick: 5, what: :crash(0) },
    Incident { tick: 20, what: :recover(1) },
  ]
}

test refusal {
  "5 crash"                => "1: expected TICK crash SITE, or TICK recover SITE"
  "5 explode 4"            => "1: expected TICK crash SITE, or TICK recover SITE"
  "-1 crash 4"             => "1: a tick has to be a whole number from 0 to 9223372036854775807"
  "5 crash 5"              => "1: site 5 isn't in the price list"
  "8 crash 4\n5 crash 4"   => "1: site 4 is already down at tick 8"
  "5 recover 4\n5 crash 4" => "1: site 4 is already up at tick 5"
  "5 crash 4\n5 recover 4" => "accepted"
  "5 crash 4"              => "accepted"
  ""                       => "accepted"
}
