import random
import ./prices
import ./samples { random_network, random_script }

fn pair() -> Network { prices.parse("4 9 1") }

fn refusal(text: Str) -> Text {
  _ = parse(text, pair()) catch e { return "{e.line_number}: {e.reason}" }
  "accepted"
}

test "incidents are put in order of time, and then of lines" {
  expect parse("20 recover 9\n# storm\n5 crash 9\n5 crash 4", pair()) == [
    Incident { tick: 5, what: :crash(1) },
    Incident { tick: 5, what: :crash(0) },
    Incident { tick: 20, what: :recover(1) },
  ]
}

test refusal {
  "5 crash"                => "1: expected TICK crash SITE, or TICK recover SITE"
  "5 explode 4"            => "1: expected TICK crash SITE, or TICK recover SITE, or a change: link, price, cut or retire"
  "-1 crash 4"             => "1: a tick has to be a whole number from 0 to 9223372036854775807"
  "5 crash 5"              => "1: site 5 isn't in the price list"
  "8 crash 4\n5 crash 4"   => "1: site 4 is already down at tick 8"
  "5 recover 4\n5 crash 4" => "1: site 4 is already up at tick 5"
  "5 crash 4\n5 recover 4" => "accepted"
  "5 crash 4"              => "accepted"
  ""                       => "accepted"
}

fn change_refusal(text: Str) -> Text { refusal(text.replace("; ", "\n")) }

test change_refusal {
  "5 link 4 9"               => "1: expected TICK link SITE SITE PRICE"
  "5 price 4 9 1 1"          => "1: expected TICK price SITE SITE PRICE"
  "5 cut 4"                  => "1: expected TICK cut SITE SITE"
  "5 retire 4 9"             => "1: expected TICK retire SITE"
  "5 price 4 9 -1"           => "1: a price has to be a whole number from 0 to 9223372036854775807"
  "5 link 4 5 1"             => "1: site 5 isn't in the price list"
  "5 link 9 4 1"             => "1: sites 9 and 4 already have a link at tick 5"
  "5 link 4 4 1"             => "1: site 4 can't be linked to itself at tick 5"
  "5 cut 4 4"                => "1: sites 4 and 4 have no link at tick 5"
  "6 price 4 9 2; 5 cut 9 4" => "1: sites 4 and 9 have no link at tick 6"
  "5 cut 4 9; 5 cut 9 4"     => "2: sites 9 and 4 have no link at tick 5"
  "5 retire 4; 5 retire 4"   => "2: site 4 is already retired at tick 5"
  "5 retire 4; 6 crash 4"    => "2: site 4 is already retired at tick 6"
  "5 retire 4; 6 recover 4"  => "2: site 4 is already retired at tick 6"
  "5 retire 4; 6 link 9 4 1" => "2: site 4 is already retired at tick 6"
  "6 link 4 9 2; 5 cut 9 4"  => "accepted"
  "5 crash 4; 5 retire 4"    => "accepted"
  "5 price 4 9 1"            => "accepted"
}

test "a random script is read as it was meant" (seed: Int) {
  var rng = random.new(seed)
  map = random_network(edit rng, 8)
  story = random_script(edit rng, map)
  expect parse(story.text, map) == story.incidents
}
