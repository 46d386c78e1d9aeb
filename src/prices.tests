fn refusal(text: Str) -> Text {
  _ = parse(text) catch e { return "{e.line_number}: {e.reason}" }
  "accepted"
}

test "reads links, lone sites, comments and blank lines" {
  parsed = parse("\u{feff}# offices\r\n10 2 7  # fiber\r\n\r\n\t9\n2\n2 30 0")
  expect parsed.numbers == [2, 9, 10, 30]
  expect parsed.links == [Link { price: 0, low: 0, high: 3 }, Link { price: 7, low: 0, high: 2 }]
}

expect parse("").site_count() == 0

test refusal {
  "1 2"                     => "1: expected SITE SITE PRICE, or a SITE by itself"
  "1 2 3 4"                 => "1: expected SITE SITE PRICE, or a SITE by itself"
  "\n4 4 1"                 => "2: site 4 can't be linked to itself"
  "1 2 3\n2 1 4"            => "2: sites 2 and 1 already have a link"
  "a 2 3"                   => "1: a site has to be a whole number from 0 to 9223372036854775807"
  "1 2 -3"                  => "1: a price has to be a whole number from 0 to 9223372036854775807"
  "1 2 1.5"                 => "1: a price has to be a whole number from 0 to 9223372036854775807"
  "1 2 9223372036854775808" => "1: a price has to be a whole number from 0 to 9223372036854775807"
  "1 2 9223372036854775807" => "accepted"
}
