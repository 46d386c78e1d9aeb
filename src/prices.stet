// Reads a price list. A line is either a link, as `SITE SITE PRICE`, or a site by itself.
import ./input { BadLine, whole_number }
import ./network { Link, Network, Price, SiteNumber, find_site }

pub fn parse(text: Str) -> Network {
  var sites = Set<SiteNumber>(), prices = Map<(SiteNumber, SiteNumber), Price>()
  input.each_line(text, (line_number, words) => match words {
    [site] => _ = sites.add(whole_number(site, "a site", line_number))
    [first, second, price] => {
      a = whole_number(first, "a site", line_number)
      b = whole_number(second, "a site", line_number)
      if a == b {
        fail BadLine { line_number, reason: "site {a} can't be linked to itself" }
      }

      ends = (min(a, b), max(a, b))
      if prices.has(ends) {
        fail BadLine { line_number, reason: "sites {a} and {b} already have a link" }
      }

      prices[ends] = whole_number(price, "a price", line_number)
      sites.extend([a, b])
    }
    else => fail BadLine { line_number, reason: "expected SITE SITE PRICE, or a SITE by itself" }
  })

  numbers = sites.keys().sorted()
  links = prices.map((ends, price) => Link {
    price,
    low: find_site(numbers, ends.0) else panic("both ends were added to the sites"),
    high: find_site(numbers, ends.1) else panic("both ends were added to the sites"),
  })

  Network(numbers, links)
}
