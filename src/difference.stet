// What to cancel and what to order, to get from one backbone to another.
import ./network { Link, Price }

// Each list goes by lower end, and then by higher.
pub data Difference {
  removed: List<Link>,  // at their old prices
  added: List<Link>,
  repriced: List<(Link, Price)>,  // each kept link as it was, and its new price
}

spec fn joins_same_sites(a: Link, b: Link) -> Bool { a.low == b.low and a.high == b.high }

pub fn between(was: [Link], now: [Link]) -> Difference {
  claim every link: Link {
    result.removed.has(link)
      == (was.has(link) and not any other in now { joins_same_sites(link, other) })
  }

  claim every link: Link {
    result.added.has(link)
      == (now.has(link) and not any other in was { joins_same_sites(link, other) })
  }

  old_prices = Map.of(was, link => (link.ends(), link.price))
  new_prices = Map.of(now, link => (link.ends(), link.price))
  (old_links, new_links) = (by_ends(was), by_ends(now))
  Difference {
    removed: old_links.filter(link => not new_prices.has(link.ends())),
    added: new_links.filter(link => not old_prices.has(link.ends())),
    repriced: old_links.filter_map(link => {
      price = try new_prices.get(link.ends())
      if price == link.price { none } else { some((link, price)) }
    }),
  }
}

fn by_ends(links: [Link]) -> List<Link> { links.sorted_by(link => (link.low, link.high)) }
