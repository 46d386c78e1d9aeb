// What to cancel and what to order, to get from one backbone to another.
import ./network { Ends, Link, Price }

// Each list goes by lower end, and then by higher.
pub data Difference {
  removed: List<Link>,  // at their old prices
  added: List<Link>,
  repriced: List<(Link, Price)>,  // each kept link as it was, and its new price
}

spec fn has_same_ends(links: [Link], link: Link) -> Bool {
  any other in links { other.low == link.low and other.high == link.high }
}

pub fn between(was: [Link], now: [Link]) -> Difference {
  // Nothing that's still needed is canceled, and nothing that's there already is ordered.
  claim every link: Link {
    result.removed.has(link) == (was.has(link) and not has_same_ends(now, link))
  }

  claim every link: Link {
    result.added.has(link) == (now.has(link) and not has_same_ends(was, link))
  }

  (old_prices, new_prices) = (prices_of(was), prices_of(now))
  (old_links, new_links) = (by_ends(was), by_ends(now))
  Difference {
    removed: old_links.filter(link => not new_prices.has(link.ends())),
    added: new_links.filter(link => not old_prices.has(link.ends())),
    repriced: old_links.filter_map(link => {
      price = try new_prices.get(link.ends())
      if price == link.price { none } else { some((link, price)) }
    }),
  }
}

fn prices_of(links: [Link]) -> Map<Ends, Price> {
  claim every link: Link { result.has(link.ends()) == has_same_ends(links, link) }

  Map.of(links, link => (link.ends(), link.price))
}

fn by_ends(links: [Link]) -> List<Link> {
  claim every link: Link { result.has(link) == links.has(link) }

  links.sorted_by(link => (link.low, link.high))
}
