import ./prices

const first = Link { price: 1, low: 0, high: 1 }
const second = Link { price: 2, low: 1, high: 2 }
const shortcut = Link { price: 0, low: 0, high: 2 }

fn links_after(changes: [Change]) -> List<Link> {
  apply(prices.parse("0 1 1\n1 2 2"), changes).links
}

test links_after {
  []                               => [first, second]
  [:add(shortcut)]                 => [shortcut, first, second]
  [:reprice(first, 3)]             => [second, Link { price: 3, low: 0, high: 1 }]
  [:reprice(first, 1)]             => [first, second]
  [:cut(first)]                    => [second]
  [:cut(first), :add(first)]       => [first, second]
  [:add(shortcut), :cut(shortcut)] => [first, second]
  [:retire(1, [first, second])]    => []
}
