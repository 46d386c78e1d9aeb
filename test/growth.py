#!/usr/bin/env python3
"""Long scripts that are drawn at random take time in proportion to their length and traffic."""
import itertools
import random
from functools import partial

from timing import GOOD_LINKS, check_growth


def rollout(reach, group, site_count):
    """Sites come up in groups, each linked to a few of the `reach` sites before it.

    Those links rise during the build, often by enough to change the backbone.
    """
    rng = random.Random(reach)
    links, lines, up_at = [], [], []
    for first in range(0, site_count, group):
        for site in range(first, first + group):
            up_at.append(1000 * (first + 1))
            lines += [f"0 crash {site}", f"{up_at[site]} recover {site}"]
            if site > first:
                links.append((rng.randrange(first, site), site, rng.randrange(10)))
        earlier = range(max(first - reach, 0), first)
        for other in rng.sample(earlier, min(len(earlier), 3)):
            price = 100 * first + rng.randrange(50)
            links.append((other, first, price))
            tick = up_at[other] - rng.randrange(1, 500)
            lines.append(f"{tick} price {other} {first} {price + rng.randrange(50)}")
    return links, lines, []


def churn(kinds, gap, line_count):
    """Every `gap` ticks, a random link of a triangle gets one of these kinds of change.

    One that has been cut is added again at its next turn.
    """
    rng = random.Random(gap)
    pairs = list(itertools.combinations(range(3), 2))
    prices = {pair: rng.randrange(4) for pair in pairs}
    links = [(*pair, price) for pair, price in prices.items()]
    lines = []
    for turn, (a, b) in enumerate(rng.choices(pairs, k=line_count), 1):
        kind = rng.choice(kinds) if (a, b) in prices else "link"
        if kind == "cut":
            del prices[a, b]
            lines.append(f"{gap * turn} cut {a} {b}")
            continue
        prices[a, b] = rng.randrange(4) + (prices[a, b] if kind == "rise" else 0)
        verb = "price" if kind == "rise" else kind
        lines.append(f"{gap * turn} {verb} {a} {b} {prices[a, b]}")
    return links, lines, []


def outage(kinds, options, line_count):
    """A fourth site is down while the triangle changes, and then hears of every build in turn."""
    links, lines, _ = churn(kinds, 100, line_count)
    lines += ["50 crash 3", f"{100 * (line_count + 1)} recover 3"]
    return links + [(site, 3, site + 1) for site in range(3)], lines, options


rollouts = [
    (f"groups of {group}, linked up to {reach} back", 20_000, partial(rollout, reach, group))
    for reach, group in [(2, 1), (50, 1), (20_000, 1), (10, 4)]
]

churns = [
    ("rises during rebuilds", 300_000, partial(churn, ["rise", "rise", "price"], 15)),
    ("rises between rebuilds", 300_000, partial(churn, ["rise", "price"], 500)),
    ("cuts between rebuilds", 200_000, partial(churn, ["cut"], 400)),
    ("cuts and rises during rebuilds", 200_000, partial(churn, ["cut", "rise", "price"], 10)),
]

outages = [
    ("an outage with good links", 300_000, partial(outage, ["price"], GOOD_LINKS)),
    ("an outage with bad links", 100_000, partial(outage, ["cut", "rise", "price"], [])),
]

check_growth(rollouts + churns + outages)
