#!/usr/bin/env python3
"""Long scripts take time in proportion to their length and traffic.

Each function that makes a run returns its links and its script's lines.
"""
import itertools
import random
import re
import resource
from functools import partial

import program

KITE = [(1, 2, 1), (2, 3, 2), (1, 3, 3), (3, 4, 4)]
GOOD_LINKS = ["--loss", "0", "--delay", "1"]
MAX_SLOWDOWN = 3


def outage(site, start, end):
    return [f"{start} crash {site}", f"{end} recover {site}"]


def chain_rollout(site_count):
    """Sites come up one at a time, each just after its link has risen by 1."""
    links = [(i - 1, i, 10 * i) for i in range(1, site_count)]
    lines = []
    for a, b, price in links[1:]:
        lines += outage(b, 0, 100 * b) + [f"{100 * b - 50} price {a} {b} {price + 1}"]
    return links, lines


def group_rollout(reach, group, site_count):
    """Sites come up in groups, each linked to a few of the `reach` sites before it.

    Those links rise during the build, often by enough to change the backbone.
    """
    rng = random.Random(reach)
    links, lines, up_at = [], [], []
    for first in range(0, site_count, group):
        for site in range(first, first + group):
            up_at.append(1000 * (first + 1))
            lines += outage(site, 0, up_at[site])
            if site > first:
                links.append((rng.randrange(first, site), site, rng.randrange(10)))
        earlier = range(max(first - reach, 0), first)
        for other in rng.sample(earlier, min(len(earlier), 3)):
            price = 100 * first + rng.randrange(50)
            links.append((other, first, price))
            tick = up_at[other] - rng.randrange(1, 500)
            lines.append(f"{tick} price {other} {first} {price + rng.randrange(50)}")
    return links, lines


def stream(line_count):
    rng = random.Random(1)
    pairs = list(itertools.combinations(range(1, 7), 2))
    links = [(a, b, rng.randint(100, 1000)) for a, b in pairs]
    lines = [
        f"{20 * turn} price {a} {b} {rng.randint(100, 1000)}"
        for turn, (a, b) in enumerate(rng.choices(pairs, k=line_count), 1)
    ]
    return links, lines


def flap(line_count):
    changes = ["link 1 2 1", "cut 1 2"]
    lines = [f"{1000 * turn} {changes[turn % 2]}" for turn in range(1, line_count + 1)]
    return KITE, lines


def churn(kinds, gap, line_count):
    """Every `gap` ticks, a random link of a triangle gets one of these kinds of change.

    One that has been cut is added again at its next turn.
    """
    rng = random.Random(gap)
    pairs = list(itertools.combinations(range(3), 2))
    prices = {pair: rng.randrange(4) for pair in pairs}
    links = [(*pair, price) for pair, price in prices.items()]
    lines = []
    for turn, (a, b) in enumerate(rng.choices(pairs, k=line_count), 1):
        kind = rng.choice(kinds) if (a, b) in prices else "link"
        if kind == "cut":
            del prices[a, b]
            lines.append(f"{gap * turn} cut {a} {b}")
            continue
        prices[a, b] = rng.randrange(4) + (prices[a, b] if kind == "rise" else 0)
        verb = "price" if kind == "rise" else kind
        lines.append(f"{gap * turn} {verb} {a} {b} {prices[a, b]}")
    return links, lines


def seesaw_while_down(line_count):
    """A site is down while the price of its only link goes up and down."""
    lines = [f"{1000 * turn} price 3 4 {4 + turn % 2}" for turn in range(1, line_count + 1)]
    return KITE, lines + outage(4, 50, 1000 * (line_count + 1))


def churn_while_down(kinds, line_count):
    """A fourth site is down while the triangle changes, and then hears of every build in turn."""
    links, lines = churn(kinds, 100, line_count)
    links += [(site, 3, site + 1) for site in range(3)]
    return links, lines + outage(3, 50, 100 * (line_count + 1))


def processor_seconds():
    usage = resource.getrusage(resource.RUSAGE_CHILDREN)
    return usage.ru_utime + usage.ru_stime


def pace(links, lines, options):
    """The processor time that a run takes for each line, message and retry."""
    start = processor_seconds()
    output = program.run(links, lines, options)
    seconds = processor_seconds() - start
    counts = re.search(r"messages (\d+), .* retries (\d+),", output[-200:]).groups()
    return seconds / (len(lines) + sum(map(int, counts)))


def keeps_pace(name, length, make, options=()):
    """Compares a run of this length with one a sixteenth as long.

    If time grew with the square of the length, each step would take up to 16 times as long. Caches
    and a busy machine account for up to about twice.
    """
    for _ in range(2):  # The machine may have been busy for just the long run.
        slowdown = pace(*make(length), options) / pace(*make(length // 16), options)
        if slowdown <= MAX_SLOWDOWN:
            break
    print(f"{name}: each step takes {slowdown:.1f} times as long at a length of {length}")
    return slowdown <= MAX_SLOWDOWN


rollouts = [("rises during a staged rollout", 40_000, chain_rollout)] + [
    (f"groups of {group}, linked up to {reach} back", 20_000, partial(group_rollout, reach, group))
    for reach, group in [(2, 1), (50, 1), (20_000, 1), (10, 4)]
]

churns = [
    ("a stream of prices", 800_000, stream),
    ("a link that keeps going and coming back", 200_000, flap),
    ("rises during rebuilds", 300_000, partial(churn, ["rise", "rise", "price"], 15)),
    ("rises between rebuilds", 300_000, partial(churn, ["rise", "price"], 500)),
    ("cuts between rebuilds", 200_000, partial(churn, ["cut"], 400)),
    ("cuts and rises during rebuilds", 200_000, partial(churn, ["cut", "rise", "price"], 10)),
]

outages = [
    ("many changes during one outage", 400_000, seesaw_while_down, GOOD_LINKS),
    ("an outage with good links", 300_000, partial(churn_while_down, ["price"]), GOOD_LINKS),
    ("an outage with bad links", 100_000, partial(churn_while_down, ["cut", "rise", "price"])),
]

too_slow = [name for name, *case in rollouts + churns + outages if not keeps_pace(name, *case)]
assert not too_slow, too_slow
