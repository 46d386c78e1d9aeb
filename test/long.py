#!/usr/bin/env python3
"""Long scripts of the kinds that operators have reported take time in proportion to their length."""
import itertools
import random

from timing import GOOD_LINKS, check_growth

FOUR_SITES = [(1, 2, 1), (2, 3, 2), (1, 3, 3), (3, 4, 4)]


def rollout(site_count):
    links = [(i - 1, i, 10 * i) for i in range(1, site_count)]
    lines = []
    for a, b, price in links[1:]:
        lines += [f"0 crash {b}", f"{100 * b - 50} price {a} {b} {price + 1}", f"{100 * b} recover {b}"]
    return links, lines, []


def stream(line_count):
    rng = random.Random(1)
    pairs = list(itertools.combinations(range(1, 7), 2))
    links = [(a, b, rng.randint(100, 1000)) for a, b in pairs]
    lines = [
        f"{20 * turn} price {a} {b} {rng.randint(100, 1000)}"
        for turn, (a, b) in enumerate(rng.choices(pairs, k=line_count), 1)
    ]
    return links, lines, []


def flap(line_count):
    changes = ["link 1 2 1", "cut 1 2"]
    lines = [f"{1000 * turn} {changes[turn % 2]}" for turn in range(1, line_count + 1)]
    return FOUR_SITES, lines, []


def outage(line_count):
    lines = [f"{1000 * turn} price 3 4 {4 + turn % 2}" for turn in range(1, line_count + 1)]
    lines += ["50 crash 4", f"{1000 * (line_count + 1)} recover 4"]
    return FOUR_SITES, lines, GOOD_LINKS


check_growth([
    ("rises during a staged rollout", 40_000, rollout),
    ("a stream of prices", 800_000, stream),
    ("a link that keeps going and coming back", 200_000, flap),
    ("many changes during one outage", 400_000, outage),
])
