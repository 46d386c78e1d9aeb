#!/usr/bin/env python3
"""Long scripts of the kinds that operators have reported take time in proportion to their length."""
from timing import check_growth


def rollout(site_count):
    links = [(i - 1, i, 10 * i) for i in range(1, site_count)]
    lines = []
    for a, b, price in links[1:]:
        lines += [f"0 crash {b}", f"{100 * b - 50} price {a} {b} {price + 1}", f"{100 * b} recover {b}"]
    return links, lines, []


check_growth([
    ("rises during a staged rollout", 40_000, rollout),
])
