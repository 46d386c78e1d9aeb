#!/usr/bin/env python3
"""Runs the built program on large networks, with crashes and changes, against Prim's method."""
import heapq
import random
import re
from collections import defaultdict

import program


def prim(links):
    at_site = defaultdict(list)
    for link in links:
        at_site[link[1]].append(link)
        at_site[link[2]].append(link)
    reached, chosen = set(), []
    for start in at_site:
        if start in reached:
            continue
        reached.add(start)
        frontier = sorted(at_site[start])
        while frontier:
            link = heapq.heappop(frontier)
            for site in link[1:]:
                if site not in reached:
                    reached.add(site)
                    chosen.append(link)
                    for onward in at_site[site]:
                        heapq.heappush(frontier, onward)
    return sorted(chosen)


def add_changes(lines, links, sites, ticks):
    """Adds a change for each tick, of each kind in turn, and returns the links that are left."""
    prices = {(low, high): price for price, low, high in links}
    pairs, retired = list(prices), set()
    for turn, tick in enumerate(ticks):
        kind = "retire" if turn % 1000 == 9 else ["link", "price", "cut"][turn % 3]
        while True:
            picked = random.sample(sites, 2) if kind == "link" else random.choice(pairs)
            ends = tuple(sorted(picked))
            if (ends in prices) != (kind == "link") and retired.isdisjoint(ends):
                break
        if kind == "retire":
            retired.add(ends[1])
            lines.append(f"{tick} retire {ends[1]}")
        elif kind == "cut":
            del prices[ends]
            lines.append(f"{tick} cut {ends[0]} {ends[1]}")
        else:
            prices[ends] = random.randrange(50)
            lines.append(f"{tick} {kind} {ends[0]} {ends[1]} {prices[ends]}")
    return [(price, *ends) for ends, price in prices.items() if retired.isdisjoint(ends)]


def add_rises(lines, links, rising, first_tick):
    """Raises each of the rising links at a tick of its own, and returns all the links."""
    raised = {link: (link[0] + random.randrange(50), *link[1:]) for link in rising}
    for tick, (price, low, high) in enumerate(raised.values(), first_tick):
        lines.append(f"{tick} price {low} {high} {price}")
    return [raised.get(link, link) for link in links]


def check(name, links, change_ticks=(), rising=(), first_rise=0):
    sites = sorted({site for link in links for site in link[1:]})
    lines = []
    for site in random.sample(sites, len(sites) // 10):
        tick = random.randrange(2000)
        lines += [f"{tick} crash {site}", f"{tick + random.randrange(500)} recover {site}"]
    changed = add_changes(lines, links, sites, change_ticks)
    final = add_rises(lines, changed, rising, first_rise)
    output = program.run([(low, high, price) for price, low, high in links], lines)
    printed = re.findall(r"^  link (\d+)-(\d+), price (\d+)$", output, re.M)
    expected = prim(final)
    assert sorted((int(price), int(low), int(high)) for low, high, price in printed) == expected, name
    assert f"\ntotal cost {sum(link[0] for link in expected)}\n" in output, name
    return output


def scattered(site_count, link_count):
    pairs = {tuple(sorted(random.sample(range(site_count), 2))) for _ in range(link_count)}
    return [(random.randrange(50), low, high) for low, high in sorted(pairs)]


random.seed(1)
check("sparse, in many parts", scattered(40_000, 30_000))
check("scattered", scattered(20_000, 100_000))
check("complete, with equal prices", [(1, low, high) for high in range(400) for low in range(high)])
check("one hub", [(site % 7, 0, site) for site in range(1, 50_000)])
check("one long chain of joins", [(site, site, site + 1) for site in range(50_000)])
check("twenty spread-out changes", scattered(10_000, 50_000), range(10**6, 21 * 10**6, 10**6))
check("many changes at one tick", scattered(10_000, 50_000), [3000] * 30_000)

network = scattered(10_000, 50_000)
check("rises during a build", network, rising=random.sample(network, 300), first_rise=1)
spare = sorted(set(network) - set(prim(network)))
assert "drop" not in check("every spare link rises", network, rising=spare, first_rise=10**6)
