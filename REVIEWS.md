# Reviews

## 2027-01-07, of f2b9676
One bug, in running time. I found no wrong answer and no panic.

### Bug: the time for a stream of price changes grows with the square of its length
**Input.** Six sites, all linked, and a new price for one link every 20 ticks, so that many come during a rebuild. Save this as gen.py, and run `python3 gen.py 500000` and then `tmp/main prices.txt script.txt`. The script is 11 MB.

    import itertools, random, sys
    random.seed(1)
    links = list(itertools.combinations(range(1, 7), 2))
    with open("prices.txt", "w") as f:
        for a, b in links: print(a, b, random.randint(100, 1000), file=f)
    with open("script.txt", "w") as f:
        for i in range(1, int(sys.argv[1]) + 1):
            print(20 * i, "price", *random.choice(links), random.randint(100, 1000), file=f)

**The right answer** is a few seconds, in proportion to the script's length. README.md says that a tick with changes costs about one build and one pass over the network, which here has 15 links. The program took that long before the last ticket, which was meant to make rises cheaper.

**What it did.** It took two minutes, for the same total cost and about as many messages.

| Lines | Now | Before the ticket (262a203) |
|-|-|-|
| 125,000 | 9 s | 1.2 s |
| 250,000 | 34 s | 2.3 s |
| 500,000 | 124 s | 4.8 s |

With the changes 2,000 ticks apart it's much less marked: 250,000 lines take 14 s, against 9 s before.

### For the owner to decide
NOTES.md gives each of these, so they aren't counted as bugs. The small cases use `--loss 0 --duplicate 0 --delay 1`.
1. **A spare link's rise during a build can still tear down its part,** though the ticket says that no drop or message comes of it. With prices `1 2 1`, `3 4 1` and `2 3 5`, the line `5 price 2 3 6` drops both standing links and chooses them again, for 46 messages in place of 28. On 10,000 sites, one rise of 1 printed 9,998 drops. This is the first open question in NOTES.md.
2. **Repeating a chosen link's price can lose a good backbone.** With prices `1 2 1`, `2 3 2`, `1 3 3` and `3 4 4`, the script `50 crash 4`, `100 price 1 2 1` changes no price, yet drops every link and exits with 1. The ticket asks for that, but its carriers "send new rates for every link", so every full rate sheet still rebuilds.

### What I tried
- 300,000 random runs of 2 to 25 sites, with many ties, all six kinds of line, shared ticks, and varied loss, duplication and delay. The trees, parts, costs, differences and exit codes matched my own Kruskal model. Standing links never formed a cycle, and ended as the tree. Scripts with no rise matched 262a203 byte for byte, and rises added after a finished run cost no message or drop.
- Empty files, a byte order mark, mixed line ends, text that isn't UTF-8, malformed and repeated lines, the largest sites, prices, ticks and delay, a symbolic link, a pipe, the program's own output, a folder and a full disk.
- 200,000 sites with a million links (26 s), a hub with 100,000 rising links (2 s), and about 40,000 rises on 10,000 sites, after the build (under 1 s) and during it (up to 10 s).
- What README.md calls proved, against the claims. Two sentences said too much:
  - "It starts over with the prices that it has learned" isn't proved for a rebuild that the site begins itself. In a scratch copy where `Station.respond` starts over with the old prices, all of station.stet's claims were still proved, and station.tests passed.
  - "A tick that calls on none ends with no message and no drop" is proved only of the step that tells the ends. Case 1 above has drops at the tick of its rise.

## 2027-01-07, second review, of ab1c79e
Three more bugs, all in running time. I found no wrong answer and no panic. The code is the same as in the review above, so its bug is still open.

Save this as gen.py. Each case below runs `python3 gen.py KIND N`, and then `tmp/main prices.txt script.txt`.

    import sys
    kind, n = sys.argv[1], int(sys.argv[2])
    links = [(1, 2, 1), (2, 3, 2), (1, 3, 3), (3, 4, 4)]
    if kind == "rollout":
        links = [(i - 1, i, 10 * i) for i in range(1, n)]
        lines = [f"0 crash {i}\n{100 * i} recover {i}\n{100 * i - 50} price {i - 1} {i} {10 * i + 1}"
                 for i in range(2, n)]
    if kind == "flap":
        lines = [f"{1000 * t} " + ("cut 1 2" if t % 2 else "link 1 2 1") for t in range(1, n + 1)]
    if kind == "outage":
        lines = [f"{1000 * t} price 3 4 {4 + t % 2}" for t in range(1, n + 1)]
        lines += ["50 crash 4", f"{1000 * (n + 1)} recover 4"]
    open("prices.txt", "w").writelines(f"{a} {b} {p}\n" for a, b, p in links)
    open("script.txt", "w").writelines(line + "\n" for line in lines)

### Bug 1: spare links' rises during a long build take minutes, though they rebuild nothing
**Input.** `rollout 40000`. A chain of sites comes into service one at a time, and each link's price rises by 1 shortly before its far end comes up. Every one of those links is spare when it rises.

**The right answer** is about a second. The run has no drop, and exactly the same traffic as without the `price` lines. README.md charges a pass over the network only to other changes, and says that 40,000 rises at separate ticks add under a second on its 10,000 sites.

**What it did.** It took 86 s, and twice the sites take about four times as long. Unlike the bug above, this needs no rebuild, and no link changes twice.

| Sites | With the rises | Without the `price` lines |
|-|-|-|
| 10,000 | 6 s | 0.2 s |
| 20,000 | 20 s | 0.2 s |
| 40,000 | 86 s | 0.3 s |
| 80,000 | 383 s | 0.7 s |

### Bug 2: the time for a link that's cut and added again grows with the square of the script's length
**Input.** `flap 200000`. There are four sites, and one link goes and comes back, with time for each rebuild to finish. The script is 4 MB, and has no `price` line.

**The right answer** is about 3 s. README.md says that a tick with changes costs about one build and one pass over the network, which never has more than four links.

**What it did.** It took 94 s. Moving the same link's price between 9 and 1 gives as many drops and more messages, in 3 s.

| Lines | `cut` and `link` | `price` in their place |
|-|-|-|
| 50,000 | 6 s | 1.0 s |
| 100,000 | 26 s | 2.3 s |
| 200,000 | 94 s | 3.3 s |

### Bug 3: many changes during one outage take quadratic time when the links are good
**Input.** `outage 800000`, run with `--loss 0 --delay 1`. One of four sites is down while its link's price keeps changing, and then recovers. This is the least likely of the three, since the script is 17 MB.

**The right answer** is under 10 s, as with the default options, which give as many messages and more retries. README.md says that a recovery adds time in proportion to the site's links, and this site has one.

**What it did.** 200,000, 400,000 and 800,000 changes took 14, 43 and 166 s. With the default options, they took 2, 5 and 8 s.

### For the owner to decide
README.md or NOTES.md gives each of these, so they aren't counted as bugs.
1. **A rate sheet that trickles in during a build is very dear.** On a random network of 40,000 sites and 200,000 links, I raised 20,000 random links by 1, chosen or not, one at each tick from tick 1. That printed 4.2 million drops, and took 30 million messages and 231 s. The same rises at a single tick, with `--delay 1000`, took 1.5 million messages and 4 s.
2. **A change in a small part pays for the whole network.** 1,000 price changes between two sites that are linked to nothing else take 12 s if the price list also has 10,000 other sites. They take 24 s once those sites' spare links have risen.

### What I tried
- 88,000 random runs of 3 to 250 sites, with up to 200 script lines, up to 95% loss and 100% duplication. Rises were aimed at links that the build would need, and in about half the runs the lines crowded on three sites. Besides the trees and exit codes, I replayed each history. No site merged or took in a newcomer while down, each drop was of a standing link, and no tree finished before its last merge or before a changed link's end had recovered. Each unfinished part listed its standing links and the right sites as down.
- For a third of those, shuffling the price list and the script's ticks, swapping each listed link's ends, renumbering the sites in order and scaling the prices left the run the same.
- 15,000 finished backbones with rises, crashes and recoveries packed into shared ticks. The exit code and the exact `finished at tick` matched a model of the ticket's wording, with no extra traffic.
- Swapped and repeated files, `-`, odd and repeated options, negative seeds, signs, separators and other scripts' digits in numbers, and Unicode spaces. Each was read rightly, or refused with a plain message.
- At about 100,000 sites or more: a ring and a grid of equal prices, a chain that reaches a high level, hubs that crash and retire, and 50,000 links added at one tick. Also 50,000 sites retired at one tick, and 200,000 crashes and recoveries or repeated prices. None took over 13 s. A loss of 99% on 2,000 sites took 29 s, for 357 million retries.
