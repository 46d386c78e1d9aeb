# Reviews

## 2027-01-07, of f2b9676
One bug, in running time. I found no wrong answer and no panic.

### Bug: the time for a stream of price changes grows with the square of its length
**Input.** Six sites, all linked, and a new price for one link every 20 ticks, so that many come during a rebuild. Save this as gen.py, and run `python3 gen.py 500000` and then `tmp/main prices.txt script.txt`. The script is 11 MB.

    import itertools, random, sys
    random.seed(1)
    links = list(itertools.combinations(range(1, 7), 2))
    with open("prices.txt", "w") as f:
        for a, b in links: print(a, b, random.randint(100, 1000), file=f)
    with open("script.txt", "w") as f:
        for i in range(1, int(sys.argv[1]) + 1):
            print(20 * i, "price", *random.choice(links), random.randint(100, 1000), file=f)

**The right answer** is a few seconds, in proportion to the script's length. README.md says that a tick with changes costs about one build and one pass over the network, which here has 15 links. The program took that long before the last ticket, which was meant to make rises cheaper.

**What it did.** It took two minutes, for the same total cost and about as many messages.

| Lines | Now | Before the ticket (262a203) |
|-|-|-|
| 125,000 | 9 s | 1.2 s |
| 250,000 | 34 s | 2.3 s |
| 500,000 | 124 s | 4.8 s |

With the changes 2,000 ticks apart it's much less marked: 250,000 lines take 14 s, against 9 s before.

### For the owner to decide
NOTES.md gives each of these, so they aren't counted as bugs. The small cases use `--loss 0 --duplicate 0 --delay 1`.
1. **A spare link's rise during a build can still tear down its part,** though the ticket says that no drop or message comes of it. With prices `1 2 1`, `3 4 1` and `2 3 5`, the line `5 price 2 3 6` drops both standing links and chooses them again, for 46 messages in place of 28. On 10,000 sites, one rise of 1 printed 9,998 drops. This is the first open question in NOTES.md.
2. **Repeating a chosen link's price can lose a good backbone.** With prices `1 2 1`, `2 3 2`, `1 3 3` and `3 4 4`, the script `50 crash 4`, `100 price 1 2 1` changes no price, yet drops every link and exits with 1. The ticket asks for that, but its carriers "send new rates for every link", so every full rate sheet still rebuilds.

### What I tried
- 300,000 random runs of 2 to 25 sites, with many ties, all six kinds of line, shared ticks, and varied loss, duplication and delay. The trees, parts, costs, differences and exit codes matched my own Kruskal model. Standing links never formed a cycle, and ended as the tree. Scripts with no rise matched 262a203 byte for byte, and rises added after a finished run cost no message or drop.
- Empty files, a byte order mark, mixed line ends, text that isn't UTF-8, malformed and repeated lines, the largest sites, prices, ticks and delay, a symbolic link, a pipe, the program's own output, a folder and a full disk.
- 200,000 sites with a million links (26 s), a hub with 100,000 rising links (2 s), and about 40,000 rises on 10,000 sites, after the build (under 1 s) and during it (up to 10 s).
- What README.md calls proved, against the claims. Two sentences said too much:
  - "It starts over with the prices that it has learned" isn't proved for a rebuild that the site begins itself. In a scratch copy where `Station.respond` starts over with the old prices, all of station.stet's claims were still proved, and station.tests passed.
  - "A tick that calls on none ends with no message and no drop" is proved only of the step that tells the ends. Case 1 above has drops at the tick of its rise.
