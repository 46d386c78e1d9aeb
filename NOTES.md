# Notes

## Open questions about the spec
- **Does a link that has been given up still count toward a cycle in the build that chose it?** Here it doesn't, since it's spare and no longer chosen. Counting it would stop runs that are right today. With prices `1 2 1`, `1 3 10`, `2 3 50` and a lone site 4, try `0 crash 2`, `0 crash 4`, `10 link 1 4 0`, `20 price 1 2 100` and `30 recover 2`. The first build chooses all three links of the triangle, but site 1 has given up two of them before site 2 chooses the last.

## Rules that must always hold
1. Whenever changes come, a tree that's shown as finished is exactly the final network's cheapest for that part. Equal prices are settled by the lower endpoint number, and then by the higher.
2. Neither the chosen links nor the standing ones ever form a cycle, and a finished part's standing links are exactly its tree. No run gets past a cycle among the links chosen in one build.
3. A disconnected network finishes with a separate tree for each part, and no site is left out unless it has retired.
4. A site acts only on its own links, the clock and what its neighbors tell it.
5. A question that comes too early waits, and is answered once the site has caught up, unless a change makes the site start over first.
6. A neighbor's messages are received once each and in order, whatever is lost, repeated, delayed or crashed. Nothing that was sent on a link before its cut arrives afterwards, even if it's added again.
7. Every part with no site left down finishes. A part is shown as finished only if all its sites have finished since the last change to any of their links, though after a rise only its ends have to.
8. Only a change can make a site's level fall, or make it give up a link that it has chosen.
9. Raising a finished backbone's spare links, however many and by however much, or repeating any of its prices, costs no message and no drop. A link is spare if neither end has chosen it, or either has given it up.
10. Every later rebuild uses the raised prices.
11. A staged rollout with rises, a stream of prices, a link that keeps going and coming back, and many changes during one outage each take time roughly in proportion to the script's length. No check is weakened for that.

## Other rules
- Every site starts at tick 0, or when it first recovers if it's down then.
- In both files, a line may end with LF, CR LF or CR.
- A script's lines may be in any order. Those for the same tick act in the order that they're written, and before anything else at that tick.
- A script is refused if it names an unknown site, crashes one that's down or recovers one that's up. A price list is refused if it links a site to itself.
- A negative price, or a second link between the same sites, is refused in either file.
- A site saves its place in the method, and its unacknowledged messages, with each step. A crash loses only its timers, the messages that had arrived out of order, and all that arrives while it's down.
- A site that's left down can hold up its part, until it's retired or cut off.
- Packets that a site sent before it crashed still arrive. Those on a link that's cut count as lost.
- Changes at tick 0 are made before any site starts. At a later tick, the changed links' ends learn of them after that tick's last line, or when they recover, and are told the tick too. They then start over once, unless all that they learn of is rises.
- A rise is a `price` line that raises a spare link's price, or repeats any link's. The price, and whether the link is spare, are judged just before that line. If even one end has chosen the link, any other price makes both start over.
- An end that had finished finishes again as it learns of a rise, and its part is unfinished until both ends have learned. No other site hears of it.
- A site that wakes or starts over uses its latest prices, even if the build was called for before they rose. One that's in a build already takes up a raised price only for a link that's untested and keeps its place among its own. So raising a link that the build wouldn't have chosen changes none of its traffic.
- Any other site starts over when a message of the newer build first reaches it, and ignores those of older builds. So any change but a rise rebuilds its whole part, and the history drops even the links that are then chosen again.
- A site that starts over gives up all its links, including any that only the other end had chosen. A merge or join over a link that one end has already given up isn't printed.
- A sender repeats all of its unacknowledged messages when the slowest round trip has passed since it last sent on that link, and as soon as it recovers.
- A sender keeps to that beat whether or not the far end is up. Retries that could only land while it's down aren't simulated or counted.
- A part is finished only when every one of its sites has heard so, even if all its links were chosen earlier.
- A site that goes down for good after it finished still counts as finished. Its part is left unfinished only if one of its last messages was lost, since it can't repeat them.
- A merge is printed when its lower end hears of it. If that end stays down first, the link is listed with no merge.
- An unfinished part lists each link that either end has chosen and neither has given up, at its final price. Some may be left from before a change.
- The difference from the price list matches links by their ends, so one that was cut and added again counts as kept.
- Parts are printed in order of their lowest site, and each one's links cheapest first. A fragment is named after the link over which its halves merged.
- The last line's `messages` counts the method's messages once each, while its packets include retries and acknowledgments.
- A loss of 100% is refused, since no run could finish.
