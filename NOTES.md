# Notes

## Open questions about the spec
- **What does a crash destroy?** The spec doesn't say. Here a site saves its place in the method, and its unacknowledged messages, in one step with each message that it handles. A crash loses only its timers, the messages that had arrived out of order, and all that arrives while it's down. A site that forgot its fragment would need a different method from Gallager, Humblet and Spira's.
- **What if a site never recovers?** Nobody can tell a dead site from a slow one, so its part of the network waits for it. The command reports that part as unfinished, and doesn't build a tree around the site.
- **Should a tree count as finished if a site never hears so?** A site can finish and then go down for good, with its last message lost. Every link of the tree is chosen by then, but the part is reported as unfinished, with exit code 1. The alternative is to call it finished once either end of the core knows.
- **Can a price be negative, or two links join the same sites?** Both are refused. With a negative price the cheapest set of links needn't be a tree, and endpoint numbers can't settle a tie between two links with the same ends.

## Rules that must always hold
1. The finished tree is exactly the cheapest one. Equal prices are settled by the lower endpoint number, and then by the higher.
2. The chosen links never form a cycle, at any stage.
3. A disconnected network finishes with a separate tree for each part, and no site is left out.
4. A site acts only on its own links' prices and on what its neighbors tell it.
5. A question that comes too early waits, and is answered once the site has caught up.
6. A neighbor's messages are received once each and in order, whatever is lost, repeated, delayed or crashed.
7. If every crashed site recovers, the run finishes. A tree that isn't finished is never shown as finished.
8. A site's level never falls, and a link that it has chosen stays chosen.

## Other rules
- Every site starts at tick 0, or when it first recovers if it's down then.
- In both files, a line may end with LF, CR LF or CR.
- A script's lines may be in any order. Those for the same tick act in the order that they're written, and before anything else at that tick.
- A script is refused if it names an unknown site, crashes one that's down or recovers one that's up. A price list is refused if it links a site to itself.
- Packets that a site sent before it crashed still arrive.
- A sender repeats all of its unacknowledged messages when the slowest round trip has passed since it last sent on that link, and as soon as it recovers.
- A sender keeps to that beat whether or not the far end is up. Retries that could only land while it's down aren't simulated or counted.
- A part is finished only when every one of its sites has heard so, even if all its links were chosen earlier.
- A site that goes down for good after it finished still counts as finished. Its part is left unfinished only if one of its last messages was lost, since it can't repeat them.
- A merge is printed when its lower end hears of it. If that end stays down first, the link is listed with no merge.
- An unfinished part lists each link that either end has chosen.
- Parts are printed in order of their lowest site, and each one's links cheapest first. A fragment is named after the link over which its halves merged.
- The last line's `messages` counts the method's messages once each, while its packets include retries and acknowledgments.
- A loss of 100% is refused, since no run could finish.
