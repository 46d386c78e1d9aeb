# Notes
README.md explains the terms that are used here.

## Rules that must always hold
1. Whenever changes come, a tree that's shown as finished is exactly the final network's cheapest for that part. Equal prices are settled by the lower endpoint number, and then by the higher.
2. Neither the chosen links nor the standing ones ever form a cycle, and a finished part's standing links are exactly its tree. No run gets past a cycle among the links chosen in one build. A link that either end has given up no longer counts toward a cycle.
3. Every part with no site left down finishes with a tree of its own, and no site is left out unless it has retired.
4. A part is shown as finished only if every one of its sites has heard that its tree is complete, in a build from no earlier than the last change to any of their links. A rise or a repeat (rule 9) needs no new build, but both of its link's ends must have learned of it.
5. A site acts only on its own links, the clock and what its neighbors tell it.
6. A question that comes too early waits, and is answered once the site has caught up, unless a change makes the site start over first.
7. A neighbor's messages are received once each and in order, whatever is lost, repeated, delayed or crashed. Nothing that was sent on a link before its cut arrives afterwards, even if it's added again.
8. Only a change can make a site's level fall, or make it give up a link that it has chosen.
9. Raising a finished backbone's spare links, however many and by however much, or repeating any of its prices, costs no message and no drop. Every later rebuild uses the raised prices.
10. A staged rollout with rises, a stream of prices, a link that keeps going and coming back, and many changes during one outage each take time roughly in proportion to the script's length. No check is weakened for that.

## Other rules
### The two files
- A line may end with LF, CR LF or CR.
- A script's lines may be in any order. Those for the same tick act in the order that they're written, and before anything else at that tick.
- Either file is refused if it links a site to itself, or links the same two sites twice. A script is also refused if it names a site that's unknown or retired or a link that isn't there, crashes a site that's down or recovers one that's up.

### Crashes and retries
- Every site starts at tick 0, or when it first recovers if it's down then.
- A site saves its place in the method, and its unacknowledged messages, with each step. A crash loses only its timers, the messages that had arrived out of order, and all that arrives while it's down. Packets that it sent before it crashed still arrive.
- A sender repeats all of its unacknowledged messages when the slowest round trip has passed since it last sent on that link, and as soon as it recovers. It keeps to that beat whether or not the far end is up, but retries that could only land while that end is down aren't simulated or counted.
- A site that's left down can hold up its part, until it's retired or cut off. If it had finished, it still counts as finished, but it can't repeat a last message that was lost.

### Changes
- Changes at tick 0 are made before any site starts. At a later tick, the changed links' ends learn of them after that tick's last line, or when they recover, and are told the tick too. They then start over once. If all that an end learns of is rises and repeats, it carries on instead, or finishes again at that tick, and no other site hears of them.
- A site that starts over gives up all its links, including any that only the other end had chosen.
- A site that starts, or starts over, uses its latest prices, even if the build was called for before they rose. One that's in a build already takes up a raised price only for a link that's untested and keeps its place among its own.

### The report
- A merge is printed when its lower end hears of it. If that end stays down first, the link is listed with no merge. A merge or join over a link that one end has already given up isn't printed.
- An unfinished part lists each link that either end has chosen and neither has given up, at its final price. Some may be left from before a change.
- The difference from the price list matches links by their ends, so one that was cut and added again counts as kept.
- Parts are printed in order of their lowest site, and each one's links cheapest first.
