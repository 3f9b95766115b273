# Notes

## Open questions about the spec
None.

## Rules that must always hold
1. An effect is on whenever an unbypassed cause calls for it, and never without a cause or a latch.
2. A latched effect stays on until it's reset with all its unbypassed causes clear.
3. A bypass covers only the intersections and the members that it names, and ends on time.
4. A delay or a bypass that runs out between two calls takes effect at its own time. How often I call makes no difference.
5. Causes that arrive at the same instant are all recorded as first, and no later one is. For a vote among them, the episode keeps every member that counted while the vote called for the effect in that instant, and no other.
6. If I clear all that a held effect lists, choosing any of a vote's listed members to make up its number, its reset succeeds. Nothing on the list is needless.
7. A call that fails changes nothing.
8. A vote is on exactly while at least the number needed count, and no bypasses ever leave it fewer unbypassed members than that.
9. What's in both the old list and the new one of an amended bypass stays covered without a break.
10. Once amended, a bypass covers just its new list, and ends at its new end.
11. In an accepted matrix, every mark that blocks a reset is against an effect that can latch.
12. A latched effect's episode says when it latched, and names every cause that latched it in that instant, at least one, and no other.

## Other rules
- A delayed cause arrives when its delay runs out. So if an immediate and a delayed cause come on together, only the immediate one is first.
- A delay runs during a bypass of its intersection.
- A reset's only condition is that the effect's own unbypassed causes are clear, including those marked `blocks_reset`.
- A hold doesn't list a cause that will only get in the way later, so rule 6 is about the instant of the list. If a delay or a bypass runs out while I'm clearing it, the list may grow, and the blocked reset returns the new one.
- A delay that's running further up a chain doesn't block a reset. The effect trips again when that delay runs out, unless a `blocks_reset` mark stopped the reset.
- A bypass that starts just as another ends isn't unbroken cover. The first ends before any call of that instant, so a cause that's on trips its effect, and may latch it.
- Effects and votes can't cause each other in a loop.
- A bypass releases no latch. It does let a reset through, and if the cause is still on when it ends, that's a new episode.
- A bypass, an amendment or a reset sees only the changes that were given before it, even in the same instant.
- A bypass is refused whole if it's empty, has already ended, names an unmarked intersection or a member that its vote doesn't have, or has the name of one in force. Ending one that isn't in force fails.
- An amendment gives a bypass in force a whole new list and a new end, earlier or later, as one change. The bypass keeps its name and its place. What's added is covered at once, and what's dropped stops being covered at once, unless another bypass covers it. It releases no latch.
- A late amendment fails as out of order. Otherwise it fails as an unknown bypass if none of that name is in force at its time, even if one ends just then. Only after that are its list and its end checked, as a new bypass's are.
- An amendment that would leave a vote too few members is refused, with `:too_few_members`. The new list is counted with the other bypasses in force, and the old list isn't, so a permit can move from one member to the next.
- A blocked reset isn't remembered. An effect's own cause blocks its reset even while its delay is still running.
- A cause that's on for no time at all still latches. One that's off for no time at all doesn't restart its delays.
- Nor does a vote that a bypass turns off for no time at all, as when another member comes on in the same instant, or the bypass is ended or amended in it.
- An effect that goes off and on in one instant stays in one episode, unless it was reset in between.
- Episodes are kept for each effect. A first cause is the effect's own cause, so in a chain it's the effect or the vote before it.
- The causes that latched an effect are listed in the same order as its first causes. One that calls in that instant counts even if another has just set the latch, but after a reset it belongs to the next episode.
- A matrix is refused if a name is undeclared or declared twice, an intersection is marked twice, or a delay is negative. A delay of zero is immediate, and a latch that's delayed by zero is a plain latch.
- A matrix is refused for a mark that blocks the reset of an effect that can't latch only if it has no other fault. A latch further up the chain doesn't count.
- A matrix is refused, naming the vote, if a vote's name is taken, a member is undeclared or repeated, it needs less than one or more than it has, or it's an intersection's effect.
