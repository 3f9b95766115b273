# Notes

## Open questions about the spec
None.

## Rules that must always hold
1. An effect is on whenever an unbypassed cause calls for it, and never without a cause or a latch.
2. A latched effect stays on until it's reset with all its unbypassed causes clear.
3. A bypass covers only the intersections and the members that it names, and ends on time.
4. A delay or a bypass that runs out between two calls takes effect at its own time. How often I call makes no difference.
5. Causes that arrive at the same instant are all recorded as first, and no later one is. For a vote among them, the episode keeps every member that counted while the vote called for the effect in that instant, and no other.
6. If I clear all that a held effect lists, in the instant of the list, its reset succeeds. I may choose any of a vote's listed members to make up its number. Nothing on the list is needless.
7. A call that fails changes nothing.
8. A vote is on exactly while at least the number needed count, and no bypasses ever leave it fewer unbypassed members than that.
9. Once amended, a bypass covers just its new list, and ends at its new end. What's in both the old list and the new one stays covered without a break.
10. In an accepted matrix, every mark that blocks a reset is against an effect that can latch.
11. A latched effect's episode says when it latched, and names every cause that latched it in that instant, at least one, and no other.

## Other rules
- A matrix is refused if it has any of these faults. An error about a vote names the vote.
  - A name is undeclared or declared twice, an intersection is marked twice, a delay is negative, or causes form a loop.
  - A vote has a member twice, needs less than one or more than it has, or is an intersection's effect.
  - A mark blocks the reset of an effect that can't latch, even if one further up the chain can. This fault is named only if there's no other.
- A delay of zero is immediate, and a latch that's delayed by zero is a plain latch.
- Being off for no time at all isn't a break. It restarts no delay, even if it's a bypass that turns a vote off, and it ends no episode unless the effect was reset in between. But a cause that's on for no time at all still latches.
- A delayed cause arrives when its delay runs out. So if an immediate and a delayed cause come on together, only the immediate one is first.
- A first cause is the effect's own cause, so in a chain it's the effect or the vote before it.
- The causes that latched an effect are listed in the same order as its first causes. One that calls in that instant counts even if another has just set the latch, but after a reset it belongs to the next episode.
- A delay that's running further up a chain doesn't block a reset. The effect trips again when that delay runs out, unless a `blocks_reset` mark stopped the reset.
- A bypass that starts just as another ends isn't unbroken cover. The first ends before any call of that instant, so a cause that's on trips its effect, and may latch it.
