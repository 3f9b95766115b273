# Notes

## Open questions about the spec
- **When does a delayed cause "arrive"?** Taken as when its delay runs out, since only then does it reach the effect. So if an immediate and a delayed cause come on together, only the immediate one is first.
- **Does a delay run during a bypass?** Taken as yes. Otherwise a bypass would hold an effect off for longer than it says.
- **What are "reset conditions"?** Taken as "all its unbypassed causes clear". In case more was meant, there's a fourth mark, `blocks_reset`, for a cause that has to be clear for a reset but never trips the effect.
- **Does a hold list a cause that will only get in the way later?** Taken as no, so rule 6 is about the instant of the list. If a delay or a bypass runs out while I'm clearing it, the list may grow, and the blocked reset returns the new one. The alternative is to list such causes too, though a prompt reset wouldn't need them cleared.
- **Does a delay that's running further up a chain block a reset?** Taken as no, since only an effect's own causes count. So the reset succeeds, and the effect trips again when that delay runs out. A `blocks_reset` mark prevents it. The alternative is to block on every such delay.
- **Is a bypass that starts just as another ends unbroken cover?** Taken as no. The first ends before any call of that instant, so a cause that's on trips its effect, and may latch it. The alternative is to hold back that trip until the instant is over, so a bypass would no longer end exactly on time.
- **May effects cause each other in a loop?** Taken as no. A loop would hold itself on, and could block its own reset for good.

## Rules that must always hold
1. An effect is on whenever an unbypassed cause calls for it, and never without a cause or a latch.
2. A latched effect stays on until it's reset with all its unbypassed causes clear.
3. A bypass covers only the intersections that it names, and ends on time.
4. A delay or a bypass that runs out between two calls takes effect at its own time. How often I call makes no difference.
5. Causes that arrive at the same instant are all recorded as first, and no later one is.
6. If I clear all that a held effect lists, its reset succeeds, and nothing on the list is needless.
7. A call that fails changes nothing.

## Other rules
- A bypass releases no latch. It does let a reset through, and if the cause is still on when it ends, that's a new episode.
- A bypass or a reset sees only the changes that were given before it, even in the same instant. To extend a bypass, start another, under another name, before the first ends.
- A bypass is refused whole if it's empty, has already ended, names an unmarked intersection or has the name of one in force. Ending one that isn't in force fails.
- A blocked reset isn't remembered. An effect's own cause blocks its reset even while its delay is still running.
- A cause that's on for no time at all still latches. One that's off for no time at all doesn't restart its delays.
- An effect that goes off and on in one instant stays in one episode, unless it was reset in between.
- Episodes are kept for each effect. A first cause is the effect's own cause, so in a chain it's the effect before it.
- A matrix is refused if a name is undeclared or declared twice, an intersection is marked twice, or a delay is negative. A delay of zero is immediate.
