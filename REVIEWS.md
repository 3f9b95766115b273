# Reviews

## 2027-01-09, at 3e7675c
I found one bug, which is about speed. I saw no wrong answer, lost episode or panic.

### Bug: a wide vote takes minutes when its members come on in one instant
- **Input.** There are 5,000 inputs and 500 effects, say hosts that are down and deployments to halt. One vote needs 50 of all the inputs, and is `:latched` against each effect. One poll finds every host down, so `set(t, input, true)` is called for each input, with the same `t`. Then `episodes()` is read.
- **The right answer.** 500 episodes, each with the 5,000 members, within seconds. The matrix has only 5,500 members and intersections, and SPEC.md provides for causes that arrive together. The package gives that very answer, byte for byte, in 0.4 s if the vote's intersections are bypassed first, and the bypass is ended at `t` after the last `set`.
- **What it did.** It gave the right episodes after 197 s, in a caller built by `stet build`. 2,000 inputs against 2,000 effects took 115 s, and 1,000 against 200 took 1.2 s. The first two take 0.1 s if the changes are a microsecond apart. README.md does mention the extra cost of a change in that instant, but not that it can add up to minutes.

### For the owner to decide
These follow the rules as written, so I don't count them as bugs, but each could hurt a user. I saw them all. The last two come from answers that you've already accepted.
1. **One timestamp far in the future shuts out real trips.** A `reset` dated 30 years ahead answers `:not_latched`, and ends every bypass. From then on, a `set` of a trip's cause at the true time fails with `:out_of_order`, and its effect stays off. Should a panel be able to refuse a long jump?
2. **Bypasses can defeat a vote whose members are effects, and its standing doesn't show it.** Inputs a, b and c are immediate against the effects A, B and C, and high needs two of those effects. A bypass of a against A and b against B is accepted. With all three inputs on, high stays off, and lists no member as bypassed. Should that be refused, or shown?
3. **The order of one poll's changes can latch a trip.** High needs two of A, B and C, and A is on. In one instant A clears and B comes on. If B is given first, shut latches, and if A is given first, nothing trips. A caller has to give the clears first, and README.md doesn't say so. Should there be a call that makes several changes as one?
4. **A reset can succeed just before a trip that's already on its way.** Input a is delayed by 10 against x, and both x and b are latched against shut. With b on from 1 and a from 2, the hold lists only b. Clear b and reset at 3, and shut is released, only to trip again at 12. Do so at 13, and the reset is blocked by a, which wasn't listed.
5. **Renewing a permit at its deadline is too late.** With a bypass until 10 and its cause on, `next_deadline()` is 10. An amendment at 10 fails as unknown, and a new bypass at 10 succeeds but leaves the effect latched.

### What I tried
- From another project, I ran 10,000 random matrices of up to 16 names, with 70 calls each, against a model of my own. Half of the calls were ties in time. They included amendments, late and refused calls, votes within votes, pairs named twice and odd names. Every result, hold, standing, bypass and episode agreed.
- The first and last Moments, the longest delay, an empty matrix, empty names, 12 unsound matrices, and README.md's three examples all gave the right answers.
- A chain of 300,000 effects, a million episodes, one bypass of a million intersections, and 10,000 permits that are each amended and run out took 3 s or less each. Turning on all of a full grid of 1,000 by 1,000 took 15 s.
- I planted seven slips in a copy. The prover refused four. It passed a `panic` in `set`, a wrong time inside `:out_of_order`, and the refusal of a zero delay. Of those, README.md called only the first proved.
