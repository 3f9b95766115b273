# Reviews

## 2027-01-09, at 3e7675c
I found one bug, which is about speed. I saw no wrong answer, lost episode or panic.

### Bug: a wide vote takes minutes when its members come on in one instant
- **Input.** There are 5,000 inputs and 500 effects, say hosts that are down and deployments to halt. One vote needs 50 of all the inputs, and is `:latched` against each effect. One poll finds every host down, so `set(t, input, true)` is called for each input, with the same `t`. Then `episodes()` is read.
- **The right answer.** 500 episodes, each with the 5,000 members, within seconds. The matrix has only 5,500 members and intersections, and SPEC.md provides for causes that arrive together. The package gives that very answer, byte for byte, in 0.4 s if the vote's intersections are bypassed first, and the bypass is ended at `t` after the last `set`.
- **What it did.** It gave the right episodes after 197 s, in a caller built by `stet build`. 2,000 inputs against 2,000 effects took 115 s, and 1,000 against 200 took 1.2 s. The first two take 0.1 s if the changes are a microsecond apart. README.md does mention the extra cost of a change in that instant, but not that it can add up to minutes.

### For the owner to decide
These follow the rules as written, so I don't count them as bugs, but each could hurt a user. I saw them all. The last two come from answers that you've already accepted.
1. **One timestamp far in the future shuts out real trips.** A `reset` dated 30 years ahead answers `:not_latched`, and ends every bypass. From then on, a `set` of a trip's cause at the true time fails with `:out_of_order`, and its effect stays off. Should a panel be able to refuse a long jump?
2. **Bypasses can defeat a vote whose members are effects, and its standing doesn't show it.** Inputs a, b and c are immediate against the effects A, B and C, and high needs two of those effects. A bypass of a against A and b against B is accepted. With all three inputs on, high stays off, and lists no member as bypassed. Should that be refused, or shown?
3. **The order of one poll's changes can latch a trip.** High needs two of A, B and C, and A is on. In one instant A clears and B comes on. If B is given first, shut latches, and if A is given first, nothing trips. A caller has to give the clears first, and README.md doesn't say so. Should there be a call that makes several changes as one?
4. **A reset can succeed just before a trip that's already on its way.** Input a is delayed by 10 against x, and both x and b are latched against shut. With b on from 1 and a from 2, the hold lists only b. Clear b and reset at 3, and shut is released, only to trip again at 12. Do so at 13, and the reset is blocked by a, which wasn't listed.
5. **Renewing a permit at its deadline is too late.** With a bypass until 10 and its cause on, `next_deadline()` is 10. An amendment at 10 fails as unknown, and a new bypass at 10 succeeds but leaves the effect latched.

### What I tried
- From another project, I ran 10,000 random matrices of up to 16 names, with 70 calls each, against a model of my own. Half of the calls were ties in time. They included amendments, late and refused calls, votes within votes, pairs named twice and odd names. Every result, hold, standing, bypass and episode agreed.
- The first and last Moments, the longest delay, an empty matrix, empty names, 12 unsound matrices, and README.md's three examples all gave the right answers.
- A chain of 300,000 effects, a million episodes, one bypass of a million intersections, and 10,000 permits that are each amended and run out took 3 s or less each. Turning on all of a full grid of 1,000 by 1,000 took 15 s.
- I planted seven slips in a copy. The prover refused four. It passed a `panic` in `set`, a wrong time inside `:out_of_order`, and the refusal of a zero delay. Of those, README.md called only the first proved.

## 2027-01-09, at f3076d5
A second review of the same code, which looked where the first didn't. I found two more bugs, both about speed. I saw no wrong answer, lost episode or panic. Times are from a caller built by `stet build`.

### Bug 1: collecting ended episodes takes minutes while a wide trip stands
- **Input.** One vote needs 500 of 1,000 inputs, and is `:latched_after(3s)` against each of 200 effects. Another input, door, is immediate against horn. All 1,000 come on at 1 s, and nothing is reset. A day is then replayed from 10 s, with one call a second. That's a `set` that turns door on or off once a minute, and otherwise an `advance`. After each, the caller logs what `take_ended_episodes()` returns.
- **The right answer.** Horn's 720 episodes, within seconds. README.md offers this call for long runs and gives it no cost, and all but 720 of the calls have nothing to return. The same day takes 0.2 s if the episodes are taken once, at the end.
- **What it did.** It returned 720 episodes in 282 s. That's 3 ms a call, so it hurts a replay or a fast poll, and not a live panel that's polled once a second. This isn't the first review's bug, since the trip itself took 7 ms.

### Bug 2: one `advance` takes minutes when many wide bypasses overlap
- **Input.** One input, say a deployment freeze, is on, and is immediate against 10,000 effects. From 0 s, one permit starts each second, 2,000 in all. Each covers all 10,000 intersections for 2,000 s. Then `advance` goes to 6,000 s. It takes unusually many permits, so this is the lesser bug.
- **The right answer.** All 10,000 effects in force, within seconds. README.md says that bypasses may overlap, and that with 10,000 intersections each deadline takes about 30 µs. Starting all the permits took 1.4 s.
- **What it did.** It put them in force after 124 s, which is 62 ms a deadline. 1,000 permits took 32 s, and 100 took 0.3 s.

### For the owner to decide
These follow the rules as written, so I don't count them as bugs, but each could hurt a user. I saw them all. They're numbered on from the first review's.

6. **A `:blocks_reset` mark on an effect that can't latch is accepted, and protects nothing.** Heat is latched against trip, trip is immediate against stop, and door is `:blocks_reset` against stop. With heat clear and door on, no hold lists door, a reset of trip is released, and stop goes off. Should that matrix be refused, or should the mark block the reset further up?
7. **The cause that sets a latch can go unrecorded.** Test is immediate against shut, and gas is latched against it. Test is on from 1 to 4, and gas from 2 to 3. At 4 shut is still latched, its only episode names test, and its hold lists nothing. Whoever resets it can't learn from the panel that there was gas. Should an episode keep what latched it?
8. **A refused call leaves a trip that's due untripped.** Door is on, and its latched intersection is bypassed by p until 10. An `end_bypass` of p at 20 fails with "no bypass called p is in force". Yet `bypasses()` still lists p, and nothing is in force until a later call succeeds. A caller has to `advance` after a failure, and README.md doesn't spell that out.
9. **A member's bypass can put a trip off past its own end.** High needs two of A, B and C, and is `:latched_after(60s)` against shut. A and B are on from 1, and A is bypassed in high until 100. Shut trips at 160, where a bypass of high against shut would end in a trip at 100, since its delay keeps running. README.md has both rules, but doesn't warn of the difference.
10. **A forgotten intersection is silent.** A matrix with the input fire, the effect shut and no mark between them is accepted, and setting fire succeeds and does nothing. Should a caller be able to ask which inputs and effects are unused?

### What I tried
- I added the package to a new project with `stet add`, and `stet release` passed there.
- From that project I ran 5,000 random matrices of up to 40 names, with 200 calls each, at dates from the first century to the year 8300. All of these held:
  - A twin panel, declared in shuffled order and advanced to every deadline, accepted, refused and blocked the same calls. Taking its ended episodes after every call lost none, and repeated none.
  - Logging just the successful changes as JSON, and replaying them in a new panel, gave the same episodes, holds, bypasses and deadline. The matrix itself can't be saved that way, since the compiler refuses JSON for `Mark`.
  - Following holds and standings down through nested votes, with members chosen at random, always turned the effect off.
- JavaScript and WebAssembly builds of that caller gave the same checksum of answers as the native one, on 300 of those matrices.
- With 200,000 names, a chain declared backward, a loop, a star and nested votes each took under a second. So did the holds of 11,000 effects behind one summary effect. Five million rounds of trip, bypass, amend, reset and take took 2 s.
- Starting and running out 10,000 permits on the members of 10,000 votes took 6 s. One bypass of all 100,000 causes of an effect took 7 s, a cost that README.md gives only for votes.
