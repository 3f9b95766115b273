# interlock

Test rigs, building controls and deployment systems often list their interlocks as a grid of causes against protective effects, such as "overheat stops the pump". This Stet package evaluates such a grid, with delays, latches, votes, timed bypasses and resets.

You declare the grid as a `Panel`, and give it timestamped changes. It tells you which effects are in force, which causes came first, and what has to clear before a reset can succeed. It has no clock and does no input or output, so it can run live or replay a log.

## Getting started
Add the package to your project with `stet add PATH/TO/THIS/FOLDER plant/interlock`. This program trips a pump, is refused a reset, and then resets it under a bypass. The comments at the ends of its lines show what it prints.

```stet
import plant/interlock { Bypass, Intersection, Panel }

fn main() {
  start = Clock.now()
  var panel = Panel.new(
    inputs: ["overheat", "low flow"],
    effects: ["stop pump", "horn"],
    intersections: [
      Intersection { cause: "overheat", effect: "stop pump", mark: :latched },
      Intersection { cause: "low flow", effect: "stop pump", mark: :delayed(5s) },
      Intersection { cause: "stop pump", effect: "horn", mark: :immediate },
    ],
    start,
  )

  panel.set(start + 1s, "overheat", true)
  Console.print(panel.in_force().join(", "))  // stop pump, horn

  if panel.reset(start + 2s, "stop pump") is :blocked(hold) {
    Console.print("clear {hold.inputs_to_clear.join(", ")}")  // clear overheat
  }

  covered: List<(Text, Text)> = [("overheat", "stop pump")]
  panel.bypass(start + 3s, Bypass { name: "permit 17", intersections: covered, until: start + 1m })
  Console.print("{panel.reset(start + 4s, "stop pump") is :released}")  // true

  // The panel only knows the time that you give it, so advance it before you read it.
  panel.advance(start + 2m)
  if panel.latest_episode("stop pump") is some(episode) {
    first = episode.first_causes.join(", ")
    Console.print("{first} at {episode.started - start}")  // overheat at 60s
  }
}
```
demo/main.stet is a longer example, which you can run here with `stet run demo/main.stet`.

## How a panel works
### Marks
A cause is an input, a vote or another effect. Inputs start clear. Each intersection of a cause and an effect has one of these marks.

| Mark | What the cause does |
|-|-|
| `:immediate` | It holds the effect on while it's on. |
| `:delayed(d)` | It does the same, once it has been on for `d` without a break. |
| `:latched` | It turns the effect on until the effect is reset. |
| `:latched_after(d)` | It does the same, once it has been on for `d` without a break. |
| `:blocks_reset` | It never trips the effect, but has to be clear for a reset. The effect needs a mark of its own that latches, with or without a delay, or the matrix is refused with `:nothing_to_reset`. |

A cause *calls for* an effect while it's on, its intersection isn't bypassed, and any delay has run out. One marked `:blocks_reset` never does. An effect is on exactly when it's latched or a cause calls for it.

`Panel.new` refuses a faulty matrix with a `MatrixError`, as when effects and votes cause each other in a loop. NOTES.md lists the faults.

### Time
- **The panel only knows the time that you give it.** Its answers describe the time of the latest call that succeeded, so `advance` it before you read it. `next_deadline()` says when a delay or a bypass next runs out.
- **How often you call makes no difference.** A delay or a bypass that runs out between two calls takes effect at its own time.
- **Time can't go back.** An earlier timestamp fails with `:out_of_order`, whatever else is wrong with the call, so sort a log first. If your clock can jump, pass the start plus the monotonic time since then.
- **Within one instant,** delays and bypasses run out first, and then your calls apply in order, each seeing only those before it. So a cause that clears just as its delay or its bypass ends still trips.
- **Nothing is saved.** To keep latches across a restart, log your calls and replay them.

### Resets and holds
- **Only a reset releases a latch,** and only that of the effect that it names. It succeeds when all of the effect's own unbypassed causes are clear, whatever their marks. A cause blocks it even while its delay is still running.
- **A blocked reset isn't remembered,** so ask again once the causes have cleared.
- **A hold says what must clear.** A blocked reset returns one, and so does `hold(effect)`. Turn off enough members of each of its `votes_to_clear`, clear its `inputs_to_clear`, reset its `resets_first` in order, and then reset the effect.
- **A hold is about its own instant,** and doesn't list a cause that will only get in the way later. If a delay or a bypass runs out while you're clearing it, the list may grow, and the blocked reset returns the new one.

### Bypasses
- **A bypass covers just the intersections that it names,** until its end or until you end it early. Bypasses may overlap.
- **A delay runs during a bypass.** It counts from when its cause came on, so an effect may trip the moment that the bypass ends.
- **A bypass releases no latch,** but it does let a reset through. If the cause is still on when the bypass ends, the effect trips again, in a new episode.
- **A faulty bypass is refused whole.** That's one that's empty, has already ended, has the name of one in force, or names an unmarked intersection or a member that its vote doesn't have. Ending one that isn't in force fails too.

When work overruns or moves on, amend its bypass. Give its name, its whole new list and its new end, which may be earlier or later than the old one.

```stet
import plant/interlock { Bypass, Intersection, Panel }

fn main() {
  start = Clock.now()
  var panel = Panel.new(
    inputs: ["door"],
    effects: ["shut"],
    intersections: [Intersection { cause: "door", effect: "shut", mark: :latched }],
    start,
  )

  permit = Bypass { name: "permit 17", intersections: [("door", "shut")], until: start + 1h }
  panel.bypass(start, permit)
  panel.set(start + 1m, "door", true)

  panel.amend_bypass(start + 50m, Bypass { ..permit, until: start + 2h })
  panel.advance(start + 90m)
  Console.print("{panel.is_in_force("shut")}")  // false
  panel.advance(start + 2h)
  Console.print("{panel.is_in_force("shut")}")  // true
}
```
- **It's one change.** What's in both lists stays covered without a break. What you add is covered at once, and what you leave out stops being covered at once, unless another bypass covers it. No latch is released, and the bypass keeps its place in `bypasses()`.
- **Amend it before it ends.** From its end on, even in that very instant, the call fails with `:unknown_bypass`.
- **The list and the end are checked** as a new bypass's are, `:too_few_members` included. The old list isn't counted, so a permit can move from one member of a vote to the next.

### Votes
This trip is "two of three transmitters, for three seconds, latched":

```stet
import plant/interlock { Bypass, Intersection, Panel, Vote }

fn main() {
  start = Clock.now()
  var panel = Panel.new(
    inputs: ["A", "B", "C"],
    effects: ["shut"],
    intersections: [Intersection { cause: "high", effect: "shut", mark: :latched_after(3s) }],
    start,
    votes: [Vote { name: "high", members: ["A", "B", "C"], needed: 2 }],
  )

  // While A is out of the vote, it's two of two.
  covered: List<(Text, Text)> = [("A", "high")]
  panel.bypass(start, Bypass { name: "calibrate A", intersections: covered, until: start + 1h })
  for input in ["A", "B", "C"] { panel.set(start + 1s, input, true) }
  Console.print(panel.standing("high").counting.join(", "))  // B, C

  if panel.reset(start + 5s, "shut") is :blocked(hold) {
    for listed in hold.votes_to_clear {
      Console.print("clear {listed.must_go_off} of {listed.members.join(", ")}")  // clear 1 of B, C
    }
  }

  for episode in panel.episodes() {
    for first in episode.first_votes {
      Console.print("{first.vote}, by {first.members.join(", ")}")  // high, by B, C
    }
  }
}
```
- **A member** is an input, an effect or another vote, and may be in several votes. It counts while it's on and isn't bypassed in that vote. Members are always listed as the vote declares them.
- **A vote** is on while at least the number needed count, and takes any mark. Its delays run while it stays on, whichever members count. It can't be set or reset, is never listed as in force, and has no episodes.
- **A bypass** may name a member and its vote, beside any intersections. That takes the member out of that vote alone, and the number needed stays. If the vote goes off, its delays start afresh, unless it's back on in the same instant. A bypass that, with those in force at its time, would leave a vote fewer members than it needs fails with `:too_few_members`. To defeat a whole vote, bypass its intersections.
- **An episode** has a vote among its `first_causes` under the vote's own name. Its `first_votes` add the members that counted while the vote called for the effect in the first instant.
- **A hold** lists each vote that holds its effect, directly or through a chain of effects, in `votes_to_clear`. A vote is clear once it's off, even with some members on, so turn off enough of them before you make the resets. The hold doesn't trace through a vote. If you choose a member that's an effect or a vote, ask for its own hold or standing.

### Episodes
An episode is one unbroken time for which an effect was on.
- **Its `first_causes`** are all the causes that called for the effect in the instant when it came on.
- **Its `latched`** is when the effect latched, which may be later than `started`. Its `latched_by` lists the causes marked `:latched` or `:latched_after` that called for the effect in that instant and that episode, and names a vote without its members. Read them before a reset, since a hold doesn't list a cause that has cleared. They're none and empty in an episode that hasn't latched.
- **The panel keeps every episode** until you take it. A program that runs for long should call `take_ended_episodes()` now and then, which hands over those that ended before the present instant.

## What may surprise you
These all follow the rules above.
- **If you read your inputs in scans, give the clears first.** Otherwise a vote may trip on members that were never on together. Say that it needs two, A is on, and one scan finds A clear and B on. If you set B before you clear A, the vote trips, though both calls have the same timestamp.
- **A refused call doesn't move time.** Call `advance` after one, or a trip that's due stays off until another call succeeds.
- **A member's bypass can restart its vote's delay,** because it can turn the vote off. The trip may then come a whole delay after the bypass ends. A bypass of the vote's intersection doesn't do that, since the vote stays on.
- **Bypassing the causes of members that are effects can keep a vote off.** Such a bypass is accepted however few members it leaves working, and the vote's standing doesn't list them as bypassed. Look at `bypasses()` too.
- **One timestamp far in the future ends every bypass,** and from then on calls at the true time fail as late, even those that should trip an effect. So check a timestamp before you pass it on.
- **An input or an effect with no intersection is accepted.** Nothing tells you that you forgot a mark, and setting such an input does nothing.

## Calls
| Call | What it does |
|-|-|
| `set(at, input, is_on)` | Turns an input on, or clears it. |
| `bypass(at, bypass)`, `end_bypass(at, name)` | Ignores the named intersections and members until a set time, or stops early. Bypasses may overlap. |
| `amend_bypass(at, bypass)` | Gives the bypass in force that has this name a whole new list and a new end. |
| `reset(at, effect)` | Returns `:released`, `:not_latched` or `:blocked(hold)`. |
| `advance(to)`, `next_deadline()` | Lets time pass, and says when a delay or a bypass next runs out. |
| `in_force()`, `is_in_force(effect)`, `bypasses()`, `now()` | The state at the time of the latest call. |
| `standing(vote)` | Whether a vote is on, the number needed, the members that count and those bypassed. |
| `holds()`, `hold(effect)` | For effects that are on: the causes that hold them, the inputs and votes behind those, and the latches to reset first. |
| `episodes()`, `latest_episode(effect)` | When effects came on and went off, with their first causes, and when and by what they latched. |
| `take_ended_episodes()` | Hands over the finished episodes, so that a long run doesn't keep them all. |

## What calls cost
test/large.stet and test/waits.stet time most of these.
- **A change scans the matrix.** With 10,000 intersections against 500 effects that takes about 30 µs, or about 120 µs against 10,000 effects that are all on. So does each deadline that it passes. A vote's member costs about as much as an intersection.
- **In the instant when a vote trips,** a change also adds its members to each new episode, 64 at a time, in whatever order they come and go. Turning on 5,000 members in one instant against 500 effects takes about 0.4 s in all, with reading the episodes.
- **A bypass costs what it names,** as it starts, changes or ends. Another that's in force adds about as much to a scan as an intersection does, however much it names. With 10,000 intersections all bypassed, the end of one such bypass takes about 200 µs, so one `advance` past 2,000 of them takes about 0.4 s.
- **Starting or amending a bypass** also scans a vote's members, or an effect's causes, for each one that it names. So naming 5,000 of one vote's 10,000 takes up to about 0.1 s.
- **An episode costs what it lists,** and a scan of the members of each vote that came first. `take_ended_episodes` pays that only for those that it hands over, and otherwise costs a scan at most. So a day of one call a second, with the ended episodes taken after each, takes about 0.4 s while a vote of 1,000 holds 200 effects.
- **`holds()` traces each effect separately,** so a chain of 10,000 effects that are all on takes it about a second.

## What's proved
These hold for every matrix and every series of calls, both after each call and at every instant between two calls.
- **The matrix.** A new panel has just the names, marks, delays and votes that you gave. Every mark in it that blocks a reset is against an effect that has a mark that latches.
- **Effects.** An effect is on exactly when it's latched or a cause calls for it. It latches exactly when that cause is marked `:latched` or `:latched_after`.
- **Delays.** A delay counts from when its cause comes on, even while its intersection is bypassed. It starts afresh if the cause goes off, unless it's back on in the same instant.
- **Votes.** A vote is on exactly when at least the number needed count, and is then a cause like any other. It can't be set or reset, is never listed as in force and has no episodes. Bypasses never take so many members out of a vote that it has fewer than it needs.
- **Resets.** Only a reset releases a latch, and only that of the effect that it names. It answers `:released` exactly when, at its time, the effect is latched and all its unbypassed causes are clear.
- **Bypasses.** A bypass covers just the intersections and the members that it names, until its end, or until it's amended or ended early.
- **Amendments.** An amended bypass covers just its new list, until its new end. It keeps its name and its place, and no other bypass changes.
  - What's in both lists is covered without a break. No latch is released. If the new list drops nothing, the amendment itself turns nothing on and latches nothing.
  - It succeeds exactly when it isn't late, a bypass of that name is in force at its time, and a new bypass could have that list and that end if the old one were gone.
- **Time.** Extra calls of `advance` make no difference. `next_deadline` is the first time at which a delay or a bypass runs out, and waiting changes nothing but the clock before then.
- **Episodes.** An episode starts at the instant when its effect comes on, and ends when it goes off. If the effect comes back in the same instant, the episode carries on, unless it was reset in between. An effect's episodes never overlap.
- **First causes.** They're just the causes that called for the effect in the episode's first instant, and there's at least one. For each vote among them, the episode keeps just the members that counted while the vote called for the effect in that instant.
- **What latched it.** An episode has a `latched` time exactly when its effect latched in it, and that's the instant when it did. `latched_by` has just the causes marked to latch that called for the effect in that instant and that episode, each once. There's at least one if it latched, and none if it didn't.
- **What must clear.** A hold's `blockers` are just the effect's own causes that hold it. It lists each vote once, and none that's only reached through another vote.
  - **The list is enough.** Turn off the stated number of each vote's members, whichever you choose. Then clear the inputs, make the listed resets in order, and reset the effect. None of those resets is blocked, and the effect goes off. That's proved only if you do it all in the hold's own instant, since the list can grow when a delay or a bypass runs out.
  - **Nothing on it is needless.** If you leave out one input or one reset, or too few of a vote's listed members are ever off together, the effect stays on, unless you start or amend a bypass.
- **Answers.** `in_force`, `is_in_force`, `standing`, `bypasses`, `episodes` and `latest_episode` give just what the panel holds, under the right names. A vote's members always come in the order in which it declares them. `take_ended_episodes` returns and removes just the episodes that ended before the present instant.
- **Failures.** A call that fails changes nothing.
  - Once a panel is made, a call fails only if it's late, names something that isn't there, starts a bypass under a name in use, or gives a bypass that's empty, is already over or would leave a vote too few members.
  - It fails with `:out_of_order` exactly when it's late. Otherwise an amendment fails with `:unknown_bypass` exactly when no bypass of that name is in force at its time.
- **Panics.** No index in this package can be out of range, and none of its `require`s can fail.

These rules are about calls that return, and it isn't proved that every call does. Only `Panel.new` calls `panic`, in the checks below, but the proofs don't rule out a panic in Stet's libraries, running out of memory, or 2^63 namings of one intersection by the bypasses in force. An episode's members are kept in Stet's `bitset`, whose claims are taken as given. Holds are traced by Stet's `graph.reachable`, whose claims are too, and which isn't proved to end.

The claims are in interlock.stet, and those about a series of calls are in proofs/rules.stet.

## What's checked at run time
Stet's sort of the effects and votes isn't proved to be right, or never to panic. So `Panel.new` checks that it gave each one once, after its causes, and panics if not.

## What's only tested
- Which matrices are refused, and that a sound one is accepted (tests/matrices.tests).
- Which error a refused call gives, apart from being late or amending an unknown bypass, and the name or the time that an error carries.
- That any member you choose can be turned off, by following its own hold or standing.
- The order of the names in an answer, and that none is repeated. For `resets_first` and a vote's members both are proved, and for an episode's causes the second is.
- Speed. tests/costs.tests counts the steps of calls on generated wide matrices, and test/waits.stet gives its long series of calls 10 seconds each. test/large.stet prints its times, but doesn't judge them.

Tests also compare every answer with a plain model that visits every tick, on generated matrices and histories whose ticks last from a microsecond to a year.

## Where things are
| Path | What's there |
|-|-|
| interlock.stet | It has the public types and calls, with their claims. Start here. |
| panel/ | These parts of that module check a bypass, put answers into names, and define the claims' terms. |
| matrix.stet | It checks the grid, and numbers its inputs, effects and votes. |
| circuit.stet, bypasses.stet | They work out what's on at one instant, and what's bypassed. |
| journal.stet, seats.stet | They record the episodes, and the members of their votes. |
| holding.stet, timeline.stet | They define, for the claims alone, what holds an effect and what happens during a wait. |
| proofs/ | rules.stet has the rules about a series of calls. The rest are lemmas, helpers and saved proofs. |
| tests/, matrix.tests | These are the tests, by topic. tests/scenarios.tests compares the package with the model in tests/model.tests. |
| test/ | These scripts run and time large loads. |
| NOTES.md | It has the rules that must always hold, and the finer ones that this page leaves out. |

To check a change, run `stet prove --thorough`, and then `stet test --thorough --scripts`.
