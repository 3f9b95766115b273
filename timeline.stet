// What has to happen while time passes and no call comes. It's only for claims, and is never
// compiled.
//
// With the inputs fixed, delays and bypasses can only run out, so effects and votes can only come
// on. The signals at the end of a wait therefore tell its whole story, by when each of them came
// on.

part proofs/timeline

import ./bypasses { Cell, Grant }
import ./circuit { Circuit }
import ./matrix { Link }
import ./seats { Seat }

// Whether a signal was on at some time during the wait that led to `end`.
pub spec fn was_on(end: Circuit, number: Size, time: Moment) -> Bool {
  end.signals.get(number) is some(signal) and signal.is_on and signal.on_since <= time
}

// Whether a link called for its target at some time during a wait.
pub spec fn called_for(
  start: Circuit,
  end: Circuit,
  target: Size,
  link: Link,
  time: Moment,
) -> Bool {
  was_on(end, link.cause, time)
    and (every grant in start.bypasses.grants {
      time >= grant.until or not grant.cells.has(Cell { cause: link.cause, target })
    })
    and match link.mark {
      :immediate | :latched => true
      :delayed(delay) | :latched_after(delay) =>
        time.micros() >= end.signals[link.cause].on_since.micros() + delay.micros()
      :blocks_reset => false
    }
}

pub spec fn was_called_by(
  start: Circuit,
  end: Circuit,
  effect: Size,
  cause: Size,
  time: Moment,
) -> Bool {
  start.matrix.columns.get(effect) is some(column) and any link in column {
    link.cause == cause and called_for(start, end, effect, link, time)
  }
}

// Whether a cause that's marked to latch called for an effect, at some time during a wait.
pub spec fn was_latched_by(
  start: Circuit,
  end: Circuit,
  effect: Size,
  cause: Size,
  time: Moment,
) -> Bool {
  start.matrix.columns.get(effect) is some(column) and any link in column {
    link.cause == cause
      and link.mark is :latched | :latched_after(_)
      and called_for(start, end, effect, link, time)
  }
}

// Whether any such cause did.
pub spec fn was_latching(start: Circuit, end: Circuit, effect: Size, time: Moment) -> Bool {
  start.matrix.columns.get(effect) is some(column) and any link in column {
    link.mark is :latched | :latched_after(_) and called_for(start, end, effect, link, time)
  }
}

// Whether this is the first time in a wait at which one did.
pub spec fn latches_at(start: Circuit, end: Circuit, effect: Size, time: Moment) -> Bool {
  start.now < time <= end.now and was_latching(start, end, effect, time) and every earlier: Moment {
    if start.now <= earlier < time { not was_latching(start, end, effect, earlier) }
  }
}

// Whether a member counted in a vote that called for an effect, at some time during a wait.
pub spec fn was_voted_by(
  start: Circuit,
  end: Circuit,
  effect: Size,
  member: Seat,
  time: Moment,
) -> Bool {
  start.matrix.needed_by(member.vote) is not none
    and was_called_by(start, end, effect, member.vote, time)
    and start.matrix.columns[member.vote].get(member.place) is some(link)
    and called_for(start, end, member.vote, link, time)
}

// Whether a cause called for an effect, or enough members counted in a vote.
pub spec fn was_driven(start: Circuit, end: Circuit, target: Size, time: Moment) -> Bool {
  column = start.matrix.columns.get(target) else return false
  match start.matrix.needs[target] {
    none => any link in column { called_for(start, end, target, link, time) }
    some(needed) => column.count(link => called_for(start, end, target, link, time)) >= needed
  }
}

// Whether every effect that came on or latched during a wait did so at its very end.
pub spec fn is_one_step(start: Circuit, end: Circuit) -> Bool {
  start.now < end.now and has_waited(start, end) and every number, signal in end.signals {
    (if signal.is_on and not start.signals[number].is_on { signal.on_since == end.now })
      and if signal.is_latched and not start.signals[number].is_latched {
        latches_at(start, end, number, end.now)
      }
  }
}

// Whether `end` is what `start` has become, with no call in between.
pub spec fn has_waited(start: Circuit, end: Circuit) -> Bool {
  identical(end.matrix, start.matrix)
    and start.now <= end.now
    and end.bypasses.grants == start.bypasses.grants.filter(grant => end.now < grant.until)
    and (every input in 0..start.matrix.input_count { end.signals[input] == start.signals[input] })
    and every target in start.matrix.input_count..start.signals.size {
      has_kept_watch(start, end, target)
    }
}

// At every instant of a wait, an effect or a vote is on just when it was latched or is driven.
spec fn has_kept_watch(start: Circuit, end: Circuit, target: Size) -> Bool {
  before = start.signals.get(target) else return false
  after = end.signals.get(target) else return false
  column = start.matrix.columns[target]

  (every time: Moment {
    if start.now <= time <= end.now {
      was_on(end, target, time) == (before.is_latched or was_driven(start, end, target, time))
    }
  })
    and after.is_latched
      == (before.is_latched or any link in column {
        link.mark is :latched | :latched_after(_) and called_for(start, end, target, link, end.now)
      })
    and after.last_dropped == before.last_dropped
    and if after.is_on and not before.is_on {
      start.now < after.on_since
    } else {
      after.is_on == before.is_on and after.on_since == before.on_since
    }
}
