// A slow, plain version of the rules. It visits every tick, and calls none of the package's code.

import interlock { Bypass, Episode, FirstVote, Hold, Intersection, Standing, Vote, VoteToClear }

pub data Model {
  signals: List<Text>,  // Each is after its causes.
  cells: List<Intersection>,
  votes: List<Vote>,  // In the order of `signals`.
  now: Moment,
  tick_length: Duration,  // Every delay and every bypass lasts a whole number of ticks.
  inputs_on: Set<Text> = Set(),
  latched: Set<Text> = Set(),
  bypasses: List<Bypass> = [],
  times_on: Map<Text, Duration> = Map(),
  episodes: List<Episode> = [],
  open_episodes: Map<Text, Size> = Map(),
}

pub fn Model.is_on(self, name: Str) -> Bool {
  if @votes.first_where(vote => vote.name == name) is some(vote) {
    return @counting(vote).size >= vote.needed
  }

  @inputs_on.has(name) or @latched.has(name) or not @acting(name).is_empty()
}

fn Model.counting(self, vote: Vote) -> List<Text> {
  vote.members.filter(member => @is_on(member) and not @is_bypassed(member, vote.name))
}

pub fn Model.standing(self, vote: Vote) -> Standing {
  Standing {
    is_on: @is_on(vote.name),
    needed: vote.needed,
    counting: @counting(vote),
    bypassed: vote.members.filter(member => @is_bypassed(member, vote.name)),
  }
}

// Starts a bypass, or amends the one that has its name.
pub fn Model.put(edit self, bypass: Bypass) {
  match @bypasses.find_where(other => other.name == bypass.name) {
    some(place) => @bypasses[place] = bypass
    none => @bypasses.push(bypass)
  }
}

// The votes that a new or amended bypass would leave with fewer unbypassed members than they need.
pub fn Model.left_short(self, bypass: Bypass) -> List<Text> {
  var after = copy self
  after.put(bypass)
  @votes
    .filter(vote => vote.members.size - after.standing(vote).bypassed.size < vote.needed)
    .map(vote => vote.name)
}

fn Model.unbypassed(self, effect: Str) -> List<Intersection> {
  @cells.filter(
    cell => cell.effect == effect and @is_on(cell.cause) and not @is_bypassed(cell.cause, effect)
  )
}

fn Model.is_bypassed(self, cause: Str, effect: Str) -> Bool {
  @bypasses.any(bypass => bypass.intersections.has((cause, effect)))
}

fn Model.time_on(self, name: Str) -> Duration { @times_on.get(name) else 0s }

fn Model.acting(self, effect: Str) -> List<Intersection> {
  @unbypassed(effect).filter(cell => match cell.mark {
    :immediate | :latched => true
    :delayed(delay) | :latched_after(delay) => @time_on(cell.cause) >= delay
    :blocks_reset => false
  })
}

// The latches that have to be reset first are in the order of `signals`.
pub fn Model.hold(self, effect: Str) -> Hold? {
  if not @is_on(effect) { return none }
  behind = @signals.filter(name => @is_behind(name, effect))
  Hold {
    effect,
    is_latched: @latched.has(effect),
    blockers: @blockers(effect),
    inputs_to_clear: behind.filter(name => @inputs_on.has(name)),
    resets_first: behind.filter(name => @latched.has(name)),
    votes_to_clear: @votes.filter(vote => behind.has(vote.name)).map(vote => {
      members = @counting(vote)
      may_stay_on = vote.needed - 1
      VoteToClear { vote: vote.name, members, must_go_off: members.size - may_stay_on }
    }),
  }
}

fn Model.blockers(self, effect: Str) -> List<Text> {
  cells = if @latched.has(effect) { @unbypassed(effect) } else { @acting(effect) }
  cells.map(cell => cell.cause)
}

fn Model.is_behind(self, name: Str, effect: Str) -> Bool {
  @blockers(effect).any(blocker => blocker == name or @is_behind(name, blocker))
}

pub fn Model.next_deadline(self) -> Moment? {
  var ends = @bypasses.map(bypass => bypass.until)
  for cell in @cells {
    if cell.mark is :delayed(delay) | :latched_after(delay)
        and @is_on(cell.cause)
        and @time_on(cell.cause) < delay {
      ends.push(@now + (delay - @time_on(cell.cause)))
    }
  }

  ends.min()
}

pub fn Model.tick(edit self) {
  on = @signals.filter(name => @is_on(name))
  @times_on = Map.of(on, name => (name, @time_on(name) + @tick_length))
  @open_episodes.retain((name, _) => on.has(name))
  now = @now + @tick_length
  @now = now
  @bypasses.retain(bypass => bypass.until != now)
  @update()
}

// Says whether the reset succeeded.
pub fn Model.reset(edit self, effect: Str) -> Bool {
  if not @latched.has(effect) or not @unbypassed(effect).is_empty() { return false }
  _ = @latched.swap_remove(effect)
  @update()
  _ = @open_episodes.swap_remove(effect)
  true
}

// Sets the latches and writes up the episodes, after any change.
pub fn Model.update(edit self) {
  now = @now
  for effect in copy @signals {
    acting = @acting(effect)
    latching = acting.filter(cell => cell.mark is :latched | :latched_after(_))
    is_new_latch = not latching.is_empty() and @latched.add(effect)
    if not acting.is_empty() and not @open_episodes.has(effect) {
      @open_episodes[effect] = @episodes.size
      @episodes.push(Episode { effect, started: now, ended: none, first_causes: [] })
    }

    index = @open_episodes.get(effect) else continue
    @episodes[index].ended = if @is_on(effect) { none } else { now }
    if @episodes[index].started == now {
      known = @episodes[index].first_causes + acting.map(cell => cell.cause)
      @episodes[index].first_causes = @signals.filter(name => known.has(name))
      @episodes[index].first_votes = @first_votes(@episodes[index], acting)
    }

    if is_new_latch { @episodes[index].latched = now }
    if @episodes[index].latched == now {
      known = @episodes[index].latched_by + latching.map(cell => cell.cause)
      @episodes[index].latched_by = @signals.filter(name => known.has(name))
    }
  }
}

// Adds the members that count now, in the votes that call for an effect, to those that were kept.
fn Model.first_votes(self, episode: Episode, acting: [Intersection]) -> List<FirstVote> {
  @votes.filter(vote => episode.first_causes.has(vote.name)).map(vote => {
    var known =
      episode.first_votes.filter(kept => kept.vote == vote.name).flat_map(kept => kept.members)
    if acting.any(cell => cell.cause == vote.name) { known.extend(@counting(vote)) }
    FirstVote { vote: vote.name, members: vote.members.filter(member => known.has(member)) }
  })
}
