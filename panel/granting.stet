// Checks a bypass that's being started or amended, and turns it into a grant.

part of interlock

fn Panel.has_bypass(self, name: Str, at: Moment) -> Bool {
  @circuit.bypasses.grants.any(grant => grant.name == name and at < grant.until)
}

fn check_extent(bypass: Bypass, at: Moment) {
  // Whoever gives an empty list may mean "all of them", and would think that they were covered.
  if bypass.intersections.is_empty() { fail PanelError.empty_bypass(bypass.name) }
  if bypass.until <= at { fail PanelError.bypass_already_over(bypass.name) }
}

// Looks up what a bypass names, and checks that each vote can spare those members.
fn Panel.grant_for(self, bypass: Bypass, at: Moment) -> Grant {
  claim succeeds
    == ((every pair in bypass.intersections { @is_marked(pair) }) and @can_spare(bypass, at))
  claim not (fails PanelError.out_of_order(_)) and not (fails PanelError.unknown_bypass(_))
  claim if succeeds {
    @is_granted(result, bypass)
      and (every cell in result.cells { cell.cause < cell.target < @circuit.signals.size })
      and circuit.leaves_enough(@circuit.matrix, @circuit.others_at(at, result.name) + [result])
  }

  cells = bypass.intersections.map(((cause, target)) => @find_cell(cause, target))
  grant = Grant { name: bypass.name, cells, until: bypass.until }
  proof sparing_by_name(self, bypass, grant, at)
  if @circuit.vote_left_short(grant, at) is some(vote) {
    fail PanelError.too_few_members(@circuit.matrix.names[vote])
  }

  grant
}

fn Panel.find_cell(self, cause_name: Str, target_name: Str) -> Cell {
  claim succeeds == @is_marked((cause_name, target_name))
  claim if succeeds { @has_names(result, (cause_name, target_name)) }

  vote = @circuit.matrix.find_vote(target_name)
  target = vote else @find_effect(target_name)
  link = @circuit.matrix.columns[target].first_where(link => {
    @circuit.matrix.names[link.cause] == cause_name
  }) else {
    if vote is not none { fail PanelError.not_a_member(cause_name, target_name) }
    fail PanelError.unmarked(cause_name, target_name)
  }

  Cell { cause: link.cause, target }
}
