// The rules for what a driver saves: her journeys, her runs, and the copies of the map that they
// begin on.
//
// Journeys and runs have a section each, whose names pair. They're rows of different types in
// different tables, and a proof follows a rule through one table's own changes. So a rule that's
// added to one section belongs in the other too.
part of state

// ## Journeys and runs together

fn driving_rules(before: State, after: State, edit tx: saved_state.Tx) {
  State { editions, journeys, runs, .. } = after

  are_editions_fixed = editions.all_old_rows(before.editions, _ => false)
  kept_editions = tx.keeps_rule("a saved copy of the map never changes", are_editions_fixed)
  proved require kept_editions

  // One that has ended never starts again, so only a new one could be her second.
  one_at_a_time = journeys.all_changes(before.journeys, (_, old_row, new_row) => {
    (none, some(row)) = (old_row, new_row) else return true
    after.has_one_under_way_at_most(row.owner)
  })
    and runs.all_changes(before.runs, (_, old_row, new_row) => {
      (none, some(row)) = (old_row, new_row) else return true
      after.has_one_under_way_at_most(row.owner)
    })

  kept_count = tx.keeps_rule("a driver has one journey or run under way at most", one_at_a_time)
  proved require kept_count
}

fn State.has_one_under_way_at_most(self, driver_id: Str) -> Bool {
  @journeys.count_by(it => it.under_way, driver_id) + @runs.count_by(it => it.under_way, driver_id)
    <= 1
}

// ## Journeys

fn journey_rules(before: State, after: State, edit tx: saved_state.Tx) {
  State { editions, journeys, .. } = after

  only_own = journeys.all_old_rows(before.journeys, row => row.owner == tx.user_id)
    and journeys.all_new_values(before.journeys, row => row.owner, id => id == tx.user_id)
  kept_drivers = tx.keeps_rule("only its driver drives a journey", only_own)
  proved require kept_drivers

  begin_as_things_are = journeys.all_changes(before.journeys, (_, old_row, new_row) => {
    (none, some(row)) = (old_row, new_row) else return true
    editions.get(opened(row).edition) is some(roads) and before.has_map(roads)
  })

  kept_beginnings = tx.keeps_rule("a journey begins on the map as it is", begin_as_things_are)
  proved require kept_beginnings

  only_go_on = journeys.all_changes(before.journeys, (_, old_row, new_row) => {
    earlier = old_row else return true
    new_row is some(later) and opened(later).continues(opened(earlier))
  })

  kept_history = tx.keeps_rule("what a journey has done is never changed", only_go_on)
  proved require kept_history
}

fn journey_invariants(before: State, after: State, edit checks: saved_state.Checks) {
  are_fair = after.journeys.all_changes(before.journeys, (_, _, new_row) => {
    after.is_journey_fair(opened(new_row else return true))
  })

  checks.guard_rule("a journey is scored on the map that it began on", are_fair)

  // The proof of that rule builds on this, for the rows that a release starts with.
  checks.guard_rule(
    "every saved journey is scored fairly",
    before.journeys.size() > 0 or after.has_only_fair_journeys(),
  )
}

// Whether each saved journey agrees with the copy of the map that it began on.
spec fn State.scores_every_journey(self) -> Bool {
  every id: Text {
    if @journeys.row(id) is some(row) { @agrees_with_journey(opened(row)) }
  }
}

pub spec fn State.agrees_with_journey(self, journey: Journey) -> Bool {
  @editions.row(journey.edition) is some(roads) and journey.agrees_with(roads)
}

pub proof fn new_state_scores_every_journey() { claim State {}.scores_every_journey() }

fn State.is_journey_fair(self, journey: Journey) -> Bool {
  claim result == @agrees_with_journey(journey)

  @editions.get(journey.edition) is some(roads) and journey.is_scored_on(roads)
}

fn State.has_only_fair_journeys(self) -> Bool {
  claim if result { @scores_every_journey() }

  for row in @journeys.all().values() {
    if not @is_journey_fair(opened(row)) { return false }
  }

  true
}

// ## Runs

fn run_rules(before: State, after: State, edit tx: saved_state.Tx) {
  State { editions, runs, .. } = after

  only_own = runs.all_old_rows(before.runs, row => row.owner == tx.user_id)
    and runs.all_new_values(before.runs, row => row.owner, id => id == tx.user_id)
  kept_drivers = tx.keeps_rule("only its driver drives a run", only_own)
  proved require kept_drivers

  begin_as_things_are = runs.all_changes(before.runs, (_, old_row, new_row) => {
    (none, some(row)) = (old_row, new_row) else return true
    begun = opened(row)
    before.rounds.get(begun.round_id) == begun.round
      and editions.get(begun.edition) is some(roads)
      and before.has_map(roads)
  })

  kept_beginnings =
    tx.keeps_rule("a run begins on the map and the round as they are", begin_as_things_are)
  proved require kept_beginnings

  only_go_on = runs.all_changes(before.runs, (_, old_row, new_row) => {
    earlier = old_row else return true
    new_row is some(later) and opened(later).continues(opened(earlier))
  })

  kept_history = tx.keeps_rule("what a run has done is never changed", only_go_on)
  proved require kept_history
}

fn run_invariants(before: State, after: State, edit checks: saved_state.Checks) {
  are_fair = after.runs.all_changes(before.runs, (_, _, new_row) => {
    after.is_run_fair(opened(new_row else return true))
  })

  checks.guard_rule("a run is scored on the map and the stops that it began on", are_fair)

  // The proof of that rule builds on this, for the rows that a release starts with.
  checks.guard_rule(
    "every saved run is scored fairly",
    before.runs.size() > 0 or after.has_only_fair_runs(),
  )
}

// Whether each saved run agrees with the copy of the map that it began on.
spec fn State.scores_every_run(self) -> Bool {
  every id: Text {
    if @runs.row(id) is some(row) { @agrees_with_run(opened(row)) }
  }
}

pub spec fn State.agrees_with_run(self, run: Run) -> Bool {
  @editions.row(run.edition) is some(roads) and run.agrees_with(roads)
}

pub proof fn new_state_scores_every_run() { claim State {}.scores_every_run() }

fn State.is_run_fair(self, run: Run) -> Bool {
  claim result == @agrees_with_run(run)

  @editions.get(run.edition) is some(roads) and run.is_scored_on(roads)
}

fn State.has_only_fair_runs(self) -> Bool {
  claim if result { @scores_every_run() }

  for row in @runs.all().values() {
    if not @is_run_fair(opened(row)) { return false }
  }

  true
}
