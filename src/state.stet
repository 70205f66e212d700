// What the server saves, and the rules that it follows. Rows are held in memory, and each change is
// synced to a log on disk before the reply is sent.
import server/members
import server/private_rows { Private }
import server/saved_state
import server/store
import ../share/legs { Leg }
import ../share/road_map { Junction, Lane, RoadMap }
import ../share/round { Round }
import ./journey { Journey }
import ../share/place_names
import ./roles { Role }
import ./run { Run }

pub type UserName = Text
  where not it.is_blank() and it.char_count() <= 100, "Enter a name of up to 100 characters."

pub data JunctionIndexes { name: store.Index<Text> }

pub JunctionIndexes is store.Indexes<Text, Junction> {
  fn add_keys(edit self, _id: Text, junction: Junction) {
    // `rules` keeps each new name unique. With `add_unique`, a server that had saved two alike
    // before a change to the key wouldn't start.
    @name.add(place_names.key(junction.details.name))
  }
}

pub data LaneIndexes { end: store.Index<Text> }

pub LaneIndexes is store.Indexes<Text, Lane> {
  fn add_keys(edit self, _id: Text, lane: Lane) {
    @end.add(lane.from)
    @end.add(lane.to)
  }
}

pub data JourneyIndexes { driver: store.Index<Text>, under_way: store.Index<Text> }

pub JourneyIndexes is store.Indexes<Text, Private<Journey>> {
  fn add_keys(edit self, _id: Text, row: Private<Journey>) {
    @driver.add(row.owner)

    // This key is unique, so no driver has two journeys under way.
    if row.read_for_index(@under_way).status() is :under_way { @under_way.add_unique(row.owner) }
  }
}

// A journey that an owner has set, and its driver hasn't started.
pub type Assignment = Leg where it.start != it.destination

pub data RoundIndexes { name: store.Index<Text> }

pub RoundIndexes is store.Indexes<Text, Round> {
  // `rules` keeps each new name unique, as it does a junction's.
  fn add_keys(edit self, _id: Text, round: Round) { @name.add(place_names.key(round.name)) }
}

pub data SavedRound { id: Text, round: Round }

pub data LessonIndexes { round: store.Index<Text> }

pub LessonIndexes is store.Indexes<Text, Text> {
  fn add_keys(edit self, _driver_id: Text, round_id: Text) { @round.add(round_id) }
}

pub data RunIndexes { driver: store.Index<Text>, under_way: store.Index<Text> }

pub RunIndexes is store.Indexes<Text, Private<Run>> {
  fn add_keys(edit self, _id: Text, row: Private<Run>) {
    @driver.add(row.owner)
    if row.read_for_index(@under_way).status() is :under_way { @under_way.add_unique(row.owner) }
  }
}

pub type State {
  pub names: store.Table<Text, UserName> = store.Table(),  // by user id
  pub junctions: store.Table<Text, Junction, store.InMemory, JunctionIndexes> = store.Table(),
  pub lanes: store.Table<Text, Lane, store.InMemory, LaneIndexes> = store.Table(),

  // Copies of the map as it was when journeys began, numbered from 1. Journeys share one for as
  // long as the map stays the same.
  pub editions: store.Table<Int, RoadMap> = store.Table(),

  // Each row belongs to its driver, and only access.stet can open it.
  pub journeys: store.Table<Text, Private<Journey>, store.InMemory, JourneyIndexes> = store.Table(),
  pub assignments: store.Table<Text, Assignment> = store.Table(),  // by driver

  // The id of the owner who last sent each unaccepted invitation, by the id of the person invited.
  // An invitation that was sent before these were saved has no row.
  pub invited_by: store.Table<Text, Text> = store.Table(),

  pub rounds: store.Table<Text, Round, store.InMemory, RoundIndexes> = store.Table(),

  // The id of the round that each driver is down to learn, by her id.
  pub lessons: store.Table<Text, Text, store.InMemory, LessonIndexes> = store.Table(),

  // A run holds its own legs, which aren't in `journeys`. Its row is private in the same way.
  pub runs: store.Table<Text, Private<Run>, store.InMemory, RunIndexes> = store.Table(),
}

pub State is store.Tables

// The map as it is now.
pub fn State.road_map(self) -> RoadMap {
  claim every id: Text { result.junctions.get(id) == @junctions.row(id) }
  claim every id: Text { result.lanes.get(id) == @lanes.row(id) }

  RoadMap { junctions: @junctions.all().to_map(), lanes: @lanes.all().to_map() }
}

// The claim lets a proof compare the two a row at a time.
fn State.has_map(self, roads: RoadMap) -> Bool {
  claim result == @has_rows_of(roads)

  roads == @road_map()
}

pub spec fn State.has_rows_of(self, roads: RoadMap) -> Bool {
  every id: Text {
    roads.junctions.get(id) == @junctions.row(id) and roads.lanes.get(id) == @lanes.row(id)
  }
}

pub fn State.rounds_by_name(self) -> List<SavedRound> {
  claim every it in result { @rounds.row(it.id) == it.round }
  claim every id: Text {
    @rounds.has(id) == any it in result { it.id == id }
  }

  saved = @rounds.all().to_list().map(((id, round)) => SavedRound { id, round })
  saved.sorted_by(it => it.round.name.lower_ascii())
}

pub fn State.round_to_learn(self, driver_id: Str) -> Round? {
  @rounds.get(try @lessons.get(driver_id))
}

// The names of the rounds that stop at this junction.
pub fn State.rounds_stopping_at(self, junction_id: Str) -> List<Text> {
  @rounds.all().values().filter(it => it.stops.has(junction_id)).map(it => Text(it.name))
}

pub fn State.edition(self, number: Int) -> RoadMap {
  @editions.get(number) else panic("a journey's edition is saved with it")
}

pub fn State.roads_of(self, journey: Journey) -> RoadMap { @edition(journey.edition) }

// These are for claims. Code gets a journey or a run from access.stet.
pub spec fn State.journey(self, id: Str) -> Journey? { opened(try @journeys.row(id)) }
pub spec fn State.run(self, id: Str) -> Run? { opened(try @runs.row(id)) }

pub const database = saved_state.Database<State>.new()

// Users sign in with an email address that they've shown is theirs. Their session is in a cookie.
pub const store_options: saved_state.Options = saved_state.Options {
  members: members.Options {
    token_transport: :cookie,
    names: :confirmed_emails,
    top_role: Role.owner.rank(),  // so that an owner who leaves can be removed by another
  },
}

pub State is saved_state.Stored {
  keeps_members = true
  keeps_jobs = true
  staff_role = Role.owner.rank()  // The lowest rank for an export that takes `Staff`.

  // This runs after every change, whichever mutation made it. If a rule is broken, nothing is
  // saved. state.tests breaks each one on purpose.
  fn rules(before: State, after: State, edit tx: saved_state.Tx) {
    State {
      names,
      junctions,
      lanes,
      editions,
      journeys,
      assignments,
      invited_by,
      rounds,
      lessons,
      runs,
    } = after

    is_owner = tx.role >= Role.owner.rank()

    only_own_name = names.all_changes(before.names, (member_id, _, _) => member_id == tx.user_id)
    tx.guard_rule("only an owner can set someone else's name", only_own_name or is_owner)

    names_true_sender = invited_by.all_changes(before.invited_by, (_, _, sender_id) => {
      sender_id is none or (sender_id == tx.user_id and is_owner)
    })

    kept_senders =
      tx.keeps_rule("an invitation is saved as from the owner who sent it", names_true_sender)
    proved require kept_senders

    // Accepting an invitation is a change that's made for the person invited.
    may_get_in = before.invited_by.get(tx.user_id) is not some(sender_id)
      or is_active_owner(tx.members, sender_id)
    tx.guard_rule("nobody gets in on a former owner's invitation", may_get_in)

    is_same_map = junctions.all_changes(before.junctions, (_, _, _) => false)
      and lanes.all_changes(before.lanes, (_, _, _) => false)
    kept_map = tx.keeps_rule("only an owner changes the map", is_same_map or is_owner)
    proved require kept_map

    are_names_free = junctions.all_new_values(
      before.junctions,
      junction => junction.details.name,
      name => junctions.count_by(it => it.name, place_names.key(name)) == 1,
    )
    tx.guard_rule("no junction is given another's name", are_names_free)

    are_same_rounds = rounds.all_changes(before.rounds, (_, _, _) => false)
    kept_rounds = tx.keeps_rule("only an owner changes the rounds", are_same_rounds or is_owner)
    proved require kept_rounds

    are_round_names_free = rounds.all_new_values(
      before.rounds,
      round => round.name,
      name => rounds.count_by(it => it.name, place_names.key(name)) == 1,
    )
    tx.guard_rule("no round is given another's name", are_round_names_free)

    are_same_lessons = lessons.all_changes(before.lessons, (_, _, _) => false)
    kept_lessons = tx.keeps_rule(
      "only an owner puts a driver down to learn a round",
      are_same_lessons or is_owner,
    )
    proved require kept_lessons

    only_takes_own = assignments.all_changes(before.assignments, (driver_id, _, assignment) => {
      driver_id == tx.user_id and assignment is none
    })

    kept_assignments =
      tx.keeps_rule("only an owner sets a driver's journey", only_takes_own or is_owner)
    proved require kept_assignments

    none_replaced =
      assignments.all_changes(before.assignments, (_, was, now) => { was is none or now is none })

    kept_waiting = tx.keeps_rule("a journey that's been set is never replaced", none_replaced)
    proved require kept_waiting

    are_editions_fixed = editions.all_old_rows(before.editions, _ => false)
    kept_editions = tx.keeps_rule("a saved copy of the map never changes", are_editions_fixed)
    proved require kept_editions

    only_own_journeys = journeys.all_old_rows(before.journeys, row => row.owner == tx.user_id)
      and journeys.all_new_values(before.journeys, row => row.owner, id => id == tx.user_id)
    kept_drivers = tx.keeps_rule("only its driver drives a journey", only_own_journeys)
    proved require kept_drivers

    begin_on_current_map = journeys.all_changes(before.journeys, (_, old_row, new_row) => {
      (none, some(row)) = (old_row, new_row) else return true
      editions.get(opened(row).edition) is some(roads) and before.has_map(roads)
    })

    kept_beginnings = tx.keeps_rule("a journey begins on the map as it is", begin_on_current_map)
    proved require kept_beginnings

    // One that has ended never starts again, so only a new one could be her second.
    one_at_a_time = journeys.all_changes(before.journeys, (_, old_row, new_row) => {
      (none, some(row)) = (old_row, new_row) else return true
      after.has_one_under_way_at_most(row.owner)
    })
      and runs.all_changes(before.runs, (_, old_row, new_row) => {
        (none, some(row)) = (old_row, new_row) else return true
        after.has_one_under_way_at_most(row.owner)
      })

    kept_count = tx.keeps_rule("a driver has one journey or run under way at most", one_at_a_time)
    proved require kept_count

    only_go_on = journeys.all_changes(before.journeys, (_, old_row, new_row) => {
      earlier = old_row else return true
      new_row is some(later) and opened(later).continues(opened(earlier))
    })

    kept_history = tx.keeps_rule("what a journey has done is never changed", only_go_on)
    proved require kept_history

    only_own_runs = runs.all_old_rows(before.runs, row => row.owner == tx.user_id)
      and runs.all_new_values(before.runs, row => row.owner, id => id == tx.user_id)
    kept_run_drivers = tx.keeps_rule("only its driver drives a run", only_own_runs)
    proved require kept_run_drivers

    begin_as_things_are = runs.all_changes(before.runs, (_, old_row, new_row) => {
      (none, some(row)) = (old_row, new_row) else return true
      begun = opened(row)
      before.rounds.get(begun.round_id) == begun.round
        and editions.get(begun.edition) is some(roads)
        and before.has_map(roads)
    })

    kept_run_beginnings =
      tx.keeps_rule("a run begins on the map and the round as they are", begin_as_things_are)
    proved require kept_run_beginnings

    runs_only_go_on = runs.all_changes(before.runs, (_, old_row, new_row) => {
      earlier = old_row else return true
      new_row is some(later) and opened(later).continues(opened(earlier))
    })

    kept_run_history = tx.keeps_rule("what a run has done is never changed", runs_only_go_on)
    proved require kept_run_history

    // `invariants` would refuse a journey that's scored wrongly. This says that it never has to.
    if not tx.skips_proof {
      proved require if before.scores_every_journey() { after.scores_every_journey() }
      proved require if before.scores_every_run() { after.scores_every_run() }
    }
  }

  // These are true of all the rows, and a new release tests them on the rows that it starts with.
  fn invariants(before: State, after: State, edit checks: saved_state.Checks) {
    State { junctions, lanes, journeys, rounds, lessons, runs, .. } = after

    ends_exist = lanes.all_new_values(
      before.lanes,
      lane => (lane.from, lane.to),
      ((from, to)) => junctions.has(from) and junctions.has(to),
    )
    kept_ends = checks.keeps_rule("both ends of a lane are on the map", ends_exist)
    proved require kept_ends

    no_lanes_left = junctions.all_changes(before.junctions, (id, _, _) => {
      junctions.has(id) or lanes.count_by(it => it.end, id) == 0
    })

    kept_lanes = checks.keeps_rule("a junction's lanes are removed with it", no_lanes_left)
    proved require kept_lanes

    stops_exist = rounds.all_new_values(
      before.rounds,
      round => round.stops,
      stops => stops.all(id => junctions.has(id)),
    )
    checks.guard_rule("a round's stops are on the map", stops_exist)

    no_stops_left = junctions.all_changes(before.junctions, (id, _, _) => {
      junctions.has(id) or after.rounds_stopping_at(id).is_empty()
    })

    checks.guard_rule("a junction that's a stop isn't removed", no_stops_left)

    rounds_exist = lessons.all_new_values(before.lessons, id => id, id => rounds.has(id))
      and rounds.all_changes(before.rounds, (id, _, _) => {
        rounds.has(id) or lessons.count_by(it => it.round, id) == 0
      })

    checks.guard_rule("nobody is down to learn a round that's gone", rounds_exist)

    are_scored_fairly = journeys.all_changes(before.journeys, (_, _, new_row) => {
      after.is_scored_fairly(opened(new_row else return true))
    })

    checks.guard_rule("a journey is scored on the map that it began on", are_scored_fairly)

    // The proof of that rule builds on this, for the rows that a release starts with.
    checks.guard_rule(
      "every saved journey is scored fairly",
      before.journeys.size() > 0 or after.has_only_fair_scores(),
    )
    proved require if before.scores_every_journey() and checks.have_passed() {
      after.scores_every_journey()
    }

    are_runs_fair = runs.all_changes(before.runs, (_, _, new_row) => {
      after.is_run_fair(opened(new_row else return true))
    })

    checks.guard_rule("a run is scored on the map and the stops that it began on", are_runs_fair)
    checks.guard_rule(
      "every saved run is scored fairly",
      before.runs.size() > 0 or after.has_only_fair_runs(),
    )
    proved require if before.scores_every_run() and checks.have_passed() {
      after.scores_every_run()
    }
  }
}

fn State.has_one_under_way_at_most(self, driver_id: Str) -> Bool {
  @journeys.count_by(it => it.under_way, driver_id) + @runs.count_by(it => it.under_way, driver_id)
    <= 1
}

fn is_active_owner(everyone: members.Members, id: Str) -> Bool {
  everyone.get(id) is some(member) and member.role >= Role.owner.rank() and not member.disabled
}

// Whether each saved journey agrees with the copy of the map that it began on.
spec fn State.scores_every_journey(self) -> Bool {
  every id: Text {
    if @journeys.row(id) is some(row) { @agrees_with(opened(row)) }
  }
}

pub spec fn State.agrees_with(self, journey: Journey) -> Bool {
  @editions.row(journey.edition) is some(roads) and journey.agrees_with(roads)
}

pub proof fn new_state_scores_every_journey() { claim State {}.scores_every_journey() }

fn State.is_scored_fairly(self, journey: Journey) -> Bool {
  claim result == @agrees_with(journey)

  @editions.get(journey.edition) is some(roads) and journey.is_scored_on(roads)
}

fn State.has_only_fair_scores(self) -> Bool {
  claim if result { @scores_every_journey() }

  for row in @journeys.all().values() {
    if not @is_scored_fairly(opened(row)) { return false }
  }

  true
}

// The same goes for runs.
spec fn State.scores_every_run(self) -> Bool {
  every id: Text {
    if @runs.row(id) is some(row) { @agrees_with_run(opened(row)) }
  }
}

pub spec fn State.agrees_with_run(self, run: Run) -> Bool {
  @editions.row(run.edition) is some(roads) and run.agrees_with(roads)
}

pub proof fn new_state_scores_every_run() { claim State {}.scores_every_run() }

fn State.is_run_fair(self, run: Run) -> Bool {
  claim result == @agrees_with_run(run)

  @editions.get(run.edition) is some(roads) and run.is_scored_on(roads)
}

fn State.has_only_fair_runs(self) -> Bool {
  claim if result { @scores_every_run() }

  for row in @runs.all().values() {
    if not @is_run_fair(opened(row)) { return false }
  }

  true
}

// This lets the rules look inside any journey or run. It's private, so no query can call it.
fn opened<T>(row: Private<T>) -> read T { row.read(private_rows.read_as(row.owner)) else never }
