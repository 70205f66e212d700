// What the server saves. Rows are held in memory, and each change is synced to a log on disk before
// the reply is sent. The rules that a change has to follow are in the two parts.
part state_owner_rules
part state_driver_rules

import server/members
import server/private_rows { Private }
import server/saved_state
import server/store
import ../share/legs { Leg }
import ../share/road_map { Junction, Lane, RoadMap }
import ../share/round { Round }
import ./journey { Journey }
import ../share/place_names
import ./roles { Role }
import ./run { Run }

pub type UserName = Text
  where not it.is_blank() and it.char_count() <= 100, "Enter a name of up to 100 characters."

pub data JunctionIndexes { name: store.Index<Text> }

pub JunctionIndexes is store.Indexes<Text, Junction> {
  fn add_keys(edit self, _id: Text, junction: Junction) {
    // `rules` keeps each new name unique. With `add_unique`, a server that had saved two alike
    // before a change to the key wouldn't start.
    @name.add(place_names.key(junction.details.name))
  }
}

pub data LaneIndexes { end: store.Index<Text> }

pub LaneIndexes is store.Indexes<Text, Lane> {
  fn add_keys(edit self, _id: Text, lane: Lane) {
    @end.add(lane.from)
    @end.add(lane.to)
  }
}

pub data JourneyIndexes { driver: store.Index<Text>, under_way: store.Index<Text> }

pub JourneyIndexes is store.Indexes<Text, Private<Journey>> {
  fn add_keys(edit self, _id: Text, row: Private<Journey>) {
    @driver.add(row.owner)

    // This key is unique, so no driver has two journeys under way.
    if row.read_for_index(@under_way).status() is :under_way { @under_way.add_unique(row.owner) }
  }
}

// A journey that an owner has set, and its driver hasn't started.
pub type Assignment = Leg where it.start != it.destination

pub data RoundIndexes { name: store.Index<Text> }

pub RoundIndexes is store.Indexes<Text, Round> {
  // `rules` keeps each new name unique, as it does a junction's.
  fn add_keys(edit self, _id: Text, round: Round) { @name.add(place_names.key(round.name)) }
}

pub data SavedRound { id: Text, round: Round }

pub data LessonIndexes { round: store.Index<Text> }

pub LessonIndexes is store.Indexes<Text, Text> {
  fn add_keys(edit self, _driver_id: Text, round_id: Text) { @round.add(round_id) }
}

pub data RunIndexes { driver: store.Index<Text>, under_way: store.Index<Text> }

pub RunIndexes is store.Indexes<Text, Private<Run>> {
  fn add_keys(edit self, _id: Text, row: Private<Run>) {
    @driver.add(row.owner)
    if row.read_for_index(@under_way).status() is :under_way { @under_way.add_unique(row.owner) }
  }
}

pub type State {
  pub names: store.Table<Text, UserName> = store.Table(),  // by user id
  pub junctions: store.Table<Text, Junction, store.InMemory, JunctionIndexes> = store.Table(),
  pub lanes: store.Table<Text, Lane, store.InMemory, LaneIndexes> = store.Table(),

  // Copies of the map as it was when journeys began, numbered from 1. Journeys share one for as
  // long as the map stays the same.
  pub editions: store.Table<Int, RoadMap> = store.Table(),

  // Each row belongs to its driver, and only access.stet can open it.
  pub journeys: store.Table<Text, Private<Journey>, store.InMemory, JourneyIndexes> = store.Table(),
  pub assignments: store.Table<Text, Assignment> = store.Table(),  // by driver

  // The id of the owner who last sent each unaccepted invitation, by the id of the person invited.
  // An invitation that was sent before these were saved has no row.
  pub invited_by: store.Table<Text, Text> = store.Table(),

  pub rounds: store.Table<Text, Round, store.InMemory, RoundIndexes> = store.Table(),

  // The id of the round that each driver is down to learn, by her id.
  pub lessons: store.Table<Text, Text, store.InMemory, LessonIndexes> = store.Table(),

  // A run holds its own legs, which aren't in `journeys`. Its row is private in the same way.
  pub runs: store.Table<Text, Private<Run>, store.InMemory, RunIndexes> = store.Table(),
}

pub State is store.Tables

// The map as it is now.
pub fn State.road_map(self) -> RoadMap {
  claim every id: Text { result.junctions.get(id) == @junctions.row(id) }
  claim every id: Text { result.lanes.get(id) == @lanes.row(id) }

  RoadMap { junctions: @junctions.all().to_map(), lanes: @lanes.all().to_map() }
}

// The claim lets a proof compare the two a row at a time.
fn State.has_map(self, roads: RoadMap) -> Bool {
  claim result == @has_rows_of(roads)

  roads == @road_map()
}

pub spec fn State.has_rows_of(self, roads: RoadMap) -> Bool {
  every id: Text {
    roads.junctions.get(id) == @junctions.row(id) and roads.lanes.get(id) == @lanes.row(id)
  }
}

pub fn State.rounds_by_name(self) -> List<SavedRound> {
  claim every it in result { @rounds.row(it.id) == it.round }
  claim every id: Text {
    @rounds.has(id) == any it in result { it.id == id }
  }

  saved = @rounds.all().to_list().map(((id, round)) => SavedRound { id, round })
  saved.sorted_by(it => it.round.name.lower_ascii())
}

pub fn State.round_to_learn(self, driver_id: Str) -> Round? {
  @rounds.get(try @lessons.get(driver_id))
}

// The names of the rounds that stop at this junction.
pub fn State.rounds_stopping_at(self, junction_id: Str) -> List<Text> {
  @rounds.all().values().filter(it => it.stops.has(junction_id)).map(it => Text(it.name))
}

pub fn State.edition(self, number: Int) -> RoadMap {
  @editions.get(number) else panic("a journey's edition is saved with it")
}

pub fn State.roads_of(self, journey: Journey) -> RoadMap { @edition(journey.edition) }

// These are for claims. Code gets a journey or a run from access.stet.
pub spec fn State.journey(self, id: Str) -> Journey? { opened(try @journeys.row(id)) }
pub spec fn State.run(self, id: Str) -> Run? { opened(try @runs.row(id)) }

pub const database = saved_state.Database<State>.new()

// Users sign in with an email address that they've shown is theirs. Their session is in a cookie.
pub const store_options: saved_state.Options = saved_state.Options {
  members: members.Options {
    token_transport: :cookie,
    names: :confirmed_emails,
    top_role: Role.owner.rank(),  // so that an owner who leaves can be removed by another
  },
}

pub State is saved_state.Stored {
  keeps_members = true
  keeps_jobs = true
  staff_role = Role.owner.rank()  // The lowest rank for an export that takes `Staff`.

  // `rules` and `invariants` each need a `proved require` of their own. That's what passes those of
  // the functions that they call on to every mutation, to be proved there.

  // This runs after every change, whichever mutation made it. If a rule is broken, nothing is
  // saved. state.tests breaks each one on purpose.
  fn rules(before: State, after: State, edit tx: saved_state.Tx) {
    // A new table won't compile until it's listed here, so give it its rules.
    State {
      names: _,
      invited_by: _,
      junctions: _,
      lanes: _,
      rounds: _,
      lessons: _,
      assignments: _,
      editions: _,
      journeys: _,
      runs: _,
    } = after

    people_rules(before, after, edit tx)
    map_rules(before, after, edit tx)
    round_rules(before, after, edit tx)
    assignment_rules(before, after, edit tx)
    driving_rules(before, after, edit tx)
    journey_rules(before, after, edit tx)
    run_rules(before, after, edit tx)

    // `invariants` would refuse a score that's wrong. This says that it never has to.
    if not tx.skips_proof {
      proved require if before.scores_every_journey() { after.scores_every_journey() }
      proved require if before.scores_every_run() { after.scores_every_run() }
    }
  }

  // These are true of all the rows, and a new release tests them on the rows that it starts with.
  fn invariants(before: State, after: State, edit checks: saved_state.Checks) {
    map_invariants(before, after, edit checks)
    round_invariants(before, after, edit checks)

    journey_invariants(before, after, edit checks)
    proved require if before.scores_every_journey() and checks.have_passed() {
      after.scores_every_journey()
    }

    run_invariants(before, after, edit checks)
    proved require if before.scores_every_run() and checks.have_passed() {
      after.scores_every_run()
    }
  }
}

// This lets the rules look inside any journey or run. It's private, so no query can call it.
fn opened<T>(row: Private<T>) -> read T { row.read(private_rows.read_as(row.owner)) else never }
