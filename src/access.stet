// Who may see and do what. An export that's only for owners takes `Staff`, and the rest get their
// journeys and runs from here.
import calls
import server/backend { User }
import server/private_rows { Private }
import ./journey { Journey }
import ./roles { Role }
import ./run { Run }
import ./state { State }

pub fn is_owner(user: User) -> Bool { user.role >= Role.owner.rank() }

// Returns none unless the user is the row's driver or an owner.
pub fn open<T>(user: User, row: Private<T>) -> read T? {
  from row

  claim if result is not none { row.owner == user.id or user.role >= Role.owner.rank() }

  if row.owner != user.id and not is_owner(user) { return none }
  row.read(private_rows.read_as(row.owner))
}

// Each function below for a journey has a twin for a run. Their claims name one table's rows and
// its index, which is what the proofs in privacy.stet follow.

// A run's leg has the run's id, and its own index there.
pub data SavedJourney { id: Text, driver_id: Text, journey: Journey, leg: Int? = none }

// Another driver's journey is none, just as one that doesn't exist is.
pub fn journey_to_see(db: State, user: User, id: Str) -> SavedJourney? {
  row = try db.journeys.get(id)
  SavedJourney { id, driver_id: row.owner, journey: try open(user, row) }
}

pub fn journey_to_drive(db: State, user: User, id: Str) -> Journey {
  saved = journey_to_see(db, user, id) else fail calls.not_found("There's no such journey.")
  if saved.driver_id != user.id { fail calls.forbidden("Only its driver can drive a journey.") }
  saved.journey
}

// The journeys that a driver has made alone, oldest first, or as many of them as the user may see.
pub fn journeys_of(db: State, user: User, driver_id: Str) -> List<SavedJourney> {
  spec may_see = user.id == driver_id or user.role >= Role.owner.rank()
  claim every it in result {
    may_see
      and it.driver_id == driver_id
      and db.journeys.row(it.id)?.owner == driver_id
      and db.journey(it.id) == it.journey
      and it.leg is none
  }

  claim every id: Text {
    if may_see and db.journeys.row(id)?.owner == driver_id {
      any it in result { it.id == id }
    }
  }

  // Ids sort in the order that they were made.
  claim every i in 1..result.size { result[i - 1].id < result[i].id }

  ids = db.journeys.all_with_key(it => it.driver, driver_id).keys()
  var found = List<SavedJourney>()
  for i, id in ids {
    invariant found.size == if may_see { i } else { 0 }
    invariant every j, it in found { it.id == ids[j] and db.journey(it.id) == it.journey }

    stored = db.journeys.get(id) else never
    if open(user, stored) is some(journey) { found.push(SavedJourney { id, driver_id, journey }) }
  }

  found
}

pub data SavedRun { id: Text, driver_id: Text, run: Run }

// Another driver's run is none, just as one that doesn't exist is.
pub fn run_to_see(db: State, user: User, id: Str) -> SavedRun? {
  row = try db.runs.get(id)
  SavedRun { id, driver_id: row.owner, run: try open(user, row) }
}

pub fn run_to_drive(db: State, user: User, id: Str) -> Run {
  saved = run_to_see(db, user, id) else fail calls.not_found("There's no such run.")
  if saved.driver_id != user.id { fail calls.forbidden("Only its driver can drive a run.") }
  saved.run
}

// A driver's runs, oldest first, or as many of them as the user may see.
pub fn runs_of(db: State, user: User, driver_id: Str) -> List<SavedRun> {
  spec may_see = user.id == driver_id or user.role >= Role.owner.rank()
  claim every it in result {
    may_see
      and it.driver_id == driver_id
      and db.runs.row(it.id)?.owner == driver_id
      and db.run(it.id) == it.run
  }

  claim every id: Text {
    if may_see and db.runs.row(id)?.owner == driver_id {
      any it in result { it.id == id }
    }
  }

  claim every i in 1..result.size { result[i - 1].id < result[i].id }

  ids = db.runs.all_with_key(it => it.driver, driver_id).keys()
  var found = List<SavedRun>()
  for i, id in ids {
    invariant found.size == if may_see { i } else { 0 }
    invariant every j, it in found { it.id == ids[j] and db.run(it.id) == it.run }

    stored = db.runs.get(id) else never
    if open(user, stored) is some(run) { found.push(SavedRun { id, driver_id, run }) }
  }

  found
}

pub fn SavedRun.counted_legs(self) -> List<SavedJourney> {
  claim result.map(it => it.journey) == @run.counted_legs()
  claim every i, it in result { it.id == @id and it.leg == i }

  legs = @run.counted_legs()
  List.filled_by(legs.size, i => SavedJourney {
    id: @id,
    driver_id: @driver_id,
    journey: legs[i],
    leg: i,
  })
}

// All that a driver has driven, oldest first. Among `journeys` are the legs of the `runs` that have
// ended.
pub data DriverHistory { journeys: List<SavedJourney>, runs: List<SavedRun> }

pub fn history_of(db: State, user: User, driver_id: Str) -> DriverHistory {
  runs = runs_of(db, user, driver_id)
  DriverHistory { journeys: in_order(journeys_of(db, user, driver_id), runs), runs }
}

pub fn DriverHistory.run_under_way(self) -> read Run? {
  (try @runs.first_where(it => it.run.status() is :under_way)).run
}

// She has one thing under way at a time, so she drove them in the order of their ids.
fn in_order(take alone: List<SavedJourney>, runs: [SavedRun]) -> List<SavedJourney> {
  claim is_permutation(result, old alone + runs.flat_map(it => it.counted_legs()))
  claim every i in 1..result.size {
    (result[i - 1].id, result[i - 1].leg else 0) <= (result[i].id, result[i].leg else 0)
  }

  alone.append(runs.flat_map(it => it.counted_legs()))
  alone.sort_by(it => (it.id[..], it.leg else 0))
  alone
}

// The id of the journey or the run that the user has under way.
pub fn under_way(db: State, user: User) -> Text? {
  if db.runs.find(it => it.under_way, user.id) is some((id, _)) { return id }
  db.journeys.find(it => it.under_way, user.id)?.0
}
