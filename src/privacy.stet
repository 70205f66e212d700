// Proves that what a driver is told of journeys and runs doesn't depend on anyone else's. Nothing
// calls this code, and main.stet imports it so that it's proved.
import server/backend { User }
import server/private_rows { Private }
import ./access
import ./journey { Journey }
import ./journeys
import ./progress
import ./roles { Role }
import ./rounds
import ./run { Run }
import ./state { State }

type Outcome<T, E> = replied(T) | refused(E)

fn outcome<T, E>(query: fn() -> T fails E) -> Outcome<T, E> {
  :replied(query() catch refusal { return :refused(refusal) })
}

// Adds, changes or removes any journey at all. Returns false if the user may know of that one.
fn change_anothers(edit db: State, user: User, id: Str, take row: Private<Journey>?) -> Bool {
  if user.role >= Role.owner.rank() { return false }
  if db.journeys.get(id)?.owner == user.id or row?.owner == user.id { return false }
  if row is some(new_row) { db.journeys.put(id, new_row) } else { db.journeys.remove(id) }
  true
}

pub fn journey_page_hides_others(
  edit db: State,
  user: User,
  asked_id: Text,
  id: Str,
  row: Private<Journey>?,
) -> ProofOnly<Bool> fails nothing {
  claim result

  before = outcome(() => journeys.one(user, db, asked_id))
  if not change_anothers(edit db, user, id, row) { return proof_only(true) }
  after = outcome(() => journeys.one(user, db, asked_id))
  proof_only(identical(before, after))
}

pub fn progress_hides_others(
  edit db: State,
  user: User,
  id: Str,
  row: Private<Journey>?,
) -> ProofOnly<Bool> fails nothing {
  claim result

  before = outcome(() => progress.mine(user, db))
  hers = access.journeys_of(db, user, user.id)
  if not change_anothers(edit db, user, id, row) { return proof_only(true) }

  // The same journeys are found, in the same order.
  still_hers = access.journeys_of(db, user, user.id)
  prove every it in hers {
    any other in still_hers { other.id == it.id }
  }

  prove every it in still_hers {
    any other in hers { other.id == it.id }
  }

  proof same_members_sorted(hers.map(it => it.id), still_hers.map(it => it.id), (a, b) => a < b)

  // Without this step, the proof takes a much longer search.
  prove identical(hers, still_hers)
  after = outcome(() => progress.mine(user, db))
  proof_only(identical(before, after))
}

// The same for any run at all.
fn change_anothers_run(edit db: State, user: User, id: Str, take row: Private<Run>?) -> Bool {
  if user.role >= Role.owner.rank() { return false }
  if db.runs.get(id)?.owner == user.id or row?.owner == user.id { return false }
  if row is some(new_row) { db.runs.put(id, new_row) } else { db.runs.remove(id) }
  true
}

pub fn journey_page_hides_others_runs(
  edit db: State,
  user: User,
  asked_id: Text,
  id: Str,
  row: Private<Run>?,
) -> ProofOnly<Bool> fails nothing {
  claim result

  before = outcome(() => journeys.one(user, db, asked_id))
  if not change_anothers_run(edit db, user, id, row) { return proof_only(true) }
  after = outcome(() => journeys.one(user, db, asked_id))
  proof_only(identical(before, after))
}

pub fn progress_hides_others_runs(
  edit db: State,
  user: User,
  id: Str,
  row: Private<Run>?,
) -> ProofOnly<Bool> fails nothing {
  claim result

  before = outcome(() => progress.mine(user, db))
  hers = access.runs_of(db, user, user.id)
  if not change_anothers_run(edit db, user, id, row) { return proof_only(true) }

  // The same runs are found, in the same order.
  still_hers = access.runs_of(db, user, user.id)
  prove every it in hers {
    any other in still_hers { other.id == it.id }
  }

  prove every it in still_hers {
    any other in hers { other.id == it.id }
  }

  proof same_members_sorted(hers.map(it => it.id), still_hers.map(it => it.id), (a, b) => a < b)
  prove identical(hers, still_hers)
  after = outcome(() => progress.mine(user, db))
  proof_only(identical(before, after))
}

// A round's page depends on what the user has under way, and on nobody else's.
pub fn round_page_hides_others(
  edit db: State,
  user: User,
  round_id: Text,
  id: Str,
  journey_row: Private<Journey>?,
  run_row: Private<Run>?,
  is_run: Bool,
) -> ProofOnly<Bool> fails nothing {
  claim result

  before = outcome(() => rounds.one(user, db, round_id))
  under_way = access.under_way(db, user)
  is_changed = if is_run {
    change_anothers_run(edit db, user, id, run_row)
  } else {
    change_anothers(edit db, user, id, journey_row)
  }

  if not is_changed { return proof_only(true) }

  // Without this step, the proof takes a much longer search.
  still_under_way = access.under_way(db, user)
  prove identical(under_way, still_under_way)
  after = outcome(() => rounds.one(user, db, round_id))
  proof_only(identical(before, after))
}
