// Proves that what a driver is told of journeys and runs doesn't depend on anyone else's. Nothing
// calls this code, and main.stet imports it so that it's proved.
import server/backend { User }
import server/private_rows { Private }
import ./access
import ./journey { Journey }
import ./journeys
import ./progress
import ./roles { Role }
import ./rounds
import ./run { Run }
import ./state { State }

type Outcome<T, E> = replied(T) | refused(E)

fn outcome<T, E>(query: fn() -> T fails E) -> Outcome<T, E> {
  :replied(query() catch refusal { return :refused(refusal) })
}

// What's saved under an id in either table. It's none if there's nothing there.
pub type Row = journey(Private<Journey>?) | run(Private<Run>?)

// Adds, changes or removes any journey or run. Returns false if the user may know of that one.
fn change_anothers(edit db: State, user: User, id: Str, take change: Row) -> Bool {
  if user.role >= Role.owner.rank() { return false }
  match take change {
    :journey(row) => {
      if db.journeys.get(id)?.owner == user.id or row?.owner == user.id { return false }
      if row is some(new_row) { db.journeys.put(id, new_row) } else { db.journeys.remove(id) }
    }
    :run(row) => {
      if db.runs.get(id)?.owner == user.id or row?.owner == user.id { return false }
      if row is some(new_row) { db.runs.put(id, new_row) } else { db.runs.remove(id) }
    }
  }

  true
}

// Each proof asks for a page, changes another's row, and asks again.

pub fn journey_page_hides_others(
  edit db: State,
  user: User,
  asked_id: Text,
  id: Str,
  row: Row,
) -> ProofOnly<Bool> fails nothing {
  claim result

  before = outcome(() => journeys.one(user, db, asked_id))
  if not change_anothers(edit db, user, id, row) { return proof_only(true) }
  after = outcome(() => journeys.one(user, db, asked_id))
  proof_only(identical(before, after))
}

pub fn progress_hides_others(edit db: State, user: User, id: Str, row: Row) -> ProofOnly<Bool>
    fails nothing {
  claim result

  before = outcome(() => progress.mine(user, db))
  her_journeys = access.journeys_of(db, user, user.id)
  her_runs = access.runs_of(db, user, user.id)
  if not change_anothers(edit db, user, id, row) { return proof_only(true) }

  // The same journeys and runs are found, in the same order.
  still_her_journeys = access.journeys_of(db, user, user.id)
  proof same_rows(her_journeys, still_her_journeys, it => it.id)
  prove identical(her_journeys, still_her_journeys)
  still_her_runs = access.runs_of(db, user, user.id)
  proof same_rows(her_runs, still_her_runs, it => it.id)
  prove identical(her_runs, still_her_runs)
  after = outcome(() => progress.mine(user, db))
  proof_only(identical(before, after))
}

// Two lists that are in the order of their ids, and have the same ids, match row for row.
proof fn same_rows<T>(first: [T], second: [T], id_of: fn(T) -> Text) {
  require every i in 1..first.size { id_of(first[i - 1]) < id_of(first[i]) }
  require every i in 1..second.size { id_of(second[i - 1]) < id_of(second[i]) }
  require every it in first {
    any other in second { id_of(other) == id_of(it) }
  }

  require every it in second {
    any other in first { id_of(other) == id_of(it) }
  }

  claim first.size == second.size and every i, it in first { id_of(it) == id_of(second[i]) }

  same_members_sorted(first.map(id_of), second.map(id_of), (a, b) => a < b)
}

// A round's page depends on what the user has under way, and on nobody else's.
pub fn round_page_hides_others(
  edit db: State,
  user: User,
  round_id: Text,
  id: Str,
  row: Row,
) -> ProofOnly<Bool> fails nothing {
  claim result

  before = outcome(() => rounds.one(user, db, round_id))
  under_way = access.under_way(db, user)
  if not change_anothers(edit db, user, id, row) { return proof_only(true) }

  // Without this step, the proof takes a much longer search.
  still_under_way = access.under_way(db, user)
  prove identical(under_way, still_under_way)
  after = outcome(() => rounds.one(user, db, round_id))
  proof_only(identical(before, after))
}
