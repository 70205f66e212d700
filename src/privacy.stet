// Proves that what a driver is told of journeys doesn't depend on anyone else's. Nothing calls this
// code, and main.stet imports it so that it's proved.
import server/backend { User }
import server/private_rows { Private }
import ./access
import ./journey { Journey }
import ./journeys
import ./progress
import ./roles { Role }
import ./state { State }

type Outcome<T, E> = replied(T) | refused(E)

fn outcome<T, E>(query: fn() -> T fails E) -> Outcome<T, E> {
  :replied(query() catch refusal { return :refused(refusal) })
}

// Adds, changes or removes any journey at all. Returns false if the user may know of that one.
fn change_anothers(edit db: State, user: User, id: Str, take row: Private<Journey>?) -> Bool {
  if user.role >= Role.owner.rank() { return false }
  if db.journeys.get(id)?.owner == user.id or row?.owner == user.id { return false }
  if row is some(new_row) { db.journeys.put(id, new_row) } else { db.journeys.remove(id) }
  true
}

pub fn journey_page_hides_others(
  edit db: State,
  user: User,
  asked_id: Text,
  id: Str,
  row: Private<Journey>?,
) -> ProofOnly<Bool> fails nothing {
  claim result

  before = outcome(() => journeys.one(user, db, asked_id))
  if not change_anothers(edit db, user, id, row) { return proof_only(true) }
  after = outcome(() => journeys.one(user, db, asked_id))
  proof_only(identical(before, after))
}

pub fn progress_hides_others(
  edit db: State,
  user: User,
  id: Str,
  row: Private<Journey>?,
) -> ProofOnly<Bool> fails nothing {
  claim result

  before = outcome(() => progress.mine(user, db))
  hers = access.journeys_of(db, user, user.id)
  if not change_anothers(edit db, user, id, row) { return proof_only(true) }

  // The same journeys are found, in the same order.
  still_hers = access.journeys_of(db, user, user.id)
  prove every it in hers {
    any other in still_hers { other.id == it.id }
  }

  prove every it in still_hers {
    any other in hers { other.id == it.id }
  }

  proof same_members_sorted(hers.map(it => it.id), still_hers.map(it => it.id), (a, b) => a < b)

  // Without this step, the proof takes a much longer search.
  prove identical(hers, still_hers)
  after = outcome(() => progress.mine(user, db))
  proof_only(identical(before, after))
}
