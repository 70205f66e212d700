// Driving a journey: starting it, taking turns, and giving up.
import calls
import random
import server/backend { Tx, User }
import server/private_rows { Private }
import ../share/errand { Errand }
import ../share/road_map { RoadMap, Way }
import ./access
import ./atlas
import ./journey { Journey }
import ./planner
import ./readiness
import ./routing
import ./state { State }

// Returns the id of her new journey, or of the journey or run that she already has under way.
export mutation start(user: User, edit db: State, edit tx: Tx) -> Text {
  spec roads_now = (old db).road_map()
  spec past = access.history_of(old db, user, user.id).journeys.map(saved => saved.journey)
  spec assigned = (old db).assignments.row(user.id)
  spec has_assignment = assigned is some(it) and roads_now.has_route(it.start, it.destination)
  spec round_to_learn = (old db).round_to_learn(user.id)
  spec resumed = access.under_way(old db, user)

  claim if resumed is some(id) { succeeds and result == id }
  claim if succeeds {
    db.journey(result)?.status() == :under_way or db.run(result)?.status() == :under_way
  }

  // It's her own. The server gives both `user` and `tx` the caller's id.
  claim if succeeds and tx.user_id == user.id {
    db.journeys.row(result)?.owner == user.id or db.runs.row(result)?.owner == user.id
  }

  // A journey that the owner has set comes first, and any other is the one that she needs.
  claim if succeeds and resumed is none {
    db.journey(result) is some(begun)
      and if has_assignment {
        begun.errand.start == assigned?.start and begun.errand.destination == assigned?.destination
      } else {
        planner.comes_next(begun.errand, roads_now, past, round_to_learn)
      }
  }

  // One that the owner has set goes on waiting until it's the one that she begins.
  claim if succeeds {
    db.assignments.row(user.id) == if has_assignment and resumed is none { none } else { assigned }
  }

  // She is only refused if there's nothing to practice.
  claim if fails {
    not has_assignment
      and readiness.leg_to_set(round_to_learn, past, roads_now) is none
      and every id: Text { not atlas.can_be_practiced(roads_now, id) }
  }

  if access.under_way(db, user) is some(id) { return id }

  roads = db.road_map()
  errand = take_assignment(edit db, user, roads) else plan(db, user, roads, tx.now)
  edition = save_edition(edit db, roads)

  // It begins on the saved copy, which is the one that its turns will be scored on.
  begun = journey.begin(errand, db.edition(edition), edition, tx.now)
    else panic("only an errand that has a route is chosen")
  id = tx.new_id()
  db.journeys.insert(id, Private(tx.user_id, begun))

  // The store's rule that a journey begins on the map as it is needs this step.
  prove db.editions.row(edition) is some(saved) and (old db).has_rows_of(saved)
  id
}

// A journey that the owner set waits for as long as closed lanes leave it with no route.
fn take_assignment(edit db: State, user: User, roads: RoadMap) -> Errand? {
  assigned = try db.assignments.get(user.id)
  if not routing.has_route(roads, assigned) { return none }
  db.assignments.remove(user.id)
  Errand.along(assigned, :set_by_owner)
}

fn plan(db: State, user: User, roads: RoadMap, now: Moment) -> Errand {
  past = access.history_of(db, user, user.id).journeys.map(saved => saved.journey)

  // The seed only has to vary, since the next journey is no secret.
  var rng = random.new(now.ms())
  planner.plan(roads, past, edit rng, round_to_learn: db.round_to_learn(user.id))
    else fail calls.invalid("There's nothing to practice until a junction has a choice of lanes.")
}

// Returns the number of a saved copy of this map.
pub fn save_edition(edit db: State, roads: RoadMap) -> Int {
  claim db.editions.row(result) == roads

  latest = db.editions.size()
  if db.editions.get(latest) == roads { return latest }
  db.editions.insert(latest + 1, roads)
  latest + 1
}

pub const left_already = "You've already left that junction. Choose again from where you are now."

// `turns_seen` is how many turns her screen had shown. If another screen has taken one since, she
// chose this for a junction that she has left, even if the same lane leads from where she is now.
export mutation turn(user: User, edit db: State, id: Text, turns_seen: Int, lane_id: Text) {
  // The lane that she chose is saved as the next turn of that journey, and of no other.
  claim if succeeds {
    (old db).journey(id) is some(was)
      and db.journey(id) is some(now)
      and was.turns.size == turns_seen
      and now.turns.size == turns_seen + 1
      and now.turns[turns_seen].way.lane == lane_id
      and db.journeys.differs_only_at((old db).journeys, id)
  }

  // She may take any turn that's on offer, and no other.
  claim succeeds
    == ((old db).journeys.row(id)?.owner == user.id
      and (old db).journey(id) is some(was)
      and was.status() is :under_way
      and was.turns.size == turns_seen
      and (old db).editions.row(was.edition) is some(roads)
      and any way: Way { was.may_take(way, roads) and way.lane == lane_id })

  var driven = access.journey_to_drive(db, user, id)
  driven.check_is_under_way()
  if turns_seen != driven.turns.size { fail calls.invalid(left_already) }

  driven.take_turn(db.roads_of(driven), lane_id)
  db.journeys.put(id, Private(user.id, driven))
}

export mutation give_up(user: User, edit db: State, id: Text) {
  claim succeeds
    == ((old db).journeys.row(id)?.owner == user.id
      and (old db).journey(id)?.status() == :under_way)

  // Her turns stay as they were, so they still count.
  claim if succeeds {
    (old db).journey(id) is some(was) and db.journey(id) == Journey { ..was, has_given_up: true }
  }

  var driven = access.journey_to_drive(db, user, id)
  driven.check_is_under_way()
  driven.has_given_up = true
  db.journeys.put(id, Private(user.id, driven))
}
