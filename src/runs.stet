// Driving a run of a round: starting it, taking turns, and giving up.
import calls
import server/backend { Tx, User }
import server/private_rows { Private }
import ../share/road_map { Way }
import ./access
import ./drill
import ./journey { Journey }
import ./rounds
import ./run
import ./state { State }

// Returns the id of her new run. A journey that an owner has set goes on waiting.
export mutation start(user: User, edit db: State, edit tx: Tx, round_id: Text) -> Text {
  claim succeeds
    == (access.under_way(old db, user) is none
      and (old db).rounds.row(round_id) is some(wanted)
      and every leg in wanted.legs() { (old db).road_map().has_route(leg.start, leg.destination) })
  claim if succeeds {
    db.run(result) is some(begun)
      and begun.status() is :under_way
      and (old db).rounds.row(round_id) == begun.round
  }

  claim db.assignments.row(user.id) == (old db).assignments.row(user.id)

  if access.under_way(db, user) is not none {
    fail calls.invalid("You already have a journey under way. Finish it or give it up first.")
  }

  (round, roads) = (rounds.find(db, round_id), db.road_map())
  rounds.check_has_routes(round, roads)
  edition = drill.save_edition(edit db, roads)
  begun = run.begin(round_id, round, db.edition(edition), edition, tx.now)
    else panic("every leg has a route")
  id = tx.new_id()
  db.runs.insert(id, Private(tx.user_id, begun))

  // The store's rule that a run begins on the map as it is needs these steps.
  prove db.editions.row(edition) is some(saved) and (old db).has_rows_of(saved)
  prove db.run(id) is some(it)
    and it.edition == edition
    and (old db).rounds.row(it.round_id) == it.round
  id
}

// `legs_seen` and `turns_seen` are how many legs her screen had shown as finished, and how many
// turns on the next. If another screen has taken one since, she has left that junction.
export mutation turn(
  user: User,
  edit db: State,
  id: Text,
  legs_seen: Int,
  turns_seen: Int,
  lane_id: Text,
) {
  // The lane that she chose is saved as the next turn of that leg, and of no other.
  claim if succeeds {
    (old db).run(id) is some(was)
      and db.run(id) is some(now)
      and now.continues(was)
      and now.legs[legs_seen].turns.size == turns_seen + 1
      and now.legs[legs_seen].turns[turns_seen].way.lane == lane_id
      and db.runs.differs_only_at((old db).runs, id)
  }

  // She may take any turn that's on offer, and no other.
  claim succeeds
    == ((old db).runs.row(id)?.owner == user.id
      and (old db).run(id) is some(was)
      and was.status() is :under_way
      and was.finished() == legs_seen
      and was.legs[legs_seen].turns.size == turns_seen
      and (old db).editions.row(was.edition) is some(roads)
      and any way: Way {
        was.legs[legs_seen].may_take(way, roads) and way.lane == lane_id
      })

  var driven = access.run_to_drive(db, user, id)
  driven.check_is_under_way()
  if legs_seen != driven.finished() or turns_seen != driven.legs[legs_seen].turns.size {
    fail calls.invalid(drill.left_already)
  }

  driven.take_turn(db.edition(driven.edition), lane_id)
  db.runs.put(id, Private(user.id, driven))

  // The store's rule that every run is scored fairly needs this step.
  prove if (old db).run(id) is some(was) and (old db).agrees_with_run(was) {
    db.run(id) is some(now) and db.agrees_with_run(now)
  }
}

export mutation give_up(user: User, edit db: State, id: Text) {
  claim succeeds
    == ((old db).runs.row(id)?.owner == user.id and (old db).run(id)?.status() == :under_way)

  // Her turns stay as they were, so they still count.
  claim if succeeds {
    (old db).run(id) is some(was)
      and db.run(id) is some(now)
      and now.continues(was)
      and now.legs[was.finished()] == Journey { ..was.legs[was.finished()], has_given_up: true }
  }

  var driven = access.run_to_drive(db, user, id)
  driven.give_up()
  db.runs.put(id, Private(user.id, driven))
}
