// An owner asks where a new drop would go in a round, and then confirms it.
import calls { Seen }
import server/backend { Staff }
import ../share/legs { Leg, no_route_along, titles }
import ../share/round { Round }
import ./atlas { Atlas }
import ./fitting { best_fit, Fit }
import ./rounds
import ./state { State }

// A Fit has no names in it, so renaming the round or a junction doesn't stop a confirmation.
pub type Answer = fits(Fit) | refused(reason: Text)

export query ask(_: Staff, db: State, id: Text, drop: Text) -> Answer {
  claim succeeds == db.rounds.has(id)
  claim if succeeds {
    db.rounds.row(id) is some(saved) and result.is_right(db, saved, drop)
  }

  answer_for(db, rounds.find(db, id), drop)
}

// allow(mass-assignment): it's only compared.
export mutation confirm(_: Staff, edit db: State, id: Text, drop: Text, seen: Seen<Answer>) {
  // What's saved is the answer that she was shown, and that's right for the round and the map as
  // they are now.
  claim if succeeds {
    (old db).rounds.row(id) is some(was)
      and seen.value is :fits(fit)
      and fit.is_best(was.stops, drop, (old db).road_map())
      and db.rounds.row(id) == Round { name: was.name, stops: fit.stops }
      and db.rounds.differs_only_at((old db).rounds, id)
      and identical(db.road_map(), (old db).road_map())
  }

  // No delivery is lost or moved, and the round isn't left Blocked.
  claim if succeeds {
    (old db).rounds.row(id) is some(was)
      and db.rounds.row(id) is some(now)
      and rounds.is_saved_with_routes(old db, db, id, now)
      and now.stops.size == was.stops.size + 1
      and any at in 1..was.stops.size {
        now.stops[at] == drop and now.stops[..at] + now.stops[at + 1..] == was.stops
      }
  }

  saved = rounds.find(db, id)
  answer = answer_for(db, saved, drop)
  seen.check_unchanged(answer)
  match answer {
    :fits(fit) => rounds.save(edit db, id, Round { ..saved, stops: fit.stops })
    :refused(reason) => fail calls.invalid(reason)
  }
}

fn answer_for(db: State, saved: Round, drop: Text) -> Answer {
  claim result.is_right(db, saved, drop)

  if not db.junctions.has(drop) {
    return :refused("That junction has been removed from the map.")
  }

  var today = Atlas(db.road_map())
  match best_fit(saved.stops, drop, edit today) {
    some(fit) => :fits(fit)
    none => :refused(why_not(saved, drop, edit today))
  }
}

fn why_not(saved: Round, drop: Text, edit today: Atlas) -> Text {
  blocked = today.without_a_route(saved.legs())
  if not blocked.is_empty() {
    return no_route_along(titles(blocked, today.roads), after: "{saved.name} is Blocked, since")
  }

  if saved.stops.size == round.most_stops {
    return "{saved.name} already has {round.most_stops} stops, which is the most that a round can have."
  }

  name = today.roads.junction_name(drop)
  places = saved.legs().filter(leg => leg.start != drop and leg.destination != drop)
  if places.is_empty() { return "Wherever it went, {name} would come twice running." }
  if places.all(leg => today.time_of(Leg { start: leg.start, destination: drop }) is none) {
    return "No open lanes lead to {name} from any stop that it could follow."
  }

  "Open lanes lead to {name}, but not on from there to the next stop."
}

spec fn Answer.is_right(self, db: State, saved: Round, drop: Text) -> Bool {
  match self {
    :fits(fit) => fit.is_best(saved.stops, drop, db.road_map())
    :refused(_) =>
      not (db.junctions.has(drop) and fitting.has_a_place(saved.stops, drop, db.road_map()))
  }
}
