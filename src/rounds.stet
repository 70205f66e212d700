// The firm's rounds, which everyone who is signed in may see, and an owner may change.
import calls { Edit, Seen }
import fields
import server/backend { Staff, Tx, User }
import ../share/road_map { RoadMap, Way }
import ../share/legs { no_route_along, titles }
import ../share/round { Round }
import ./access
import ./atlas { Atlas, takes_at_best }
import ./junctions
import ../share/place_names
import ./routing { Guide }
import ./state { SavedRound, State }

pub data RoundSummary {
  id: Text,
  name: Text,
  stops: List<Text>,    // their names
  minutes: Int?,        // its quickest time today, or none if it's Blocked
  blocked: List<Text>,  // the titles of the legs that have no route
}

pub RoundSummary is fields.Fields

export query list(_user: User, db: State) -> List<RoundSummary> {
  var today = Atlas(db.road_map())
  db.rounds_by_name().map(saved => summary(saved, edit today))
}

export query count(_user: User, db: State) -> Int { db.rounds.size() }

fn summary(saved: SavedRound, edit today: Atlas) -> RoundSummary {
  claim identical(today.roads, old today.roads)
  claim (result.minutes is not none)
    == every leg in saved.round.legs() { today.roads.has_route(leg.start, leg.destination) }
  claim every minutes: Int {
    (result.minutes == minutes) == takes_at_best(today.roads, saved.round.stops, minutes)
  }

  blocked = today.without_a_route(saved.round.legs())
  RoundSummary {
    id: saved.id,
    name: saved.round.name,
    stops: saved.round.stops.map(id => today.roads.junction_name(id)),
    minutes: today.time_through(saved.round.stops),
    blocked: titles(blocked, today.roads),
  }
}

pub data RoundPage {
  round: Round,
  summary: RoundSummary,
  roads: RoadMap,
  leg_minutes: List<Int?>,

  // The user's own journey or run, if she has one under way. `route` is then empty, or it would
  // tell her how she's doing.
  under_way: Text?,
  route: List<Way>,
}

export query one(user: User, db: State, id: Text) -> RoundPage {
  claim if succeeds {
    db.rounds.row(id) == result.round and every minutes: Int {
      (result.summary.minutes == minutes)
        == takes_at_best(db.road_map(), result.round.stops, minutes)
    }
  }

  found = find(db, id)
  var today = Atlas(db.road_map())
  under_way = access.under_way(db, user)
  RoundPage {
    round: found,
    summary: summary(SavedRound { id, round: found }, edit today),
    leg_minutes: found.legs().map(leg => today.time_of(leg)),
    route: if under_way is none { quickest_route(found, today) } else { [] },
    under_way,
    roads: today.roads,
  }
}

// This leaves out any leg that has no route.
fn quickest_route(of: Round, today: Atlas) -> List<Way> {
  of.legs().flat_map(leg => {
    guide = Guide(copy today.ways, leg.destination)
    if guide.time_from(leg.start) is none { [] } else { guide.quickest_route(leg.start) }
  })
}

pub fn find(db: State, id: Str) -> Round {
  db.rounds.get(id) else fail calls.not_found("That round has been removed.")
}

pub fn check_has_routes(checked: Round, roads: RoadMap) {
  claim succeeds == every leg in checked.legs() { roads.has_route(leg.start, leg.destination) }

  var today = Atlas(roads)
  blocked = today.without_a_route(checked.legs())
  if not blocked.is_empty() { fail calls.invalid(no_route_along(titles(blocked, roads))) }
}

pub spec fn is_saved_with_routes(before: State, after: State, id: Str, saved: Round) -> Bool {
  after.rounds.row(id) == saved
    and every leg in saved.legs() { before.road_map().has_route(leg.start, leg.destination) }
}

pub fn save(edit db: State, id: Str, changed: Round) {
  claim if succeeds { is_saved_with_routes(old db, db, id, changed) }

  holder_ids = db.rounds.all_with_key(it => it.name, place_names.key(changed.name)).keys()
  if holder_ids.any(holder_id => holder_id != id) {
    fail calls.invalid("There's already a round with that name.", field: "name")
  }

  for stop in changed.stops { _ = junctions.find(db, stop) }
  check_has_routes(changed, db.road_map())
  db.rounds.put(id, changed)
}

// allow(mass-assignment): an owner sets all of a round.
export mutation add(_: Staff, edit db: State, edit tx: Tx, round: Round) -> Text {
  claim if succeeds { is_saved_with_routes(old db, db, result, round) }

  id = tx.new_id()
  save(edit db, id, round)
  id
}

// allow(mass-assignment): an owner sets all of a round.
export mutation update(_: Staff, edit db: State, id: Text, change: Edit<Round>) -> Round {
  claim if succeeds { is_saved_with_routes(old db, db, id, result) }

  changed = change.over(find(db, id))
  save(edit db, id, changed)
  changed
}

// allow(mass-assignment): it's only compared.
export mutation remove(_: Staff, edit db: State, id: Text, seen: Seen<Round>) {
  saved = db.rounds.get(id) else return
  seen.check_unchanged(saved)
  for driver_id in db.lessons.all_with_key(it => it.round, id).keys() {
    db.lessons.remove(driver_id)
  }

  db.rounds.remove(id)
}
