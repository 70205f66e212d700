// How an owner changes the map's junctions.
import calls { Edit, Seen }
import server/backend { Staff, Tx }
import ../share/road_map { Junction, JunctionDetails, Point }
import ../share/place_names
import ./state { State }

pub fn find(db: State, id: Str) -> Junction {
  db.junctions.get(id) else fail calls.not_found("That junction has been removed from the map.")
}

// Drivers are told where to go by name, so no two junctions may share one.
fn check_name_is_free(db: State, id: Str, name: Str) {
  holder_ids = db.junctions.all_with_key(it => it.name, place_names.key(name)).keys()
  if holder_ids.any(holder_id => holder_id != id) {
    fail calls.invalid("There's already a junction with that name.", field: "name")
  }
}

export mutation add(
  _: Staff,
  edit db: State,
  edit tx: Tx,
  place: Point,
  details: JunctionDetails,
) -> Text {
  id = tx.new_id()
  check_name_is_free(db, id, details.name)
  db.junctions.insert(id, Junction { details, place })
  id
}

export mutation update(
  _: Staff,
  edit db: State,
  id: Text,
  change: Edit<JunctionDetails>,
) -> JunctionDetails {
  saved = find(db, id)
  details = change.over(saved.details)
  check_name_is_free(db, id, details.name)
  db.junctions.put(id, Junction { ..saved, details })
  details
}

export mutation move(_: Staff, edit db: State, id: Text, place: Point) {
  db.junctions.put(id, Junction { ..find(db, id), place })
}

// What an owner is asked about before a junction is removed, since its lanes go with it.
pub data Removal { id: Text, name: Text, lane_count: Int }

export mutation remove(_: Staff, edit db: State, seen: Seen<Removal>) {
  id = seen.value.id
  saved = db.junctions.get(id) else return
  round_names = db.rounds_stopping_at(id)
  if not round_names.is_empty() {
    fail calls.invalid(
      "{saved.details.name} is a stop on {round_names.join(" and on ")}, so it can't be removed."
    )
  }

  lane_ids = db.lanes.all_with_key(it => it.end, id).keys()
  seen.check_unchanged(Removal { id, name: saved.details.name, lane_count: lane_ids.size })
  remove_lanes(edit db, lane_ids)
  for driver_id, assignment in db.assignments.all().to_map() {
    if assignment.start == id or assignment.destination == id { db.assignments.remove(driver_id) }
  }

  db.junctions.remove(id)
}

// What an owner is asked about before the whole map is cleared, as when she's done with the sample.
pub data MapSize { junction_count: Int, lane_count: Int, round_count: Int = 0 }

export mutation remove_all(_: Staff, edit db: State, seen: Seen<MapSize>) {
  seen.check_unchanged(MapSize {
    junction_count: db.junctions.size(),
    lane_count: db.lanes.size(),
    round_count: db.rounds.size(),
  })

  for driver_id in db.lessons.all().keys() { db.lessons.remove(driver_id) }
  for id in db.rounds.all().keys() { db.rounds.remove(id) }
  for driver_id in db.assignments.all().keys() { db.assignments.remove(driver_id) }
  remove_lanes(edit db, db.lanes.all().keys())
  for id in db.junctions.all().keys() { db.junctions.remove(id) }
}

fn remove_lanes(edit db: State, ids: [Text]) {
  claim every id: Text {
    db.lanes.row(id) == if ids.has(id) { none } else { (old db).lanes.row(id) }
  }

  for id in ids { db.lanes.remove(id) }
}
