// How an owner changes the map's lanes.
import calls { Edit, Seen }
import server/backend { Staff, Tx }
import ../share/road_map { Lane, LaneDetails }
import ./junctions
import ../share/place_names
import ./state { State }

// A driver picks a turn by the lane's name and where it leads, so one of those has to differ.
fn check_can_be_told_apart(db: State, id: Str, lane: Lane) {
  name = place_names.key(lane.details.name)
  for row in db.lanes.all_with_key(it => it.end, lane.from) {
    other = row.value()
    if row.key() != id and other.touches(lane.to) and place_names.key(other.details.name) == name {
      fail calls.invalid("A lane with that name already joins these junctions.", field: "name")
    }
  }
}

export mutation add(
  _: Staff,
  edit db: State,
  edit tx: Tx,
  from: Text,
  to: Text,
  details: LaneDetails,
) -> Text {
  _ = (junctions.find(db, from), junctions.find(db, to))
  if from == to {
    fail calls.invalid("A lane has to lead to another junction.", field: "to")
  }

  (id, lane) = (tx.new_id(), Lane { from, to, details })
  check_can_be_told_apart(db, id, lane)
  db.lanes.insert(id, lane)
  id
}

export mutation update(
  _: Staff,
  edit db: State,
  id: Text,
  change: Edit<LaneDetails>,
) -> LaneDetails {
  saved = db.lanes.get(id) else fail calls.not_found("That lane has been removed from the map.")
  lane = Lane { ..saved, details: change.over(saved.details) }
  check_can_be_told_apart(db, id, lane)
  db.lanes.put(id, lane)
  lane.details
}

export mutation remove(_: Staff, edit db: State, id: Text, seen: Seen<LaneDetails>) {
  saved = db.lanes.get(id) else return
  seen.check_unchanged(saved.details)
  db.lanes.remove(id)
}
