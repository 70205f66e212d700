// An owner can set a driver's next journey, such as a run that she'll really have to make.
import calls { Seen }
import server/backend { Staff }
import ./junctions
import ./state { Assignment, State }

export mutation set(_: Staff, edit db: State, driver_id: Text, start: Text, destination: Text) {
  if not db.names.has(driver_id) { fail calls.not_found("There's no such driver.") }
  if db.assignments.has(driver_id) {
    fail calls.invalid("A journey has already been set for her. Cancel it to set another.")
  }

  _ = (junctions.find(db, start), junctions.find(db, destination))
  if start == destination {
    fail calls.invalid("Choose somewhere other than the start.", field: "destination")
  }

  assignment = Assignment { start, destination }
  if not assignment.errand().has_route(db.road_map()) {
    fail calls.invalid("No open lanes lead there from the start.", field: "destination")
  }

  db.assignments.insert(driver_id, assignment)
}

// Which journey a screen shows as set, by its junctions' ids.
pub data Ends { start: Text, destination: Text }

export mutation cancel(_: Staff, edit db: State, driver_id: Text, seen: Seen<Ends>) {
  // It cancels the journey that the owner was looking at, and no other.
  spec waiting = (old db).assignments.row(driver_id)
  claim if succeeds { db.assignments.row(driver_id) is none }
  claim if waiting?.start != seen.value.start or waiting?.destination != seen.value.destination {
    db.assignments.row(driver_id) == waiting
  }

  Assignment { start, destination } = db.assignments.get(driver_id) else return
  seen.check_unchanged(Ends { start, destination })
  db.assignments.remove(driver_id)
}
