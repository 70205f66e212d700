// An owner can set a driver's next journey, such as one that she'll really have to make.
import calls { Seen }
import server/backend { Staff }
import ../share/legs { Leg }
import ./junctions
import ./routing
import ./state { Assignment, State }

export mutation set(_: Staff, edit db: State, driver_id: Text, start: Text, destination: Text) {
  if not db.names.has(driver_id) { fail calls.not_found("There's no such driver.") }
  if db.assignments.has(driver_id) {
    fail calls.invalid("A journey has already been set for her. Cancel it to set another.")
  }

  _ = (junctions.find(db, start), junctions.find(db, destination))
  assignment = Assignment.of(Leg { start, destination })
    else fail calls.invalid("Choose somewhere other than the start.", field: "destination")
  if not routing.has_route(db.road_map(), assignment) {
    fail calls.invalid("No open lanes lead there from the start.", field: "destination")
  }

  db.assignments.insert(driver_id, assignment)
}

// allow(mass-assignment): it's only compared.
export mutation cancel(_: Staff, edit db: State, driver_id: Text, seen: Seen<Leg>) {
  // It cancels the journey that the owner was looking at, and no other.
  spec waiting = (old db).assignments.row(driver_id)
  claim if succeeds { db.assignments.row(driver_id) is none }
  claim if waiting?.start != seen.value.start or waiting?.destination != seen.value.destination {
    db.assignments.row(driver_id) == waiting
  }

  seen.check_unchanged(db.assignments.get(driver_id) else return)
  db.assignments.remove(driver_id)
}
