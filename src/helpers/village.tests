// The map that most scenes use. It's small enough to work out every answer by hand.
//
//     Depot ---2--- Church ---3--- Mill ---2--- Farm
//       |             |             |
//       +-----3---- Bridge ----2----+       Church to Bridge takes 4.
//
// From Depot to Farm takes 7 minutes, by Church or by Bridge.
import server/scenarios { TestClient }
import ../drill
import ./accounts { owner }
import ./drivers { Driver, new_driver }
import ./map_edits { add_junction, add_lane }

pub fn draw_village(owner: TestClient) {
  add_junction(owner, "Depot", 100, 200)
  add_junction(owner, "Church", 400, 200)
  add_junction(owner, "Bridge", 400, 500)
  add_junction(owner, "Mill", 700, 200)
  add_junction(owner, "Farm", 900, 200)
  add_lane(owner, "High Street", "Depot", "Church", 2)
  add_lane(owner, "Low Road", "Depot", "Bridge", 3)
  add_lane(owner, "Steep Hill", "Church", "Bridge", 4)
  add_lane(owner, "Mill Lane", "Church", "Mill", 3)
  add_lane(owner, "Towpath", "Bridge", "Mill", 2)
  add_lane(owner, "Farm Track", "Mill", "Farm", 2)
}

// Draws the village, and returns its owner and a new driver.
pub fn olive_and_ann() -> (TestClient, Driver) {
  olive = owner()
  draw_village(olive)
  (olive, new_driver("ann"))
}

// She then knows Mill, is learning Bridge, has missed Church, and hasn't had a turn at Depot.
pub fn drive_three_journeys(ann: Driver) {
  _ = ann.set_out("Church", "Farm", ["Mill Lane", "Farm Track"])
  _ = ann.set_out("Church", "Farm", ["Steep Hill", "Towpath", "Farm Track"])
  ann.client.send(Server.drill.give_up(ann.set_out("Farm", "Depot", ["Farm Track"])))
}
