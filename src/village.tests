// The map that most scenes use. It's small enough to work out every answer by hand.
//
//     Depot ---2--- Church ---3--- Mill ---2--- Farm
//       |             |             |
//       +-----3---- Bridge ----2----+       Church to Bridge takes 4.
//
// From Depot to Farm takes 7 minutes, by Church or by Bridge.
import calls { Edit }
import server/scenarios { TestClient }
import ../share/road_map { JunctionDetails, LaneDetails, Minutes, Name, Point, Traffic }
import ./junctions
import ./lanes
import ./map

pub fn draw_village(owner: TestClient) {
  add_junction(owner, "Depot", 100, 200)
  add_junction(owner, "Church", 400, 200)
  add_junction(owner, "Bridge", 400, 500)
  add_junction(owner, "Mill", 700, 200)
  add_junction(owner, "Farm", 900, 200)
  add_lane(owner, "High Street", "Depot", "Church", 2)
  add_lane(owner, "Low Road", "Depot", "Bridge", 3)
  add_lane(owner, "Steep Hill", "Church", "Bridge", 4)
  add_lane(owner, "Mill Lane", "Church", "Mill", 3)
  add_lane(owner, "Towpath", "Bridge", "Mill", 2)
  add_lane(owner, "Farm Track", "Mill", "Farm", 2)
}

pub fn add_junction(owner: TestClient, name: Name, x: Int, y: Int) {
  details = JunctionDetails { name, landmark: "The {name.lower_ascii()} sign" }
  _ = owner.send(Server.junctions.add(Point { x, y }, details))
}

pub fn rename_junction(owner: TestClient, id: Str, name: Name) {
  was = copy owner.send(Server.map.current()).junctions[id].details
  _ = owner.send(Server.junctions.update(id, Edit.of(was, JunctionDetails { ..was, name })))
}

pub fn add_lane(
  owner: TestClient,
  name: Name,
  from: Str,
  to: Str,
  minutes: Minutes,
  traffic: Traffic = :both_ways,
) {
  (from_id, to_id) = (junction_id(owner, from), junction_id(owner, to))
  _ = owner.send(Server.lanes.add(from_id, to_id, LaneDetails { name, minutes, traffic }))
}

pub fn change_lane(owner: TestClient, name: Name, minutes: Minutes, traffic: Traffic = :both_ways) {
  change = Edit.of(lane_details(owner, name), LaneDetails { name, minutes, traffic })
  _ = owner.send(Server.lanes.update(lane_id(owner, name), change))
}

pub fn junction_id(asker: TestClient, name: Str) -> Text {
  for id, junction in asker.send(Server.map.current()).junctions {
    if junction.details.name == name { return id }
  }

  panic("there's no junction called {name}")
}

pub fn lane_id(asker: TestClient, name: Str) -> Text {
  for id, lane in asker.send(Server.map.current()).lanes {
    if lane.details.name == name { return id }
  }

  panic("there's no lane called {name}")
}

pub fn lane_details(asker: TestClient, name: Str) -> LaneDetails {
  copy asker.send(Server.map.current()).lanes[lane_id(asker, name)].details
}
