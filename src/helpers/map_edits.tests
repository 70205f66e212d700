// Changing the map and reading it back, by the names of its junctions and lanes.
import calls { Edit, Seen }
import server/scenarios { TestClient }
import ../../share/road_map { JunctionDetails, LaneDetails, Minutes, Name, Point, Traffic }
import ../junctions { Removal }
import ../lanes
import ../map

pub fn add_junction(owner: TestClient, name: Name, x: Int, y: Int) {
  details = JunctionDetails { name, landmark: "The {name.lower_ascii()} sign" }
  _ = owner.send(Server.junctions.add(Point { x, y }, details))
}

pub fn rename_junction(owner: TestClient, id: Str, name: Name) {
  was = copy owner.send(Server.map.current()).junctions[id].details
  _ = owner.send(Server.junctions.update(id, Edit.of(was, JunctionDetails { ..was, name })))
}

// What an owner is asked about before this junction is removed.
pub fn seen_removal(asker: TestClient, name: Str) -> Seen<Removal> {
  id = junction_id(asker, name)
  lane_count = asker.send(Server.map.current()).lanes.count((_, lane) => lane.touches(id))
  Seen.of(Removal { id, name, lane_count })
}

pub fn remove_junction(owner: TestClient, name: Str) {
  owner.send(Server.junctions.remove(seen_removal(owner, name)))
}

pub fn add_lane(
  owner: TestClient,
  name: Name,
  from: Str,
  to: Str,
  minutes: Minutes,
  traffic: Traffic = :both_ways,
) {
  (from_id, to_id) = (junction_id(owner, from), junction_id(owner, to))
  _ = owner.send(Server.lanes.add(from_id, to_id, LaneDetails { name, minutes, traffic }))
}

pub fn change_lane(owner: TestClient, name: Name, minutes: Minutes, traffic: Traffic = :both_ways) {
  change = Edit.of(lane_details(owner, name), LaneDetails { name, minutes, traffic })
  _ = owner.send(Server.lanes.update(lane_id(owner, name), change))
}

pub fn junction_id(asker: TestClient, name: Str) -> Text {
  for id, junction in asker.send(Server.map.current()).junctions {
    if junction.details.name == name { return id }
  }

  panic("there's no junction called {name}")
}

pub fn lane_id(asker: TestClient, name: Str) -> Text {
  for id, lane in asker.send(Server.map.current()).lanes {
    if lane.details.name == name { return id }
  }

  panic("there's no lane called {name}")
}

pub fn lane_details(asker: TestClient, name: Str) -> LaneDetails {
  copy asker.send(Server.map.current()).lanes[lane_id(asker, name)].details
}

pub fn place_of(asker: TestClient, name: Str) -> Point {
  asker.send(Server.map.current()).junctions[junction_id(asker, name)].place
}

// A real browser puts the pointer on a whole pixel, which is more than one of the map's units.
pub fn is_near(asker: TestClient, name: Str, x: Int, y: Int) -> Bool {
  place = place_of(asker, name)
  (place.x - x).abs() <= 2 and (place.y - y).abs() <= 2
}
