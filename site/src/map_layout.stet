// Where everything goes on a drawing that has every lane. The lanes' lines come first, then their
// minutes, and last the junctions' names, which keep clear of those.
import ../../share/road_map { Lane, RoadMap }
import ./geometry { Curve, Spot }
import ./minute_labels
import ./name_labels

pub data PlacedLane { lane: Lane, curve: Curve, minutes_at: Spot }

// Both are by id.
pub data MapLayout { lanes: Map<Text, PlacedLane>, names: Map<Text, Spot> }

pub fn MapLayout.new(roads: RoadMap) -> MapLayout {
  lines = geometry.curves(roads)
  minutes = minute_labels.place(roads, lines)
  var lanes = Map<Text, PlacedLane>()
  for id, lane in roads.lanes {
    lanes[id] = PlacedLane { lane, curve: lines.get(id) else continue, minutes_at: minutes[id] }
  }

  MapLayout { lanes, names: name_labels.among_lanes(roads, lines, minutes) }
}
