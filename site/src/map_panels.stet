// The panels beside the map, for the junction or the lane that's chosen.
import ../../share/road_map { Lane, RoadMap }
import ./map_board { Selection }

pub view JunctionPanel(id: Text, roads: RoadMap, edit selection: Selection) {
  if roads.junctions.get(id) is some(junction) {
    <hgroup><h2>{junction.details.name}</h2><p>{junction.details.landmark}</p></hgroup>
    <ul class="list lanes-here">
      for lane_id, lane in roads.lanes if lane.touches(id) key lane_id {
        <li>
          <div>
            <button class="link" on.click={@selection = :lane(lane_id)}>{lane.details.name}</button>
            <small>{seen_from(id, lane, roads)}</small>
          </div>
          <span class="number">"{lane.details.minutes} min"</span>
        </li>
      }
    </ul>
  } else {
    <p>"That junction has been removed from the map."</p>
  }
}

// Where a lane goes, for someone who is at one of its ends.
fn seen_from(junction_id: Str, lane: Lane, roads: RoadMap) -> Text {
  is_at_start = lane.from == junction_id
  other = roads.junction_name(if is_at_start { lane.to } else { lane.from })
  match (lane.details.traffic, is_at_start) {
    (:both_ways, _) => "to {other}"
    (:closed, _) => "to {other}, closed"
    (:forward, true) | (:backward, false) => "one way to {other}"
    else => "one way from {other}"
  }
}

pub view LanePanel(id: Text, roads: RoadMap) {
  if roads.lanes.get(id) is some(lane) {
    <hgroup>
      <h2>{lane.details.name}</h2>
      <p>"{roads.junction_name(lane.from)} – {roads.junction_name(lane.to)}"</p>
    </hgroup>
    <p>
      "{lane.details.minutes} min. {traffic_text(lane.details.traffic, roads.junction_name(lane.from), roads.junction_name(lane.to))}."
    </p>
  } else {
    <p>"That lane has been removed from the map."</p>
  }
}

pub fn traffic_text(traffic: road_map.Traffic, from: Str, to: Str) -> Text {
  match traffic {
    :both_ways => "Both ways"
    :forward => "One way, to {to}"
    :backward => "One way, to {from}"
    :closed => "Closed"
  }
}
