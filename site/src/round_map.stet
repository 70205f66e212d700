// A round on the map.
import ../../share/road_map { RoadMap, Way }
import ./drawing { Badge, JunctionDot, LaneLine, RouteLine, Sheet }
import ./geometry
import ./labels

// The number of the next stop at this junction, once `behind` of them have been made.
pub fn stop_sign(stops: [Text], junction_id: Str, behind: Int = 0) -> Text {
  for i, id in stops {
    if i >= behind and id == junction_id { return "{i + 1}" }
  }

  ""
}

pub view RoundMap(
  roads: RoadMap,
  stops: List<Text>,
  route: List<Way> = [],
  selected: Text? = none,
  may_pick: Bool = false,
  on.pick: Text,
) {
  live lines = geometry.curves(roads)
  live placed = labels.among_lanes(roads, @lines)

  <Sheet label="The round's stops" id="round">
    for id, lane in roads.lanes key id {
      curve = @lines.get(id) else continue
      <LaneLine details={lane.details} curve={curve} minutes_at={@placed.minutes[id]}/>
    }
    for i, way in route key i {
      curve = geometry.curve_of(way, roads, @lines) else continue
      <RouteLine curve={curve}>
        <Badge at={@placed.minutes[way.lane]} text="{way.minutes}"/>
      </RouteLine>
    }
    for id, junction in roads.junctions key id {
      <JunctionDot
        junction={junction}
        name_at={@placed.names.get(id)}
        sign={stop_sign(stops, id)}
        class.stop={stops.has(id)}
        class.selected={id == selected}
        class.pickable={may_pick}
        role="presentation"
        on.click={on.pick(id)}
      />
    }
  </Sheet>
}
