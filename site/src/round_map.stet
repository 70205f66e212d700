// A round on the map.
import ../../share/road_map { RoadMap, Way }
import ./drawing { AllLanes, JunctionDot, RouteOverLane, Sheet }
import ./geometry
import ./map_layout { MapLayout }

// The number of the next stop at this junction, once `behind` of them have been made.
pub fn stop_sign(stops: [Text], junction_id: Str, behind: Int = 0) -> Text {
  for i, id in stops {
    if i >= behind and id == junction_id { return "{i + 1}" }
  }

  ""
}

pub view RoundMap(
  roads: RoadMap,
  stops: List<Text>,
  route: List<Way> = [],
  selected: Text? = none,
  may_pick: Bool = false,
  on.pick: Text,
) {
  live layout = MapLayout(roads)

  <Sheet label="The round's stops" id="round">
    <AllLanes layout={@layout}/>
    for i, way in route key i {
      <RouteOverLane way={way} layout={@layout}/>
    }
    for id, junction in roads.junctions key id {
      <JunctionDot
        junction={junction}
        name_at={@layout.names.get(id)}
        sign={stop_sign(stops, id)}
        class.stop={stops.has(id)}
        class.selected={id == selected}
        class.pickable={may_pick}
        role="presentation"
        on.click={on.pick(id)}
      />
    }
  </Sheet>
}
