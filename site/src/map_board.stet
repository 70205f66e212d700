// The drawing on the map screen, where junctions and lanes are chosen.
import ../../share/road_map { RoadMap }
import ./drawing { JunctionDot, LaneLine, Sheet }
import ./geometry

// What the panel beside the map is about.
pub type Selection = nothing | junction(Text) | lane(Text)

pub view MapBoard(roads: RoadMap, edit selection: Selection) {
  live lines = geometry.curves(roads)

  <Sheet label="Map" id="board">
    for id, lane in roads.lanes key id {
      curve = @lines.get(id) else continue
      <LaneLine
        details={lane.details}
        curve={curve}
        class="pickable"
        class.selected={@selection == :lane(id)}
        role="presentation"
        on.pointerdown={event.stop_propagation()}
        on.click={@selection = :lane(id)}
      />
    }
    for id, junction in roads.junctions key id {
      <JunctionDot
        junction={junction}
        class="pickable"
        class.selected={@selection == :junction(id)}
        role="button"
        tabindex="0"
        aria-label="Junction {junction.details.name}"
        on.pointerdown={event.stop_propagation()}
        on.click={@selection = :junction(id)}
        on.keydown.enter={@selection = :junction(id)}
      />
    }
  </Sheet>
}
