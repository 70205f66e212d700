// The drawing on the map screen, where junctions and lanes are chosen, and an owner moves them.
import ../../share/road_map { Junction, JunctionDetails, Point, RoadMap }
import ../../src/junctions
import ./drawing { JunctionDot, LaneLine, Sheet }
import ./geometry { Spot }
import ./junction_picker { Entry }
import ./labels

// What the panel beside the map is about.
pub type Selection =
  | nothing
  | junction(Text)
  | lane(Text)
  | new_junction(Point)
  | new_lane(from: Text, to: Entry)

// A junction that's being dragged. `pixels` is how far the pointer has gone in all.
data Drag { id: Text, at: Spot, pixels: F64 = 0.0 }

// A press that wanders no further than this is a click.
const click_slack = 5.0

// How far an arrow key moves a junction.
const nudge = 10.0

pub view MapBoard(roads: RoadMap, may_edit: Bool, edit selection: Selection) {
  var drag: Drag? = none
  var was_dragged = false  // The browser follows a drag with a click.

  // A junction is drawn where it was dropped while that's being saved.
  live shown = {
    var moved = copy roads
    for id, edit junction in moved.junctions {
      if Server.junctions.move.pending_for(id) is some(call) { junction.place = call.place }
      if @drag is some(held) and held.id == id and held.pixels > click_slack {
        junction.place = held.at.nearest_point()
      }
    }

    moved
  }

  live lines = geometry.curves(@shown)
  live names = labels.among_lanes(@shown, @lines)
  live chosen = @selection.junctions(roads)

  // A click that misses a new lane's other end mustn't close its form.
  live can_choose_lane = @selection is not :new_lane(_, _)

  fn choose(id: Text) {
    @selection = match @selection {
      :new_lane(from, _) if from == id => return
      :new_lane(from, _) => :new_lane(from, Entry.picked(id, roads))
      else => :junction(id)
    }
  }

  fn place_new_junction(pointer: PointerEvent) {
    if @selection is :new_junction(_) {
      @selection = :new_junction(spot_under(pointer).nearest_point())
    }
  }

  fn follow(pointer: PointerEvent) {
    edit held = @drag else return
    held.at = spot_under(pointer)
    held.pixels += pointer.dx.abs() + pointer.dy.abs()
  }

  fn drop() {
    held = @drag.take() else return
    @was_dragged = held.pixels > click_slack
    if @was_dragged { Server.junctions.move(held.id, held.at.nearest_point()) }
  }

  // While a new junction is being placed, the sheet takes a click on another one too.
  fn click(pointer: PointerEvent, id: Text) {
    // A screen reader's click has no count, and no press comes before it.
    if @was_dragged and pointer.click_count > 0 {
      pointer.stop_propagation()
    } else if @selection is not :new_junction(_) {
      choose(id)
    }
  }

  fn press_key(key: KeyEvent, id: Text, place: Point) {
    (across, down) = match key.key {
      "Enter" | " " => {
        key.prevent_default()
        return choose(id)
      }
      "ArrowLeft" if may_edit => (-nudge, 0.0)
      "ArrowRight" if may_edit => (nudge, 0.0)
      "ArrowUp" if may_edit => (0.0, -nudge)
      "ArrowDown" if may_edit => (0.0, nudge)
      else => return
    }

    key.prevent_default()
    key.stop_propagation()
    Server.junctions.move(
      id,
      Spot { x: F64(place.x) + across, y: F64(place.y) + down }.nearest_point(),
    )
  }

  <Sheet
    label="Map"
    id="board"
    role="presentation"
    class.placing={@selection is :new_junction(_)}
    on.pointermove={follow(event)}
    on.click={place_new_junction(event)}
  >
    for id, lane in @shown.lanes key id {
      curve = @lines.get(id) else continue
      <LaneLine
        details={lane.details}
        curve={curve}
        class.pickable={@can_choose_lane}
        class.selected={@selection == :lane(id)}
        role="presentation"
        on.click={if @can_choose_lane { @selection = :lane(id) }}
      />
    }
    for id, junction in @shown.junctions key id {
      <JunctionDot
        junction={junction}
        name_at={@names.get(id)}
        class="pickable"
        class.selected={@chosen.has(id)}
        role="button"
        tabindex="0"
        aria-label="Junction {junction.details.name}"
        on.pointerdown={
          if not may_edit { return }
          event.stop_propagation()  // so that the sheet doesn't pan
          @drag = Drag { id, at: Spot(junction.place) }
        }
        on.pointermove={}
        on.pointerup={drop()}
        on.pointercancel={@drag = none}
        on.click={click(event, id)}
        on.keydown={press_key(event, id, junction.place)}
      />
    }
    if @selection is :new_junction(place) {
      details = JunctionDetails { name: "New junction", landmark: "" }
      <JunctionDot junction={Junction { details, place }} sign="+" class="selected"/>
    }
  </Sheet>
}

// Takes an event from the sheet itself.
fn spot_under(pointer: PointerEvent) -> Spot {
  scale = F64(road_map.width) / pointer.width
  Spot { x: pointer.x * scale, y: pointer.y * scale }
}

fn Selection.junctions(self, roads: RoadMap) -> List<Text> {
  match self {
    :junction(id) => [id]
    :new_lane(from, to) => if to.junction(roads) is some(end) { [from, end] } else { [from] }
    else => []
  }
}
