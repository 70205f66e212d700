// The drawing on the map screen, where junctions and lanes are chosen, and an owner moves them.
import ../../share/road_map { Junction, JunctionDetails, Point, RoadMap }
import ../../src/junctions
import ./drawing { JunctionDot, LaneLine, Sheet }
import ./geometry { Spot }
import ./junction_picker { Entry }
import ./map_layout { MapLayout }

// What the panel beside the map is about.
pub type Selection =
  | nothing
  | junction(Text)
  | lane(Text)
  | new_junction(Point)
  | new_lane(from: Text, to: Entry)

// A press on a junction, which `began` at a pixel of the window. Once it's a drag, it's `at` a spot
// on the map.
data Press { id: Text, began: (F64, F64), at: Spot? = none }

// A press that wanders no more pixels than this is a click, or a tap.
const click_slack = 5.0
const tap_slack = 10.0

// How far an arrow key moves a junction.
const nudge = 10.0

pub view MapBoard(roads: RoadMap, may_edit: Bool, edit selection: Selection) {
  var presses = Map<Int, Press>()  // by pointer, since each finger has its own
  var was_dragged = false          // The browser follows a drag with a click.

  // A junction is drawn where it was dropped while that's being saved.
  live shown = {
    var moved = copy roads
    for id, edit junction in moved.junctions {
      if Server.junctions.move.pending_for(id) is some(call) { junction.place = call.place }
      for _, press in @presses {
        if press.id == id and press.at is some(spot) { junction.place = spot.nearest_point() }
      }
    }

    moved
  }

  live layout = MapLayout(@shown)
  live chosen = @selection.junctions(roads)

  // A click that misses a new lane's other end mustn't close its form.
  live can_choose_lane = @selection is not :new_lane(_, _)

  fn choose(id: Text) {
    @selection = match @selection {
      :new_lane(from, _) if from == id => return
      :new_lane(from, _) => :new_lane(from, Entry.picked(id, roads))
      else => :junction(id)
    }
  }

  fn place_new_junction(pointer: PointerEvent) {
    if @selection is :new_junction(_) {
      @selection = :new_junction(spot_under(pointer).nearest_point())
    }
  }

  fn follow(pointer: PointerEvent) {
    edit press = @presses.get(pointer.id) else return
    pixels = (pointer.client_x - press.began.0).hypot(pointer.client_y - press.began.1)
    slack = if pointer.touch { tap_slack } else { click_slack }
    if press.at is not none or pixels > slack { press.at = spot_under(pointer) }
  }

  fn drop(pointer: PointerEvent) {
    press = @presses.swap_remove(pointer.id) else return
    @was_dragged = press.at is not none
    if press.at is some(spot) { Server.junctions.move(press.id, spot.nearest_point()) }
  }

  // While a new junction is being placed, the sheet takes a click on another one too.
  fn click(pointer: PointerEvent, id: Text) {
    // A screen reader's click has no count, and no press comes before it.
    if @was_dragged and pointer.click_count > 0 {
      pointer.stop_propagation()
    } else if @selection is not :new_junction(_) {
      choose(id)
    }
  }

  fn press_key(key: KeyEvent, id: Text, place: Point) {
    (across, down) = match key.key {
      "Enter" | " " => {
        key.prevent_default()
        return choose(id)
      }
      "ArrowLeft" if may_edit => (-nudge, 0.0)
      "ArrowRight" if may_edit => (nudge, 0.0)
      "ArrowUp" if may_edit => (0.0, -nudge)
      "ArrowDown" if may_edit => (0.0, nudge)
      else => return
    }

    key.prevent_default()
    key.stop_propagation()
    Server.junctions.move(
      id,
      Spot { x: F64(place.x) + across, y: F64(place.y) + down }.nearest_point(),
    )
  }

  <Sheet
    label="Map"
    id="board"
    role="presentation"
    class.placing={@selection is :new_junction(_)}
    on.pointermove={follow(event)}
    on.pointerup={drop(event)}
    on.pointercancel={_ = @presses.swap_remove(event.id)}
    on.touchmove={
      // The browser would scroll instead, and it ignores touch-action on a part of a drawing.
      if not @presses.is_empty() { event.prevent_default() }
    }
    on.click={place_new_junction(event)}
  >
    for id, placed in @layout.lanes key id {
      <LaneLine
        placed={placed}
        class.pickable={@can_choose_lane}
        class.selected={@selection == :lane(id)}
        role="presentation"
        on.click={if @can_choose_lane { @selection = :lane(id) }}
      />
    }
    for id, junction in @shown.junctions key id {
      <JunctionDot
        junction={junction}
        name_at={@layout.names.get(id)}
        class="pickable"
        class.selected={@chosen.has(id)}
        role="button"
        tabindex="0"
        aria-label="Junction {junction.details.name}"
        on.pointerdown={
          if not may_edit or event.button != 0 { return }
          event.stop_propagation()  // so that the sheet doesn't pan
          @presses[event.id] = Press { id, began: (event.client_x, event.client_y) }
        }
        // Having this handler makes the junction keep the pointer until it's released, even off the
        // sheet. The moves then bubble up to `follow`.
        on.pointermove={}
        on.click={click(event, id)}
        on.keydown={press_key(event, id, junction.place)}
      />
    }
    if @selection is :new_junction(place) {
      details = JunctionDetails { name: "New junction", landmark: "" }
      <JunctionDot junction={Junction { details, place }} sign="+" class="selected"/>
    }
  </Sheet>
}

// Takes an event from the sheet itself.
fn spot_under(pointer: PointerEvent) -> Spot {
  scale = F64(road_map.width) / pointer.width
  Spot { x: pointer.x * scale, y: pointer.y * scale }
}

fn Selection.junctions(self, roads: RoadMap) -> List<Text> {
  match self {
    :junction(id) => [id]
    :new_lane(from, to) => if to.junction(roads) is some(end) { [from, end] } else { [from] }
    else => []
  }
}
