// The panel beside the map, which is about whatever is chosen there.
import icons { Icon }
import ../../share/road_map { Lane, RoadMap, Traffic }
import ../../src/sample
import ./junction_picker { Entry }
import ./map_board { Selection }
import ./map_forms { ClearMapButton, JunctionEditor, LaneEditor, NewJunctionForm, NewLaneForm }

pub view MapPanel(roads: RoadMap, may_edit: Bool, edit selection: Selection) {
  <aside id="panel" class="card stack" aria-label="Details" tabindex="-1">
    match @selection {
      :junction(id) if roads.junctions.has(id) => <JunctionPanel
        key={id}
        id={id}
        roads={roads}
        may_edit={may_edit}
        selection={edit @selection}
      />
      :lane(id) if roads.lanes.has(id) => <LanePanel
        key={id}
        id={id}
        roads={roads}
        may_edit={may_edit}
        on.close={@selection = :nothing}
      />
      :new_junction(place) => <NewJunctionForm
        place={place}
        on.add={@selection = :junction(value)}
        on.close={@selection = :nothing}
      />
      :new_lane(from, to) if roads.junctions.has(from) => <NewLaneForm
        from={from}
        to={to}
        roads={roads}
        on.change={@selection = :new_lane(from, value)}
        on.close={@selection = :junction(from)}
      />
      else => <Hints roads={roads} may_edit={may_edit}/>
    }
  </aside>
}

view Hints(roads: RoadMap, may_edit: Bool) {
  match (roads.junctions.is_empty(), may_edit) {
    (true, true) => {
      <h2>"The map is empty."</h2>
      <p>"Add the junctions that your drivers need to know, and then join them with lanes."</p>
      <button on.click={await Server.sample.load()}>"Load a sample district"</button>
    }
    (true, false) => {
      <h2>"The map is empty."</h2>
      <p>"The owner hasn't entered any junctions yet."</p>
    }
    (false, true) => {
      <h2>"Keep the map true"</h2>
      <p>
        "Choose a lane to change its time or close it. Choose a junction to edit it or add a lane, and drag it to move it."
      </p>
      <p class="muted">"A journey that has begun keeps the map that it began on."</p>
      <ClearMapButton roads={roads}/>
    }
    (false, false) => {
      <h2>"Study the lanes"</h2>
      <p>"Choose a junction to see its landmark and its lanes, or zoom in for the lanes' names."</p>
      <p class="muted">"Arrows mark a one-way lane, and a cross marks one that's closed."</p>
    }
  }
}

view JunctionPanel(id: Text, roads: RoadMap, may_edit: Bool, edit selection: Selection) {
  var is_editing = false
  live lane_ids = roads.lanes.keys().filter(lane_id => roads.lanes[lane_id].touches(id))

  details = roads.junctions.get(id)?.details else return

  if @is_editing {
    <JunctionEditor
      id={id}
      details={details}
      lane_count={@lane_ids.size}
      on.close={@is_editing = false}
    />
    return
  }

  <hgroup><h2>{details.name}</h2><p>{details.landmark}</p></hgroup>
  if @lane_ids.is_empty() { <p class="empty">"No lanes meet here yet."</p> }
  <ul class="list lanes-here">
    for lane_id in @lane_ids key lane_id {
      lane = roads.lanes.get(lane_id) else continue
      <li>
        <div>
          <button class="link" on.click={@selection = :lane(lane_id)}>{lane.details.name}</button>
          <small>{seen_from(id, lane, roads)}</small>
        </div>
        <span class="number">"{lane.details.minutes} min"</span>
      </li>
    }
  </ul>
  if may_edit {
    <div class="row">
      <button on.click={@selection = :new_lane(id, Entry.blank())}>
        <Icon name={icons.plus}/>"Add a lane"
      </button>
      <button class="ghost" on.click={@is_editing = true}><Icon name={icons.pencil}/>"Edit"</button>
    </div>
  }
}

// Where a lane goes, for someone who is at one of its ends.
fn seen_from(junction_id: Str, lane: Lane, roads: RoadMap) -> Text {
  is_at_start = lane.from == junction_id
  other = roads.junction_name(if is_at_start { lane.to } else { lane.from })
  match (lane.details.traffic, is_at_start) {
    (:both_ways, _) => "to {other}"
    (:closed, _) => "to {other}, closed"
    (:forward, true) | (:backward, false) => "one way to {other}"
    else => "one way from {other}"
  }
}

view LanePanel(id: Text, roads: RoadMap, may_edit: Bool, on.close) {
  lane = roads.lanes.get(id) else return
  (from, to) = (roads.junction_name(lane.from), roads.junction_name(lane.to))

  <hgroup><h2>{lane.details.name}</h2><p>"Between {from} and {to}"</p></hgroup>
  if may_edit {
    <LaneEditor id={id} lane={lane} roads={roads} on.close={on.close()}/>
  } else {
    <p>"{lane.details.minutes} min. {traffic_text(lane.details.traffic, from, to)}."</p>
  }
}

pub fn traffic_text(traffic: Traffic, from: Str, to: Str) -> Text {
  match traffic {
    :both_ways => "Both ways"
    :forward => "One way, to {to}"
    :backward => "One way, to {from}"
    :closed => "Closed"
  }
}
