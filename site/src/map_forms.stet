// An owner's forms, which go in the panel beside the map.
import calls
import editing { Draft }
import widgets/dialog
import widgets/toasts
import ../../share/road_map { JunctionDetails, Lane, LaneDetails, Point, RoadMap, Traffic }
import ../../src/junctions { MapSize, Removal }
import ../../src/lanes
import ../../src/rounds
import ./junction_picker { Entry, JunctionPicker }
import ./layout { Field }
import ./map_panels { traffic_text }

pub view NewJunctionForm(place: Point, on.add: Text, on.close) {
  var draft = Draft<JunctionDetails>.blank()

  <hgroup><h2>"New junction"</h2><p>"Click on the map to put it there."</p></hgroup>
  <form
    edits={edit @draft}
    key={1}
    on.submit={await on.add(await Server.junctions.add(place, form))}
  >
    <JunctionFields details={edit @draft}/>
    <footer>
      <button class="primary">"Add it"</button>
      <button type="button" on.click={on.close()}>"Cancel"</button>
    </footer>
  </form>
}

pub view JunctionEditor(id: Text, details: JunctionDetails, lane_count: Int, on.close) {
  var draft = Draft.of(details)
  live decision = calls.deciding_on(Removal { id, name: details.name, lane_count })

  fn remove() {
    detail = if lane_count == 0 {
      ""
    } else {
      "This also removes {lane_count.with_noun("lane", "lanes")}. Journeys that have begun keep them."
    }

    question = "Remove {details.name}?"
    if await dialog.confirm(question, detail: detail, accept: "Remove", is_destructive: true) {
      await Server.junctions.remove(@decision.seen)
      await on.close()
    }
  }

  <h2>"Edit junction"</h2>
  <form
    edits={edit @draft}
    key={id}
    on.submit={
      await Server.junctions.update(id, form)
      await on.close()
    }
  >
    <JunctionFields details={edit @draft}/>
    <footer>
      <button class="primary">"Save"</button>
      <button type="button" on.click={on.close()}>"Cancel"</button>
      <button type="button" class="ghost danger end" on.click={await remove()}>"Remove…"</button>
    </footer>
  </form>
}

view JunctionFields(edit details: Draft<JunctionDetails>) {
  <Field label="Name" value={edit @details.name} required autofocus autocomplete="off"/>
  <div>
    <label>
      "Landmark"
      <textarea placeholder="What a driver sees there" value={edit @details.landmark}></textarea>
    </label>
  </div>
}

pub view NewLaneForm(from: Text, to: Entry, roads: RoadMap, on.change: Entry, on.close) {
  live from_name = roads.junction_name(from)

  <hgroup>
    <h2>"New lane from {@from_name}"</h2>
    <p>"Click its other end on the map, or type that here."</p>
  </hgroup>

  // allow(unchecked-edit): it adds a lane, and `to` is only the end that she chose.
  <form
    on.submit={
      _ = await Server.lanes.add(from, form)
      await on.close()
    }
  >
    <JunctionPicker
      label="To"
      name="to"
      roads={roads}
      entry={to}
      excluded={from}
      on.change={on.change(value)}
    />
    <Field label="Name" name="name" required autocomplete="off"/>
    <Field label="Minutes" name="minutes" inputmode="numeric" required autocomplete="off"/>
    <label>
      "Traffic"
      <select name="traffic" value="both_ways">
        <TrafficOptions from={@from_name} to="the other end"/>
      </select>
    </label>
    <footer>
      <button class="primary">"Add it"</button>
      <button type="button" on.click={on.close()}>"Cancel"</button>
    </footer>
  </form>
}

pub view LaneEditor(id: Text, lane: Lane, roads: RoadMap, on.close) {
  var draft = Draft.of(lane.details)
  live decision = calls.deciding_on(lane.details)

  fn remove() {
    (question, detail) = ("Remove {lane.details.name}?", "Journeys that have begun keep it.")
    if await dialog.confirm(question, detail: detail, accept: "Remove", is_destructive: true) {
      await Server.lanes.remove(id, @decision.seen)
      await on.close()
    }
  }

  <form
    edits={edit @draft}
    key={id}
    on.submit={
      await Server.lanes.update(id, form)
      toasts.show("Saved, for journeys that begin from now on.", kind: :success)
    }
  >
    <Field label="Name" value={edit @draft.name} required autocomplete="off"/>
    <Field label="Minutes" value={edit @draft.minutes} inputmode="numeric" required/>
    <label>
      "Traffic"
      <select value={edit @draft.traffic}>
        <TrafficOptions from={roads.junction_name(lane.from)} to={roads.junction_name(lane.to)}/>
      </select>
    </label>
    <footer>
      <button class="primary">"Save"</button>
      <button type="button" class="ghost danger end" on.click={await remove()}>"Remove…"</button>
    </footer>
  </form>
}

pub view ClearMapButton(roads: RoadMap) {
  live round_count = Server.rounds.count()
  live size = MapSize {
    junction_count: roads.junctions.size,
    lane_count: roads.lanes.size,
    round_count: @round_count else 0,
  }

  live decision = calls.deciding_on(@size)

  fn clear() {
    count = @size.round_count
    detail = "Every junction and lane goes, along with which ones each driver knows. "
      + (if count > 0 { "This also removes {count.with_noun("round", "rounds")}. " } else { "" })
      + "Past journeys stay. This can't be undone."
    if await dialog.confirm(
      "Clear the whole map?",
      detail: detail,
      accept: "Clear it",
      is_destructive: true,
    ) {
      await Server.junctions.remove_all(@decision.seen)
    }
  }

  <button class="ghost danger small" disabled={@round_count is none} on.click={await clear()}>
    "Clear the map…"
  </button>
}

view TrafficOptions(from: Str, to: Str) {
  for traffic in Traffic.all key traffic {
    <option value={traffic.name}>{traffic_text(traffic, from, to)}</option>
  }
}
