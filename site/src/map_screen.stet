// The map as it is now. Everyone may study it.
import ../../share/road_map { RoadMap }
import ../../src/account
import ../../src/map
import ../../src/sample
import ./layout { Shell }
import ./map_board { MapBoard, Selection }
import ./map_panels { JunctionPanel, LanePanel }

view MapScreen() at "/" in Shell {
  live me = await Server.account.me()
  live roads = await Server.map.current()
  var selection = Selection.nothing

  <title>"Map"</title>
  <header>
    <hgroup>
      <h1>"The map"</h1>
      <p>
        "{@roads.junctions.size.with_noun("junction", "junctions")} and "
        "{@roads.lanes.size.with_noun("lane", "lanes")}. The numbers are minutes."
      </p>
    </hgroup>
  </header>
  <div class="map-and-panel">
    <MapBoard roads={@roads} selection={edit @selection}/>
    <aside class="card stack" aria-label="Details">
      match @selection {
        :junction(id) => <JunctionPanel
          key={id}
          id={id}
          roads={@roads}
          selection={edit @selection}
        />
        :lane(id) => <LanePanel key={id} id={id} roads={@roads}/>
        :nothing => <Hints roads={@roads} may_edit={@me.is_owner}/>
      }
    </aside>
  </div>
}

view Hints(roads: RoadMap, may_edit: Bool) {
  if not roads.junctions.is_empty() {
    <h2>"Study the lanes"</h2>
    <p>"Choose a junction to see its landmark, and the lanes that meet there."</p>
    <p class="muted">"Arrows mark a one-way lane, and a cross marks one that's closed."</p>
  } else if may_edit {
    <h2>"The map is empty."</h2>
    <p>"Add the junctions that your drivers need to know, and then join them with lanes."</p>
    <button on.click={await Server.sample.load()}>"Load a sample district"</button>
  } else {
    <h2>"The map is empty."</h2>
    <p>"The owner hasn't entered any junctions yet."</p>
  }
}
