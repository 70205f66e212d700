// The map as it is now. Everyone may study it, and an owner may change it.
import icons { Icon }
import ../../src/account
import ../../src/map
import ./geometry
import ./lane_table { LaneTable }
import ./layout { Shell }
import ./map_board { MapBoard, Selection }
import ./map_panels { MapPanel }

view MapScreen() at "/map" in Shell {
  live me = await Server.account.me()
  live roads = await Server.map.current()
  live cut_off = await Server.map.cut_off()
  var selection = Selection.nothing

  <title>"Map"</title>
  <header>
    <hgroup>
      <h1>"The map"</h1>
      <p>
        "{@roads.junctions.size.with_noun("junction", "junctions")} and "
        "{@roads.lanes.size.with_noun("lane", "lanes")}. The numbers are minutes."
      </p>
    </hgroup>
    if @me.is_owner {
      <button on.click={@selection = :new_junction(geometry.clearing(@roads))}>
        <Icon name={icons.map_pin_plus}/>"Add a junction"
      </button>
    }
  </header>
  if @me.is_owner and not @cut_off.is_empty() {
    <p class="alert warning">
      "A driver couldn't get both to and from these, so check their lanes: "
      "{@cut_off.map(id => @roads.junction_name(id)).join(", ")}."
    </p>
  }
  <div class="main-and-panel">
    <MapBoard roads={@roads} may_edit={@me.is_owner} selection={edit @selection}/>
    <MapPanel roads={@roads} may_edit={@me.is_owner} selection={edit @selection}/>
  </div>
  if not @roads.lanes.is_empty() {
    <h2>"All lanes"</h2>
    <LaneTable
      roads={@roads}
      on.choose={
        @selection = :lane(value)
        Window.focus("panel")
      }
    />
  }
}
