// The map as it is now.
import ../../src/map
import ./layout { Shell }

view MapScreen() at "/" in Shell {
  live roads = await Server.map.current()

  <title>"Map"</title>
  <h1>"Map"</h1>
  if @roads.junctions.is_empty() { <p class="empty">"The map is empty."</p> }
}
