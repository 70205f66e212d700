import test_tabs
import server/scenarios { anonymous }
import ./account { owner }
import ./main { play }
import ./people { driver }
import ./village { change_lane, draw_village, junction_id }

test "a new server has an empty map, which a visitor can't see" with scenarios, test_tabs {
  play(() => {
    expect driver("ann").open_tab("/").is_visible("The map is empty.")
    expect anonymous().send(Server.map.current()) fails e and e.kind is :signed_out
  })
}

test "a junction is cut off if there's no way in, or no way out" with scenarios {
  play(() => {
    olive = owner()
    draw_village(olive)
    expect olive.send(Server.map.cut_off()).is_empty()
    change_lane(olive, "Farm Track", 2, each(:forward, :backward, :closed))
    expect olive.send(Server.map.cut_off()) == [junction_id(olive, "Farm")]
  })
}
