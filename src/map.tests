import test_tabs
import server/scenarios { anonymous }
import ./main { play }
import ./people { driver }

test "a new server has an empty map, which a visitor can't see" with scenarios, test_tabs {
  play(() => {
    expect driver("ann").open_tab("/").is_visible("The map is empty.")
    expect anonymous().send(Server.map.current()) fails e and e.kind is :signed_out
  })
}
