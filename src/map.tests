import test_tabs { css }
import server/scenarios { anonymous }
import ../share/road_map { Traffic }
import ./main { play }
import ./helpers/accounts { driver, owner }
import ./helpers/map_edits { add_junction, add_lane, change_lane, junction_id }
import ./helpers/village { draw_village }

test "a new server has an empty map, which a visitor can't see" with scenarios, test_tabs {
  play(() => {
    expect driver("ann").open_tab("/map").is_visible("The map is empty.")
    expect anonymous().send(Server.map.current()) fails e and e.kind is :signed_out
  })
}

test "a junction is cut off if there's no way in, or no way out" with scenarios {
  play(() => {
    olive = owner()
    draw_village(olive)
    expect olive.send(Server.map.cut_off()).is_empty()
    change_lane(olive, "Farm Track", 2, each(:forward, :backward, :closed))
    expect olive.send(Server.map.cut_off()) == [junction_id(olive, "Farm")]
  })
}

test "a driver studies a junction's landmark and lanes" with scenarios, test_tabs {
  play(() => {
    olive = owner()
    draw_village(olive)
    change_lane(olive, "Mill Lane", 3, :forward)
    change_lane(olive, "Towpath", 2, :backward)
    change_lane(olive, "Farm Track", 2, :closed)
    tab = driver("ann").open_tab("/map")
    expect tab.is_visible("5 junctions and 6 lanes. The numbers are minutes.")
    expect tab.texts(css(".lane-badge")) == ["2", "3", "4", "3", "2", "✕"]

    tab.click("Junction Mill")
    expect tab.is_visible("The mill sign")
    expect tab.texts(css(".lanes-here small"))
      == ["one way from Church", "one way to Bridge", "to Farm, closed"]
    expect tab.texts(css(".lanes-here .number")) == ["3 min", "2 min", "2 min"]
    tab.click(css(".lanes-here button", text: "Towpath"))
    expect tab.is_visible("2 min. One way, to Bridge.")
  })
}

test "the table lists every lane, and opens one" with scenarios, test_tabs {
  play(() => {
    olive = owner()
    draw_village(olive)
    change_lane(olive, "Towpath", 6, :backward)
    tab = olive.open_tab("/map")
    expect tab.texts(css("tbody button"))
      == ["Farm Track", "High Street", "Low Road", "Mill Lane", "Steep Hill", "Towpath"]
    expect tab.texts(css("tbody tr:last-child > *"))
      == ["Towpath", "Bridge", "Mill", "One way, to Bridge", "6"]
    tab.click("Show Towpath")
    expect tab.value("Minutes") == "6" and tab.texts(css(".lane.selected .lane-badge")) == ["6"]
  })
}

test "a one-way lane's arrows point its way, and lanes side by side bow apart"
    with scenarios, test_tabs {
  play(() => {
    olive = owner()
    add_junction(olive, "West", 100, 200)
    add_junction(olive, "East", 500, 200)
    (traffic, angle) = each((Traffic.forward, 90), (Traffic.backward, 270))
    add_lane(olive, "Top Road", "West", "East", 2, traffic)
    tab = olive.open_tab("/map")
    expect tab.count(css(".arrow[transform='rotate({angle})']")) == 2

    add_lane(olive, "Bottom Road", "East", "West", 3)
    tab.reload()
    expect tab.count(css(".tarmac[d*='Q 300 156']")) == 1
    expect tab.count(css(".tarmac[d*='Q 300 244']")) == 1
  })
}
