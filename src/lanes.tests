import test_tabs { BrowserTab, css }
import server/scenarios { TestClient }
import ./main { play }
import ./map
import ./helpers/accounts { driver, owner }
import ./helpers/map_edits { add_lane, change_lane, junction_id, lane_details, lane_id }
import ./helpers/pages { click_at }
import ./helpers/village { draw_village }

with scenarios

test "a lane joins two different junctions that are on the map" {
  play(() => {
    olive = owner()
    draw_village(olive)
    expect add_lane(olive, "Loop", "Mill", "Mill", 1) fails e
      and e.message == "A lane has to lead to another junction."
    details = LaneDetails { name: "Lost Lane", minutes: 1 }
    expect olive.send(Server.lanes.add(junction_id(olive, "Mill"), "gone", details)) fails e
      and e.message == "That junction has been removed from the map."
  })
}

test "a road may keep its name past a junction, but two lanes side by side need their own" {
  play(() => {
    olive = owner()
    draw_village(olive)
    add_lane(olive, "High Street", "Church", "Mill", 9)
    expect add_lane(olive, "high street", "Church", "Depot", 9) fails e
      and e.message == "A lane with that name already joins these junctions."
  })
}

test "a lane isn't changed or removed from a screen that's out of date" {
  play(() => {
    olive = owner()
    draw_village(olive)
    (id, was) = (lane_id(olive, "Towpath"), lane_details(olive, "Towpath"))
    change_lane(olive, "Towpath", 8)
    expect olive.send(Server.lanes.update(id, Edit.of(was, LaneDetails {
      ..was,
      minutes: 1,
    }))) fails _

    expect olive.send(Server.lanes.remove(id, Seen.of(was))) fails e
      and e.code == "changed_elsewhere"
    expect lane_details(olive, "Towpath").minutes == 8
  })
}

test "a driver can't add, change or remove a lane" {
  play(() => {
    draw_village(owner())
    ann = driver("ann")
    removing = Server.lanes.remove(lane_id(ann, "Towpath"), Seen.of(lane_details(ann, "Towpath")))
    expect add_lane(ann, "Short Cut", "Depot", "Farm", 1) fails e and e.kind is :forbidden
    expect change_lane(ann, "Towpath", 1) fails e and e.kind is :forbidden
    expect ann.send(removing) fails e and e.kind is :forbidden
  })
}

// ## Through the page

test "an owner adds a lane, by typing or clicking its other end" with test_tabs {
  play(() => {
    olive = owner()
    draw_village(olive)
    tab = olive.open_tab("/map")
    tab.click("Junction Bridge")
    tab.click("Add a lane")
    tab.type("Name", "Ford Lane")
    if each(true, false) { tab.click("Junction Farm") } else { tab.type("To", "Farm") }
    tab.type("Minutes", "0")
    tab.type("Traffic", "forward")
    tab.click("Add it")
    expect tab.is_visible("Enter a whole number of minutes, from 1 to 120.")
    tab.type("Minutes", "5")
    tab.click("Add it")
    expect tab.texts(css(".lanes-here small")).last() == "one way to Farm"
    expect tab.texts(css(".lanes-here .number")) == ["3 min", "4 min", "2 min", "5 min"]
  })
}

// Fills in all of a new lane from Bridge but its other end.
fn begin_ford_lane(olive: TestClient) -> BrowserTab {
  draw_village(olive)
  tab = olive.open_tab("/map")
  tab.click("Junction Bridge")
  tab.click("Add a lane")
  tab.type("Name", "Ford Lane")
  tab.type("Minutes", "7")
  tab
}

fn end_of_ford_lane(olive: TestClient) -> Text {
  roads = olive.send(Server.map.current())
  roads.junction_name(roads.lanes[lane_id(olive, "Ford Lane")].to)
}

test "a new lane goes to the junction that's clicked again, after another was typed"
    with test_tabs {
  play(() => {
    olive = owner()
    tab = begin_ford_lane(olive)
    tab.click("Junction Farm")
    tab.type("To", "Depot")
    tab.click("Junction Farm")
    tab.click("Add it")
    expect end_of_ford_lane(olive) == "Farm"
  })
}

test "the map marks an end that's typed back in, after another was picked" with test_tabs {
  play(() => {
    tab = begin_ford_lane(owner())
    tab.click("Junction Farm")
    tab.type("To", "Dep")
    tab.press("enter")
    tab.type("To", "Farm")
    expect tab.texts(css(".junction.selected .name")) == ["Bridge", "Farm"]
  })
}

test "a click that misses the other end, and hits a lane, loses no typing" with test_tabs {
  play(() => {
    olive = owner()
    tab = begin_ford_lane(olive)
    click_at(tab, 860.0, 200.0)
    expect tab.texts(css("#panel h2")) == ["New lane from Bridge"]
    tab.click("Junction Farm")
    tab.click("Add it")
    expect end_of_ford_lane(olive) == "Farm"
  })
}

table End | title: Str {
  depot   | "Depot"
  farm    | "Farm"
}

type FormStep = click_end(End) | type_end(End) | pick_end(End) | click_start | click_lane

test "whatever she clicks or types, a new lane has her typing and the last end that she chose" (
  steps: [FormStep; 4],
) with test_tabs {
  set_time_limit(2m)
  play(() => {
    olive = owner()
    tab = begin_ford_lane(olive)
    var chosen = End.farm
    tab.click("Junction Farm")
    for step in steps {
      match step {
        :click_end(end) => tab.click("Junction {end.title}")
        :type_end(end) => tab.type("To", end.title)
        :pick_end(end) => {
          tab.type("To", end.title.first_bytes(3))
          tab.press("enter")
        }
        :click_start => tab.click("Junction Bridge")
        :click_lane => tab.click(css(".lane-badge", text: "4"))
      }

      if step is :click_end(end) | :type_end(end) | :pick_end(end) { chosen = end }
      scenarios.wait(1s)  // A double click would zoom in, and put an end out of view.
    }

    tab.focus("Name")
    expect tab.texts(css(".junction.selected .name")).sorted() == ["Bridge", chosen.title]
    tab.click("Add it")
    expect end_of_ford_lane(olive) == chosen.title and lane_details(olive, "Ford Lane").minutes == 7
  })
}

test "an owner retimes a lane, closes it and removes it, and a driver's map follows"
    with test_tabs {
  play(() => {
    olive = owner()
    draw_village(olive)
    (tab, anns) = (olive.open_tab("/map"), driver("ann").open_tab("/map"))
    tab.click("Junction Farm")
    tab.click(css(".lanes-here button"))
    tab.type("Minutes", "11")
    tab.click("Save")
    expect scenarios.becomes_true(15s, () => anns.texts(css(".lane-badge")).last() == "11")

    tab.type("Traffic", "closed")
    tab.click("Save")
    expect tab.has_text(css(".alert"), "check their lanes: Farm.")
    tab.click("Remove…")
    tab.click("Remove")
    expect tab.is_visible("5 junctions and 5 lanes. The numbers are minutes.")
  })
}
