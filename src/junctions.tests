import tasks
import test_tabs { css }
import server/scenarios
import ../share/road_map { LaneDetails, Name }
import ./lanes
import ./main { play }
import ./map
import ./helpers/accounts { driver, owner }
import ./helpers/map_edits { add_junction, add_lane, is_near, junction_id, lane_id, place_of }
import ./helpers/pages { click_at, drag }
import ./helpers/spellings { Spelling }
import ./helpers/village { draw_village, olive_and_ann }

with scenarios

test "two junctions can't share a name, however it's spelled" {
  play(() => {
    olive = owner()
    draw_village(olive)
    expect add_junction(olive, each("Mill", " MILL "), 5, 5) fails e
      and e.message == "There's already a junction with that name."

    was = JunctionDetails { name: "Farm", landmark: "The farm sign" }
    farm = junction_id(olive, "Farm")
    to_mill = Edit.of(was, JunctionDetails { ..was, name: "mill" })
    expect olive.send(Server.junctions.update(farm, to_mill)) fails e and e.field == "name"
    _ = olive.send(Server.junctions.update(farm, Edit.of(was, JunctionDetails {
      ..was,
      name: "FARM",
    })))
  })
}

test "a doubled space doesn't make a new name" {
  play(() => {
    olive = owner()
    add_junction(olive, "Mill Ford", 5, 5)
    expect add_junction(olive, "Mill  Ford", 50, 50) fails e and e.field == "name"
  })
}

test "names that read the same are one name, wherever a name has to be new" (
  first: Spelling,
  second: Spelling,
) {
  play(() => {
    olive = owner()
    (taken, same, other) = (first.of("Mary"), second.of("Mary"), second.of("Mark"))
    add_junction(olive, taken, 5, 5)
    add_junction(olive, other, 50, 50)
    expect add_junction(olive, same, 90, 90) fails e and e.field == "name"
    id = junction_id(olive, other)
    was = olive.send(Server.map.current()).junctions[id].details
    renaming = Server.junctions.update(id, Edit.of(was, JunctionDetails { ..was, name: same }))
    expect olive.send(renaming) fails e and e.field == "name"

    add_lane(olive, taken, taken, other, 1)
    add_lane(olive, other, taken, other, 1)
    expect add_lane(olive, same, other, taken, 1) fails e and e.field == "name"
    lane = LaneDetails { name: other, minutes: 1 }
    change = Edit.of(lane, LaneDetails { ..lane, name: same })
    expect olive.send(Server.lanes.update(lane_id(olive, other), change)) fails e
      and e.field == "name"
  })
}

test "of three calls that add the same junction at once, one succeeds" {
  play(() => {
    simulate(only: [], () => {
      olive = owner()
      adding =
        Server.junctions.add(Point { x: 5, y: 5 }, JunctionDetails { name: "Pond", landmark: "" })
      replies = tasks.map_index(3, _ => olive.post_call(adding))
      expect replies.count(reply => reply.status() == 200) == 1
    })
  })
}

test "removing a junction removes its lanes, but not one that the owner wasn't told about" {
  play(() => {
    olive = owner()
    draw_village(olive)
    seen = Removal { id: junction_id(olive, "Mill"), name: "Mill", lane_count: 3 }
    add_lane(olive, "Bypass", "Depot", "Mill", 9)
    expect olive.send(Server.junctions.remove(Seen.of(seen))) fails e
      and e.code == "changed_elsewhere"

    olive.send(Server.junctions.remove(Seen.of(Removal { ..seen, lane_count: 4 })))
    left = olive.send(Server.map.current()).lanes.values().map(lane => Text(lane.details.name))
    expect left == ["High Street", "Low Road", "Steep Hill"]
    expect olive.send(Server.junctions.move(seen.id, Point { x: 1, y: 1 })) fails e
      and e.message == "That junction has been removed from the map."
  })
}

test "a driver can't add, move or remove a junction" {
  play(() => {
    draw_village(owner())
    ann = driver("ann")
    seen = Removal { id: junction_id(ann, "Farm"), name: "Farm", lane_count: 1 }
    expect add_junction(ann, "Pond", 5, 5) fails e and e.kind is :forbidden
    expect ann.send(Server.junctions.move(seen.id, Point { x: 1, y: 1 })) fails e
      and e.kind is :forbidden
    expect ann.send(Server.junctions.remove(Seen.of(seen))) fails e and e.kind is :forbidden
  })
}

// ## Through the page

test "an owner places a junction, drags it, edits it and removes it" with test_tabs {
  play(() => {
    olive = owner()
    draw_village(olive)
    tab = olive.open_tab("/map")
    tab.click("Add a junction")
    click_at(tab, 700.0, 500.0)
    tab.type("Name", "Mill")
    tab.type("Landmark", "Ducks")
    tab.click("Add it")
    expect tab.is_visible("There's already a junction with that name.")
    tab.type("Name", "Pond")
    tab.click("Add it")
    expect is_near(olive, "Pond", 700, 500) and tab.is_visible("Ducks")
    expect tab.has_text(css(".alert"), "check their lanes: Pond.")

    drag(tab, place_of(olive, "Pond"), [(800, 600)])
    tab.press_in("Junction Pond", "left")
    expect is_near(olive, "Pond", 790, 600)

    tab.click("Junction Mill")
    tab.click("Edit")
    tab.type("Name", "Old Mill")
    tab.click("Save")
    tab.click("Edit")
    tab.click("Remove…")
    expect tab.has_text(css("dialog"), "Remove Old Mill?")
    expect tab.has_text(css("dialog"), "This also removes 3 lanes.")
    tab.click("Remove")
    expect tab.is_visible("5 junctions and 3 lanes. The numbers are minutes.")
  })
}

test "a driver isn't offered any way to change the map" with test_tabs {
  play(() => {
    draw_village(owner())
    ann = driver("ann")
    tab = ann.open_tab("/map")
    tab.click("Junction Mill")
    tab.press_in("Junction Mill", "left")
    expect not tab.is_visible(each("Add a junction", "Add a lane", "Edit"))
    expect is_near(ann, "Mill", 700, 200)
  })
}

test "on a magnified map, a junction is dropped under the pointer" with test_tabs {
  play(() => {
    olive = owner()
    draw_village(olive)
    tab = olive.open_tab("/map")
    tab.click("Zoom in")
    scenarios.wait(1s)
    drag(tab, place_of(olive, "Bridge"), [(600, 400)])
    expect is_near(olive, "Bridge", 600, 400)

    // Dragging anywhere else pans the map, even on a lane, as this is.
    before = tab.bounding_box("Junction Bridge").x
    drag(tab, Point { x: 500, y: 300 }, [(450, 300)])
    expect tab.bounding_box("Junction Bridge").x < before and is_near(olive, "Bridge", 600, 400)

    click_at(tab, 550.0, 200.0)
    expect tab.is_visible("Between Church and Mill")
  })
}

test "clearing the map leaves a journey that's under way as it was" with test_tabs {
  play(() => {
    (olive, ann) = olive_and_ann()
    id = ann.set_out("Church", "Farm", ["Mill Lane"])
    ann.assign("Depot", "Mill")
    clearing = Server.junctions.remove_all(Seen.of(MapSize { junction_count: 5, lane_count: 5 }))
    expect ann.client.send(clearing) fails e and e.kind is :forbidden
    expect olive.send(clearing) fails e and e.code == "changed_elsewhere"

    tab = olive.open_tab("/map")
    tab.click("Clear the map…")
    tab.click("Clear it")
    expect tab.is_visible("The map is empty.")
    ann.take_lanes(id, ["Farm Track"])
    expect ann.review(id).credit == 100
    home = ann.client.open_tab("/")
    expect home.is_visible("There's nothing to drive yet") and home.is_visible("Church to Farm")
  })
}
