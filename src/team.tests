// The village that these scenes use is drawn in helpers/village.tests.
import test_tabs { css }
import server/scenarios { becomes_true, wait }
import ./main { play }
import ./people
import ./helpers/accounts { owner }
import ./helpers/drivers { new_driver }
import ./helpers/map_edits { change_lane }
import ./helpers/pages { column }
import ./helpers/village { drive_three_journeys, olive_and_ann }

with scenarios, test_tabs

test "an owner sees which junctions each driver knows" {
  play(() => {
    (bo, (olive, ann)) = (new_driver("bo"), olive_and_ann())
    drive_three_journeys(ann)
    _ = bo.set_out("Church", "Depot", ["Steep Hill", "Steep Hill", "High Street"])
    _ = olive.send(Server.people.set_disabled(new_driver("cy").id, true))
    tab = olive.open_tab("/")

    expect column(tab, 1, table: "drivers") == ["ann", "bo"]
    expect column(tab, 2, table: "drivers") == ["1 of 4", "0 of 4"]
    expect column(tab, 3, table: "drivers") == ["1", "2"]
      and column(tab, 4, table: "drivers") == ["3", "1"]
    expect column(tab, 5, table: "drivers") == ["54%", "20%"]

    label = ".standing > :last-child"
    expect column(tab, 1, table: "grid") == ["Church", "Bridge", "Depot", "Mill"]
    expect column(tab, 2, table: "grid", within: label)
      == ["Missed", "Learning", "Not tried", "Known"]
    expect column(tab, 3, table: "grid", within: label)
      == ["Missed", "Missed", "Not tried", "Not tried"]
    expect column(tab, 4, table: "grid") == ["0", "0", "0", "1"]
      and column(tab, 5, table: "grid") == ["2", "1", "0", "0"]

    tab.click(css("#drivers a", text: "ann"))
    expect tab.texts(css(".stats dd")) == ["1 of 4", "3", "1", "54%"]
  })
}

test "an owner sets a driver's next journey, and the driver is offered it" {
  play(() => {
    (olive, ann) = olive_and_ann()
    (office, van) = (olive.open_tab("/drivers/{ann.id}"), ann.client.open_tab("/"))
    office.type("From", "Bridge")
    office.type("To", "Farm")
    office.click("Set it")
    expect becomes_true(15s, () => van.is_visible("Bridge to Farm"))

    change_lane(olive, "Farm Track", 2, :closed)
    expect becomes_true(15s, () => office.has_text(css("main"), "No open lanes lead there now"))
    expect becomes_true(15s, () => not van.is_visible("Bridge to Farm"))
    change_lane(olive, "Farm Track", 2)
    van.reload()
    van.click("Start the journey")
    expect van.is_visible("Drive to Farm")
    expect becomes_true(15s, () => office.is_visible("Now driving Bridge to Farm."))
  })
}

test "a new owner is shown how to begin" {
  play(() => {
    tab = owner().open_tab("/")
    tab.click("Open the map")
    tab.click("Load a sample district")
    tab.click("Drivers")
    expect tab.texts(css(".is-done h2")) == ["Draw the map"]
  })
}

test "a driver has no link to the owner's screens, and is refused at their addresses" {
  play(() => {
    ((_, ann), bo) = (olive_and_ann(), new_driver("bo"))
    expect ann.client.open_tab("/").texts(css("nav a")) == ["Drill", "Rounds", "Map"]
    expect ann.client.send(Server.team.overview()) fails e and e.kind is :forbidden
    expect ann.client.send(Server.team.driver(bo.id)) fails e and e.kind is :forbidden
    expect ann.client.open_tab("/drivers/{bo.id}").is_visible("Back to the start")
  })
}

test "an owner sees when each driver last set out" {
  play(() => {
    ((olive, ann), _) = (olive_and_ann(), new_driver("bo"))
    for _ in 0..2 {
      _ = ann.set_out("Mill", "Farm", ["Farm Track"])
      wait(3h)
    }

    expect column(olive.open_tab("/"), 6, table: "drivers") == ["3 hours ago", "Not yet"]
  })
}

test "a driver on her first journey has set out, and finishing it later doesn't change when" {
  play(() => {
    (olive, ann) = olive_and_ann()
    id = ann.set_out("Church", "Farm", ["Mill Lane"])
    wait(3h)
    expect column(olive.open_tab("/"), 6, table: "drivers") == ["3 hours ago"]

    ann.take_lanes(id, ["Farm Track"])
    tab = olive.open_tab("/")
    expect column(tab, 6, table: "drivers") == ["3 hours ago"] and tab.is_visible("Last set out")
  })
}
