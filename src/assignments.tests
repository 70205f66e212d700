import calls
import test_tabs { css }
import server/scenarios { wait }
import ./junctions
import ./main { play }
import ./progress
import ./helpers/district { olive_ann_and_morning }
import ./helpers/drivers { Driver, seen_assignment }
import ./helpers/map_edits { change_lane, junction_id, remove_junction, seen_removal }
import ./helpers/village { olive_and_ann }

with scenarios

test "only an owner sets a journey, and it has to have a route" {
  play(() => {
    (olive, ann) = olive_and_ann()
    setting = Server.assignments.set(ann.id, junction_id(olive, "Mill"), junction_id(olive, "Farm"))
    canceling = Server.assignments.cancel(ann.id, seen_assignment(olive, "Mill", "Farm"))
    expect ann.client.send(each(setting, canceling)) fails e and e.kind is :forbidden
    expect ann.assign("Mill", "Mill") fails e and e.message.contains("other than the start")
    change_lane(olive, "Farm Track", 2, :backward)
    expect olive.send(setting) fails e and e.message.contains("No open lanes lead there")
  })
}

test "a set journey waits while it has no route, and is then driven once" {
  play(() => {
    (olive, ann) = olive_and_ann()
    ann.assign("Depot", "Farm")
    change_lane(olive, "Farm Track", 2, :closed)
    expect ann.next_errand().reason is not :set_by_owner
    change_lane(olive, "Farm Track", 2)
    expect ann.next_errand().reason is :set_by_owner
    expect ann.next_errand().reason is not :set_by_owner
  })
}

test "a set journey goes if it's canceled, or its destination is removed" {
  play(() => {
    (olive, ann) = olive_and_ann()
    ann.assign("Depot", "Farm")
    canceling = Server.assignments.cancel(ann.id, seen_assignment(olive, "Depot", "Farm"))
    olive.send(each(canceling, Server.junctions.remove(seen_removal(olive, "Farm"))))
    expect ann.next_errand().reason is not :set_by_owner
  })
}

fn waiting_for(ann: Driver) -> Text? { ann.client.send(Server.progress.mine()).assigned?.title }

test "a set journey goes if its start is removed" with test_tabs {
  play(() => {
    (olive, ann, _) = olive_ann_and_morning()
    ann.assign("Hollow Farm", "Depot")
    expect waiting_for(ann) == "Hollow Farm to Depot"
    remove_junction(olive, "Hollow Farm")
    expect waiting_for(ann) is none
    expect ann.client.open_tab("/drill").texts(css(".up-next h2"))
      == ["Junctions that you don't know yet"]
  })
}

test "a late Cancel doesn't cancel a journey that was set since" with test_tabs {
  play(() => {
    (olive, ann) = olive_and_ann()
    ann.assign("Depot", "Farm")
    tab = olive.open_tab("/drivers/{ann.id}")
    tab.set_network(:late_request(5s))
    tab.click("Cancel it")
    expect ann.next_errand().reason is :set_by_owner
    ann.assign("Mill", "Depot")
    wait(20s)
    expect waiting_for(ann) == "Mill to Depot"
  })
}

test "a late Set doesn't replace a journey that was set since" with test_tabs {
  play(() => {
    (olive, ann) = olive_and_ann()
    tab = olive.open_tab("/drivers/{ann.id}")
    tab.type("From", "Depot")
    tab.type("To", "Farm")
    tab.set_network(:late_request(5s))
    tab.click("Set it")
    ann.assign("Mill", "Depot")
    wait(20s)
    expect waiting_for(ann) == "Mill to Depot"
    expect tab.screen().contains("A journey has already been set for her.")
  })
}

test "an owner cancels the journey that her screen shows, and sets another" with test_tabs {
  play(() => {
    (olive, ann) = olive_and_ann()
    tab = olive.open_tab("/drivers/{ann.id}")
    for destination in ["Farm", "Mill"] {
      tab.type("From", "Depot")
      tab.type("To", destination)
      tab.click("Set it")
      expect waiting_for(ann) == "Depot to {destination}"
      tab.click("Cancel it")
      expect waiting_for(ann) is none
    }
  })
}

test "part of a name isn't taken for a junction, so no journey is set" with test_tabs {
  play(() => {
    (olive, ann, _) = olive_ann_and_morning()
    tab = olive.open_tab("/drivers/{ann.id}")
    tab.type("From", "depot")
    tab.type("To", "Surg")
    tab.press("tab")
    tab.click("Set it")
    expect tab.texts(css(".field-error")) == ["Choose a junction from the list."]
    expect waiting_for(ann) is none
  })
}
