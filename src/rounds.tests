// These scenes are on the sample district, whose lanes are listed in sample.stet.
import json
import tasks
import test_tabs { css }
import server/scenarios { becomes_true }
import ./junctions { MapSize }
import ./main { play }
import ./helpers/district {
  farm_stops, morning_as_it_was, morning_stops, olive_and_ann_in_the_district,
  olive_ann_and_morning,
}
import ./helpers/map_edits { add_junction, change_lane, junction_id, remove_junction, seen_removal }
import ./helpers/pages { add_or_clear, column, no_such_junction, type_stops }
import ./helpers/round_edits { add_round, as_saved, change_round, remove_round, round_of }

with scenarios

test "a driver sees each round's stops, and its quickest time today" {
  play(() => {
    (olive, ann, morning) = olive_ann_and_morning()
    farm = add_round(olive, "Farm", farm_stops)
    expect ann.client.send(Server.rounds.list()).map(it => "{it.name} {it.minutes else 0}")
      == ["Farm 32", "Morning 26"]
    expect ann.client.send(Server.rounds.one(farm)).leg_minutes == [16, 4, 12]

    page = ann.client.send(Server.rounds.one(morning))
    expect page.summary.stops.join(", ") == "Depot, Surgery, Windmill Top, Depot"
    expect page.leg_minutes == [12, 4, 10] and page.route.sum(way => way.minutes) == 26

    _ = ann.set_out("Depot", "Surgery")
    expect ann.client.send(Server.rounds.one(morning)).route.is_empty()
  })
}

test "a round with a name that's taken, or a leg that has no route, isn't saved" {
  play(() => {
    (olive, _, morning) = olive_ann_and_morning()
    change_lane(olive, "Farm Track", 4, :closed)
    before = olive.send(Server.rounds.list())
    expect add_round(olive, each("morning", " Morning\u{200b}"), morning_stops) fails e
      and e.message == "There's already a round with that name."

    no_route = "No open lanes lead from Depot to Hollow Farm, or from Hollow Farm to Four Oaks."
    expect add_round(olive, "Farm", farm_stops) fails e and e.message == no_route
    expect change_round(olive, morning, farm_stops) fails e and e.message == no_route
    expect olive.send(Server.rounds.list()) == before
  })
}

test "a round has 3 to 20 stops on the map, and none twice running" {
  play(() => {
    (olive, _) = olive_and_ann_in_the_district()
    (depot, surgery) = (junction_id(olive, "Depot"), junction_id(olive, "Surgery"))
    to_and_fro = List.filled_by(21, i => if i % 2 == 0 { copy depot } else { copy surgery })
    cases: List<(List<Text>, Int)> = [
      (to_and_fro[..2], 400),
      (to_and_fro[..3], 200),
      (to_and_fro[..20], 200),
      (to_and_fro, 400),
      ([depot, surgery, surgery, depot], 400),
      ([depot, "nowhere", depot], 404),
    ]
    for i, (stops, status) in cases {
      body = "\{\"round\": \{\"name\": \"Round {i}\", \"stops\": {json.encode(stops)}}}"
      expect olive.post("/_calls/rounds/add", body).status() == status
    }

    expect olive.send(Server.rounds.list()).map(it => it.stops.size) == [3, 20]
  })
}

test "a driver can't add, change or remove a round" {
  play(() => {
    (_, ann, morning) = olive_ann_and_morning()
    expect add_round(ann.client, "Farm", farm_stops) fails e and e.kind is :forbidden
    expect change_round(ann.client, morning, farm_stops) fails e and e.kind is :forbidden
    expect remove_round(ann.client, morning) fails e and e.kind is :forbidden
  })
}

test "a round that has changed since it was shown isn't saved over or removed" {
  play(() => {
    (olive, _, morning) = olive_ann_and_morning()
    shown = olive.send(Server.rounds.one(morning)).round
    change_round(olive, morning, farm_stops)
    change = Edit.of(shown, round_of(olive, "Morning", ["Depot", "Station", "Depot"]))
    expect olive.send(Server.rounds.update(morning, change)) fails e
      and e.code == "changed_elsewhere"
    expect olive.send(Server.rounds.remove(morning, Seen.of(shown))) fails e
      and e.code == "changed_elsewhere"
  })
}

test "a round is Blocked while a leg has no route, and its stops can't be removed" {
  play(() => {
    (olive, _, _) = olive_ann_and_morning()
    farm = add_round(olive, "Farm", farm_stops)
    eggs = add_round(olive, "Eggs", ["Hollow Farm", "Four Oaks", "Hollow Farm", "Four Oaks"])
    change_lane(olive, "Farm Track", 4, :closed)
    expect olive.send(Server.rounds.list()).map(it => (it.minutes, it.blocked.join(", "))) == [
      (none, "Hollow Farm to Four Oaks, Four Oaks to Hollow Farm"),
      (none, "Depot to Hollow Farm, Hollow Farm to Four Oaks"),
      (26, ""),
    ]

    expect remove_junction(olive, "Hollow Farm") fails e
      and e.message == "Hollow Farm is a stop on Farm and on Eggs, so it can't be removed."
    for id in [farm, eggs] { remove_round(olive, id) }
    remove_junction(olive, "Hollow Farm")
  })
}

test "if a round is added as its stop is removed, just one of those happens" {
  play(() => {
    simulate(only: [], () => {
      (olive, _) = olive_and_ann_in_the_district()
      farm = seen_removal(olive, "Hollow Farm")
      adding = Server.rounds.add(round_of(olive, "Farm", farm_stops))
      statuses = tasks.map_index(3, i => {
        if i == 1 {
          return olive.post_call(Server.junctions.remove(farm)).status()
        }

        olive.post_call(adding).status()
      })

      expect statuses.count(it => it < 300) == 1 and statuses.all(it => it < 500)
    })
  })
}

test "clearing the map removes every round, but not one that the owner wasn't warned of"
    with test_tabs {
  play(() => {
    (olive, _, _) = olive_ann_and_morning()
    size = MapSize { junction_count: 16, lane_count: 28, round_count: 0 }
    expect olive.send(Server.junctions.remove_all(Seen.of(size))) fails e
      and e.code == "changed_elsewhere"

    tab = olive.open_tab("/map")
    tab.click("Clear the map…")
    expect tab.has_text(css("dialog"), "This also removes 1 round.")
    tab.click("Clear it")
    expect tab.is_visible("The map is empty.") and olive.send(Server.rounds.list()).is_empty()
  })
}

// ## Through the page

test "an owner adds a round, changes it and removes it" with test_tabs {
  play(() => {
    (olive, _) = olive_and_ann_in_the_district()
    tab = olive.open_tab("/rounds")
    expect tab.is_visible("There are no rounds yet.")
    tab.click("Add a round")
    tab.type("Name", "Morning")
    for (first, second) in [("Depot", "Surgery"), ("Surgery", "Depot")] {
      type_stops(tab, [first, second])
      tab.click("Save")
      expect tab.screen().contains("A round has 3 to 20 stops, and the same one can't come twice")
    }

    tab.click("Remove stop 3")
    tab.click("Save")
    expect tab.texts(css(".stops li > div")) == ["Depot", "Surgery", "Depot"]
    expect tab.texts(css(".round-panel h2")) == ["24 min"]

    tab.click("Edit")
    tab.click(css(".junction .name", text: "Windmill Top"))
    for key in ["space", "up", "space"] { tab.press_in("Move Windmill Top", key) }
    tab.click("Save")
    expect tab.texts(css(".stops li > div")) == ["Depot", "Surgery", "Windmill Top", "Depot"]

    tab.click("Remove…")
    tab.click("Remove")
    expect tab.is_visible("There are no rounds yet.")
  })
}

test "a stop's whole name adds it, ahead of another that contains that name" with test_tabs {
  play(() => {
    (olive, _) = olive_and_ann_in_the_district()
    add_junction(olive, "Bus Station", 80, 640)
    tab = olive.open_tab("/new-round")
    type_stops(tab, ["station", "st mary\u{2019}s", "bus"])
    expect tab.texts(css(".stop-name")) == ["Station", "St Mary's", "Bus Station"]
  })
}

test "Enter after a mistyped stop, or in the empty field, adds nothing and saves nothing"
    with test_tabs {
  play(() => {
    (olive, _, morning) = olive_ann_and_morning()
    tab = olive.open_tab("/rounds/{morning}")
    for target in ["Edit", "Remove stop 4"] { tab.click(target) }
    for (text, messages) in [("Depto", 1), ("", 0)] {
      type_stops(tab, [text])
      expect as_saved(olive, morning) == morning_as_it_was and tab.value("Add a stop") == text
      expect tab.texts(css(".stop-name")) == ["Depot", "Surgery", "Windmill Top"]
      expect tab.count(css(".field-error", text: no_such_junction)) == messages
    }

    add_junction(olive, "Bus Station", 80, 640)
    expect becomes_true(15s, () => tab.is_visible("Bus Station"))
    type_stops(tab, ["station"])
    tab.click("Save")
    expect as_saved(olive, morning) == "Depot, Surgery, Windmill Top, Station: 28"
  })
}

test "a round isn't saved while a stop is typed and not added" with test_tabs {
  play(() => {
    (olive, _, morning) = olive_ann_and_morning()
    tab = olive.open_tab("/rounds/{morning}")
    tab.click("Edit")
    tab.type("Add a stop", "Hollow Farm")
    tab.press("tab")
    tab.click("Save")
    expect tab.is_visible(add_or_clear) and as_saved(olive, morning) == morning_as_it_was
    tab.press_in("Add a stop", "enter")
    expect not tab.is_visible(add_or_clear)
    tab.click("Save")
    expect as_saved(olive, morning) == "Depot, Surgery, Windmill Top, Depot, Hollow Farm: 42"
  })
}

test "a driver sees a round on the map, and which legs block it" with test_tabs {
  play(() => {
    (olive, ann, _) = olive_ann_and_morning()
    _ = add_round(olive, "Farm", farm_stops)
    tab = ann.client.open_tab("/rounds")
    expect column(tab, 1) == ["Farm", "Morning"] and column(tab, 3) == ["32 min", "26 min"]
    expect column(tab, 2)[1] == "Depot → Surgery → Windmill Top → Depot"
    expect not tab.is_visible("Add a round")

    tab.click("Farm")
    expect tab.texts(css(".round-panel h2")) == ["32 min"]
    expect tab.texts(css(".stops .number")) == ["16 min", "4 min", "12 min"]
    expect tab.texts(css(".stop .name")) == ["Depot", "Four Oaks", "Hollow Farm"]
    expect tab.texts(css(".stop .sign")) == ["1", "3", "2"]
    expect tab.texts(css("#round .route")).sum(minutes => minutes.to_int() else never) == 32
    expect not tab.is_visible("Edit") and not tab.is_visible("Remove…")

    change_lane(olive, "Farm Track", 4, :closed)
    no_route = "No open lanes lead from Depot to Hollow Farm, or from Hollow Farm to Four Oaks."
    expect becomes_true(15s, () => tab.is_visible("Blocked")) and tab.is_visible(no_route)
    tab.click("All rounds")
    expect column(tab, 3) == ["Blocked", "26 min"] and tab.is_visible(no_route)
  })
}

test "an owner is told why a round can't be saved, and why its stop can't be removed"
    with test_tabs {
  play(() => {
    (olive, _, _) = olive_ann_and_morning()
    change_lane(olive, "Farm Track", 4, :closed)
    tab = olive.open_tab("/new-round")
    type_stops(tab, farm_stops)
    for (name, reason) in [
      ("morning", "already a round with that name"),
      ("Farm", "No open lanes lead from Depot to Hollow Farm"),
    ] {
      tab.type("Name", name)
      tab.click("Save")
      expect tab.screen().contains(reason)
    }

    tab.click("Cancel")
    expect column(tab, 1) == ["Morning"]

    tab.visit("/map")
    for target in ["Junction Surgery", "Edit", "Remove…", "Remove"] { tab.click(target) }
    expect tab.screen().contains("Surgery is a stop on Morning, so it can't be removed.")
  })
}

test "a Blocked round can't be renamed until it has routes, and may then take a junction's name"
    with test_tabs {
  play(() => {
    (olive, _, _) = olive_ann_and_morning()
    farm = add_round(olive, "Farm", farm_stops)
    change_lane(olive, "Farm Track", 4, :closed)
    tab = olive.open_tab("/rounds/{farm}")
    tab.click("Edit")
    tab.type("Name", "Hollow Farm")
    tab.click("Save")
    no_route = "No open lanes lead from Depot to Hollow Farm, or from Hollow Farm to Four Oaks."
    expect tab.has_text(css("form"), no_route)
    expect olive.send(Server.rounds.one(farm)).round.name == "Farm"

    change_lane(olive, "Farm Track", 4)
    tab.click("Save")
    expect tab.texts(css("h1")) == ["Hollow Farm"]
    expect olive.send(Server.rounds.one(farm)).round.name == "Hollow Farm"
  })
}
