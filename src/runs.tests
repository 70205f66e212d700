// These scenes are on the sample district, whose lanes are listed in sample.stet.
import tasks
import test_tabs { css, role }
import server/scenarios { kill, wait }
import ./journeys { RunReview }
import ./main { play }
import ./progress
import ./team
import ./helpers/accounts { owner }
import ./helpers/district {
  by_lock_lane, clean_run, farm_stops, olive_ann_and_morning, on_round_the_farm, out_to_the_oaks,
  to_depot, to_surgery, to_windmill,
}
import ./helpers/drivers { Driver, new_driver }
import ./helpers/map_edits { change_lane, lane_id, remove_junction }
import ./helpers/pages { column, press_signs }
import ./helpers/round_edits { add_round, change_round, remove_round, rename_round }

with scenarios

fn figures(review: RunReview) -> Text {
  credits = review.legs.map(leg => percent(leg.credit)).join(" ")
  "{review.minutes} against {review.quickest}, lost {review.lost}, credit {percent(review.credit)}, legs {credits}"
}

fn percent(credit: Int?) -> Text { credit.map(it => "{it}") else "none" }

// Her page and the Drivers screen have to agree on the totals.
fn Driver.record(self) -> Text {
  hers = @client.send(Server.progress.mine())
  row = copy owner().send(Server.team.overview()).drivers[0]
  expect (row.journey_count, row.recent_credit) == (hers.journey_count, hers.recent_credit)
  missed = hers.junctions.filter(it => it.standing is :missed)
  expect row.missed == missed.size
  "{hers.journey_count} journeys, average {percent(hers.recent_credit)}"
    + missed
      .map(it => {
        destinations = it.missed_for.map(id => hers.roads.junction_name(id))
        ", {it.name} missed for {destinations.join(" and ")} by {it.lost}"
      })
      .join("")
}

test "the clean run earns full credit, by either way home that ties" {
  play(() => {
    (_, ann, _) = olive_ann_and_morning()
    id = ann.run("Morning", clean_run[..9])
    ann.run_along(
      id,
      if each(true, false) { ["Glebe Lane"] } else { ["Church Street", "Carter's Way"] },
    )
    expect figures(ann.run_review(id)) == "26 against 26, lost 0, credit 100, legs 100 100 100"
    expect ann.record() == "3 journeys, average 100"
  })
}

test "a wrong turn is only shown once the run ends, and Start returns her to it until then" {
  play(() => {
    (olive, ann, _) = olive_ann_and_morning()
    id = ann.run("Morning", by_lock_lane + to_windmill + to_depot[..2])
    expect ann.client.send(Server.drill.start()) == id and ann.heading_for(id) == "Depot"
    expect olive.send(Server.journeys.one(id)) fails e and e.message.contains("still under way")
    expect ann.record() == "0 journeys, average none"

    ann.run_along(id, ["Glebe Lane"])
    expect ann.record() == "3 journeys, average 97, Lock Cottages missed for Surgery by 1"
    review = ann.run_review(id)
    expect figures(review) == "27 against 26, lost 1, credit 96, legs 92 100 100"
    expect review.legs[0].turns.map(turn => turn.lost) == [0, 0, 0, 1]
    expect olive.send(Server.journeys.one(id)) is :run_ended(_)
  })
}

test "a run keeps its lanes and its stops through edits and a restart" {
  play(() => {
    (olive, ann, morning) = olive_ann_and_morning()
    id = ann.run("Morning", clean_run[..1])
    change_lane(olive, "Doctor's Lane", 2, :closed)
    change_round(olive, morning, ["Depot", "Station", "Depot"])
    if each(false, true) { remove_round(olive, morning) }
    kill()
    scenarios.start([])

    expect ann.heading_for(id) == "Surgery"
    ann.run_along(id, clean_run[1..])
    expect figures(ann.run_review(id)) == "26 against 26, lost 0, credit 100, legs 100 100 100"
  })
}

test "a run that's given up earns no credit, and its finished legs keep theirs" {
  play(() => {
    (olive, ann, _) = olive_ann_and_morning()
    id = ann.run("Morning", to_surgery + ["Lock Lane"])
    ann.client.send(Server.runs.give_up(id))
    expect figures(ann.run_review(id)) == "17 against 26, lost 9, credit none, legs 100 none"
    expect ann.record() == "2 journeys, average 50, Surgery missed for Windmill Top by 9"

    again = each(Server.runs.give_up(id), Server.runs.turn(id, 1, 1, lane_id(olive, "Lock Lane")))
    expect ann.client.send(again) fails e and e.message == "This run has already ended."
  })
}

test "passing a stop early doesn't deliver there, and the review outlives the round and its stops" {
  play(() => {
    (olive, ann, _) = olive_ann_and_morning()
    farm = add_round(olive, "Farm", farm_stops)
    id = ann.run("Farm", out_to_the_oaks)
    expect ann.heading_for(id) == "Hollow Farm"
    ann.run_along(id, on_round_the_farm)
    expect figures(ann.run_review(id)) == "32 against 32, lost 0, credit 100, legs 100 100 100"

    before = ann.run_review(id)
    change_lane(olive, "Farm Track", 4, :closed)
    expect ann.run("Farm") fails e and e.message.contains("No open lanes lead from Depot to Hollow")
    remove_round(olive, farm)
    remove_junction(olive, "Hollow Farm")

    var after = ann.run_review(id)
    expect after.legs.all(leg => leg.has_map_changed)
    for edit leg in after.legs { leg.has_map_changed = false }
    expect after == before
  })
}

test "she can't start a run with anything under way, and a set journey waits through one" {
  play(() => {
    (_, ann, _) = olive_ann_and_morning()
    journey_id = ann.set_out("Depot", "Station")
    expect ann.run("Morning") fails e and e.message.contains("already have a journey under way")
    ann.take_lanes(journey_id, ["Sidings Road"])

    ann.assign("Station", "Depot")
    id = ann.run("Morning")
    expect ann.run("Morning") fails e and e.message.contains("already have a journey under way")
    expect ann.client.send(Server.drill.start()) == id
    ann.run_along(id, clean_run)
    next = ann.client.send(Server.drill.start())
    ann.take_lanes(next, ["Sidings Road"])
    expect ann.review(next).errand.reason is :set_by_owner
  })
}

test "a turn that was chosen on an earlier leg is refused, even at the same junction" {
  play(() => {
    (olive, ann, _) = olive_ann_and_morning()
    _ = add_round(olive, "Shuttle", ["Depot", "Station", "Depot", "Station"])
    id = ann.run("Shuttle", ["Sidings Road", "Sidings Road"])
    stale = Server.runs.turn(id, each(0, -1, 3), 0, lane_id(olive, "Sidings Road"))
    expect ann.client.send(stale) fails e and e.message.contains("already left that junction")
  })
}

test "starts at the same moment make one journey or run, and turns at the same moment one turn" {
  play(() => {
    simulate(only: [], () => {
      (_, ann, morning) = olive_ann_and_morning()
      _ = tasks.map_index(3, i => {
        if i == 1 { return ann.client.post_call(Server.drill.start()) }
        ann.client.post_call(Server.runs.start(morning))
      })

      id = ann.client.send(Server.drill.start())
      :running(now) = ann.client.send(Server.journeys.one(id)) else {
        ann.client.send(Server.drill.give_up(id))
        expect ann.client.send(Server.rounds.one(morning)).under_way is none
        return
      }

      replies = tasks.map_index(
        3,
        i => ann.client.post_call(Server.runs.turn(id, 0, 0, now.leg.choices[i].lane)),
      )
      expect replies.count(reply => reply.status() < 300) == 1
      ann.client.send(Server.runs.give_up(id))
      expect ann.run_review(id).legs[0].turns.size == 1
      expect ann.client.send(Server.rounds.one(morning)).under_way is none
    })
  })
}

test "another driver can't find a run, and an owner can't drive it" {
  play(() => {
    ((olive, ann, _), bo) = (olive_ann_and_morning(), new_driver("bo").client)
    id = ann.run("Morning")
    driving = each(Server.runs.give_up(id), Server.runs.turn(id, 0, 0, lane_id(bo, "Glebe Lane")))
    expect bo.send(driving) fails e and e.kind is :not_found
    expect olive.send(driving) fails e and e.message == "Only its driver can drive a run."
    expect bo.send(Server.journeys.one(id)) fails e and e.message == "There's no such journey."
    ann.run_along(id, clean_run)
    expect bo.send(Server.journeys.one(id)) fails e and e.message == "There's no such journey."
  })
}

test "legs count in order among her other journeys, and her page lists them and her runs"
    with test_tabs {
  play(() => {
    (_, ann, _) = olive_ann_and_morning()
    _ = ann.run("Morning", by_lock_lane + to_windmill + to_depot)
    _ = ann.set_out("Lock Cottages", "Surgery", ["New Road", "Nursery Lane"])
    expect ann.record() == "4 journeys, average 98"
    ann.client.send(Server.runs.give_up(ann.run("Morning", by_lock_lane)))
    expect ann.record() == "6 journeys, average 80, Lock Cottages missed for Surgery by 2"
    _ = ann.run("Morning", to_surgery)

    tab = ann.client.open_tab("/")
    expect tab.texts(css(".up-next h2")) == ["Morning"]
    expect column(tab, 1) == [
      "Surgery to Windmill Top", "Depot to Surgery", "Lock Cottages to Surgery",
      "Windmill Top to Depot", "Surgery to Windmill Top", "Depot to Surgery",
    ]
    expect column(tab, 5) == ["Given up", "92%", "100%", "100%", "100%", "92%"]
    tab.click(role(:tab, "Runs"))
    expect column(tab, 1) == ["Morning", "Morning"] and column(tab, 3) == ["13", "27"]
    expect column(tab, 4) == ["1", "1"] and column(tab, 5) == ["Given up", "96%"]
  })
}

test "a driver on a run has set out, and finishing it later doesn't change when" {
  play(() => {
    (olive, ann, _) = olive_ann_and_morning()
    _ = ann.set_out("Depot", "Station", ["Sidings Road"])
    wait(3h)
    id = ann.run("Morning")
    set_out = olive.send(Server.team.overview()).drivers[0].last_set_out
    wait(3h)
    ann.run_along(id, clean_run)
    expect set_out == ann.run_review(id).legs[0].began
    expect set_out == olive.send(Server.team.overview()).drivers[0].last_set_out
  })
}

// ## Through the page

test "she starts a run, sees which stop is next, and at the end sees every leg" with test_tabs {
  play(() => {
    (olive, ann, morning) = olive_ann_and_morning()
    tab = ann.client.open_tab("/rounds/{morning}")
    tab.click("Start a run")
    expect tab.texts(css(".stops li > div")) == ["Depot", "Surgery", "Windmill Top", "Depot"]
    expect tab.texts(css(".stops [aria-current] > div")) == ["Surgery"]

    press_signs(tab, by_lock_lane)
    expect tab.is_visible("Drive to Windmill Top") and tab.is_visible("Delivered. You're at")
    expect tab.is_visible("Morning · Leg 2 of 3 · From Surgery")
    expect tab.texts(css(".stops [aria-current] > div")) == ["Windmill Top"]
    expect tab.texts(css(".junction .sign")) == ["4", "★"]
    expect not tab.screen().contains("lost") and not tab.screen().contains("%")

    tab.visit("/rounds/{morning}")
    expect not tab.is_visible("Start a run") and tab.count(css(".route")) == 0
    tab.click("Carry on driving")
    press_signs(tab, to_windmill + to_depot)

    office = olive.open_tab("/drivers/{ann.id}")
    office.click(role(:tab, "Runs"))
    office.click(css("[role=tabpanel] a", text: "Morning"))
    for shown in [tab, office] {
      expect shown.texts(css(".score")) == ["96%", "92%", "100%", "100%"]
      expect shown.texts(css(".stats dd")) == ["27 min", "26 min", "1 min"]
      expect shown.texts(css(".losses strong")) == ["1 min lost at Lock Cottages"]
      expect shown.texts(css(".total"))
        == ["13 min", "12 min", "4 min", "4 min", "10 min", "10 min"]
      expect shown.texts(css(".leg > h2")) == [
        "Leg 1: Depot to Surgery",
        "Leg 2: Surgery to Windmill Top",
        "Leg 3: Windmill Top to Depot",
      ]
    }
  })
}

test "she gives up a long run, and reopens a leg from her journeys" with test_tabs {
  play(() => {
    (olive, ann, _) = olive_ann_and_morning()
    _ = add_round(olive, "Shuttle", ["Depot", "Station", "Depot", "Station", "Depot", "Station"])
    id = ann.run("Shuttle", ["Sidings Road", "Sidings Road", "Sidings Road", "Wharf Road"])
    tab = ann.client.open_tab("/journeys/{id}")
    tab.click("Give up")
    tab.click("Show me the way")
    expect tab.is_visible("Given up on leg 4 of 5, so the run earns no credit.")
    expect tab.texts(css(".stats dd")) == ["12 min", "15 min", "6 min"]

    tab.click("Drill")
    tab.click(css("[role=tabpanel] tbody tr:first-child a"))
    expect tab.address() == "/journeys/{id}#leg-4"
    tab.click("Show the routes of leg 4")
    expect tab.texts(css("#leg-4 .quickest li small")) == ["Station → Depot"]
  })
}

test "a run of a longer round is found as under way, so she can't start another" with test_tabs {
  play(() => {
    (olive, ann, morning) = olive_ann_and_morning()
    _ = add_round(olive, "Long", [
      "Depot", "Station", "Canal Bridge", "Lock Cottages", "Surgery", "Four Oaks", "Depot",
    ])
    id = ann.run("Long", ["Sidings Road"])
    tab = ann.client.open_tab("/drill")
    expect tab.texts(css(".up-next :is(.eyebrow, h2)")) == ["Under way", "Long"]
    tab.click("Carry on driving")
    expect tab.address() == "/journeys/{id}"

    expect ann.run("Morning") fails e and e.message.contains("already have a journey under way")
    tab.visit("/rounds/{morning}")
    expect tab.texts(css(".round-panel h2")) == ["26 min"] and tab.count(css(".route")) == 0
  })
}

test "a past run keeps the name that its round had, and she's Ready under the new one"
    with test_tabs {
  play(() => {
    (olive, ann, morning) = olive_ann_and_morning()
    _ = ann.run("Morning", clean_run)
    rename_round(olive, morning, "Early")
    tab = ann.client.open_tab("/drill")
    tab.click(role(:tab, "Runs"))
    expect column(tab, 1) == ["Morning"] and column(tab, 5) == ["100%"]
    expect tab.texts(css("#readiness tbody tr > *")) == ["Early", "Ready", "None"]
    expect ann.readiness("Early") == "Ready"
  })
}

test "a Blocked round has no way to start it" with test_tabs {
  play(() => {
    (olive, ann, _) = olive_ann_and_morning()
    farm = add_round(olive, "Farm", farm_stops)
    change_lane(olive, "Farm Track", 4, :closed)
    tab = ann.client.open_tab("/rounds/{farm}")
    expect tab.is_visible("Blocked") and not tab.is_visible("Start a run")
  })
}

test "a run's turn is taken once, even with a double press at a stop or a bad network"
    with test_tabs {
  play(() => {
    (_, ann, _) = olive_ann_and_morning()
    id = ann.run("Morning", to_surgery[..4])
    tab = ann.client.open_tab("/journeys/{id}")
    tab.set_network(each(:ok, :lost_request(1), :lost_reply(1), :repeat(5s), :late_request(2s)))
    tab.press("b")
    tab.press("b")
    wait(45s)
    expect ann.running(id).finished == 1 and ann.running(id).leg.driven.is_empty()
    expect tab.texts(css(".here h2")) == ["Surgery"]
  })
}
