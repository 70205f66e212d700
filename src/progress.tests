// The village that most of these scenes use is drawn in helpers/village.tests.
import test_tabs { css, role }
import server/scenarios
import ./drill
import ./main { play }
import ./helpers/district { olive_ann_and_morning }
import ./helpers/drivers { new_driver }
import ./helpers/history { each_moment, History }
import ./helpers/pages { column }
import ./helpers/sketches { round_through, spot }
import ./helpers/village { drive_three_journeys, olive_and_ann }

with scenarios, test_tabs

test "a driver's figures, map and tables agree with her journeys" {
  play(() => {
    (_, ann) = olive_and_ann()
    drive_three_journeys(ann)
    tab = ann.client.open_tab("/")

    // Her credits are 100, 62 and 0.
    expect tab.texts(css(".stats dd")) == ["1 of 4", "3", "1", "54%"]
    expect tab.is_visible("To work on: Church.")
    expect tab.count(css(".standing-bar > [style*='flex-grow: 1']")) == 4
    for (standing, name) in [
      ("known", "Mill"), ("learning", "Bridge"), ("missed", "Church"), ("unseen", "Depot"),
    ] {
      expect tab.texts(css("#knowledge .is-{standing} .name")) == [name]
    }

    expect column(tab, 1) == ["Farm to Depot", "Church to Farm", "Church to Farm"]
    expect column(tab, 3) == ["2", "8", "5"] and column(tab, 4) == ["0", "3", "0"]
    expect column(tab, 5) == ["Given up", "62%", "100%"]

    tab.click(role(:tab, "Junctions"))
    expect column(tab, 1) == ["Church", "Bridge", "Mill", "Depot"]
    expect tab.texts(css("tbody .standing > :last-child"))
      == ["Missed", "Learning", "Known", "Not tried"]
    expect column(tab, 4) == ["1", "1", "2", "0"] and column(tab, 5) == ["1", "0", "0", "0"]
    expect column(tab, 6) == ["3", "0", "0", "0"]
  })
}

test "a journey that's under way can be carried on, and isn't counted yet" {
  play(() => {
    (_, ann) = olive_and_ann()
    id = ann.set_out("Church", "Farm", ["Steep Hill"])
    tab = ann.client.open_tab("/")
    expect tab.texts(css(".stats dd")) == ["0 of 4", "0", "0", "–"]
    expect tab.texts(css(".legend strong")) == ["0", "0", "0", "4"]
    expect tab.texts(css(".up-next h2")) == ["Church to Farm"]
      and tab.is_visible("No journeys yet.")
    tab.click("Carry on driving")
    expect tab.address() == "/journeys/{id}"
  })
}

test "the average is of her last ten journeys" {
  play(() => {
    (_, ann) = olive_and_ann()
    for _ in 0..2 {
      ann.client.send(Server.drill.give_up(ann.set_out("Mill", "Farm")))
    }

    for _ in 0..9 { _ = ann.set_out("Mill", "Farm", ["Farm Track"]) }
    expect ann.client.send(Server.progress.mine()).recent_credit == 90
  })
}

test "her page counts all of her journeys, and lists the latest 100" {
  set_time_limit(2m)
  play(() => {
    (_, ann, _) = olive_ann_and_morning()
    ids = List.filled_by(101, _ => ann.set_out("Depot", "Station", ["Sidings Road"]))
    listed = ann.client.send(Server.progress.mine()).latest_journeys
    expect listed.map(it => it.id) == ids[1..].reversed()

    tab = ann.client.open_tab("/drill")
    expect tab.texts(css(".stats dd"))[1..] == ["101", "101", "100%"]
    expect tab.is_visible("These are the latest 100 of 101.")
  })
}

test "with no map, a driver is told why there's nothing to start" {
  play(() => {
    tab = new_driver("ann").client.open_tab("/")
    expect tab.is_visible("There's nothing to drive yet") and not tab.is_visible("Start a journey")
  })
}

fn report_on(past: History, rounds: [SavedRound] = []) -> Progress {
  var editions = Editions()
  editions.put(1, past.roads())
  saved = past.journeys.map(journey => SavedJourney { id: "", driver_id: "ann", journey })
  history = DriverHistory { journeys: saved, runs: [] }
  report("Ann", history, none, Lesson { round_id: none }, rounds, past.roads(), editions)
}

test "her standings agree with a model, whatever she drives and the owner edits" (seed: u16) {
  set_time_limit(2m)
  each_moment(seed, past => {
    rows = report_on(past).junctions
    expect rows.map(row => spot(row.id)).sorted() == past.junctions_to_learn()
    for row in rows {
      expect row.standing == past.standing(spot(row.id))
      expect row.missed_for.map(spot)
        == past.misses().filter(miss => miss.0 == spot(row.id)).map(miss => miss.1)
      expect row.right + row.missed == past.counting_at(spot(row.id)).size
    }
  })
}

// Generated journeys all end at 0, 1 or 2, and these rounds have every leg that does.
fn rounds_from(start: Int) -> List<SavedRound> {
  [[start, 0, 1, 2], [start, 1, 0, 2], [start, 2, 1, 0]].filter_map(stops => SavedRound {
    id: "",
    round: try round_through(stops),
  })
}

test "her legs left agree with a model, whatever she drives and the owner edits" (seed: u16) {
  set_time_limit(2m)
  rounds = [0, 1, 2, 3, 4, 5].flat_map(rounds_from)
  each_moment(seed, past => {
    for i, row in report_on(past, rounds).rounds {
      legs = rounds[i].round.legs()
      expect row.left
        == legs.filter(leg => not past.has_learned(spot(leg.start), spot(leg.destination)))
      expect row.is_blocked
        == legs.any(leg => not past.has_route(spot(leg.start), spot(leg.destination)))
    }
  })
}
