// These scenes are on the sample district, with the round Morning.
import calls { Seen }
import test_tabs { css }
import server/scenarios
import ./lanes
import ./main { play }
import ./runs
import ./helpers/district {
  by_lock_lane, clean_run, farm_stops, get_lock_cottages_right, miss_lock_cottages, morning_stops,
  olive_and_ann_in_the_district, olive_ann_and_morning, on_round_the_farm, out_to_the_oaks,
  to_depot, to_surgery, to_windmill,
}
import ./helpers/drivers { new_driver }
import ./helpers/map_edits { add_lane, change_lane, lane_details, lane_id }
import ./helpers/round_edits { add_round, change_round }

with scenarios

const none_learned = "0 of 3: Depot to Surgery, Surgery to Windmill Top, Windmill Top to Depot"

test "the clean run makes her Ready, by either way home, but not until it ends" {
  play(() => {
    (_, ann, _) = olive_ann_and_morning()
    id = ann.run("Morning", clean_run[..9])
    expect ann.readiness() == none_learned
    ann.run_along(
      id,
      if each(true, false) { ["Glebe Lane"] } else { ["Church Street", "Carter's Way"] },
    )
    expect ann.readiness() == "Ready"
  })
}

test "a leg on which she lost time is left, even once her route has become the quickest" {
  play(() => {
    (olive, ann, _) = olive_ann_and_morning()
    _ = ann.run("Morning", by_lock_lane + to_windmill + to_depot)
    expect ann.readiness() == "2 of 3: Depot to Surgery"

    change_lane(olive, "Lock Lane", 4)
    _ = ann.set_out("Lock Cottages", "Surgery", ["Lock Lane"])
    expect ann.readiness() == "2 of 3: Depot to Surgery"
  })
}

test "what she has learned is judged by today's stops and lanes" {
  play(() => {
    (olive, ann, morning) = olive_ann_and_morning()
    id = ann.run("Morning", clean_run[..1])
    change_lane(olive, "Doctor's Lane", 2, :closed)
    change_round(olive, morning, ["Depot", "Station", "Depot"])
    scenarios.kill()
    scenarios.start([])
    ann.run_along(id, clean_run[1..])
    expect ann.readiness() == "0 of 2: Depot to Station, Station to Depot"

    change_round(olive, morning, morning_stops)
    expect ann.readiness() == "2 of 3: Surgery to Windmill Top"
    change_lane(olive, "Doctor's Lane", 2)
    expect ann.readiness() == "Ready"
  })
}

test "giving up keeps the legs that she finished, and undoes only the one that she's on" {
  play(() => {
    (_, ann, _) = olive_ann_and_morning()
    ann.client.send(Server.runs.give_up(ann.run("Morning", to_surgery + ["Lock Lane"])))
    expect ann.readiness() == "1 of 3: Surgery to Windmill Top, Windmill Top to Depot"

    _ = ann.run("Morning", clean_run)
    ann.client.send(Server.runs.give_up(ann.run("Morning", to_surgery)))
    expect ann.readiness() == "2 of 3: Surgery to Windmill Top"
  })
}

test "a miss on a leg undoes it until it's put right, and so does a lane that's no longer quickest" {
  play(() => {
    (olive, ann, _) = olive_ann_and_morning()
    _ = ann.run("Morning", clean_run)
    _ = miss_lock_cottages(ann)
    expect ann.readiness() == "2 of 3: Depot to Surgery"
    _ = get_lock_cottages_right(ann)
    expect ann.readiness() == "Ready"

    change_lane(olive, "Nursery Lane", 3)
    expect ann.readiness() == "Ready"
    change_lane(olive, "Nursery Lane", 4)
    expect ann.readiness() == "2 of 3: Depot to Surgery"
  })
}

test "a leg that has no route isn't learned" {
  play(() => {
    (olive, ann, _) = olive_ann_and_morning()
    _ = add_round(olive, "Farm", farm_stops)
    _ = ann.run("Farm", out_to_the_oaks + on_round_the_farm)
    expect ann.readiness("Farm") == "Ready"
    change_lane(olive, "Farm Track", 4, :closed)
    expect ann.readiness("Farm") == "1 of 3: Depot to Hollow Farm, Hollow Farm to Four Oaks"
  })
}

test "journeys from before the round count, but not by a lane that's been drawn again" {
  play(() => {
    (olive, ann) = olive_and_ann_in_the_district()
    _ = ann.set_out("Depot", "Station", ["Sidings Road"])
    _ = add_round(olive, "Shuttle", ["Depot", "Station", "Depot", "Station", "Depot"])
    expect ann.readiness("Shuttle") == "2 of 4: Station to Depot"

    seen = Seen.of(lane_details(olive, "Sidings Road"))
    olive.send(Server.lanes.remove(lane_id(olive, "Sidings Road"), seen))
    add_lane(olive, "Sidings Road", "Depot", "Station", 3)
    expect ann.readiness("Shuttle") == "0 of 4: Depot to Station, Station to Depot"
  })
}

test "the Drivers screen says who is ready, and her pages name the legs that are left"
    with test_tabs {
  play(() => {
    ((olive, ann, _), bo) = (olive_ann_and_morning(), new_driver("bo"))
    _ = add_round(olive, "Farm", farm_stops)
    _ = ann.run("Morning", by_lock_lane + to_windmill + to_depot)
    _ = bo.run("Morning", clean_run)
    _ = bo.run("Farm", out_to_the_oaks + on_round_the_farm)
    change_lane(olive, "Farm Track", 4, :closed)

    cells = css("#readiness tbody tr > *")
    expect olive.open_tab("/drivers").texts(cells)
      == ["Farm Blocked", "0 of 3 legs", "1 of 3 legs", "Morning", "2 of 3 legs", "Ready"]
    for tab in [ann.client.open_tab("/drill"), olive.open_tab("/drivers/{ann.id}")] {
      expect tab.texts(cells) == [
        "Farm Blocked",
        "0 of 3 legs",
        "Depot to Hollow Farm, Hollow Farm to Four Oaks, Four Oaks to Depot",
        "Morning",
        "2 of 3 legs",
        "Depot to Surgery",
      ]
    }

    expect bo.client.open_tab("/drill").texts(cells)[3..] == ["Morning", "Ready", "None"]
  })
}
