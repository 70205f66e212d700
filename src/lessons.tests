// What Start gives a driver who is down to learn a round, mostly on the sample district.
import calls { Seen }
import test_tabs { css }
import server/scenarios
import ./drill
import ./journeys { Review }
import ./junctions { MapSize }
import ./main { play }
import ./helpers/accounts { owner }
import ./helpers/district { by_lock_lane, farm_stops, olive_ann_and_morning }
import ./helpers/drivers { Driver, new_driver }
import ./helpers/map_edits { add_junction, add_lane, change_lane, junction_id }
import ./helpers/round_edits { add_round, remove_round, round_id }

with scenarios, test_tabs

fn up_next(ann: Driver) -> Text {
  copy ann.client.open_tab("/drill").texts(css(".up-next h2"))[0]
}

fn title(review: Review) -> Text { review.errand.leg().title(review.roads) }

// Her page has to say that this leg is next, and Start has to give it to her.
fn expect_leg(ann: Driver, leg: Str) {
  expect up_next(ann) == leg
  review = ann.drive_next()
  expect title(review) == leg and review.errand.reason is :leg_to_learn(_)
}

test "she's given a return to her miss, then each leg that's left, then journeys as before" {
  play(() => {
    (olive, ann, morning) = olive_ann_and_morning()
    ann.put_down_to_learn(morning)
    expect up_next(ann) == "Depot to Surgery"
    id = ann.client.send(Server.drill.start())
    ann.take_lanes(id, by_lock_lane)
    expect title(ann.review(id)) == "Depot to Surgery"
    expect ann.client.open_tab("/journeys/{id}").is_visible("Set to teach a leg of Morning.")

    expect up_next(ann) == "Back through a junction that you missed"
    revisit = ann.drive_next()
    expect revisit.errand.reason == :missed(junction_id(olive, "Lock Cottages"))
    expect ["Market Cross", "Station", "Gasworks Fork"].any(
      it => title(revisit) == "{it} to Surgery"
    )

    for leg in ["Depot to Surgery", "Surgery to Windmill Top", "Windmill Top to Depot"] {
      expect_leg(ann, leg)
    }

    expect ann.readiness() == "Ready" and up_next(ann) == "Junctions that you don't know yet"
    expect ann.drive_next().errand.reason is :unseen(_)

    // She's still down to learn it, so a leg that she loses comes back.
    change_lane(olive, "Doctor's Lane", 2, :closed)
    expect_leg(ann, "Surgery to Windmill Top")
  })
}

test "a set journey comes before a leg, and a leg that has no route is passed over" {
  play(() => {
    (olive, ann, _) = olive_ann_and_morning()
    ann.put_down_to_learn(add_round(olive, "Farm", farm_stops))
    change_lane(olive, "Farm Track", 4, :closed)
    ann.assign("Station", "Depot")
    expect up_next(ann) == "Station to Depot" and title(ann.drive_next()) == "Station to Depot"
    expect_leg(ann, "Four Oaks to Depot")
    expect up_next(ann) == "Junctions that you don't know yet"
    expect ann.drive_next().errand.reason is :unseen(_)
  })
}

test "she's given a round's legs even where no junction has a choice" {
  play(() => {
    (olive, ann) = (owner(), new_driver("ann"))
    add_junction(olive, "Depot", 100, 100)
    add_junction(olive, "Farm", 500, 100)
    add_lane(olive, "Farm Track", "Depot", "Farm", 2)
    ann.put_down_to_learn(add_round(olive, "Eggs", ["Depot", "Farm", "Depot"]))
    for leg in ["Depot to Farm", "Farm to Depot"] { expect_leg(ann, leg) }
    expect up_next(ann) == "There's nothing to drive yet"
  })
}

test "removing the round, or clearing the map, cancels it" {
  play(() => {
    (olive, ann, morning) = olive_ann_and_morning()
    ann.put_down_to_learn(morning)
    remove_round(olive, add_round(olive, "Farm", farm_stops))
    expect ann.lesson().round_id == morning

    if each(true, false) {
      remove_round(olive, morning)
    } else {
      size = MapSize { junction_count: 16, lane_count: 28, round_count: 1 }
      olive.send(Server.junctions.remove_all(Seen.of(size)))
    }

    expect ann.lesson().round_id is none
    expect ann.put_down_to_learn(morning) fails e and e.message == "That round has been removed."
  })
}

test "only an owner puts a driver down, and not over a change that she hasn't seen" {
  play(() => {
    (olive, ann, morning) = olive_ann_and_morning()
    setting = Server.lessons.set(ann.id, Edit.of(ann.lesson(), Lesson { round_id: morning }))
    expect ann.client.send(setting) fails e and e.kind is :forbidden

    farm = add_round(olive, "Farm", farm_stops)
    ann.put_down_to_learn(farm)
    expect olive.send(setting) fails e and e.code == "changed_elsewhere"
    expect ann.lesson().round_id == farm
  })
}

test "an owner puts her down to learn a round, changes it and cancels it" {
  play(() => {
    (olive, ann, _) = olive_ann_and_morning()
    _ = add_round(olive, "Farm", farm_stops)
    tab = olive.open_tab("/drivers/{ann.id}")
    for (choice, leg) in [("Morning", "Depot to Surgery"), ("Farm", "Depot to Hollow Farm")] {
      tab.type("Round to learn", choice)
      tab.click("Save")
      expect up_next(ann) == leg
        and tab.has_text(css(".next-journey"), "the drill gives her {leg},")
      expect tab.texts(css("#readiness tbody tr > :has(.badge)")) == ["{choice} Down to learn"]
    }

    tab.type("Round to learn", "None")
    tab.click("Save")
    expect up_next(ann) == "Junctions that you don't know yet"
  })
}
