// These scenes are on the sample district, with the round Morning, which takes 26 minutes.
import calls
import tasks
import test_tabs { BrowserTab, css, role }
import server/scenarios { becomes_true, kill, TestClient, wait }
import ../share/road_map { Name }
import ./drill
import ./journeys
import ./main { play }
import ./map
import ./helpers/district { clean_run, morning_as_it_was, olive_ann_and_morning }
import ./helpers/map_edits {
  add_junction, add_lane, change_lane, junction_id, remove_junction, rename_junction,
}
import ./helpers/pages { answer_on }
import ./helpers/round_edits {
  add_round, as_saved, ask_about, change_round, confirm_seen, fit_in, remove_round, rename_round,
}

with scenarios

fn told(owner: TestClient, id: Str, name: Str) -> Text {
  roads = owner.send(Server.map.current())
  match ask_about(owner, id, name) {
    :fits(fit) => {
      names = fit.stops.map(stop => roads.junction_name(stop))
      "{names[fit.place - 1]} and {names[fit.place + 1]}, adding {fit.added}, making {fit.minutes}"
    }
    :refused(reason) => reason
  }
}

const with_the_farm = "Depot, Surgery, Hollow Farm, Windmill Top, Depot: 34"

test "asking saves nothing, and confirming twice adds the drop once" {
  play(() => {
    (olive, _, morning) = olive_ann_and_morning()
    expect told(olive, morning, "Hollow Farm") == "Surgery and Windmill Top, adding 8, making 34"
    expect as_saved(olive, morning) == morning_as_it_was

    seen = ask_about(olive, morning, "Hollow Farm")
    farm = junction_id(olive, "Hollow Farm")
    same_call = olive.with_header("idempotency-key", "k1")
    request = same_call.new_call(Server.drops.confirm(morning, farm, Seen.of(seen)))
    expect request.send().status() < 300
    kill()
    scenarios.start([])
    expect request.send().status() < 300
    expect confirm_seen(olive, morning, "Hollow Farm", seen) fails e
      and e.code == "changed_elsewhere"
    expect as_saved(olive, morning) == with_the_farm
  })
}

test "a drop may add nothing, takes the earlier of a tie, and never goes after the last stop" {
  play(() => {
    (olive, _, morning) = olive_ann_and_morning()
    canal = add_round(olive, "Canal", ["Station", "Canal Bridge", "Lock Cottages"])
    (id, name, answer, saved) = each(
      (
        morning,
        "Market Cross",
        "Windmill Top and Depot, adding 0, making 26",
        "Depot, Surgery, Windmill Top, Market Cross, Depot: 26",
      ),
      (
        morning,
        "Quarry Gate",
        "Surgery and Windmill Top, adding 6, making 32",
        "Depot, Surgery, Quarry Gate, Windmill Top, Depot: 32",
      ),
      (
        canal,
        "Surgery",
        "Canal Bridge and Lock Cottages, adding 8, making 13",
        "Station, Canal Bridge, Surgery, Lock Cottages: 13",
      ),
    )
    expect told(olive, id, name) == answer
    fit_in(olive, id, name)
    expect as_saved(olive, id) == saved
  })
}

fn expect_refusal(owner: TestClient, id: Str, name: Str, reason: Str) {
  before = owner.send(Server.rounds.list())
  expect told(owner, id, name) == reason
  expect fit_in(owner, id, name) fails e and e.message == reason
  expect owner.send(Server.rounds.list()) == before
}

const no_way_there = "No open lanes lead to Hollow Farm from any stop that it could follow."
const no_way_on = "Open lanes lead to Hollow Farm, but not on from there to the next stop."
const morning_is_blocked = "Morning is Blocked, since no open lanes lead from Surgery to Hollow Farm, or from Hollow Farm to Windmill Top."

test "a drop is refused if no lanes lead there and on, or the round is Blocked" {
  play(() => {
    (olive, _, morning) = olive_ann_and_morning()
    change_lane(olive, "Farm Track", 4, :closed)
    expect_refusal(olive, morning, "Hollow Farm", no_way_there)
    change_lane(olive, "Farm Track", 4, :forward)
    expect_refusal(olive, morning, "Hollow Farm", no_way_on)

    change_lane(olive, "Farm Track", 4)
    fit_in(olive, morning, "Hollow Farm")
    change_lane(olive, "Farm Track", 4, :closed)
    expect_refusal(olive, morning, "Quarry Gate", morning_is_blocked)
  })
}

test "a drop is refused if the round is full, or it could only go beside itself" {
  play(() => {
    (olive, _, _) = olive_ann_and_morning()
    stops: List<Str> = List.filled_by(19, i => if i % 2 == 0 { "Depot" } else { "Station" })
    id = add_round(olive, "Shuttle", stops)
    expect_refusal(olive, id, "Station", "Wherever it went, Station would come twice running.")
    fit_in(olive, id, "Surgery")
    is_full = "Shuttle already has 20 stops, which is the most that a round can have."
    expect_refusal(olive, id, "Quarry Gate", is_full)
  })
}

test "nothing is saved if the stops or either figure has changed" {
  play(() => {
    (olive, _, morning) = olive_ann_and_morning()
    seen = ask_about(olive, morning, "Hollow Farm")
    now = match each("both figures", "the minutes added", "the total", "the stops", "no place") {
      "both figures" => {
        change_lane(olive, "Farm Track", 5)
        "Surgery and Windmill Top, adding 10, making 36"
      }
      "the minutes added" => {
        add_lane(olive, "Short Cut", "Surgery", "Windmill Top", 3)
        "Surgery and Windmill Top, adding 9, making 34"
      }
      "the total" => {
        change_lane(olive, "Sidings Road", 2)
        "Surgery and Windmill Top, adding 8, making 33"
      }
      "the stops" => {
        change_round(olive, morning, ["Depot", "Surgery", "Windmill Top", "St Mary's", "Depot"])
        "Surgery and Windmill Top, adding 8, making 34"
      }
      else => {
        change_lane(olive, "Farm Track", 4, :closed)
        no_way_there
      }
    }

    before = as_saved(olive, morning)
    expect confirm_seen(olive, morning, "Hollow Farm", seen) fails e
      and e.code == "changed_elsewhere"
    expect as_saved(olive, morning) == before and told(olive, morning, "Hollow Farm") == now
  })
}

test "nothing is saved if only the place has changed" {
  play(() => {
    (olive, _, morning) = olive_ann_and_morning()
    seen = ask_about(olive, morning, "Market Cross")
    change_lane(olive, "Coal Road", 1)
    expect told(olive, morning, "Market Cross") == "Depot and Surgery, adding 0, making 26"
    expect confirm_seen(olive, morning, "Market Cross", seen) fails e
      and e.code == "changed_elsewhere"
    expect as_saved(olive, morning) == morning_as_it_was
  })
}

test "an edit that changes none of those doesn't stop it, and isn't undone by it" {
  play(() => {
    (olive, _, morning) = olive_ann_and_morning()
    seen = ask_about(olive, morning, "Hollow Farm")
    change_lane(olive, "Breakneck Hill", 8)
    rename_round(olive, morning, "Early")
    rename_junction(olive, junction_id(olive, "Hollow Farm"), "Dairy")

    confirm_seen(olive, morning, "Dairy", seen)
    expect as_saved(olive, morning) == "Depot, Surgery, Dairy, Windmill Top, Depot: 34"
    expect olive.send(Server.rounds.one(morning)).round.name == "Early"
  })
}

test "nothing is saved once the junction or the round has been removed" {
  play(() => {
    (olive, _, morning) = olive_ann_and_morning()
    (farm, seen) = (junction_id(olive, "Hollow Farm"), ask_about(olive, morning, "Hollow Farm"))
    remove_junction(olive, "Hollow Farm")
    expect olive.send(Server.drops.confirm(morning, farm, Seen.of(seen))) fails e
      and e.code == "changed_elsewhere"
    expect olive.send(Server.drops.ask(morning, farm))
      == :refused("That junction has been removed from the map.")

    quarry = ask_about(olive, morning, "Quarry Gate")
    remove_round(olive, morning)
    expect confirm_seen(olive, morning, "Quarry Gate", quarry) fails e and e.kind is :not_found
    expect olive.send(Server.rounds.list()).is_empty()
  })
}

test "of several confirmations at the same moment, just one is saved" {
  play(() => {
    simulate(only: [], () => {
      (olive, _, morning) = olive_ann_and_morning()
      names: List<Str> = ["Hollow Farm", "Quarry Gate", "Hollow Farm"]
      requests = names.map(name => {
        seen = Seen.of(ask_about(olive, morning, name))
        Server.drops.confirm(morning, junction_id(olive, name), seen)
      })

      statuses = tasks.map_index(3, i => olive.post_call(requests[i]).status())
      expect statuses.count(it => it < 300) == 1 and statuses.count(it => it == 400) == 2
      expect as_saved(olive, morning)
        == if statuses[1] < 300 {
          "Depot, Surgery, Quarry Gate, Windmill Top, Depot: 32"
        } else {
          with_the_farm
        }
    })
  })
}

test "a run under way keeps its stops, and the drop's two legs are left to learn" {
  play(() => {
    (olive, ann, morning) = olive_ann_and_morning()
    ann.put_down_to_learn(morning)
    _ = ann.run("Morning", clean_run)
    expect ann.readiness() == "Ready"
    id = ann.run("Morning", clean_run[..1])
    fit_in(olive, morning, "Hollow Farm")

    expect ann.running(id).round.stops.size == 4
    ann.run_along(id, clean_run[1..])
    :run_ended(review) = ann.client.send(Server.journeys.one(id)) else panic("it's under way")
    expect review.minutes == 26 and review.credit == 100
    expect ann.readiness() == "2 of 4: Surgery to Hollow Farm, Hollow Farm to Windmill Top"

    next = ann.drive(ann.client.send(Server.drill.start()))
    expect next.start == junction_id(olive, "Surgery")
    expect next.destination == junction_id(olive, "Hollow Farm")
  })
}

test "a driver can't ask where a drop would go, or save one" {
  play(() => {
    (olive, ann, morning) = olive_ann_and_morning()
    seen = ask_about(olive, morning, "Hollow Farm")
    expect ask_about(ann.client, morning, "Hollow Farm") fails e and e.kind is :forbidden
    expect confirm_seen(ann.client, morning, "Hollow Farm", seen) fails e and e.kind is :forbidden
    expect as_saved(olive, morning) == morning_as_it_was
  })
}

// ## Through the page

fn choose(tab: BrowserTab, name: Str) {
  tab.type("Drop", name)
  tab.press_in("Drop", "enter")
}

fn choosing(owner: TestClient, id: Str, name: Str) -> BrowserTab {
  tab = owner.open_tab("/rounds/{id}")
  tab.click("Fit in a drop")
  choose(tab, name)
  tab
}

fn round_on(tab: BrowserTab) -> Text {
  "{tab.texts(css(".stops li > div")).join(", ")}: {tab.texts(css(".round-panel h2")).join("")}"
}

const farm_place = "Hollow Farm would be stop 3, between Surgery and Windmill Top."

const has_changed =
  "The round or the map has changed, so nothing was saved. This is the new answer."

test "an owner cancels a drop, and then confirms it with a request that's sent twice"
    with test_tabs {
  play(() => {
    (olive, _, morning) = olive_ann_and_morning()
    tab = choosing(olive, morning, "Hollow Farm")
    expect answer_on(tab) == "{farm_place} | 8 min | 34 min"
    tab.click("Cancel")
    expect round_on(tab) == "{morning_as_it_was} min"

    tab.click("Fit in a drop")
    expect not tab.is_visible("Confirm") and tab.value("Drop") == ""
    choose(tab, "Market Cross")
    expect answer_on(tab)
      == "Market Cross would be stop 4, between Windmill Top and Depot. | 0 min | 26 min"
    tab.click(css(".junction .name", text: "Hollow Farm"))
    expect answer_on(tab) == "{farm_place} | 8 min | 34 min" and tab.value("Drop") == "Hollow Farm"
    tab.set_network(:lost_reply(1))
    tab.click("Confirm")
    wait(1m)
    expect round_on(tab) == "{with_the_farm} min"
  })
}

test "once the answer has changed, Confirm saves nothing, whether or not the page had heard"
    with test_tabs {
  play(() => {
    (olive, _, morning) = olive_ann_and_morning()
    tab = choosing(olive, morning, "Hollow Farm")
    if each(true, false) {
      change_lane(olive, "Farm Track", 5)
      wait(15s)
      tab.click("Confirm")
    } else {
      tab.set_network(:late_request(5s))
      tab.click("Confirm")
      change_lane(olive, "Farm Track", 5)
      tab.set_network(:ok)
      wait(15s)
    }

    expect tab.is_visible(has_changed) and answer_on(tab) == "{farm_place} | 10 min | 36 min"
    expect as_saved(olive, morning) == morning_as_it_was

    change_lane(olive, "Breakneck Hill", 8)
    wait(15s)
    tab.click("Confirm")
    expect round_on(tab) == "Depot, Surgery, Hollow Farm, Windmill Top, Depot: 36 min"
  })
}

test "the first Confirm saves nothing even if the answer has changed back" with test_tabs {
  play(() => {
    (olive, _, morning) = olive_ann_and_morning()
    tab = choosing(olive, morning, "Hollow Farm")
    for (minutes, figures) in [(5, "10 min | 36 min"), (4, "8 min | 34 min")] {
      change_lane(olive, "Farm Track", minutes)
      expect becomes_true(15s, () => answer_on(tab) == "{farm_place} | {figures}")
    }

    tab.click("Confirm")
    expect tab.is_visible(has_changed) and as_saved(olive, morning) == morning_as_it_was
    tab.click("Confirm")
    expect as_saved(olive, morning) == with_the_farm
  })
}

test "pressing Confirm again, when no reply ever came, doesn't add a second visit" with test_tabs {
  play(() => {
    (olive, _, morning) = olive_ann_and_morning()
    tab = choosing(olive, morning, "Hollow Farm")
    tab.set_network(:lost_reply(1000))
    tab.click("Confirm")
    wait(3m)
    tab.set_network(:ok)
    tab.click("Confirm")
    expect as_saved(olive, morning) == with_the_farm
  })
}

test "a drop that's confirmed in two windows is added once" with test_tabs {
  play(() => {
    (olive, _, morning) = olive_ann_and_morning()
    tabs = [choosing(olive, morning, "Hollow Farm"), choosing(olive, morning, "Hollow Farm")]
    tabs[0].click("Confirm")
    wait(each(0s, 15s))
    tabs[1].click("Confirm")
    expect as_saved(olive, morning) == with_the_farm and tabs[1].is_visible(has_changed)
    expect answer_on(tabs[1]).contains("It's already a stop on this round")
  })
}

test "an owner is told why a drop won't fit, and an answer that comes back is still checked"
    with test_tabs {
  play(() => {
    (olive, _, morning) = olive_ann_and_morning()
    tab = choosing(olive, morning, "Hollow Farm")
    change_lane(olive, "Farm Track", 4, :closed)
    expect becomes_true(15s, () => answer_on(tab) == no_way_there) and not tab.is_visible("Confirm")

    change_lane(olive, "Farm Track", 5)
    expect becomes_true(15s, () => tab.is_visible("Confirm"))
    tab.click("Confirm")
    expect tab.is_visible(has_changed) and as_saved(olive, morning) == morning_as_it_was
    tab.click("Confirm")

    change_lane(olive, "Farm Track", 5, :closed)
    tab.click("Fit in a drop")
    choose(tab, "Quarry Gate")
    expect answer_on(tab) == morning_is_blocked and not tab.is_visible("Confirm")
  })
}

fn has_no_answer(tab: BrowserTab) -> Bool {
  answer_on(tab) == "" and not tab.is_visible("Confirm") and tab.count(css(".selected")) == 0
}

test "a drop that's typed over loses its answer, and the one that's typed is saved" with test_tabs {
  play(() => {
    (olive, _, morning) = olive_ann_and_morning()
    tab = choosing(olive, morning, "Hollow Farm")
    expect answer_on(tab) == "{farm_place} | 8 min | 34 min"
    expect tab.texts(css(".selected .name")) == ["Hollow Farm"]
    tab.type("Drop", "Quarry")
    expect has_no_answer(tab)
    tab.type("Drop", "")
    tab.press("tab")
    expect has_no_answer(tab)

    tab.type("Drop", "quarry gate")
    expect tab.texts(role(:option)) == ["Quarry Gate"]
    tab.press("enter")
    expect tab.value("Drop") == "Quarry Gate" and tab.count(role(:option)) == 0
    expect answer_on(tab)
      == "Quarry Gate would be stop 3, between Surgery and Windmill Top. | 6 min | 32 min"
    tab.click("Confirm")
    expect as_saved(olive, morning) == "Depot, Surgery, Quarry Gate, Windmill Top, Depot: 32"
  })
}

test "Escape closes the suggestions, and then brings back the drop that was typed over"
    with test_tabs {
  play(() => {
    (olive, _, morning) = olive_ann_and_morning()
    tab = choosing(olive, morning, "Hollow Farm")
    tab.type("Drop", "Quarry")
    expect tab.texts(role(:option)) == ["Quarry Gate"]
    tab.press("escape")
    expect tab.count(role(:option)) == 0 and tab.value("Drop") == "Quarry" and has_no_answer(tab)
    tab.press("escape")
    expect tab.value("Drop") == "Hollow Farm" and tab.is_visible("Confirm")
    expect answer_on(tab) == "{farm_place} | 8 min | 34 min"
  })
}

test "a name that's typed on the way to a longer one isn't kept, and a renamed drop is"
    with test_tabs {
  play(() => {
    (olive, _, morning) = olive_ann_and_morning()
    add_junction(olive, "Station Yard", 80, 640)
    add_lane(olive, "Yard Road", "Station", "Station Yard", 5)
    tab = choosing(olive, morning, "Station")
    tab.type("Drop", "Station Y")
    expect has_no_answer(tab)
    tab.press("enter")
    place = "would be stop 2, between Depot and Surgery. | 10 min | 36 min"
    expect answer_on(tab) == "Station Yard {place}"

    rename_junction(olive, junction_id(olive, "Station Yard"), "Goods Yard")
    expect becomes_true(15s, () => answer_on(tab) == "Goods Yard {place}")
    expect tab.value("Drop") == "Goods Yard"
    tab.click("Confirm")
    expect as_saved(olive, morning) == "Depot, Goods Yard, Surgery, Windmill Top, Depot: 36"
  })
}

test "a name that many others contain has its Confirm in view, and next for Tab" with test_tabs {
  set_time_limit(2m)
  play(() => {
    (olive, _, morning) = olive_ann_and_morning()
    for i in 1..20 {
      add_junction(olive, Name.of("Station {i}") else never, 50 * i, 690)
    }

    tab = olive.open_tab("/rounds/{morning}")
    tab.click("Fit in a drop")
    tab.type("Drop", "station")
    confirm = tab.bounding_box("Confirm")
    expect tab.count(role(:option)) == 20 and confirm.y + confirm.height < 800.0
    tab.press("tab")
    expect tab.is_focused("Confirm") and tab.value("Drop") == "Station"
  })
}

test "a driver isn't offered Fit in a drop" with test_tabs {
  play(() => {
    (_, ann, morning) = olive_ann_and_morning()
    tab = ann.client.open_tab("/rounds/{morning}")
    expect round_on(tab) == "{morning_as_it_was} min" and not tab.is_visible("Fit in a drop")
  })
}
