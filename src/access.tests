import calls { Edit, Seen }
import server/access_test { Customer }
import server/request_search
import server/scenarios { anonymous, Reply, TestClient }
import server/two_worlds
import ../share/road_map { JunctionDetails, LaneDetails, Minutes, Traffic }
import ./assignments
import ./drill
import ./drops { Answer }
import ./junctions { MapSize }
import ./lanes
import ./main { play }
import ./people
import ./rounds
import ./runs
import ./sample
import ./helpers/accounts { driver, id_of, invited, owner }
import ./helpers/drivers { Driver, new_driver, seen_assignment }
import ./helpers/map_edits {
  add_junction, add_lane, change_lane, junction_id, lane_details, lane_id,
}
import ./helpers/round_edits { add_round, change_round, fit_in, remove_round, round_id }
import ./helpers/village { draw_village }

// This fails if a driver can see or change what's another's, or use what's only for owners. It
// finds each export by itself.
test "each route keeps users apart" with scenarios {
  set_time_limit(5m)
  access_test.run(play_in_village, set_up_users, [
    :shared("/_calls/reset/*"),
    :shared("/_calls/map/*"),
    :shared("/_calls/rounds/list"),
    :shared("/_calls/rounds/count"),
    :shared_input("/_calls/rounds/one", "id"),
  ])
}

// This sends generated requests, moves the clock and restarts the server. It fails on a broken rule
// or a panic, either of which would mean that an export is missing a refusal.
test "no request breaks a rule" (seed: request_search.Seed) with scenarios {
  set_time_limit(10m)
  request_search.run(play_in_village, seed, set_up_users)
}

// These play a scene twice, changing only a secret, and fail if any route then sends an outsider
// something different.
test "only an owner can tell what a driver's email address is" with scenarios {
  set_time_limit(5m)
  two_worlds.run(play_in_village, worlds => {
    (olive, bo) = (owner(), driver("bo"))
    _ = worlds.secretly_either(
      owner: olive,
      outsiders: [bo, anonymous()],
      () => olive.post_call(Server.people.invite("Ann", "ann@example.com", :driver)),
      () => olive.post_call(Server.people.invite("Ann", "amy@example.com", :driver)),
    )
    pry(bo)
  })
}

test "a driver can't tell whether another took a wrong turn" with scenarios {
  set_time_limit(5m)
  two_worlds.run(play_in_village, worlds => {
    (ann, bo) = (new_driver("ann"), driver("bo"))
    id = ann.set_out("Church", "Farm")
    (right, wrong) = (lane_id(bo, "Mill Lane"), lane_id(bo, "Steep Hill"))
    _ = worlds.secretly_either(
      owner: ann.client,
      outsiders: [bo, anonymous()],
      () => ann.client.post_call(Server.drill.turn(id, 0, right)),
      () => ann.client.post_call(Server.drill.turn(id, 0, wrong)),
    )
    ann.client.send(Server.drill.give_up(id))
    pry(bo)
  })
}

test "a driver can't tell whether another took a wrong turn on a run" with scenarios {
  set_time_limit(5m)
  two_worlds.run(play_in_village, worlds => {
    (ann, bo) = (new_driver("ann"), driver("bo"))
    id = ann.run("Shuttle", ["Mill Lane"])
    (right, wrong) = (lane_id(bo, "Mill Lane"), lane_id(bo, "Towpath"))
    _ = worlds.secretly_either(
      owner: ann.client,
      outsiders: [bo, anonymous()],
      () => ann.client.post_call(Server.runs.turn(id, 1, 0, right)),
      () => ann.client.post_call(Server.runs.turn(id, 1, 0, wrong)),
    )
    _ = ann.client.post_call(Server.runs.give_up(id))
    pry(bo)
  })
}

// Two different turns would show on her screen, so she takes the same one in both worlds. What
// differs is whether a lane that's out of her sight made it wrong. Giving up is meant to tell her.
test "a driver can't tell whether her own turn was right, until the journey ends" with scenarios {
  set_time_limit(5m)
  two_worlds.run(
    play_in_village,
    worlds => {
      (olive, ann) = set_journey_with_a_back_way()
      _ = worlds.secretly_either(
        owner: olive,
        outsiders: [ann.client],
        () => retime_back_way(olive, 6),
        () => retime_back_way(olive, 1),
      )
      _ = take_high_street(olive, ann)
      pry(ann.client)
    },
    except: ["POST /_calls/drill/give_up"],
  )
}

// Here she has finished the leg too. Only the run's end is meant to tell her.
test "a driver can't tell how she did on a leg, until the run ends" with scenarios {
  set_time_limit(5m)
  two_worlds.run(
    play_in_village,
    worlds => {
      (olive, ann) = set_journey_with_a_back_way()
      change_lane(olive, "Back Way", 9, :forward)  // so that it's still out of her sight at Farm
      _ = add_round(olive, "Eggs", ["Depot", "Farm", "Church"])
      _ = worlds.secretly_either(
        owner: olive,
        outsiders: [ann.client],
        () => retime_back_way(olive, 6),
        () => retime_back_way(olive, 1),
      )
      id = ann.client.send(Server.runs.start(round_id(olive, "Eggs")))
      _ = retime_back_way(olive, 9)
      ann.run_along(id, ["High Street", "Mill Lane", "Farm Track", "Farm Track"])
      pry(ann.client)
    },
    except: ["POST /_calls/runs/give_up"],
  )
}

test "the same turn is right in one of those worlds, and wrong in the other" with scenarios {
  play_in_village(() => {
    (olive, ann) = set_journey_with_a_back_way()
    (minutes, lost) = each((6, 0), (1, 4))
    _ = retime_back_way(olive, minutes)
    id = take_high_street(olive, ann)
    ann.client.send(Server.drill.give_up(id))
    expect ann.review(id).turns.map(turn => turn.lost) == [lost]
  })
}

// Depot to Farm takes 7 minutes by High Street, or 2 to the Ford and then the time of Back Way.
fn set_journey_with_a_back_way() -> (TestClient, Driver) {
  (olive, ann) = (owner(), new_driver("ann"))
  add_junction(olive, "Ford", 500, 50)
  add_lane(olive, "Ford Lane", "Depot", "Ford", 2)
  add_lane(olive, "Back Way", "Ford", "Farm", 9)
  ann.assign("Depot", "Farm")
  (olive, ann)
}

fn retime_back_way(olive: TestClient, minutes: Minutes) -> Reply {
  was = lane_details(olive, "Back Way")
  change = Edit.of(was, LaneDetails { ..was, minutes })
  olive.post_call(Server.lanes.update(lane_id(olive, "Back Way"), change))
}

// The owner puts Back Way as it was once the journey has begun, since anyone may study the map.
fn take_high_street(olive: TestClient, ann: Driver) -> Text {
  id = ann.client.send(Server.drill.start())
  _ = retime_back_way(olive, 9)
  ann.take_lanes(id, ["High Street"])
  id
}

// Sends the writes that two_worlds can't make up by itself.
fn pry(outsider: TestClient) {
  (depot, farm) = (junction_id(outsider, "Depot"), junction_id(outsider, "Farm"))
  _ = outsider.post_call(Server.lanes.add(depot, farm, LaneDetails { name: "New", minutes: 1 }))
  shuttle = round_id(outsider, "Shuttle")
  _ = outsider.post_call(Server.drops.confirm(shuttle, farm, Seen.of(Answer.refused("A guess"))))
  if outsider.send(Server.rounds.one(shuttle)).under_way is none {
    outsider.send(Server.runs.give_up(outsider.send(Server.runs.start(shuttle))))
  }

  _ = outsider.post_call(Server.drill.start())
  _ = outsider.post_call(Server.sample.load())
  size = MapSize { junction_count: 5, lane_count: 6, round_count: 1 }
  _ = outsider.post_call(Server.junctions.remove_all(Seen.of(size)))
}

fn play_in_village(scene: fn()) {
  play(() => {
    draw_village(owner())
    _ = add_round(owner(), "Shuttle", ["Church", "Mill", "Church"])
    scene()
  })
}

// This is called for each of two drivers, on one server. If the test can't make an export work, it
// prints a line to add here.
fn set_up_users(name: Str) -> Customer {
  (user, signed_out, olive) = (new_driver(name), driver("old-{name}"), owner())
  expect signed_out.post("/_calls/sign_out", "").status() == 204
  (leaver, leaver_id) = invited("left-{name}", :owner)
  _ = user.run("Shuttle", ["Mill Lane", "Mill Lane"])
  user.client.send(Server.runs.give_up(user.run("Shuttle", ["Steep Hill"])))
  _ = user.set_out("Mill", "Farm", ["Farm Track"])
  _ = user.set_out("Depot", "Farm", ["High Street"])

  farm = JunctionDetails { name: "Farm", landmark: "The farm sign" }
  renamed = JunctionDetails { ..farm, name: "Old Farm" }
  farm_id = junction_id(olive, "Farm")
  _ = olive.send(Server.junctions.update(farm_id, Edit.of(farm, renamed)))
  _ = olive.send(Server.junctions.update(farm_id, Edit.of(renamed, farm)))
  spare_id = add_round(olive, "Spare", ["Depot", "Farm", "Depot"])
  user.put_down_to_learn(spare_id)
  remove_round(olive, spare_id)
  user.put_down_to_learn(round_id(olive, "Shuttle"))
  olive.send(Server.people.invite("Mistake", "not-{name}@example.com", :driver))
  olive.send(Server.people.withdraw(id_of(olive, "not-{name}")))
  user.assign("Bridge", "Church")
  olive.send(Server.assignments.cancel(user.id, seen_assignment(olive, "Bridge", "Church")))
  user.assign("Bridge", "Farm")

  // The map and the rounds are shared, so they're put back as they were, or one driver would seem
  // to affect another.
  for traffic in [Traffic.backward, :closed] { change_lane(olive, "Steep Hill", 5, traffic) }
  change_lane(olive, "Steep Hill", 4)
  fit_in(olive, round_id(olive, "Shuttle"), "Bridge")
  for stop in ["Farm", "Mill"] {
    change_round(olive, round_id(olive, "Shuttle"), ["Church", stop, "Church"])
  }

  Customer {
    people: [user.client],
    staff: [copy olive],  // She may see every driver's data.
    staff_only: [
      "/_calls/assignments/*", "/_calls/junctions/*", "/_calls/lanes/*", "/_calls/people/*",
      "/_calls/sample/*", "/_calls/team/*", "/_calls/rounds/add", "/_calls/rounds/update",
      "/_calls/rounds/remove", "/_calls/lessons/*", "/_calls/drops/*",
    ],
    refused: [(signed_out, "/_calls/account/me")],
    leavers: [(leaver, olive.new_call(Server.people.set_disabled(leaver_id, true)))],
  }
}
