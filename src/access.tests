import calls { Seen }
import server/access_test { Customer }
import server/request_search
import server/scenarios { TestClient, anonymous }
import server/two_worlds
import ../share/road_map { LaneDetails }
import ./account { owner }
import ./assignments
import ./drill { new_driver }
import ./main { play }
import ./people { driver, invited }
import ./village { change_lane, draw_village, junction_id, lane_id }
import ./junctions { MapSize }
import ./lanes
import ./sample

// This fails if a driver can see or change what's another's, or use what's only for owners. It
// finds each export by itself.
test "each route keeps users apart" with scenarios {
  set_time_limit(5m)
  access_test.run(play_in_village, set_up_users, [
    :shared("/_calls/reset/*"),
    :shared("/_calls/map/*"),
  ])
}

// This sends generated requests, moves the clock and restarts the server. It fails on a broken rule
// or a panic, either of which would mean that an export is missing a refusal.
test "no request breaks a rule" (seed: request_search.Seed) with scenarios {
  set_time_limit(10m)
  request_search.run(play_in_village, seed, set_up_users)
}

// These play a scene twice, changing only a secret, and fail if any route then sends an outsider
// something different.
test "only an owner can tell what a driver's email address is" with scenarios {
  set_time_limit(5m)
  two_worlds.run(play_in_village, worlds => {
    (olive, bo) = (owner(), driver("bo"))
    _ = worlds.secretly_either(
      owner: olive,
      outsiders: [bo, anonymous()],
      () => olive.post_call(Server.people.invite("Ann", "ann@example.com", :driver)),
      () => olive.post_call(Server.people.invite("Ann", "amy@example.com", :driver)),
    )
    pry(bo)
  })
}

test "a driver can't tell whether another took a wrong turn" with scenarios {
  set_time_limit(5m)
  two_worlds.run(play_in_village, worlds => {
    (ann, bo) = (new_driver("ann"), driver("bo"))
    id = ann.set_out("Church", "Farm")
    (right, wrong) = (lane_id(bo, "Mill Lane"), lane_id(bo, "Steep Hill"))
    _ = worlds.secretly_either(
      owner: ann.client,
      outsiders: [bo, anonymous()],
      () => ann.client.post_call(Server.drill.turn(id, 0, right)),
      () => ann.client.post_call(Server.drill.turn(id, 0, wrong)),
    )
    ann.client.send(Server.drill.give_up(id))
    pry(bo)
  })
}

// Sends the writes that two_worlds can't make up by itself.
fn pry(outsider: TestClient) {
  (depot, farm) = (junction_id(outsider, "Depot"), junction_id(outsider, "Farm"))
  _ = outsider.post_call(Server.lanes.add(depot, farm, LaneDetails { name: "New", minutes: 1 }))
  _ = outsider.post_call(Server.drill.start())
  _ = outsider.post_call(Server.sample.load())
  size = MapSize { junction_count: 5, lane_count: 6 }
  _ = outsider.post_call(Server.junctions.remove_all(Seen.of(size)))
}

fn play_in_village(scene: fn()) {
  play(() => {
    draw_village(owner())
    scene()
  })
}

// This is called for each of two drivers, on one server. If the test can't make an export work, it
// prints a line to add here.
fn set_up_users(name: Str) -> Customer {
  (user, signed_out, olive) = (new_driver(name), driver("old-{name}"), owner())
  expect signed_out.post("/_calls/sign_out", "").status() == 204
  (leaver, leaver_id) = invited("left-{name}", :owner)
  _ = user.set_out("Mill", "Farm", ["Farm Track"])
  _ = user.set_out("Depot", "Farm", ["High Street"])

  // The map is shared, so it's put back as it was, or one driver would seem to affect another.
  change_lane(olive, "Steep Hill", 5)
  change_lane(olive, "Steep Hill", 4)
  user.assign("Bridge", "Church")
  olive.send(Server.assignments.cancel(user.id))
  user.assign("Bridge", "Farm")
  Customer {
    people: [user.client],
    staff: [copy olive],  // She may see every driver's data.
    staff_only: [
      "/_calls/assignments/*", "/_calls/junctions/*", "/_calls/lanes/*", "/_calls/people/*",
      "/_calls/sample/*", "/_calls/team/*",
    ],
    refused: [(signed_out, "/_calls/account/me")],
    leavers: [(leaver, olive.new_call(Server.people.set_disabled(leaver_id, true)))],
  }
}
