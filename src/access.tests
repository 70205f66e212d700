import server/access_test { Customer }
import server/scenarios { anonymous }
import server/two_worlds
import ./account { owner }
import ./main { play }
import ./people { driver, invited }

// This fails if a driver can see or change what's another's, or use what's only for owners. It
// finds each export by itself.
test "each route keeps users apart" with scenarios {
  set_time_limit(5m)
  access_test.run(play, set_up_users, [:shared("/_calls/reset/*"), :shared("/_calls/map/current")])
}

// The test above lets a `:shared` route send anything. This one plays a scene twice, changing only
// a secret, and fails if any route then sends an outsider something different.
test "only an owner can tell what a driver's email address is" with scenarios {
  set_time_limit(5m)
  two_worlds.run(play, worlds => {
    (olive, bo) = (owner(), driver("bo"))
    _ = worlds.secretly_either(
      owner: olive,
      outsiders: [bo, anonymous()],
      () => olive.post_call(Server.people.invite("Ann", "ann@example.com", :driver)),
      () => olive.post_call(Server.people.invite("Ann", "amy@example.com", :driver)),
    )
  })
}

// This is called for each of two drivers, on one server. If the test can't make an export work, it
// prints a line to add here.
fn set_up_users(name: Str) -> Customer {
  (user, signed_out, olive) = (driver(name), driver("old-{name}"), owner())
  expect signed_out.post("/_calls/sign_out", "").status() == 204
  (leaver, leaver_id) = invited("left-{name}", :owner)
  Customer {
    people: [user],
    staff: [copy olive],  // She may see every driver's data.
    staff_only: ["/_calls/people/*", "/_calls/junctions/*", "/_calls/lanes/*"],
    refused: [(signed_out, "/_calls/account/me")],
    leavers: [(leaver, olive.new_call(Server.people.set_disabled(leaver_id, true)))],
  }
}
