// These tests break each rule in `State.rules` on purpose. The mutations never do, so nothing else
// would notice if a rule were weakened or removed.
import ../share/road_map { JunctionDetails, LaneDetails, Point }

fn junction(name: road_map.Name) -> Junction {
  Junction { details: JunctionDetails { name, landmark: "" }, place: Point { x: 1, y: 1 } }
}

fn lane(from: Text, to: Text, minutes: road_map.Minutes) -> Lane {
  Lane { from, to, details: LaneDetails { name: "A lane", minutes } }
}

// A lane of 2 minutes and one of 5 both lead from the depot to the mill.
fn starting_state() -> State {
  var db = State {}
  db.junctions.insert("depot", junction("Depot"))
  db.junctions.insert("mill", junction("Mill"))
  db.lanes.insert("quick", lane("depot", "mill", 2))
  db.lanes.insert("slow", lane("depot", "mill", 5))
  db
}

// Returns whether the rules let `user_id` make this edit. Olive is the only owner.
fn is_allowed(user_id: Str, make_edit: fn(edit State)) -> Bool {
  role: Role = if user_id == "olive" { :owner } else { :driver }
  before = starting_state()
  var after = copy before, tx = saved_state.fake_tx(user_id, Moment.epoch(), role.rank())
  make_edit(edit after)
  saved_state.run_rules(before, after, edit tx)
  tx.broken_rule is none
}

test "only an owner can set someone else's name" {
  expect is_allowed(each("ann", "olive"), db => db.names.put("ann", "Ann"))
  expect not is_allowed("bo", db => db.names.put("ann", "Ann"))
}

test "only an owner changes the map" {
  user = each("olive", "ann")
  expect is_allowed(user, db => db.junctions.put("pond", junction("Pond"))) == (user == "olive")
  expect is_allowed(user, db => db.lanes.put("slow", lane("depot", "mill", 1))) == (user == "olive")
  expect is_allowed(user, db => db.lanes.remove("slow")) == (user == "olive")
}

test "both ends of a lane stay on the map" {
  expect not is_allowed("olive", db => db.lanes.put("new", lane("depot", "nowhere", 1)))
  expect not is_allowed("olive", db => db.lanes.put("new", lane("nowhere", "depot", 1)))
  expect not is_allowed("olive", db => db.junctions.remove(each("depot", "mill")))
}
