// These tests break each rule in `State.rules` on purpose. The mutations never do, so nothing else
// would notice if a rule were weakened or removed.
import ../share/road_map { JunctionDetails, Point }

// Returns whether the rules let `user_id` make this edit. Olive is the only owner.
fn is_allowed(user_id: Str, make_edit: fn(edit State)) -> Bool {
  role: Role = if user_id == "olive" { :owner } else { :driver }
  before = State {}
  var after = copy before, tx = saved_state.fake_tx(user_id, Moment.epoch(), role.rank())
  make_edit(edit after)
  saved_state.run_rules(before, after, edit tx)
  tx.broken_rule is none
}

test "only an owner can set someone else's name" {
  expect is_allowed(each("ann", "olive"), db => db.names.put("ann", "Ann"))
  expect not is_allowed("bo", db => db.names.put("ann", "Ann"))
}

test "only an owner changes the map" {
  details = JunctionDetails { name: "Pond", landmark: "" }
  pond = Junction { details, place: Point { x: 1, y: 1 } }
  expect is_allowed("olive", db => db.junctions.put("pond", pond))
  expect not is_allowed("ann", db => db.junctions.put("pond", pond))
}
