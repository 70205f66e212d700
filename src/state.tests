// These tests break each rule in `State.rules` on purpose. The mutations never do, so nothing else
// would notice if a rule were weakened or removed.
import ../share/errand { Errand }
import ../share/road_map { JunctionDetails, LaneDetails, Point, Way }
import ./journey { Turn }

fn junction(name: road_map.Name) -> Junction {
  Junction { details: JunctionDetails { name, landmark: "" }, place: Point { x: 1, y: 1 } }
}

fn lane(from: Text, to: Text, minutes: road_map.Minutes) -> Lane {
  Lane { from, to, details: LaneDetails { name: "A lane", minutes } }
}

fn to_the_mill(turns: List<Turn> = []) -> Journey {
  errand = Errand { start: "depot", destination: "mill", reason: :set_by_owner }
  Journey { errand, edition: 1, quickest: 2, began: Moment.epoch(), turns }
}

fn turn(lane: Text, minutes: road_map.Minutes, lost: Int) -> Turn {
  Turn { way: Way { lane, from: "depot", to: "mill", minutes }, lost, had_choice: true }
}

fn there_and_back(name: road_map.Name, to: Str = "mill") -> Round {
  Round { name, stops: ["depot", Text(to), "depot"] }
}

fn shuttle_run(db: State, edition: Int) -> Run {
  run.begin("shuttle", there_and_back("Shuttle"), db.edition(edition), edition, Moment.epoch())
    else never
}

// A lane of 2 minutes joins the depot to the mill, and so does one that took 5 but now takes 9.
// Before that changed, Ann set out for the mill, and Bo got there the slow way. Di has been
// set that journey too. The round Shuttle goes to the mill and back, and Eve has begun a run of it.
fn starting_state() -> State {
  var db = State {}
  db.junctions.insert("depot", junction("Depot"))
  db.junctions.insert("mill", junction("Mill"))
  db.lanes.insert("quick", lane("depot", "mill", 2))
  db.lanes.insert("slow", lane("depot", "mill", 5))
  db.editions.insert(1, db.road_map())
  db.journeys.insert("ann's", Private("ann", to_the_mill()))
  db.journeys.insert("bo's", Private("bo", to_the_mill([turn("slow", 5, 3)])))
  db.runs.insert("eve's", Private("eve", shuttle_run(db, 1)))
  db.lanes.put("slow", lane("depot", "mill", 9))
  db.assignments.insert("di", Leg { start: "depot", destination: "mill" })
  db.rounds.insert("shuttle", there_and_back("Shuttle"))
  db
}

// Returns whether the rules let `user_id` make this edit. Olive is the only owner.
fn is_allowed(user_id: Str, make_edit: fn(edit State)) -> Bool {
  role: Role = if user_id == "olive" { :owner } else { :driver }
  before = starting_state()
  var after = copy before, tx = saved_state.fake_tx(user_id, Moment.epoch(), role.rank())
  make_edit(edit after)
  saved_state.run_rules(before, after, edit tx)
  tx.broken_rule is none
}

test "only an owner can set someone else's name" {
  expect is_allowed(each("ann", "olive"), db => db.names.put("ann", "Ann"))
  expect not is_allowed("bo", db => db.names.put("ann", "Ann"))
}

test "only an owner changes the map" {
  user = each("olive", "ann")
  expect is_allowed(user, db => db.junctions.put("pond", junction("Pond"))) == (user == "olive")
  expect is_allowed(user, db => db.lanes.put("slow", lane("depot", "mill", 1))) == (user == "olive")
  expect is_allowed(user, db => db.lanes.remove("slow")) == (user == "olive")
}

test "no junction is given another's name" {
  expect not is_allowed("olive", db => db.junctions.put(each("depot", "new"), junction("MILL")))
  expect is_allowed("olive", db => db.junctions.put("mill", junction("MILL")))
}

test "both ends of a lane stay on the map" {
  expect not is_allowed("olive", db => db.lanes.put("new", lane("depot", "nowhere", 1)))
  expect not is_allowed("olive", db => db.lanes.put("new", lane("nowhere", "depot", 1)))
  expect not is_allowed("olive", db => db.junctions.remove(each("depot", "mill")))
}

fn may_save(user_id: Str, id: Str, driver_id: Str, journey: Journey) -> Bool {
  is_allowed(user_id, db => db.journeys.put(id, Private(driver_id, journey)))
}

test "a saved copy of the map never changes" {
  expect not is_allowed("olive", db => db.editions.put(1, db.road_map()))
  expect not is_allowed("olive", db => db.editions.remove(1))
}

test "only its driver drives a journey" {
  arrived = to_the_mill([turn("quick", 2, 0)])
  expect may_save("ann", "ann's", "ann", arrived)
  expect not may_save(each("bo", "olive"), "ann's", "ann", arrived)
  expect not may_save(each("ann", "bo"), "ann's", "bo", arrived)
}

test "a journey begins on the map as it is" {
  edition = each(1, 2)
  may_begin = is_allowed("cy", db => {
    db.editions.put(2, db.road_map())
    db.journeys.put("cy's", Private("cy", Journey { ..to_the_mill(), edition }))
  })

  expect may_begin == (edition == 2)
}

test "a driver has one journey or run under way at most" {
  (driver_id, is_run) = (each("ann", "bo", "eve"), each(false, true))
  may_begin = is_allowed(driver_id, db => {
    db.editions.put(2, db.road_map())
    if is_run {
      db.runs.put("next", Private(driver_id, shuttle_run(db, 2)))
    } else {
      db.journeys.put("next", Private(driver_id, Journey { ..to_the_mill(), edition: 2 }))
    }
  })

  expect may_begin == (driver_id == "bo")
}

test "a journey is scored on the map that it began on" {
  expect may_save("ann", "ann's", "ann", to_the_mill([turn("slow", 5, 3)]))
  wrong = each(turn("slow", 9, 7), turn("slow", 5, 5), turn("slow", 5, 0), turn("no lane", 2, 0))
  expect not may_save("ann", "ann's", "ann", to_the_mill([wrong]))
}

test "a turn says truly whether she had a choice, and none is taken after she arrives" {
  forced = Turn { ..turn("quick", 2, 0), had_choice: false }
  expect not may_save("ann", "ann's", "ann", to_the_mill([forced]))

  // Every figure here is right, but the journey ended at its first turn.
  there = turn("quick", 2, 0)
  back = Turn { way: Way { ..there.way, from: "mill", to: "depot" }, lost: 4, had_choice: true }
  expect not may_save("ann", "ann's", "ann", to_the_mill([there, back, there]))
}

test "what a journey has done is never changed" {
  expect not may_save("bo", "bo's", "bo", to_the_mill(each([], [turn("quick", 2, 0)])))
  expect not is_allowed("bo", db => db.journeys.remove("bo's"))
  expect not is_allowed("ann", db => {
    db.editions.put(2, db.road_map())
    db.journeys.put("ann's", Private("ann", Journey { ..to_the_mill(), edition: 2 }))
  })
}

test "only an owner sets a driver's journey" {
  assignment = Leg { start: "depot", destination: "mill" }
  expect is_allowed("olive", db => db.assignments.put("ann", assignment))
  expect not is_allowed(each("ann", "bo"), db => db.assignments.put("ann", assignment))
}

test "a journey that's been set is never replaced" {
  other = Leg { start: "mill", destination: "depot" }
  expect not is_allowed("olive", db => db.assignments.put("di", other))
  expect is_allowed("olive", db => db.assignments.remove("di"))
}

test "an invitation is saved as from the owner who sent it" {
  expect is_allowed("olive", db => db.invited_by.put("cy", "olive"))
  expect not is_allowed(each("olive", "ann"), db => db.invited_by.put("cy", "ann"))
}

test "nobody gets in on a former owner's invitation" {
  (role, is_disabled) = (each(Role.owner, :driver), each(false, true))
  var before = State {}, tx = saved_state.fake_tx("cy", Moment.epoch())
  pat = members.add_account(edit tx, "pat", members.no_password(), database)
  members.set_role(edit tx, pat.id, role.rank(), members.allowed_by_app(), database)
  if is_disabled {
    members.disable(edit tx, pat.id, members.allowed_by_app(), database)
  }

  before.invited_by.put("cy", pat.id)
  saved_state.run_rules(before, State {}, edit tx)
  expect (tx.broken_rule is none) == (role is :owner and not is_disabled)
}

test "only an owner changes the rounds" {
  (user, id) = (each("olive", "ann"), each("shuttle", "new"))
  expect is_allowed(user, db => db.rounds.put(id, there_and_back("Late"))) == (user == "olive")
  expect is_allowed(user, db => db.rounds.remove("shuttle")) == (user == "olive")
}

test "no round is given another's name" {
  expect not is_allowed("olive", db => db.rounds.put("new", there_and_back("SHUTTLE")))
  expect is_allowed("olive", db => db.rounds.put("shuttle", there_and_back("SHUTTLE")))
}

test "a round's stops stay on the map" {
  expect not is_allowed("olive", db => db.rounds.put("new", there_and_back("Late", "nowhere")))

  is_round_removed = each(false, true)
  may_remove_mill = is_allowed("olive", db => {
    if is_round_removed { db.rounds.remove("shuttle") }
    for id in ["quick", "slow"] { db.lanes.remove(id) }
    db.junctions.remove("mill")
  })

  expect may_remove_mill == is_round_removed
}

// Returns whether the rules let this user change Eve's run in this way.
fn may_change_run(user_id: Str, change: fn(edit Run)) -> Bool {
  is_allowed(user_id, db => {
    var changed = shuttle_run(db, 1)
    change(edit changed)
    db.runs.put("eve's", Private("eve", changed))
  })
}

test "only its driver drives a run" {
  user = each("eve", "ann", "olive")
  expect may_change_run(user, it => it.legs[0].turns.push(turn("quick", 2, 0))) == (user == "eve")
}

test "a run begins on the map and the round as they are" {
  (edition, round_id) = (each(1, 2), each("shuttle", "other"))
  may_begin = is_allowed("cy", db => {
    db.editions.put(2, db.road_map())
    db.runs.put("cy's", Private("cy", Run { ..shuttle_run(db, edition), round_id }))
  })

  expect may_begin == (edition == 2 and round_id == "shuttle")
}

test "a run is scored on the map and the stops that it began on" {
  (minutes, lost) = each((5, 3), (9, 7), (5, 0))
  expect may_change_run("eve", it => it.legs[0].turns.push(turn("slow", minutes, lost)))
    == (lost == 3)
  expect not is_allowed("cy", db => {
    db.editions.put(2, db.road_map())
    var backward = shuttle_run(db, 2)
    backward.legs.reverse()
    db.runs.put("cy's", Private("cy", backward))
  })
}

test "what a run has done is never changed, and its legs are driven in order" {
  expect not is_allowed("eve", db => db.runs.remove("eve's"))
  expect not may_change_run("eve", it => { it.round.name = "Other" })
  expect not may_change_run("eve", it => { it.legs[1].has_given_up = true })
}

test "only an owner puts a driver down to learn a round" {
  user = each("olive", "ann")
  expect is_allowed(user, db => db.lessons.put("ann", "shuttle")) == (user == "olive")
}

test "nobody is down to learn a round that's gone" {
  expect not is_allowed("olive", db => db.lessons.put("ann", "gone"))
  expect not is_allowed("olive", db => {
    db.lessons.put("ann", "shuttle")
    db.rounds.remove("shuttle")
  })
}
