// A driver in a scene: what she's set, how she drives, and what she's then told.
import calls { Edit, Seen }
import test_tabs { css }
import server/scenarios { TestClient }
import ../../share/errand { Errand }
import ../../share/legs { Leg, titles }
import ../../share/standing { Standing }
import ../assignments
import ../drill
import ../journeys { Drive, Review, RunDrive, RunReview }
import ../lessons { Lesson }
import ../map
import ../progress
import ../routing { Guide }
import ../runs
import ../team
import ./accounts { invited, owner }
import ./map_edits { junction_id }
import ./round_edits { round_id }

pub type Driver { pub client: TestClient, pub id: Text }

pub fn new_driver(name: Str) -> Driver {
  (client, id) = invited(name)
  Driver { client, id }
}

// ## What an owner sets her

pub fn Driver.assign(self, from: Str, to: Str) {
  (from_id, to_id) = (junction_id(@client, from), junction_id(@client, to))
  owner().send(Server.assignments.set(@id, from_id, to_id))
}

// What an owner's screen shows once she has set this journey.
pub fn seen_assignment(asker: TestClient, from: Str, to: Str) -> Seen<Leg> {
  Seen.of(Leg { start: junction_id(asker, from), destination: junction_id(asker, to) })
}

pub fn Driver.lesson(self) -> Lesson { @client.send(Server.progress.mine()).lesson }

pub fn Driver.put_down_to_learn(self, round_id: Text?) {
  _ = owner().send(Server.lessons.set(@id, Edit.of(@lesson(), Lesson { round_id })))
}

// ## Journeys

// Has the owner set this journey, starts it, takes these lanes, and returns its id.
pub fn Driver.set_out(self, from: Str, to: Str, lanes: [Str] = []) -> Text {
  @assign(from, to)
  id = @client.send(Server.drill.start())
  @take_lanes(id, lanes)
  id
}

pub fn Driver.take_lanes(self, id: Str, lanes: [Str]) {
  for name in lanes {
    now = @drive(id)
    @client.send(Server.drill.turn(id, now.driven.size, lane_on_offer(now, name)))
  }
}

fn lane_on_offer(now: Drive, name: Str) -> Text {
  way = now.choices.first_where(way => now.roads.lanes[way.lane].details.name == name)
  (way else panic("no {name} here")).lane
}

// Starts the journey that the app sets, and drives it by a quickest route.
pub fn Driver.drive_next(self) -> Review {
  id = @client.send(Server.drill.start())
  now = @drive(id)
  guide = Guide(@client.send(Server.map.current()).ways(), now.destination)
  for i, way in guide.quickest_route(now.start) { @client.send(Server.drill.turn(id, i, way.lane)) }
  @review(id)
}

// Starts the journey that the app sets, and gives it up at once, to see why it was set.
pub fn Driver.next_errand(self) -> Errand {
  id = @client.send(Server.drill.start())
  @client.send(Server.drill.give_up(id))
  @review(id).errand
}

pub fn Driver.drive(self, id: Str) -> Drive {
  :driving(now) = @client.send(Server.journeys.one(id)) else panic("it has ended")
  now
}

pub fn Driver.review(self, id: Str) -> Review {
  :ended(review) = @client.send(Server.journeys.one(id)) else panic("it's under way")
  review
}

// ## Runs

// Starts a run of this round, takes these lanes, and returns its id.
pub fn Driver.run(self, round_name: Str, lanes: [Str] = []) -> Text {
  id = @client.send(Server.runs.start(round_id(@client, round_name)))
  @run_along(id, lanes)
  id
}

pub fn Driver.run_along(self, id: Str, lanes: [Str]) {
  for name in lanes {
    RunDrive { finished, leg, .. } = @running(id)
    @client.send(Server.runs.turn(id, finished, leg.driven.size, lane_on_offer(leg, name)))
  }
}

pub fn Driver.running(self, id: Str) -> RunDrive {
  :running(now) = @client.send(Server.journeys.one(id)) else panic("it has ended")
  now
}

pub fn Driver.heading_for(self, id: Str) -> Text {
  leg = @running(id).leg
  leg.roads.junction_name(leg.destination)
}

pub fn Driver.run_review(self, id: Str) -> RunReview {
  :run_ended(review) = @client.send(Server.journeys.one(id)) else panic("it's under way")
  review
}

// ## What she knows

// Her page, the owner's page for her and the Drivers screen have to agree on this. It's none if
// they leave the junction out.
pub fn Driver.standing_at(self, name: Str) -> Standing? {
  (olive, hers) = (owner(), @client.send(Server.progress.mine()))
  expect olive.send(Server.team.driver(@id)).junctions == hers.junctions
  standing = hers.junctions.first_where(it => it.name == name)?.standing
  overview = olive.send(Server.team.overview())
  expect overview.junctions.first_where(it => it.name == name).map(it => it.standings[0])
    == standing
  expect overview.drivers[0].standings.size == hers.junctions.size
  standing
}

// The misses that her page lists. The owner's page for her has to list the same.
pub fn Driver.misses_shown(self) -> List<Text> {
  shown = @client.open_tab("/drill").texts(css(".misses li"))
  expect owner().open_tab("/drivers/{@id}").texts(css(".misses li")) == shown
  shown
}

// Her page, the owner's page for her and the Drivers screen have to agree on this.
pub fn Driver.readiness(self, round_name: Str = "Morning") -> Text {
  (olive, hers) = (owner(), @client.send(Server.progress.mine()))
  expect olive.send(Server.team.driver(@id)).rounds == hers.rounds
  expect olive.send(Server.team.overview()).drivers[0].rounds == hers.rounds
  row = hers.rounds.first_where(it => it.name == round_name) else never
  if row.left.is_empty() { return "Ready" }
  "{row.leg_count - row.left.size} of {row.leg_count}: {titles(row.left, hers.roads).join(", ")}"
}
