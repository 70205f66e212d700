// One journey, from its start through each turn to its end.
import calls
import ../share/road_map { RoadMap, Way }
import ./routing { Guide }
import ./scoring

// Why a journey was set. Most cases name the junction that it's meant to take her through.
pub type Reason = missed(Text) | unseen(Text) | learning(Text) | refresher(Text) | set_by_owner

pub data Errand { start: Text, destination: Text, reason: Reason }

// `had_choice` is false if this was the only turn on offer, which says nothing of what she knows.
pub data Turn { way: Way, lost: Int, had_choice: Bool }

pub data Journey {
  errand: Errand,
  edition: Int,  // the number of the saved copy of the map that it began on
  quickest: Int,
  began: Moment,
  turns: List<Turn> = [],
  has_given_up: Bool = false,
}

pub type Status = under_way | arrived | given_up

pub fn Errand.guide(self, roads: RoadMap) -> Guide {
  claim result.is_for(roads) and result.destination == @destination

  Guide(roads.ways(), @destination)
}

pub fn Errand.has_route(self, roads: RoadMap) -> Bool {
  claim result == roads.has_route(@start, @destination)

  guide = @guide(roads)
  proof routing.times_are_the_maps(guide, roads, @start)
  guide.time_from(@start) is not none
}

// Returns none if the errand has no route, or goes nowhere.
pub fn begin(errand: Errand, guide: Guide, edition: Int, now: Moment) -> Journey? {
  require guide.destination == errand.destination
  claim (result is not none)
    == (errand.start != errand.destination and guide.time_from(errand.start) is not none)
  claim if result is some(journey) {
    journey.is_scored_by(guide)
      and journey.status() is :under_way
      and journey.turns.is_empty()
      and (journey.errand, journey.edition, journey.began) == (errand, edition, now)
  }

  if errand.start == errand.destination { return none }
  Journey { errand, edition, quickest: try guide.time_from(errand.start), began: now }
}

// Where the driver was after her first `count` turns.
fn Journey.position_after(self, count: Size) -> Str {
  require count <= @turns.size

  if count == 0 { @errand.start } else { @turns[count - 1].way.to }
}

pub fn Journey.position(self) -> Str { @position_after(@turns.size) }

pub fn Journey.status(self) -> Status {
  if @position() == @errand.destination { return :arrived }
  if @has_given_up { :given_up } else { :under_way }
}

pub fn Journey.minutes(self) -> Int { @turns.sum(turn => turn.way.minutes) }
pub fn Journey.lost(self) -> Int { @turns.sum(turn => turn.lost) }

// Only a journey that has arrived earns any.
pub fn Journey.credit(self) -> Int? {
  claim (result is not none) == (@position() == @errand.destination)
  claim if result is some(percent) {
    percent * @minutes() <= 100 * @quickest < (percent + 1) * @minutes()
  }

  if @status() is :arrived { scoring.credit(@quickest, @minutes()) } else { none }
}

pub fn Journey.check_is_under_way(self) {
  if @status() is not :under_way { fail calls.invalid("This journey has already ended.") }
}

// She may take any turn that's offered, however bad it is.
pub fn Journey.take_turn(edit self, guide: Guide, lane_id: Str) {
  claim succeeds
    == (old @status() is :under_way
      and any way in scoring.choices(guide, old @position()) { way.lane == lane_id })
  claim if succeeds and old @is_scored_by(guide) { @is_scored_by(guide) }

  // The lane that she chose is added as one turn, and nothing else changes.
  claim if succeeds {
    @turns.last() is some(turn)
      and turn.way.lane == lane_id
      and @turns == (old @turns) + [turn]
      and identical(self, Journey { ..old self, turns: @turns })
  }

  claim if fails { identical(self, old self) }

  @check_is_under_way()
  choices = scoring.choices(guide, @position())
  way = choices.first_where(way => way.lane == lane_id)
    else fail calls.invalid("You can't take that lane from here.")
  had_choice = choices.any(other => other.lane != lane_id)
  @turns.push(Turn { way, lost: scoring.time_lost(guide, way), had_choice })
}

// Whether this is `earlier`, which hadn't ended, with nothing changed but how it goes on.
pub fn Journey.continues(self, earlier: Journey) -> Bool {
  earlier.status() is :under_way
    and (@errand, @edition, @quickest, @began)
      == (earlier.errand, earlier.edition, earlier.quickest, earlier.began)
    and @turns.size >= earlier.turns.size
    and @turns[..earlier.turns.size] == earlier.turns
}

// Whether its turns follow on from each other along the guide's lanes and stop at the destination,
// and all of its times and choices are the guide's.
pub fn Journey.is_scored_by(self, guide: Guide) -> Bool {
  for i, turn in @turns {
    if not is_fair(turn, @position_after(i), guide) { return false }
  }

  guide.destination == @errand.destination
    and @errand.start != @errand.destination
    and guide.time_from(@errand.start) == @quickest
}

// The store's rules hold every saved journey to this, with the copy of the map that it began on.
pub fn Journey.is_scored_on(self, roads: RoadMap) -> Bool { @is_scored_by(@errand.guide(roads)) }

fn is_fair(turn: Turn, from: Str, guide: Guide) -> Bool {
  turn.way.from == from
    and from != guide.destination
    and guide.ways.has(turn.way)
    and guide.time_from(turn.way.to) is not none
    and turn.lost == scoring.time_lost(guide, turn.way)
    and turn.had_choice == guide.ways.any(other => {
      other.from == from and other.lane != turn.way.lane and guide.time_from(other.to) is not none
    })
}

// The brief's rules, for the figures that a driver is shown when she arrives.
pub proof fn arrival_is_scored_fairly(journey: Journey, guide: Guide, other_route: [Way]) {
  require journey.is_scored_by(guide) and journey.status() is :arrived
  claim journey.minutes() == journey.quickest + journey.lost()
  claim (journey.credit() == scoring.full_credit) == (journey.minutes() == journey.quickest)
  claim if guide.is_route(journey.errand.start, other_route) {
    journey.quickest <= other_route.sum(way => way.minutes)
  }

  scoring.costs_add_up(guide, journey.errand.start, journey.turns.map(turn => turn.way))
  if guide.is_route(journey.errand.start, other_route) {
    routing.no_route_is_quicker(guide, journey.errand.start, other_route)
  }
}

// The next two say what `is_scored_on` means by the map's lanes alone. They name none of the code
// that finds routes or works out costs, so a mistake there can't change them.
pub proof fn journey_follows_the_map(journey: Journey, roads: RoadMap) {
  require journey.is_scored_on(roads)
  claim roads.is_quickest_time(journey.errand.start, journey.errand.destination, journey.quickest)
  claim roads.is_route(journey.errand.start, journey.position(), journey.turns.map(it => it.way))
  claim roads.has_route(journey.position(), journey.errand.destination)

  guide = journey.errand.guide(roads)
  routing.times_are_the_maps(guide, roads, journey.errand.start)
  routing.times_are_the_maps(guide, roads, journey.position())
}

pub proof fn turn_is_scored_by_the_map(journey: Journey, roads: RoadMap, turn: Turn) {
  require journey.is_scored_on(roads) and journey.turns.has(turn)

  spec (way, destination) = (turn.way, journey.errand.destination)
  claim turn.lost >= 0
  claim any best: Int {
    roads.is_quickest_time(way.from, destination, best)
      and roads.is_quickest_time(way.to, destination, best + turn.lost - way.minutes)
  }

  claim turn.had_choice == any other: Way { is_alternative(roads, other, way, destination) }

  guide = journey.errand.guide(roads)
  routing.times_are_the_maps(guide, roads, way.from)
  routing.times_are_the_maps(guide, roads, way.to)
  prove every other: Way {
    is_alternative(roads, other, way, destination)
      == (guide.ways.has(other)
        and other.from == way.from
        and other.lane != way.lane
        and guide.time_from(other.to) is not none)
  } by {
    routing.times_are_the_maps(guide, roads, other.to)
  }

  if guide.ways.first_where(
    other => other.from == way.from
      and other.lane != way.lane
      and guide.time_from(other.to) is not none
  ) is some(other) {
    prove is_alternative(roads, other, way, destination)
  }
}

// Whether she could have taken `other` in place of `way`, and still arrived.
spec fn is_alternative(roads: RoadMap, other: Way, way: Way, destination: Str) -> Bool {
  roads.allows(other)
    and other.from == way.from
    and other.lane != way.lane
    and roads.has_route(other.to, destination)
}
