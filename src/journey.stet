// One journey, from its start through each turn to its end.
part journey_lemmas

import calls
import ../share/errand { Errand }
import ../share/road_map { RoadMap, Route, Way }
import ./routing { Guide }
import ./scoring

// `had_choice` is false if this was the only turn on offer, which says nothing of what she knows.
pub data Turn { way: Way, lost: Int, had_choice: Bool }

pub data Journey {
  errand: Errand,
  edition: Int,  // the number of the saved copy of the map that it began on
  quickest: Int,
  began: Moment,
  turns: List<Turn> = [],
  has_given_up: Bool = false,
}

pub type Status = under_way | arrived | given_up

pub fn Journey.guide(self, roads: RoadMap) -> Guide {
  claim result.is_for(roads) and result.destination == @errand.destination

  Guide(roads.ways(), @errand.destination)
}

// Returns none if the errand has no route, or goes nowhere.
pub fn begin(errand: Errand, roads: RoadMap, edition: Int, now: Moment) -> Journey? {
  claim (result is not none)
    == (errand.start != errand.destination and roads.has_route(errand.start, errand.destination))
  claim if result is some(journey) {
    journey.agrees_with(roads)
      and journey.status() is :under_way
      and journey.turns.is_empty()
      and (journey.errand, journey.edition, journey.began) == (errand, edition, now)
  }

  if errand.start == errand.destination { return none }
  guide = Guide(roads.ways(), errand.destination)
  proof routing.times_are_the_maps(guide, roads, errand.start)
  Journey { errand, edition, quickest: try guide.time_from(errand.start), began: now }
}

// Where the driver was after her first `count` turns.
fn Journey.position_after(self, count: Size) -> Str {
  require count <= @turns.size

  if count == 0 { @errand.start } else { @turns[count - 1].way.to }
}

pub fn Journey.position(self) -> Str { @position_after(@turns.size) }

pub fn Journey.status(self) -> Status {
  claim (result is :arrived) == (@position() == @errand.destination)
  claim (result is :under_way) == (@position() != @errand.destination and not @has_given_up)

  if @position() == @errand.destination { return :arrived }
  if @has_given_up { :given_up } else { :under_way }
}

pub fn Journey.minutes(self) -> Int { @turns.sum(turn => turn.way.minutes) }
pub fn Journey.lost(self) -> Int { @turns.sum(turn => turn.lost) }

// Only a journey that has arrived earns any.
pub fn Journey.credit(self) -> Int? {
  claim (result is not none) == (@position() == @errand.destination)
  claim if result is some(percent) {
    percent * @minutes() <= 100 * @quickest < (percent + 1) * @minutes()
  }

  if @status() is :arrived { scoring.credit(@quickest, @minutes()) } else { none }
}

pub fn Journey.check_is_under_way(self) {
  if @status() is not :under_way { fail calls.invalid("This journey has already ended.") }
}

// Whether this is an open lane from where she is, after which she could still arrive.
pub spec fn Journey.may_take(self, way: Way, roads: RoadMap) -> Bool {
  roads.allows(way) and way.from == @position() and roads.has_route(way.to, @errand.destination)
}

// She may take any turn that's offered, however bad it is.
pub fn Journey.take_turn(edit self, roads: RoadMap, lane_id: Str) {
  claim succeeds
    == (old @status() is :under_way
      and any way: Way { (old self).may_take(way, roads) and way.lane == lane_id })
  claim if old @agrees_with(roads) { @agrees_with(roads) }

  // The lane that she chose is added as one turn, and nothing else changes.
  claim if succeeds {
    @turns.last() is some(turn)
      and turn.way.lane == lane_id
      and @turns == (old @turns) + [turn]
      and identical(self, Journey { ..old self, turns: @turns })
  }

  claim if fails { identical(self, old self) }

  @check_is_under_way()
  guide = @guide(roads)
  choices = scoring.choices(guide, @position())
  proof offers_what_the_map_allows(self, guide, roads)
  way = choices.first_where(way => way.lane == lane_id)
    else fail calls.invalid("You can't take that lane from here.")
  had_choice = choices.any(other => other.lane != lane_id)
  @turns.push(Turn { way, lost: scoring.time_lost(guide, way), had_choice })
  proof guide_scores_as_the_map_does(old self, guide, roads)
  proof guide_scores_as_the_map_does(self, guide, roads)
}

// Whether this is `earlier`, which hadn't ended, with nothing changed but how it goes on.
pub fn Journey.continues(self, earlier: Journey) -> Bool {
  earlier.status() is :under_way
    and (@errand, @edition, @quickest, @began)
      == (earlier.errand, earlier.edition, earlier.quickest, earlier.began)
    and @turns.size >= earlier.turns.size
    and @turns[..earlier.turns.size] == earlier.turns
}

// Whether its turns follow on from each other along the guide's lanes and stop at the destination,
// and all of its times and choices are the guide's.
pub fn Journey.is_scored_by(self, guide: Guide) -> Bool {
  for i, turn in @turns {
    if not is_fair(turn, @position_after(i), guide) { return false }
  }

  guide.destination == @errand.destination
    and @errand.start != @errand.destination
    and guide.time_from(@errand.start) == @quickest
}

fn is_fair(turn: Turn, from: Str, guide: Guide) -> Bool {
  (some(best), some(onward)) =
    (guide.time_from(from), guide.time_from(turn.way.to)) else return false
  turn.way.from == from
    and from != guide.destination
    and guide.ways.has(turn.way)
    and i128(best) + turn.lost == i128(onward) + turn.way.minutes
    and turn.had_choice == guide.ways.any(other => {
      other.from == from and other.lane != turn.way.lane and guide.time_from(other.to) is not none
    })
}

// The store holds every saved journey to this, with the copy of the map that it began on.
pub fn Journey.is_scored_on(self, roads: RoadMap) -> Bool {
  claim result == @agrees_with(roads)

  guide = @guide(roads)
  proof guide_scores_as_the_map_does(self, guide, roads)
  @is_scored_by(guide)
}

// The brief's rules, by the map's lanes alone. This names none of the code that finds routes or
// works out costs, so a mistake there can't change it.
pub spec fn Journey.agrees_with(self, roads: RoadMap) -> Bool {
  opaque

  @errand.start != @errand.destination
    and roads.is_quickest_time(@errand.start, @errand.destination, @quickest)
    and every i in 0..@turns.size {
      @turns[i].way.from == @position_after(i) and @turns[i].agrees_with(roads, @errand.destination)
    }
}

pub spec fn Turn.agrees_with(self, roads: RoadMap, destination: Str) -> Bool {
  opaque

  roads.loses(@way, destination, @lost)
    and @way.from != destination
    and @had_choice == any other: Way { is_alternative(roads, other, @way, destination) }
}

// Whether she could have taken `other` in place of `way`, and still arrived.
spec fn is_alternative(roads: RoadMap, other: Way, way: Way, destination: Str) -> Bool {
  roads.allows(other)
    and other.from == way.from
    and other.lane != way.lane
    and roads.has_route(other.to, destination)
}

// The brief's rules, for the figures that a driver is shown when she arrives.
pub proof fn arrival_is_scored_fairly(journey: Journey, roads: RoadMap, other_route: [Way]) {
  require journey.agrees_with(roads) and journey.status() is :arrived
  claim journey.minutes() == journey.quickest + journey.lost()
  claim (journey.credit() == scoring.full_credit) == (journey.minutes() == journey.quickest)
  claim if roads.is_route(journey.errand.start, journey.errand.destination, other_route) {
    journey.quickest <= other_route.sum(way => way.minutes)
  }

  // If she ties for quickest she's never told that a turn was wrong, and otherwise she always is.
  claim (journey.minutes() == journey.quickest) == every turn in journey.turns { turn.lost == 0 }

  destination = journey.errand.destination
  time_left(journey, roads, journey.turns.size)
  prove roads.time_along(destination, destination, Route { ways: [] }) == 0
  prove every turn in journey.turns { turn.lost >= 0 } by {
    no_turn_gains_time(turn, roads, destination)
  }
}

// However she has wandered, she has driven along open lanes and can still arrive.
pub proof fn she_is_never_stranded(journey: Journey, roads: RoadMap) {
  require journey.agrees_with(roads)
  claim roads.is_route(journey.errand.start, journey.position(), journey.turns.map(it => it.way))
  claim roads.has_route(journey.position(), journey.errand.destination)
}

pub proof fn no_turn_gains_time(turn: Turn, roads: RoadMap, destination: Str) {
  require turn.agrees_with(roads, destination)
  claim turn.lost >= 0

  way = turn.way
  prove every route: Route {
    if roads.time_along(way.to, destination, route) is some(onward) {
      roads.time_along(way.from, destination, Route { ways: [way] + route.ways })
        == way.minutes + onward
    }
  }
}
