// One run of a round, from its first stop through each leg to its end.
import calls
import ../share/errand { Errand }
import ../share/road_map { RoadMap, Way }
import ../share/round { Round }
import ./journey { Journey, Status }
import ./scoring

// Every leg's journey begins with the run, and waits until those before it have arrived.
pub data Run {
  round_id: Text,
  round: Round,  // as it was when the run began
  edition: Int,  // the number of the saved copy of the map that it began on
  began: Moment,
  legs: List<Journey>,
}

// Returns none if a leg has no route.
pub fn begin(round_id: Str, round: Round, roads: RoadMap, edition: Int, now: Moment) -> Run? {
  claim (result is not none)
    == every leg in round.legs() { roads.has_route(leg.start, leg.destination) }
  claim if result is some(begun) {
    begun.agrees_with(roads)
      and begun.status() is :under_way
      and (every leg in begun.legs { leg.turns.is_empty() })
      and (begun.round_id, begun.round, begun.edition, begun.began)
        == (round_id, round, edition, now)
  }

  var legs = List<Journey>()
  for leg in round.legs() {
    legs.push(try journey.begin(Errand.along(leg, :leg_of_a_run), roads, edition, now))
  }

  Run { round_id, round, edition, began: now, legs }
}

// How many legs she has finished, which is the index of the one that she's on or gave up.
pub fn Run.finished(self) -> Size {
  claim result <= @legs.size
  claim every leg in @legs[..result] { leg.status() is :arrived }
  claim result == @legs.size or @legs[result].status() is not :arrived

  @legs.find_where(leg => leg.status() is not :arrived) else @legs.size
}

pub fn Run.status(self) -> Status { @legs.get(@finished())?.status() else :arrived }

// The legs that count as journeys. There are none until the run has ended.
pub fn Run.counted_legs(self) -> [Journey] {
  claim result.size <= @legs.size and result == @legs[..result.size]
  claim result.is_empty() == (@status() is :under_way or @legs.is_empty())
  claim every leg in result { leg.status() is not :under_way }

  // They go on to the last stop, or to the one that she gave up on.
  claim every i in 1..result.size { result[i - 1].status() is :arrived }
  claim if result.last()?.status() == :arrived { result.size == @legs.size }

  match @status() {
    :under_way => @legs[..0]
    :given_up => @legs[..@finished() + 1]
    :arrived => @legs
  }
}

pub fn Run.minutes(self) -> Int { @legs.sum(leg => leg.minutes()) }
pub fn Run.quickest(self) -> Int { @legs.sum(leg => leg.quickest) }
pub fn Run.lost(self) -> Int { @legs.sum(leg => leg.lost()) }

// Only a run that has reached its last stop earns any.
pub fn Run.credit(self) -> Int? {
  claim (result is not none) == every leg in @legs { leg.status() is :arrived }
  claim if result is some(percent) {
    percent * @minutes() <= 100 * @quickest() < (percent + 1) * @minutes()
  }

  if @status() is :arrived { scoring.credit(@quickest(), @minutes()) } else { none }
}

pub fn Run.check_is_under_way(self) {
  if @status() is not :under_way { fail calls.invalid("This run has already ended.") }
}

// The turn goes to the leg that she's on, so it can't deliver at a later stop.
pub fn Run.take_turn(edit self, roads: RoadMap, lane_id: Str) {
  spec at = (old self).finished()
  claim succeeds
    == (old @status() is :under_way
      and any way: Way { (old @legs)[at].may_take(way, roads) and way.lane == lane_id })
  claim if old @agrees_with(roads) { @agrees_with(roads) }
  claim if succeeds {
    @continues(old self)
      and @legs[at].turns.last() is some(turn)
      and turn.way.lane == lane_id
      and @legs[at].turns == (old @legs)[at].turns + [turn]
  }

  @check_is_under_way()
  current = @finished()
  @legs[current].take_turn(roads, lane_id)
}

pub fn Run.give_up(edit self) {
  spec at = (old self).finished()
  claim succeeds == (old @status() is :under_way)
  claim every roads: RoadMap {
    if (old self).agrees_with(roads) { @agrees_with(roads) }
  }

  claim if succeeds {
    @continues(old self)
      and @status() is :given_up
      and @legs[at] == Journey { ..(old @legs)[at], has_given_up: true }
  }

  @check_is_under_way()
  current = @finished()
  @legs[current].has_given_up = true
}

// Whether this is `earlier`, which hadn't ended, with nothing changed but how its leg goes on.
pub fn Run.continues(self, earlier: Run) -> Bool {
  at = earlier.finished()
  at < earlier.legs.size
    and (@round_id, @round, @edition, @began)
      == (earlier.round_id, earlier.round, earlier.edition, earlier.began)
    and @legs.size == earlier.legs.size
    and @legs[..at] == earlier.legs[..at]
    and @legs[at].continues(earlier.legs[at])
    and @legs[at + 1..] == earlier.legs[at + 1..]
}

// The store holds every saved run to this, with the copy of the map that it began on.
pub fn Run.is_scored_on(self, roads: RoadMap) -> Bool {
  claim result == @agrees_with(roads)

  if @legs.size != @round.stops.size - 1 { return false }
  for i, leg in @legs {
    if not (@keeps_to_its_stops(i) and leg.is_scored_on(roads)) { return false }
  }

  true
}

// Whether each leg is a journey from one stop to the next, which is scored fairly on this map.
pub spec fn Run.agrees_with(self, roads: RoadMap) -> Bool {
  opaque

  @legs.size == @round.stops.size - 1
    and every i, leg in @legs { @keeps_to_its_stops(i) and leg.agrees_with(roads) }
}

// Whether this leg joins the stops that it should, and was left alone until she got to the first.
fn Run.keeps_to_its_stops(self, index: Size) -> Bool {
  require index < @legs.size < @round.stops.size

  leg = @legs[index]
  leg.errand.start == @round.stops[index]
    and leg.errand.destination == @round.stops[index + 1]
    and leg.edition == @edition
    and (index == 0
      or @legs[index - 1].status() is :arrived
      or (leg.turns.is_empty() and not leg.has_given_up))
}

// A journey's rule of the same name, for the figures that she's shown at the last stop. No leg's
// loss is made up for on another, so only a run with no wrong turn earns full credit.
pub proof fn arrival_is_scored_fairly(run: Run, roads: RoadMap) {
  require run.agrees_with(roads) and run.status() is :arrived
  claim run.minutes() == run.quickest() + run.lost()
  claim if run.credit() returns credit {
    (credit == scoring.full_credit) == (run.minutes() == run.quickest())
  }

  claim every leg in run.legs {
    every turn in leg.turns { turn.lost >= 0 }
  }

  prove every leg in run.legs { leg.minutes() == leg.quickest + leg.lost() } by {
    journey.arrival_is_scored_fairly(leg, roads, [])
  }

  prove every leg in run.legs {
    every turn in leg.turns { turn.lost >= 0 }
  } by {
    journey.no_turn_gains_time(turn, roads, leg.errand.destination)
  }
}
