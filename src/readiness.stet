// Which legs of a round a driver has learned. Like her standings, it's worked out from her journeys
// and today's map.
import ../share/road_map { RoadMap, Route, Way }
import ../share/legs { Leg }
import ../share/round { Round }
import ./atlas { Atlas }
import ./journey { Journey }
import ./knowledge { Miss }

// Takes her journeys, oldest first, and the misses that she has still to put right.
pub fn learned_among(
  legs: [Leg],
  journeys: [Journey],
  misses: [Miss],
  edit today: Atlas,
) -> Set<Leg> {
  proved require every miss: Miss { misses.has(miss) == miss.is_due(journeys, today.roads) }
  claim identical(today.roads, old today.roads)
  claim every leg: Leg {
    result.has(leg) == (legs.has(leg) and has_learned(journeys, today.roads, leg))
  }

  latest = latest_journeys(journeys)
  var learned = Set<Leg>()
  for i, leg in legs {
    invariant identical(today.roads, old today.roads)
    invariant every it: Leg {
      learned.has(it) == (legs[..i].has(it) and has_learned(journeys, today.roads, it))
    }

    if latest.get(leg) is some(index) and still_holds(journeys[index], misses, edit today) {
      learned.add(leg)
    }
  }

  learned
}

// The leg that Start gives her, unless an owner has set a journey. A return to a miss comes first.
pub fn next_leg(
  round_to_learn: Round?,
  journeys: [Journey],
  misses: [Miss],
  edit today: Atlas,
) -> Leg? {
  proved require every miss: Miss { misses.has(miss) == miss.is_due(journeys, today.roads) }
  claim identical(today.roads, old today.roads)
  claim result == leg_to_set(round_to_learn, journeys, today.roads)

  if not misses.is_empty() { return none }
  legs = (try round_to_learn).legs()
  learned = learned_among(legs, journeys, misses, edit today)
  blocked = today.without_a_route(legs)
  legs.first_where(leg => not learned.has(leg) and not blocked.has(leg))
}

// The index of her latest ended journey from each start to each destination.
fn latest_journeys(journeys: [Journey]) -> Map<Leg, Int> {
  claim every leg: Leg { is_found(journeys, leg, result.get(leg)) }

  var latest = Map<Leg, Int>()
  for i, journey in journeys {
    invariant every leg: Leg { is_found(journeys[..i], leg, latest.get(leg)) }

    if journey.status() is :under_way { continue }
    latest[journey.errand.leg()] = i
  }

  latest
}

fn still_holds(journey: Journey, misses: [Miss], edit today: Atlas) -> Bool {
  claim identical(today.roads, old today.roads)
  claim result
    == (journey.status() is :arrived
      and journey.turns.sum(turn => turn.lost) == 0
      and is_quickest_today(journey, today.roads)
      and every turn in journey.turns {
        not misses.has(Miss { junction: turn.way.from, destination: journey.errand.destination })
      })

  if journey.status() is not :arrived or journey.lost() != 0 { return false }
  destination = journey.errand.destination
  if journey.turns.any(turn => misses.has(Miss { junction: turn.way.from, destination })) {
    return false
  }

  route = journey.turns.map(turn => retimed(turn.way, today.roads))
  today.is_quickest_route(journey.errand.leg(), route)
}

// The same lane in the same direction, with its time on this map, if it's there.
fn retimed(way: Way, roads: RoadMap) -> Way {
  claim (result.lane, result.from, result.to) == (way.lane, way.from, way.to)
  claim if roads.lanes.get(way.lane) is some(lane) { result.minutes == lane.details.minutes }

  Way { ..way, minutes: roads.lanes.get(way.lane)?.details.minutes else way.minutes }
}

// ## What the claims above mean

// Whether her latest ended journey between the leg's stops lost no time, is still a quickest route
// today, and passes no junction that's Missed for that destination.
pub spec fn has_learned(journeys: [Journey], roads: RoadMap, leg: Leg) -> Bool {
  any i in 0..journeys.size {
    is_latest(journeys, leg, i)
      and journeys[i].status() is :arrived
      and journeys[i].turns.sum(turn => turn.lost) == 0
      and is_quickest_today(journeys[i], roads)
      and every turn in journeys[i].turns {
        not Miss { junction: turn.way.from, destination: leg.destination }.is_due(journeys, roads)
      }
  }
}

spec fn is_latest(journeys: [Journey], leg: Leg, i: Int) -> Bool {
  0 <= i < journeys.size
    and has_ended_on(journeys[i], leg)
    and every later in i + 1..journeys.size { not has_ended_on(journeys[later], leg) }
}

spec fn has_ended_on(journey: Journey, leg: Leg) -> Bool {
  journey.status() is not :under_way
    and journey.errand.start == leg.start
    and journey.errand.destination == leg.destination
}

spec fn is_found(journeys: [Journey], leg: Leg, index: Int?) -> Bool {
  match index {
    some(i) => is_latest(journeys, leg, i)
    none => every journey in journeys { not has_ended_on(journey, leg) }
  }
}

// Whether the lanes that she took are open today, and no route takes less time than they now do.
spec fn is_quickest_today(journey: Journey, roads: RoadMap) -> Bool {
  route = journey.turns.map(turn => retimed(turn.way, roads))
  (start, destination) = (journey.errand.start, journey.errand.destination)
  roads.is_route(start, destination, route)
    and roads.is_quickest_time(start, destination, route.sum(way => way.minutes))
}

pub spec fn legs_left(round: Round, journeys: [Journey], roads: RoadMap) -> [Leg] {
  round.legs().filter(leg => not has_learned(journeys, roads, leg))
}

pub spec fn leg_to_set(round_to_learn: Round?, journeys: [Journey], roads: RoadMap) -> Leg? {
  if any miss: Miss { miss.is_due(journeys, roads) } { return none }
  (try round_to_learn).legs().first_where(leg => {
    not has_learned(journeys, roads, leg) and roads.has_route(leg.start, leg.destination)
  })
}

// The harm that mustn't happen is to be told that she's Ready, and then to lose time by going the
// way that she went before.
pub proof fn ready_means_she_has_driven_each_leg_the_quickest_way(
  round: Round,
  journeys: [Journey],
  roads: RoadMap,
  stop: Size,
  other: Route,
) {
  require legs_left(round, journeys, roads).is_empty() and stop < round.stops.size - 1

  spec (start, destination) = (round.stops[stop], round.stops[stop + 1])
  claim any journey in journeys {
    journey.status() is :arrived and any hers: Route {
      hers.ways.map(way => way.lane) == journey.turns.map(turn => turn.way.lane)
        and (journey.errand.start, journey.errand.destination) == (start, destination)
        and roads.time_along(start, destination, hers) is some(time)
        and if roads.time_along(start, destination, other) is some(other_time) {
          time <= other_time
        }
    }
  }

  leg = round.legs()[stop]
  prove has_learned(journeys, roads, leg)
  latest = journeys.last_where(it => has_ended_on(it, leg)) else never
  prove latest.status() is :arrived and is_quickest_today(latest, roads)
  hers = Route { ways: latest.turns.map(turn => retimed(turn.way, roads)) }
  prove hers.ways.map(way => way.lane) == latest.turns.map(turn => turn.way.lane)
  prove roads.time_along(start, destination, hers) is some(time)
    and if roads.time_along(start, destination, other) is some(other_time) { time <= other_time }
}
