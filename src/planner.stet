// Chooses a driver's next journey. It first picks the junction that she most needs to practice, and
// then a start and a destination whose quickest routes all go through it. A return to a miss keeps
// the destination that she missed. After her misses come the legs of any round that she's learning.
part planner_lemmas

import random { Rng }
import ../share/errand { Errand, Reason }
import ../share/legs { Leg }
import ../share/road_map { RoadMap, Route, Way }
import ../share/round { Round }
import ../share/standing { Standing }
import ./atlas { Atlas, can_be_practiced, has_choice, leads_on }
import ./journey { Journey }
import ./knowledge { Knowledge, Miss, standing_from }
import ./readiness
import ./routing { Guide }
import ./scoring

// A journey is best when it has this many turns.
const fewest_turns = 3
const most_turns = 6

// Only the nearest few are tried, which keeps journeys local and a large map quick to plan on. If
// none of those makes a good trip, the search goes on until one does.
const destinations_to_try = 12
const starts_to_try = 8

// A journey isn't repeated within this many, if there's any other.
const journeys_to_remember = 12

// Takes her journeys, oldest first. Returns none if she has no leg to learn, and the map has no
// choice of turns anywhere.
pub fn plan(
  roads: RoadMap,
  past: [Journey],
  edit rng: Rng,
  round_to_learn: Round? = none,
) -> Errand? {
  claim if result is some(errand) { comes_next(errand, roads, past, round_to_learn) }
  claim if result is none {
    readiness.leg_to_set(round_to_learn, past, roads) is none
      and every id: Text { not can_be_practiced(roads, id) }
  }

  var today = Atlas(roads)
  known = Knowledge(past, edit today)
  recent = past[max(0, past.size - journeys_to_remember)..]
  if known.misses.first() is some(miss) {
    return errand_through(miss.junction, [miss.destination], today, known, recent, edit rng)
  }

  if round_to_learn is some(round)
      and readiness.next_leg(round_to_learn, past, known.misses, edit today) is some(leg) {
    return Errand.along(leg, :leg_to_learn(round.name))
  }

  var junctions = today.junctions_to_learn()
  rng.shuffle(edit junctions)

  // Among equals, the one that she has gone longest without comes first.
  junctions.sort_by(id => (-need(known.standing(id)), known.of(id).last_journey))
  anywhere = roads.junctions.keys()
  for i, focus in junctions {
    invariant every id in junctions[..i] { not can_be_practiced(roads, id) }

    errand = errand_through(focus, anywhere, today, known, recent, edit rng)
    if errand is not none { return errand }
    prove not can_be_practiced(roads, focus)
  }

  none
}

// The best journey through `focus` to one of these destinations.
fn errand_through(
  focus: Str,
  destinations: [Text],
  today: Atlas,
  known: Knowledge,
  recent: [Journey],
  edit rng: Rng,
) -> Errand? {
  claim if result is some(errand) {
    errand.reason == reason_for(known.standing(focus), focus)
      and destinations.has(errand.destination)
      and makes_her_choose(today.roads, errand.start, errand.destination, focus)
  } else {
    every id in destinations { not atlas.offers_choice(today.roads, focus, id) }
  }

  var trips = trips_through(today, focus, destinations, recent)
  rng.shuffle(edit trips)
  trip = try trips.min_by(trip => trip.drawbacks(focus, known, recent))
  Errand.along(trip.leg, reason_for(known.standing(focus), focus))
}

table need(standing: Standing) -> Int {
  :missed              => 3
  :unseen or :learning => 1
  :known               => 0
}

fn reason_for(standing: Standing, focus: Str) -> Reason {
  match standing {
    :missed => :missed(focus)
    :unseen => :unseen(focus)
    :learning => :learning(focus)
    :known => :refresher(focus)
  }
}

// `route` is one of its quickest.
data Trip { leg: Leg, route: List<Way> }

fn Trip.last_driven(self, recent: [Journey]) -> Int? {
  recent.find_last_where(
    it => it.errand.start == @leg.start and it.errand.destination == @leg.destination
  )
}

// How many turns too short or too long it is.
fn Trip.turns_off(self) -> Int {
  max(0, max(fewest_turns - @route.size, @route.size - most_turns))
}

// The trip with the least of these is chosen, and the earlier ones matter more.
fn Trip.drawbacks(self, focus: Str, known: Knowledge, recent: [Journey]) -> (Int, Int, Bool, Int) {
  (
    @last_driven(recent) else -1,
    @turns_off(),
    @leg.start == focus,
    -@route.sum(way => need(known.standing(way.from))),
  )
}

// Trips on which she can't avoid `focus` without losing time, and has a choice of turns there.
fn trips_through(today: Atlas, focus: Str, destinations: [Text], recent: [Journey]) -> List<Trip> {
  claim every trip in result {
    destinations.has(trip.leg.destination)
      and makes_her_choose(today.roads, trip.leg.start, trip.leg.destination, focus)
  }

  // The limits never leave her with no trip, however large the map is.
  claim if any id in destinations { atlas.offers_choice(today.roads, focus, id) } {
    not result.is_empty()
  }

  (roads, ways) = (today.roads, today.ways)
  to_focus = Guide(ways, focus)
  nearest_first =
    roads.junctions.keys().sorted_by(id => to_focus.time_from(id) else Int.max_value())
  candidates = nearest_first.filter(id => destinations.has(id))

  var trips = List<Trip>(), tried = 0, has_good_trip = false
  for i, destination in candidates {
    invariant every trip in trips {
      destinations.has(trip.leg.destination)
        and makes_her_choose(roads, trip.leg.start, trip.leg.destination, focus)
    }

    invariant if tried == 0 {
      every id in candidates[..i] { not has_choice(roads, focus, id) }
    } else {
      not (roads.junctions.has(focus) and trips.is_empty())
    }

    if tried >= destinations_to_try and has_good_trip { break }
    guide = Guide(copy ways, destination)
    proof choices_are_the_maps(guide, roads, focus)
    if destination == focus or scoring.choices(guide, focus).size < 2 { continue }

    tried += 1
    detours = guide_avoiding(guide, focus)
    starts = nearest_first.filter(start => is_slower(detours, guide, start))
    proof focus_is_a_start(guide, detours, focus)
    prove if roads.junctions.has(focus) { starts.has(focus) }
    for j, start in starts {
      if j >= starts_to_try and has_good_trip { break }
      proof detours_are_slower(guide, detours, roads, focus, start)
      trip = Trip { leg: Leg { start, destination }, route: guide.quickest_route(start) }
      if trip.last_driven(recent) is none and trip.turns_off() == 0 { has_good_trip = true }
      trips.push(trip)
    }
  }

  trips
}

fn guide_avoiding(guide: Guide, junction: Str) -> Guide {
  claim avoids(result, guide, junction)

  Guide(guide.ways.filter(way => way.from != junction), guide.destination)
}

// Whether `guide` has a route from `start`, and `other` has none that's as quick.
fn is_slower(other: Guide, guide: Guide, start: Str) -> Bool {
  quickest = guide.time_from(start) else return false
  other.time_from(start) is not some(time) or time > quickest
}

// ## What the claims above mean

// Whether it's the leg that she has to learn next, if there's one, and otherwise suits her.
pub spec fn comes_next(
  errand: Errand,
  roads: RoadMap,
  past: [Journey],
  round_to_learn: Round?,
) -> Bool {
  if readiness.leg_to_set(round_to_learn, past, roads) is some(leg) {
    errand.start == leg.start
      and errand.destination == leg.destination
      and errand.reason is :leg_to_learn(_)
  } else {
    suits(errand, roads, past)
  }
}

// Whether it takes her through the junction that it names, and passes over none that she needs
// more. While she has a miss, it has to be a return to her oldest.
pub spec fn suits(errand: Errand, roads: RoadMap, past: [Journey]) -> Bool {
  opaque

  errand.reason.focus() is some(focus)
    and errand.reason == reason_for(standing_from(past, roads, focus), focus)
    and makes_her_choose(roads, errand.start, errand.destination, focus)
    and (every id: Text {
      if can_be_practiced(roads, id) {
        need(standing_from(past, roads, focus)) >= need(standing_from(past, roads, id))
      }
    })
    and every miss: Miss {
      if miss.is_due(past, roads) {
        revisited = Miss { junction: focus, destination: errand.destination }
        revisited.is_due(past, roads) and revisited.is_as_old_as(miss, past)
      }
    }
}

// The brief's promise, which a mistake in `need` or `reason_for` would break.
pub proof fn a_miss_is_revisited(
  errand: Errand,
  roads: RoadMap,
  past: [Journey],
  round_to_learn: Round?,
  missed: Text,
) {
  require comes_next(errand, roads, past, round_to_learn)
    and standing_from(past, roads, missed) is :missed
  claim errand.reason is :missed(focus)
    and Miss { junction: focus, destination: errand.destination }.is_due(past, roads)
    and makes_her_choose(roads, errand.start, errand.destination, focus)
}

// Whether the journey can be driven, and every quickest route has a choice of turns at `focus`.
spec fn makes_her_choose(roads: RoadMap, start: Str, destination: Str, focus: Str) -> Bool {
  opaque

  start != destination
    and roads.has_route(start, destination)
    and has_choice(roads, focus, destination)
    and every route: Route {
      if roads.time_along(start, destination, route) is some(time)
          and roads.is_quickest_time(start, destination, time) {
        any way in route.ways { way.from == focus }
      }
    }
}
