// Chooses a driver's next journey. It first picks the junction that she most needs to practice, and
// then a start and a destination whose quickest routes all go through it.
import random { Rng }
import ../share/road_map { RoadMap, Way }
import ../share/standing { Standing }
import ./journey { Errand, Journey, Reason }
import ./knowledge { Knowledge }
import ./routing { Guide }
import ./scoring

// A journey is best when it has this many turns.
const fewest_turns = 3
const most_turns = 6

// Only the nearest few are tried, which keeps journeys local and a large map quick to plan on.
const destinations_to_try = 12
const starts_to_try = 8

// A journey isn't repeated within this many, if there's any other.
const journeys_to_remember = 12

// Takes her journeys, oldest first. Returns none if the map has no choice of turns anywhere.
pub fn plan(roads: RoadMap, past: [Journey], edit rng: Rng) -> Errand? {
  (ways, known) = (roads.ways(), Knowledge(past))
  recent = past[max(0, past.size - journeys_to_remember)..]
  var junctions = knowledge.junctions_to_learn(roads)
  rng.shuffle(edit junctions)

  // Among equals, the one that she has gone longest without comes first.
  junctions.sort_by(id => (-need(known.of(id).standing()), known.of(id).last_journey))
  for focus in junctions {
    var trips = trips_through(ways, focus, roads)
    rng.shuffle(edit trips)
    trip = trips.min_by(trip => trip.drawbacks(focus, known, recent)) else continue
    reason = reason_for(known.of(focus).standing(), focus)
    return Errand { start: trip.start, destination: trip.destination, reason }
  }

  none
}

table need(standing: Standing) -> Int {
  :missed              => 3
  :unseen or :learning => 1
  :known               => 0
}

fn reason_for(standing: Standing, focus: Str) -> Reason {
  match standing {
    :missed => :missed(focus)
    :unseen => :unseen(focus)
    :learning => :learning(focus)
    :known => :refresher(focus)
  }
}

// `route` is one of its quickest.
data Trip { start: Text, destination: Text, route: List<Way> }

// The trip with the least of these is chosen, and the earlier ones matter more.
fn Trip.drawbacks(self, focus: Str, known: Knowledge, recent: [Journey]) -> (Int, Int, Bool, Int) {
  last_driven = recent.find_last_where(it => {
    it.errand.start == @start and it.errand.destination == @destination
  })

  (
    last_driven else -1,
    max(0, max(fewest_turns - @route.size, @route.size - most_turns)),
    @start == focus,
    -@route.sum(way => need(known.of(way.from).standing())),
  )
}

// Trips on which she can't avoid `focus` without losing time, and has a choice of turns there.
fn trips_through(ways: [Way], focus: Str, roads: RoadMap) -> List<Trip> {
  to_focus = Guide(ways, focus)
  nearest_first =
    roads.junctions.keys().sorted_by(id => to_focus.time_from(id) else Int.max_value())

  var trips = List<Trip>(), tried = 0
  for destination in nearest_first {
    if tried == destinations_to_try { break }
    guide = Guide(copy ways, destination)
    if destination == focus or scoring.choices(guide, focus).size < 2 { continue }

    tried += 1
    detours = guide_avoiding(guide, focus)
    starts = nearest_first.filter(start => is_slower(detours, guide, start))
    for start in starts[..min(starts.size, starts_to_try)] {
      trips.push(Trip { start, destination, route: guide.quickest_route(start) })
    }
  }

  trips
}

fn guide_avoiding(guide: Guide, junction: Str) -> Guide {
  Guide(guide.ways.filter(way => way.from != junction), guide.destination)
}

// Whether `guide` has a route from `start`, and `other` has none that's as quick.
fn is_slower(other: Guide, guide: Guide, start: Str) -> Bool {
  quickest = guide.time_from(start) else return false
  other.time_from(start) is not some(time) or time > quickest
}

// She can't earn full credit on such a trip without taking a turn at `focus`.
pub proof fn focus_is_unavoidable(guide: Guide, focus: Str, start: Str, route: [Way]) {
  require is_slower(guide_avoiding(guide, focus), guide, start)
  require guide.is_route(start, route) and guide.time_from(start) == route.sum(way => way.minutes)
  claim any way in route { way.from == focus }

  if route.all(way => way.from != focus) {
    routing.no_route_is_quicker(guide_avoiding(guide, focus), start, route)
  }
}
