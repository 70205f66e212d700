// What the map says of a junction or a turn, on the way to any destination.
part atlas_lemmas

import ../share/road_map { RoadMap, Route, Way }
import ../share/legs { Leg }
import ../share/round { Stops }
import ./routing { Guide, Times }

// It finds the routes to a destination when it's first asked, and keeps only their times, since
// each guide has its own copy of the ways.
pub type Atlas {
  pub readonly roads: RoadMap,
  pub readonly ways: List<Way>,
  times: Map<Text, Times> = Map(),  // by destination
}
  claim road_map.are_distinct(@ways) and every way: Way { @ways.has(way) == @roads.allows(way) }
  claim every destination, times in @times { are_times_to(@roads, destination, times) }

pub fn Atlas.new(roads: RoadMap) -> Atlas {
  claim identical(result.roads, roads)

  Atlas { roads, ways: roads.ways() }
}

fn Atlas.find_times_to(edit self, destination: Str) {
  claim identical(@roads, old @roads)
  claim every id: Text {
    @times.has(id) == (id == destination or (old @times).has(id))
  }

  if @times.has(destination) { return }
  guide = Guide(copy @ways, destination)
  prove every start: Text {
    (guide.time_from(start) is not none) == @roads.has_route(start, destination)
      and every minutes: Int {
        (guide.time_from(start) == minutes) == @roads.is_quickest_time(start, destination, minutes)
      }
  } by {
    routing.times_are_the_maps(guide, @roads, start)
  }

  @times[destination] = guide.into_times()
}

// The leg's quickest time, or none if it has no route.
pub fn Atlas.time_of(edit self, leg: Leg) -> Int? {
  claim identical(@roads, old @roads)
  claim (result is not none) == @roads.has_route(leg.start, leg.destination)
  claim every minutes: Int {
    (result == minutes) == @roads.is_quickest_time(leg.start, leg.destination, minutes)
  }

  @find_times_to(leg.destination)
  @times[leg.destination].get(leg.start)
}

// The quickest time through these stops in order, or none if a leg has no route.
pub fn Atlas.time_through(edit self, stops: Stops) -> Int? {
  claim identical(@roads, old @roads)
  claim (result is not none)
    == every i in 1..stops.size { @roads.has_route(stops[i - 1], stops[i]) }
  claim every minutes: Int { (result == minutes) == takes_at_best(@roads, stops, minutes) }

  var total = 0
  for i in 1..stops.size {
    invariant identical(@roads, old @roads)
    invariant every minutes: Int {
      (total == minutes) == takes_at_best(@roads, stops[..i], minutes)
    }

    time = @time_of(Leg { start: stops[i - 1], destination: stops[i] }) else {
      proof a_gap_leaves_no_time(@roads, stops, i)
      return none
    }

    prove takes_at_best(@roads, stops[..i + 1][..i], total)
    prove @roads.is_quickest_time(stops[i - 1], stops[i], time)
    total += time
  }

  total
}

pub fn Atlas.without_a_route(edit self, legs: [Leg]) -> List<Leg> {
  claim identical(@roads, old @roads)
  claim every leg: Leg {
    result.has(leg) == (legs.has(leg) and not @roads.has_route(leg.start, leg.destination))
  }

  var found = List<Leg>()
  for leg in legs {
    if @time_of(leg) is none { found.push(leg) }
  }

  found
}

// Whether these ways are open, follow on from one end of the leg to the other, and take no longer
// than any others would.
pub fn Atlas.is_quickest_route(edit self, leg: Leg, route: [Way]) -> Bool {
  claim identical(@roads, old @roads)
  claim result
    == (@roads.is_route(leg.start, leg.destination, route)
      and @roads.is_quickest_time(leg.start, leg.destination, route.sum(way => way.minutes)))

  var here = leg.start[..]
  for i, way in route {
    invariant @roads.is_route(leg.start, here, route[..i])

    lane = @roads.lanes.get(way.lane) else return false
    if way.from != here or not lane.ways(way.lane).has(way) { return false }
    here = way.to
  }

  here == leg.destination and @time_of(leg) == route.sum(way => way.minutes)
}

// Whether a journey to this destination could give her a choice of turns at the junction.
pub fn Atlas.offers_choice(edit self, junction: Str, destination: Str) -> Bool {
  claim identical(@roads, old @roads)
  claim result == offers_choice(@roads, junction, destination)

  if junction == destination
      or not @roads.junctions.has(junction)
      or not @roads.junctions.has(destination) {
    return false
  }

  @find_times_to(destination)
  times = @times[destination]
  proof choices_are_counted(self, times, junction, destination)
  @ways.count(way => way.from == junction and times.has(way.to)) > 1
}

// The junctions where some journey would give her a choice. There's nothing to learn at the others.
pub fn Atlas.junctions_to_learn(edit self) -> List<Text> {
  claim identical(@roads, old @roads)
  claim every id: Text { result.has(id) == can_be_practiced(@roads, id) }

  destinations = @destinations_worth_trying()
  junctions = @roads.junctions.keys()
  var found = List<Text>()
  for i, junction in junctions {
    invariant identical(@roads, old @roads)
    invariant every id: Text {
      found.has(id) == (junctions[..i].has(id) and can_be_practiced(@roads, id))
    }

    if @offers_any_choice(junction, destinations) { found.push(junction) }
  }

  found
}

fn Atlas.offers_any_choice(edit self, junction: Str, destinations: [Text]) -> Bool {
  claim identical(@roads, old @roads)
  claim result == any id in destinations { offers_choice(@roads, junction, id) }

  for destination in destinations {
    if @offers_choice(junction, destination) { return true }
  }

  false
}

// A choice on the way to one place is also a choice on the way to anywhere beyond it, apart from
// the junction itself. So a place that leads to two of these needn't be tried, and a map that's all
// joined up has only two.
fn Atlas.destinations_worth_trying(edit self) -> List<Text> {
  claim identical(@roads, old @roads)
  claim every junction: Text {
    can_be_practiced(@roads, junction) == any id in result { offers_choice(@roads, junction, id) }
  }

  places = @roads.junctions.keys()
  var chosen = List<Text>()
  for i, place in places {
    invariant identical(@roads, old @roads)
    invariant every id in chosen { @roads.junctions.has(id) and @times.has(id) }
    invariant every id in places[..i] { stand_in_for(chosen, id, @roads) }

    beyond = chosen.filter(id => @times[id].has(place))
    if beyond.first() is some(a) and beyond.last() is some(b) and a != b {
      proof two_beyond_stand_in(chosen, place, @roads, a, b)
      continue
    }

    @find_times_to(place)
    chosen.push(place)
  }

  chosen
}

// Whether this lane is open from the junction, and begins a quickest route to the destination.
pub fn Atlas.is_quickest(edit self, lane_id: Str, junction: Str, destination: Str) -> Bool {
  claim identical(@roads, old @roads)
  claim result == is_quickest(@roads, lane_id, junction, destination)

  @find_times_to(destination)
  times = @times[destination]
  proof quickest_ways_keep_to_time(@roads, destination, times)
  lane = @roads.lanes.get(lane_id) else return false
  way = lane.ways(lane_id).first_where(way => way.from == junction) else return false
  times.get(way.to) is some(onward) and times.get(junction) == way.minutes + onward
}

// ## What the claims above mean

// Whether the quickest times from each stop to the next add up to this.
pub spec fn takes_at_best(roads: RoadMap, stops: [Text], minutes: Int) -> Bool {
  if stops.size < 2 { return minutes == 0 }
  last = stops.size - 1
  any so_far: Int {
    takes_at_best(roads, stops[..last], so_far) and any time: Int {
      roads.is_quickest_time(stops[last - 1], stops[last], time) and minutes == so_far + time
    }
  }
}

pub spec fn is_quickest(roads: RoadMap, lane_id: Str, junction: Str, destination: Str) -> Bool {
  any way: Way {
    way.lane == lane_id and way.from == junction and roads.loses(way, destination, 0)
  }
}

spec fn are_times_to(roads: RoadMap, destination: Str, times: Times) -> Bool {
  every start: Text {
    times.has(start) == roads.has_route(start, destination) and every minutes: Int {
      (times.get(start) == minutes) == roads.is_quickest_time(start, destination, minutes)
    }
  }
}

// Whether some journey would give her a choice of turns there.
pub spec fn can_be_practiced(roads: RoadMap, junction: Str) -> Bool {
  any destination, _ in roads.junctions { offers_choice(roads, junction, destination) }
}

pub spec fn offers_choice(roads: RoadMap, junction: Str, destination: Str) -> Bool {
  roads.junctions.has(junction)
    and roads.junctions.has(destination)
    and has_choice(roads, junction, destination)
}

// Whether two lanes lead on from the junction, by either of which she could still arrive.
pub spec fn has_choice(roads: RoadMap, junction: Str, destination: Str) -> Bool {
  junction != destination and any a: Way {
    any b: Way {
      a.lane != b.lane
        and leads_on(roads, a, junction, destination)
        and leads_on(roads, b, junction, destination)
    }
  }
}

pub spec fn leads_on(roads: RoadMap, way: Way, junction: Str, destination: Str) -> Bool {
  roads.allows(way) and way.from == junction and roads.has_route(way.to, destination)
}
