// The quickest time to one destination from everywhere else.
import ../share/legs { Leg }
import ../share/road_map { position_after, RoadMap, Route, Way }

// The minutes from each junction to a destination. Those that have no route to it are left out.
pub type Times = Map<Text, Int>

// The claims pin the times down, as `no_route_is_quicker` and `quickest_route` show.
pub type Guide { pub readonly ways: List<Way>, pub readonly destination: Text, times: Times }
  claim are_achievable(@times, @ways, @destination)
  claim every way in @ways { not is_shortcut(@times, way) }

// Whether this way gets to the destination sooner than `times` says is possible.
fn is_shortcut(times: Times, way: Way) -> Bool {
  onward = times.get(way.to) else return false
  known = times.get(way.from) else return true
  way.minutes + onward < known
}

// From every junction that has a time, some way keeps to that time.
spec fn are_achievable(times: Times, ways: [Way], destination: Str) -> Bool {
  times.get(destination) == 0 and every junction, time in times {
    time >= 0
      and (junction == destination or any way in ways {
        way.from == junction and times.get(way.to) is some(onward) and way.minutes + onward <= time
      })
  }
}

// This is Bellman and Ford's method, which takes shortcuts until there are none left.
pub fn Guide.new(take ways: List<Way>, destination: Str) -> Guide {
  claim result.ways == ways and result.destination == destination

  var times = Times()
  times[destination] = 0
  while ways.any(way => is_shortcut(times, way)) {
    invariant are_achievable(times, ways, destination)

    for way in ways {
      invariant are_achievable(times, ways, destination)

      if is_shortcut(times, way) { times[way.from] = way.minutes + times[way.to] }
    }
  }

  Guide { ways, destination, times }
}

// Returns none if no route leads from there to the destination.
pub fn Guide.time_from(self, junction: Str) -> Int? { @times.get(junction) }

pub fn Guide.into_times(take self) -> Times {
  claim every junction: Text { result.get(junction) == (old self).time_from(junction) }

  @times
}

// Whether this way begins a quickest route from where it starts.
pub fn Guide.is_quickest(self, way: Way) -> Bool {
  @time_from(way.to) is some(onward) and @time_from(way.from) == way.minutes + onward
}

// Whether these ways lead from `start` to the destination, one after another.
pub spec fn Guide.is_route(self, start: Str, route: [Way]) -> Bool {
  (every i in 0..route.size {
    @ways.has(route[i]) and route[i].from == position_after(start, route[..i])
  }) and position_after(start, route) == @destination
}

// If several routes tie, this is any one of them.
pub fn Guide.quickest_route(self, start: Str) -> List<Way> {
  require @time_from(start) is not none
  claim @is_route(start, result)
  claim @time_from(start) == result.sum(way => way.minutes)

  var route = List<Way>(), here = Text(start)
  while here != @destination {
    invariant @time_from(here) is some(left)
      and @time_from(start) == route.sum(way => way.minutes) + left

    way = @ways.first_where(way => way.from == here and @is_quickest(way)) else never
    here = way.to
    route.push(way)
  }

  route
}

pub fn has_route(roads: RoadMap, leg: Leg) -> Bool {
  claim result == roads.has_route(leg.start, leg.destination)

  guide = Guide(roads.ways(), leg.destination)
  proof times_are_the_maps(guide, roads, leg.start)
  guide.time_from(leg.start) is not none
}

// Whatever route there is, the guide knows of one that's at least as quick.
pub proof fn no_route_is_quicker(guide: Guide, start: Str, route: [Way]) {
  require guide.is_route(start, route)
  claim guide.time_from(start) is some(time) and time <= route.sum(way => way.minutes)

  if not route.is_empty() { no_route_is_quicker(guide, route[0].to, route[1..]) }
}

// Whether the guide has just the map's open lanes.
pub spec fn Guide.is_for(self, roads: RoadMap) -> Bool {
  every way: Way { @ways.has(way) == roads.allows(way) }
}

// A guide's times are its map's, and it has one from just those junctions that have a route.
pub proof fn times_are_the_maps(guide: Guide, roads: RoadMap, start: Str) {
  require guide.is_for(roads)
  claim roads.has_route(start, guide.destination) == (guide.time_from(start) is not none)
  claim every minutes: Int {
    roads.is_quickest_time(start, guide.destination, minutes) == (guide.time_from(start) == minutes)
  }

  prove every route: Route {
    if roads.is_route(start, guide.destination, route.ways) {
      guide.time_from(start) is some(time) and time <= route.ways.sum(way => way.minutes)
    }
  } by {
    no_route_is_quicker(guide, start, route.ways)
  }

  if guide.time_from(start) is some(time) {
    route = Route { ways: route_in_time(guide, start) }
    prove roads.time_along(start, guide.destination, route) == time
  }
}

pub proof fn losses_are_the_maps(guide: Guide, roads: RoadMap, way: Way, lost: Int) {
  require guide.is_for(roads)
  claim roads.loses(way, guide.destination, lost)
    == (guide.ways.has(way)
      and guide.time_from(way.from) is some(best)
      and guide.time_from(way.to) is some(onward)
      and best + lost == way.minutes + onward)

  times_are_the_maps(guide, roads, way.from)
  times_are_the_maps(guide, roads, way.to)
}

// This is `quickest_route` for proofs, which can't rely on a loop to end.
spec fn route_in_time(guide: Guide, start: Str) -> [Way] {
  require guide.time_from(start) is not none
  claim guide.is_route(start, result)
  claim guide.time_from(start) == result.sum(way => way.minutes)
  decreases guide.time_from(start) else 0

  if start == guide.destination { return [] }
  way = guide.ways.first_where(way => way.from == start and guide.is_quickest(way)) else never
  [way] + route_in_time(guide, way.to)
}
