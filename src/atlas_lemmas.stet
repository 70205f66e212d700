// Steps in the proofs of atlas.stet.
part of atlas

proof fn choices_are_counted(today: Atlas, times: Times, junction: Str, destination: Str) {
  require are_times_to(today.roads, destination, times) and junction != destination
  claim has_choice(today.roads, junction, destination)
    == (today.ways.count(way => way.from == junction and times.has(way.to)) > 1)

  road_map.two_or_more(today.ways, way => way.from == junction and times.has(way.to))
  prove every way: Way {
    leads_on(today.roads, way, junction, destination)
      == (today.ways.has(way) and way.from == junction and times.has(way.to))
  }
}

proof fn quickest_ways_keep_to_time(roads: RoadMap, destination: Str, times: Times) {
  require are_times_to(roads, destination, times)
  claim every way: Way {
    roads.loses(way, destination, 0)
      == (roads.allows(way)
        and times.get(way.to) is some(onward)
        and times.get(way.from) == way.minutes + onward)
  }
}

proof fn routes_join(roads: RoadMap, start: Str, via: Str, destination: Str) {
  require roads.has_route(start, via) and roads.has_route(via, destination)
  claim roads.has_route(start, destination)

  prove every first: Route {
    every rest: Route {
      if roads.is_route(start, via, first.ways) and roads.is_route(via, destination, rest.ways) {
        roads.is_route(start, destination, Route { ways: first.ways + rest.ways }.ways)
      }
    }
  }
}

proof fn a_choice_carries_beyond(roads: RoadMap, junction: Str, place: Str, beyond: Str) {
  require has_choice(roads, junction, place) and roads.has_route(place, beyond)
  require beyond != junction
  claim has_choice(roads, junction, beyond)

  prove every way: Way {
    if leads_on(roads, way, junction, place) { leads_on(roads, way, junction, beyond) }
  } by {
    routes_join(roads, way.to, place, beyond)
  }
}

// Whether any junction that has a choice on the way to `place` has one on the way to one of these.
spec fn stand_in_for(chosen: [Text], place: Str, roads: RoadMap) -> Bool {
  every junction: Text {
    if offers_choice(roads, junction, place) {
      any id in chosen { offers_choice(roads, junction, id) }
    }
  }
}

proof fn two_beyond_stand_in(chosen: [Text], place: Str, roads: RoadMap, a: Text, b: Text) {
  require a != b and chosen.has(a) and chosen.has(b)
  require roads.junctions.has(a) and roads.junctions.has(b)
  require roads.has_route(place, a) and roads.has_route(place, b)
  claim stand_in_for(chosen, place, roads)

  prove every junction: Text {
    if has_choice(roads, junction, place) {
      has_choice(roads, junction, if junction == a { b } else { a })
    }
  } by {
    a_choice_carries_beyond(roads, junction, place, if junction == a { b } else { a })
  }
}

proof fn a_gap_leaves_no_time(roads: RoadMap, stops: [Text], gap: Int) {
  require 1 <= gap < stops.size
  require every minutes: Int {
    not roads.is_quickest_time(stops[gap - 1], stops[gap], minutes)
  }

  claim every minutes: Int { not takes_at_best(roads, stops, minutes) }

  if gap < stops.size - 1 { a_gap_leaves_no_time(roads, stops[..stops.size - 1], gap) }
}
