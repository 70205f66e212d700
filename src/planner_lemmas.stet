// Steps in the proofs of planner.stet.
part of planner

spec fn avoids(detours: Guide, guide: Guide, junction: Str) -> Bool {
  detours.destination == guide.destination and every way: Way {
    detours.ways.has(way) == (guide.ways.has(way) and way.from != junction)
  }
}

// She can't earn full credit on such a trip without taking a turn at `focus`.
proof fn focus_is_unavoidable(guide: Guide, detours: Guide, focus: Str, start: Str, route: [Way]) {
  require avoids(detours, guide, focus) and is_slower(detours, guide, start)
  require guide.is_route(start, route) and guide.time_from(start) == route.sum(way => way.minutes)
  claim any way in route { way.from == focus }

  if route.all(way => way.from != focus) { routing.no_route_is_quicker(detours, start, route) }
}

proof fn detours_are_slower(guide: Guide, detours: Guide, roads: RoadMap, focus: Str, start: Str) {
  require guide.is_for(roads) and avoids(detours, guide, focus) and is_slower(detours, guide, start)
  require has_choice(roads, focus, guide.destination)
  claim makes_her_choose(roads, start, guide.destination, focus)

  routing.times_are_the_maps(guide, roads, start)
  prove every route: Route {
    if roads.time_along(start, guide.destination, route) is some(time)
        and roads.is_quickest_time(start, guide.destination, time) {
      any way in route.ways { way.from == focus }
    }
  } by {
    focus_is_unavoidable(guide, detours, focus, start, route.ways)
  }
}

proof fn focus_is_a_start(guide: Guide, detours: Guide, focus: Str) {
  require avoids(detours, guide, focus) and focus != guide.destination
  require any way in guide.ways { way.from == focus and guide.time_from(way.to) is not none }
  claim is_slower(detours, guide, focus)
}

proof fn choices_are_the_maps(guide: Guide, roads: RoadMap, focus: Str) {
  require guide.is_for(roads) and road_map.are_distinct(guide.ways)
  claim has_choice(roads, focus, guide.destination)
    == (focus != guide.destination
      and guide.ways.count(way => way.from == focus and guide.time_from(way.to) is not none) > 1)

  road_map.two_or_more(guide.ways, way => way.from == focus and guide.time_from(way.to) is not none)
  prove every way: Way {
    leads_on(roads, way, focus, guide.destination)
      == (guide.ways.has(way) and way.from == focus and guide.time_from(way.to) is not none)
  } by {
    routing.times_are_the_maps(guide, roads, way.to)
  }
}
