// The firm's map. The server saves it, and the page draws it.
import json { Json }

// The map is a sketch on a sheet of this size, with north at the top.
pub const width = 1000
pub const height = 700

pub data Point { x: Int, y: Int } where 0 <= x <= width and 0 <= y <= height

// A form shows the message that follows each `where`.
pub type Name = Text
  where not it.is_blank() and it.char_count() <= 40, "Enter a name of up to 40 characters."

pub type Landmark = Text where it.char_count() <= 120, "Keep the landmark to 120 characters."

pub data JunctionDetails { name: Name, landmark: Landmark }
pub data Junction { details: JunctionDetails, place: Point }

pub type Minutes = Int where 1 <= it <= 120, "Enter a whole number of minutes, from 1 to 120."

// `forward` is one way from the lane's `from` to its `to`, and `backward` is the other.
pub type Traffic = both_ways | forward | backward | closed

pub data LaneDetails { name: Name, minutes: Minutes, traffic: Traffic = :both_ways }
pub data Lane { from: Text, to: Text, details: LaneDetails } where from != to

pub fn Lane.touches(self, junction_id: Str) -> Bool { @from == junction_id or @to == junction_id }

// Both are by id.
pub data RoadMap { junctions: Map<Text, Junction> = Map(), lanes: Map<Text, Lane> = Map() }

// Everyone who is signed in may see all of the map, so its rows are sent as they're saved.
pub Junction is Json
pub Lane is Json
pub RoadMap is Json

pub fn RoadMap.junction_name(self, id: Str) -> Text { @junctions.get(id)?.details.name else "" }
pub fn RoadMap.lane_name(self, id: Str) -> Text { @lanes.get(id)?.details.name else "" }

// One direction of a lane, in which it may be driven.
pub data Way { lane: Text, from: Text, to: Text, minutes: Minutes }

pub fn Lane.ways(self, id: Str) -> List<Way> {
  there = Way { lane: id, from: @from, to: @to, minutes: @details.minutes }
  back = Way { lane: id, from: @to, to: @from, minutes: @details.minutes }
  match @details.traffic {
    :both_ways => [there, back]
    :forward => [there]
    :backward => [back]
    :closed => []
  }
}

pub fn RoadMap.ways(self) -> List<Way> {
  claim every way: Way { result.has(way) == @allows(way) }
  claim are_distinct(result)

  var ways = List<Way>()
  for id, lane in @lanes {
    invariant every way: Way { ways.has(way) == (@allows(way) and not _rest.has(way.lane)) }

    ways.append(lane.ways(id))
  }

  ways
}

pub spec fn are_distinct(ways: [Way]) -> Bool {
  every i in 0..ways.size {
    every j in 0..i { ways[i] != ways[j] }
  }
}

pub proof fn two_or_more(ways: [Way], is_wanted: fn(Way) -> Bool) {
  require are_distinct(ways)
  claim (ways.count(is_wanted) > 1) == any a in ways {
    any b in ways { a != b and is_wanted(a) and is_wanted(b) }
  }

  if ways.size > 0 { two_or_more(ways[..ways.size - 1], is_wanted) }
}

// Whether the map has this lane, with this time, and open in this direction.
pub spec fn RoadMap.allows(self, way: Way) -> Bool {
  @lanes.get(way.lane) is some(lane)
    and way.minutes == lane.details.minutes
    and ((way.from == lane.from
        and way.to == lane.to
        and lane.details.traffic is :both_ways | :forward)
      or (way.from == lane.to
        and way.to == lane.from
        and lane.details.traffic is :both_ways | :backward))
}

// Whether these ways lead from one junction to the other, one after another along open lanes.
pub spec fn RoadMap.is_route(self, from: Str, to: Str, route: [Way]) -> Bool {
  (every i in 0..route.size {
    @allows(route[i]) and route[i].from == position_after(from, route[..i])
  }) and position_after(from, route) == to
}

pub spec fn position_after(start: Str, route: [Way]) -> Str {
  if route.is_empty() { start } else { route[route.size - 1].to }
}

// A proof can range over these, however long they are.
pub spec data Route { ways: [Way] }

pub spec fn RoadMap.has_route(self, from: Str, to: Str) -> Bool {
  any route: Route { @is_route(from, to, route.ways) }
}

// Whether some route takes this long, and none takes less.
pub spec fn RoadMap.is_quickest_time(self, from: Str, to: Str, minutes: Int) -> Bool {
  opaque

  (any route: Route { @time_along(from, to, route) == minutes }) and every route: Route {
    if @time_along(from, to, route) is some(time) { minutes <= time }
  }
}

pub spec fn RoadMap.time_along(self, from: Str, to: Str, route: Route) -> Int? {
  if @is_route(from, to, route.ways) { route.ways.sum(way => way.minutes) } else { none }
}

// Whether this is an open lane, and taking it adds just this many minutes to the best route on.
pub spec fn RoadMap.loses(self, way: Way, destination: Str, lost: Int) -> Bool {
  opaque

  @allows(way) and any best: Int {
    @is_quickest_time(way.from, destination, best) and any onward: Int {
      @is_quickest_time(way.to, destination, onward) and best + lost == way.minutes + onward
    }
  }
}
