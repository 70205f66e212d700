// What the map says of a junction, on the way to any destination.
import ../share/road_map { RoadMap, Way }
import ./routing { Guide, Times }

// It finds the routes to a destination when it's first asked, and keeps only their times, since
// each guide has its own copy of the ways.
pub type Atlas {
  pub readonly roads: RoadMap,
  pub readonly ways: List<Way>,
  times: Map<Text, Times> = Map(),  // by destination
}
  claim road_map.are_distinct(@ways) and every way: Way { @ways.has(way) == @roads.allows(way) }
  claim every destination, times in @times { are_times_to(@roads, destination, times) }

pub fn Atlas.new(roads: RoadMap) -> Atlas {
  claim identical(result.roads, roads)

  Atlas { roads, ways: roads.ways() }
}

fn Atlas.find_times_to(edit self, destination: Str) {
  claim identical(@roads, old @roads) and @times.has(destination)

  if @times.has(destination) { return }
  guide = Guide(copy @ways, destination)
  @times[destination] = guide.into_times()
}

// Whether a journey to this destination could give her a choice of turns at the junction.
pub fn Atlas.offers_choice(edit self, junction: Str, destination: Str) -> Bool {
  claim identical(@roads, old @roads)
  claim result == offers_choice(@roads, junction, destination)

  if junction == destination
      or not @roads.junctions.has(junction)
      or not @roads.junctions.has(destination) {
    return false
  }

  @find_times_to(destination)
  times = @times[destination]
  @ways.count(way => way.from == junction and times.has(way.to)) > 1
}

// ## What the claims above mean

spec fn are_times_to(roads: RoadMap, destination: Str, times: Times) -> Bool {
  every start: Text { times.has(start) == roads.has_route(start, destination) }
}

// Whether some journey would give her a choice of turns there.
pub spec fn can_be_practiced(roads: RoadMap, junction: Str) -> Bool {
  any destination, _ in roads.junctions { offers_choice(roads, junction, destination) }
}

pub spec fn offers_choice(roads: RoadMap, junction: Str, destination: Str) -> Bool {
  roads.junctions.has(junction)
    and roads.junctions.has(destination)
    and has_choice(roads, junction, destination)
}

// Whether two lanes lead on from the junction, by either of which she could still arrive.
pub spec fn has_choice(roads: RoadMap, junction: Str, destination: Str) -> Bool {
  junction != destination and any a: Way {
    any b: Way {
      a.lane != b.lane
        and leads_on(roads, a, junction, destination)
        and leads_on(roads, b, junction, destination)
    }
  }
}

pub spec fn leads_on(roads: RoadMap, way: Way, junction: Str, destination: Str) -> Bool {
  roads.allows(way) and way.from == junction and roads.has_route(way.to, destination)
}
