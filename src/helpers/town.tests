// Generated towns, which are large enough for the planner's limits to apply, and a slow model of
// their routes that shares no code with the guide.
import random
import ../../share/road_map {
  Junction, JunctionDetails, Lane, LaneDetails, Point, RoadMap, Traffic,
}

const columns = 6
pub const town_size = 30

// Its junctions are named "0" to "29". They're in a grid, with some lanes one way or closed.
pub fn town(seed: Int) -> RoadMap {
  var rng = random.new(seed), roads = RoadMap {}
  for from in 0..town_size {
    details = JunctionDetails { name: "Junction {from}", landmark: "" }
    roads.junctions["{from}"] = Junction { details, place: Point { x: 1, y: 1 } }
    for to in [from + 1, from + columns] {
      if to >= town_size or (to == from + 1 and to % columns == 0) { continue }
      traffic = if rng.chance(0.7) { Traffic.both_ways } else { rng.choice(Traffic.all) else never }
      lane = LaneDetails { name: "A lane", minutes: 1 + rng.below(6), traffic }
      roads.lanes["{from}-{to}"] = Lane { from: "{from}", to: "{to}", details: lane }
    }
  }

  roads
}

pub fn number(junction: Str) -> Int { junction.to_int() else never }

// The routes that tie for quickest may differ in how many turns they have.
pub data Quickest { minutes: Int, fewest_turns: Int, most_turns: Int }

// Each lane in each direction that it may be driven, as its start, its end and its minutes.
pub fn links(roads: RoadMap) -> List<(Int, Int, Int)> {
  var found = List<(Int, Int, Int)>()
  for _, Lane { from, to, details } in roads.lanes {
    if details.traffic is :both_ways | :forward {
      found.push((number(from), number(to), details.minutes))
    }

    if details.traffic is :both_ways | :backward {
      found.push((number(to), number(from), details.minutes))
    }
  }

  found
}

// The quickest routes from each junction to each other, by Floyd and Warshall's method.
pub fn all_quickest(open_links: [(Int, Int, Int)]) -> List<List<Quickest?>> {
  var best = List.filled(town_size, List<Quickest?>.filled(town_size, none))
  for at in 0..town_size {
    best[at][at] = Quickest { minutes: 0, fewest_turns: 0, most_turns: 0 }
  }

  for (from, to, minutes) in open_links {
    best[from][to] = Quickest { minutes, fewest_turns: 1, most_turns: 1 }
  }

  for via in 0..town_size {
    for from in 0..town_size {
      for to in 0..town_size {
        (some(first), some(rest)) = (best[from][via], best[via][to]) else continue
        best[from][to] = better(best[from][to], Quickest {
          minutes: first.minutes + rest.minutes,
          fewest_turns: first.fewest_turns + rest.fewest_turns,
          most_turns: first.most_turns + rest.most_turns,
        })
      }
    }
  }

  best
}

fn better(so_far: Quickest?, other: Quickest) -> Quickest {
  known = so_far else return other
  if known.minutes < other.minutes { return known }
  if other.minutes < known.minutes { return other }
  Quickest {
    minutes: known.minutes,
    fewest_turns: min(known.fewest_turns, other.fewest_turns),
    most_turns: max(known.most_turns, other.most_turns),
  }
}
