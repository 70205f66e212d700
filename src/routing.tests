import ../share/road_map { Junction, JunctionDetails, Lane, LaneDetails, Point, RoadMap, Traffic }

// Generated maps have six junctions, named "0" to "5", and short lanes, so that routes often tie.
pub type Spot = Int where 0 <= it <= 5
pub type ShortTime = Int where 1 <= it <= 4
pub data Sketch { from: Spot, to: Spot, minutes: ShortTime, traffic: Traffic = :both_ways }

pub fn sketched(sketches: [Sketch]) -> RoadMap {
  var roads = RoadMap {}
  for i in 0..=5 {
    details = JunctionDetails { name: "Junction {i}", landmark: "" }
    roads.junctions["{i}"] = Junction { details, place: Point { x: i * 100, y: 100 } }
  }

  for i, Sketch { from, to, minutes, traffic } in sketches {
    if from == to { continue }
    details = LaneDetails { name: "A lane", minutes, traffic }
    roads.lanes["lane {i}"] = Lane { from: "{from}", to: "{to}", details }
  }

  roads
}

// A slow model, which tries every route that visits no junction twice. It shares no code with the
// guide, or with `RoadMap.ways`.
pub fn quickest_by_search(sketches: [Sketch], from: Spot, to: Spot, visited: [Spot] = []) -> Int? {
  if from == to { return 0 }
  var times = List<Int>()
  for next in 0..=5 {
    if next == from or visited.has(next) { continue }
    direct = sketches.filter(it => leads(it, from, next)).map(it => it.minutes).min() else continue
    times.push(direct + (quickest_by_search(sketches, next, to, visited + [from]) else continue))
  }

  times.min()
}

fn leads(sketch: Sketch, from: Spot, to: Spot) -> Bool {
  ((sketch.from, sketch.to) == (from, to) and sketch.traffic is :both_ways | :forward)
    or ((sketch.to, sketch.from) == (from, to) and sketch.traffic is :both_ways | :backward)
}

test "a guide's times match a search of every route" (sketches: List<Sketch>, destination: Spot) {
  guide = Guide(sketched(sketches).ways(), "{destination}")
  for start in 0..=5 {
    expect guide.time_from("{start}") == quickest_by_search(sketches, start, destination)
  }
}

test "the quickest route may have more turns, and obeys one-way and closed lanes" {
  ways = sketched([
    Sketch { from: 0, to: 2, minutes: 4 },
    Sketch { from: 0, to: 1, minutes: 1, traffic: :forward },
    Sketch { from: 1, to: 2, minutes: 2 },
    Sketch { from: 2, to: 3, minutes: 1, traffic: :closed },
  ]).ways()
  expect Guide(ways, "2").quickest_route("0").map(way => way.lane) == ["lane 1", "lane 2"]
  expect Guide(ways, "0").quickest_route("2").map(way => way.lane) == ["lane 0"]
  expect Guide(ways, "3").time_from("0") is none
}
