// Small maps for the tests that need no server, and a slow model of their routes.
import ../../share/errand { Errand }
import ../../share/road_map {
  Junction, JunctionDetails, Lane, LaneDetails, Point, RoadMap, Traffic, Way,
}
import ../../share/round { Round, Stops }
import ../journey { Journey, Turn }

// Generated maps have six junctions, named "0" to "5", and short lanes, so that routes often tie.
pub type Spot = Int where 0 <= it <= 5
pub type ShortTime = Int where 1 <= it <= 4
pub data Sketch { from: Spot, to: Spot, minutes: ShortTime, traffic: Traffic = :both_ways }

pub fn spot(junction: Str) -> Spot { junction.to_int() else never }

pub fn sketched(sketches: [Sketch]) -> RoadMap {
  var roads = RoadMap {}
  for i in 0..=5 {
    details = JunctionDetails { name: "Junction {i}", landmark: "" }
    roads.junctions["{i}"] = Junction { details, place: Point { x: i * 100, y: 100 } }
  }

  for i, Sketch { from, to, minutes, traffic } in sketches {
    if from == to { continue }
    details = LaneDetails { name: "A lane", minutes, traffic }
    roads.lanes["lane {i}"] = Lane { from: "{from}", to: "{to}", details }
  }

  roads
}

// The junctions from 0 to `last` are in a row, a minute apart.
pub fn straight_road(last: Spot = 5, traffic: Traffic = :both_ways) -> List<Sketch> {
  List.filled_by(last, i => Sketch { from: i, to: i + 1, minutes: 1, traffic })
}

pub fn round_through(stops: [Int]) -> Round? {
  Round { name: "A round", stops: try Stops.of(stops.map(stop => "{stop}")) }
}

// A journey that she gave up, after losing these minutes in turn at one junction. Her lane is
// the one that leads from there toward 5 on the straight road.
pub fn turns_at(
  junction: Str,
  costs: [Int],
  destination: Str = "5",
  had_choice: Bool = true,
) -> Journey {
  way = Way { lane: "lane {junction}", from: junction, to: "elsewhere", minutes: 1 }
  Journey {
    errand: Errand { start: junction, destination, reason: :set_by_owner },
    edition: 1,
    quickest: 9,
    began: Moment.epoch(),
    turns: costs.map(lost => Turn { way, lost, had_choice }),
    has_given_up: true,
  }
}

// ## The model

// A slow model, which tries every route that visits no junction twice. It shares no code with the
// guide, or with `RoadMap.ways`.
pub fn quickest_by_search(sketches: [Sketch], from: Spot, to: Spot, visited: [Spot] = []) -> Int? {
  if from == to { return 0 }
  var times = List<Int>()
  for next in 0..=5 {
    if next == from or visited.has(next) { continue }
    direct = sketches.filter(it => leads(it, from, next)).map(it => it.minutes).min() else continue
    times.push(direct + (quickest_by_search(sketches, next, to, visited + [from]) else continue))
  }

  times.min()
}

fn leads(sketch: Sketch, from: Spot, to: Spot) -> Bool {
  ((sketch.from, sketch.to) == (from, to) and sketch.traffic is :both_ways | :forward)
    or ((sketch.to, sketch.from) == (from, to) and sketch.traffic is :both_ways | :backward)
}
