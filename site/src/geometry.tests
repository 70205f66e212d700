import ../../share/road_map { Junction, JunctionDetails, Lane, LaneDetails }

// One lane joins the first two of these places.
fn map_of(places: [Point]) -> RoadMap {
  var roads = RoadMap {}
  for i, place in places {
    details = JunctionDetails { name: "Junction {i}", landmark: "" }
    roads.junctions["{i}"] = Junction { details, place }
  }

  details = LaneDetails { name: "Bypass", minutes: 1 }
  roads.lanes["bypass"] = Lane { from: "0", to: "1", details }
  roads
}

fn is_clear_of(curve: Curve, place: Point) -> Bool {
  for step in 0..=200 {
    spot = curve.at(F64(step) / 200.0)

    // A junction's dot reaches 9 from its middle, and a lane's verge 6.
    if (spot.x - F64(place.x)).hypot(spot.y - F64(place.y)) < 15.0 { return false }
  }

  true
}

type PercentAlong = Int where 20 <= it <= 80
type Nudge = Int where -30 <= it <= 30

test "a lane isn't drawn through a junction that it only passes, or off the sheet" (
  from: Point,
  to: Point,
  along: PercentAlong,
  nudge: (Nudge, Nudge),
) {
  // A shorter lane has no room beside it for another junction.
  if distance(from, to) < 200.0 { return }
  spot = between(Spot(from), Spot(to), F64(along) / 100.0)
  passed = Spot { x: spot.x + F64(nudge.0), y: spot.y + F64(nudge.1) }.nearest_point()
  curve = curves(map_of([from, to, passed]))["bypass"]
  expect (curve.start, curve.end) == (Spot(from), Spot(to))

  // No bend gets round a junction that touches one of the lane's own ends.
  if min(distance(passed, from), distance(passed, to)) > 44.0 { expect is_clear_of(curve, passed) }

  middle = curve.at(0.5)
  expect 0.0 <= middle.x <= F64(road_map.width) and 0.0 <= middle.y <= F64(road_map.height)
}

test "a lane that has nothing in its way is straight" {
  (x, y) = each((400, 260), (760, 200), (40, 200))
  places = [Point { x: 100, y: 200 }, Point { x: 700, y: 200 }, Point { x, y }]
  expect curves(map_of(places))["bypass"].path() == "M 100 200 Q 400 200 700 200"
}
