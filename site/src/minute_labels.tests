import ../../share/road_map { Junction, JunctionDetails, Lane, LaneDetails, Point }

fn junction_at(point: Point) -> Junction {
  Junction { details: JunctionDetails { name: "Here", landmark: "" }, place: point }
}

fn RoadMap.join(edit self, from: Point, to: Point) {
  ends = [from, to].map(end => "{end.x} {end.y}")
  @junctions[ends[0]] = junction_at(from)
  @junctions[ends[1]] = junction_at(to)
  details = LaneDetails { name: "Long Lane", minutes: 1 }
  @lanes["{@lanes.size}"] = Lane { from: ends[0], to: ends[1], details }
}

// Whether two badges would touch on a phone, where each is 50.4 by 36 of the map's units.
fn are_touching(a: Spot, b: Spot) -> Bool { (a.x - b.x).abs() < 50.4 and (a.y - b.y).abs() < 36.0 }

fn are_far(a: Spot, b: Spot) -> Bool { (a.x - b.x).abs() > 60.0 or (a.y - b.y).abs() > 50.0 }

fn is_covered(id: Str, minutes: Map<Text, Spot>) -> Bool {
  minutes.any((other, spot) => other != id and are_touching(spot, minutes[id]))
}

fn points_along(curve: Curve) -> List<Spot> { List.filled_by(401, i => curve.at(F64(i) / 400.0)) }

// Whether this lane's line comes within `across` and `down` of the spot.
fn passes(curve: Curve, spot: Spot, across: F64, down: F64) -> Bool {
  points_along(curve).any(it => (it.x - spot.x).abs() < across and (it.y - spot.y).abs() < down)
}

fn RoadMap.join_through(edit self, middle: Spot, degrees: Int, reach: F64) {
  (across, down) =
    (reach * F64(degrees).to_radians().cos(), reach * F64(degrees).to_radians().sin())
  from = Spot { x: middle.x - across, y: middle.y - down }
  @join(from.nearest_point(), Spot { x: middle.x + across, y: middle.y + down }.nearest_point())
}

type Degrees = Int where 0 <= it < 180
type LaneCount = Int where 2 <= it <= 4
type Shift = Int where -8 <= it <= 8

test "the minutes of lanes that cross in the middle are apart, and on their own lanes alone" (
  degrees: Degrees,
  count: LaneCount,
  shifts: [(Shift, Shift); 4],
) {
  var roads = RoadMap {}
  for i, (x, y) in shifts[..count] {
    roads.join_through(Spot { x: F64(500 + x), y: F64(350 + y) }, degrees + i * 180 / count, 200.0)
  }

  lines = geometry.curves(roads)
  minutes = place(roads, lines)
  for id, spot in minutes {
    expect not is_covered(id, minutes) and passes(lines[id], spot, 2.0, 2.0)
    expect lines.all((other, curve) => other == id or not passes(curve, spot, 25.2, 18.0))
  }
}

test "the minutes of lanes side by side are apart, and nearest to their own" (
  degrees: Degrees,
  count: LaneCount,
) {
  var roads = RoadMap {}
  for _ in 0..count {
    roads.join_through(Spot { x: 500.0, y: 350.0 }, degrees, 120.0)
  }

  lines = geometry.curves(roads)
  minutes = place(roads, lines)
  for id, spot in minutes {
    expect not is_covered(id, minutes) and passes(lines[id], spot, 2.0, 2.0)
    expect lines.all((other, curve) => other == id or not passes(curve, spot, 14.0, 10.0))
  }
}

// Lanes between the points of a small grid often cross.
type Column = Int where 0 <= it < 4
type Spacing = Int where 60 <= it <= 200
type Row = Int where 0 <= it < 3

test "on any map, minutes only move if they must, and are only covered if there's no room" (
  ends: [((Column, Row), (Column, Row)); 10],
  spacing: Spacing,
) {
  var roads = RoadMap {}
  for (from, to) in ends {
    places = [from, to].map(((x, y)) => Point { x: 200 + spacing * x, y: 150 + spacing * y })
    if from != to { roads.join(places[0], places[1]) }
  }

  lines = geometry.curves(roads)
  middles = Map.of(lines.keys(), id => (id, lines[id].at(0.5)))
  minutes = place(roads, lines)
  for id, spot in minutes {
    expect passes(lines[id], spot, 2.0, 2.0)
    if not is_covered(id, middles) { expect spot == middles[id] and not is_covered(id, minutes) }
    if not is_covered(id, minutes) { continue }

    // Room is a stretch of the lane that's well clear of the other minutes, lanes and junctions.
    expect not points_along(lines[id]).any(point => {
      minutes.all((other, it) => other == id or are_far(it, point))
        and roads.junctions.all((_, it) => are_far(Spot(it.place), point))
        and lines.all((other, curve) => other == id or not passes(curve, point, 50.0, 50.0))
    })
  }
}

test "minutes that only just clear their neighbors aren't covered by those that move" {
  (side, has_diagonal) = each((112, true), (72, false))
  (left, right, top, bottom) = (200, 200 + side, 150, 150 + side)
  var roads = RoadMap {}
  for _ in 0..2 {
    roads.join(Point { x: left, y: bottom }, Point { x: left, y: top })
  }

  if has_diagonal {
    roads.join(Point { x: right, y: bottom }, Point { x: right, y: top })
    roads.join(Point { x: right, y: top }, Point { x: left, y: bottom })
  } else {
    for y in [top, bottom] { roads.join(Point { x: left, y }, Point { x: right, y }) }
  }

  expect not is_covered("2", place(roads, geometry.curves(roads)))
}

test "minutes are moved on a map of 60 junctions, and stay in the middle on one of 61" {
  var roads = RoadMap {}
  for degrees in [40, 130] {
    roads.join_through(Spot { x: 500.0, y: 350.0 }, degrees, 200.0)
  }

  count = each(60, 61)
  for i in 4..count {
    roads.junctions["{i}"] = junction_at(Point { x: 15 * i, y: 20 })
  }

  expect is_covered("0", place(roads, geometry.curves(roads))) == (count == 61)
}
