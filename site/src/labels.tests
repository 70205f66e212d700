import ../../share/road_map { JunctionDetails, Lane, LaneDetails, Name, Point }

fn junction(name: Name, place: Point) -> Junction {
  Junction { details: JunctionDetails { name, landmark: "" }, place }
}

fn name_place(roads: RoadMap, id: Str) -> Spot {
  among_lanes(roads, geometry.curves(roads)).names[id]
}

test "a name goes above its junction, unless a lane's minutes are there" {
  var roads = RoadMap {}
  roads.junctions["farm"] = junction("Farm", Point { x: 500, y: 400 })
  roads.junctions["oaks"] = junction("Oaks", Point { x: 500, y: 290 })
  expect name_place(roads, "farm") == Spot { x: 0.0, y: -22.0 }

  roads.lanes["track"] = Lane {
    from: "farm",
    to: "oaks",
    details: LaneDetails { name: "Track", minutes: 4 },
  }

  expect name_place(roads, "farm") == Spot { x: 0.0, y: 22.0 }
}

type NameSize = Int where 1 <= it <= 40

test "a name stays on the sheet, however long it is and wherever its junction is" (
  place: Point,
  size: NameSize,
) {
  (name, at) = (Name.of("W".repeat(size)) else never, Spot(place))
  offset = usual_place(junction(name, place))
  (x, y) = (at.x + offset.x * largest_scale, at.y + offset.y * largest_scale)
  reach = width_of(name, 15.0) / 2.0 * largest_scale
  expect -0.01 <= x - reach and x + reach <= 1000.01 and 0.0 <= y <= 700.0
}

// ## Lanes' minutes

fn RoadMap.join(edit self, from: Point, to: Point) {
  ends = [from, to].map(place => "{place.x} {place.y}")
  @junctions[ends[0]] = junction("Here", from)
  @junctions[ends[1]] = junction("There", to)
  details = LaneDetails { name: "Long Lane", minutes: 1 }
  @lanes["{@lanes.size}"] = Lane { from: ends[0], to: ends[1], details }
}

// Whether two badges would touch on a phone, where each is 50.4 by 36 of the map's units.
fn are_touching(a: Spot, b: Spot) -> Bool { (a.x - b.x).abs() < 50.4 and (a.y - b.y).abs() < 36.0 }

fn are_far(a: Spot, b: Spot) -> Bool { (a.x - b.x).abs() > 60.0 or (a.y - b.y).abs() > 50.0 }

fn is_covered(id: Str, minutes: Map<Text, Spot>) -> Bool {
  minutes.any((other, spot) => other != id and are_touching(spot, minutes[id]))
}

fn points_along(curve: Curve) -> List<Spot> { List.filled_by(401, i => curve.at(F64(i) / 400.0)) }

// Whether this lane's line comes within `across` and `down` of the spot.
fn passes(curve: Curve, spot: Spot, across: F64, down: F64) -> Bool {
  points_along(curve).any(it => (it.x - spot.x).abs() < across and (it.y - spot.y).abs() < down)
}

fn RoadMap.join_through(edit self, middle: Spot, degrees: Int, reach: F64) {
  (across, down) =
    (reach * F64(degrees).to_radians().cos(), reach * F64(degrees).to_radians().sin())
  from = Spot { x: middle.x - across, y: middle.y - down }
  @join(from.nearest_point(), Spot { x: middle.x + across, y: middle.y + down }.nearest_point())
}

type Degrees = Int where 0 <= it < 180
type LaneCount = Int where 2 <= it <= 4
type Shift = Int where -8 <= it <= 8

test "the minutes of lanes that cross in the middle are apart, and on their own lanes alone" (
  degrees: Degrees,
  count: LaneCount,
  shifts: [(Shift, Shift); 4],
) {
  var roads = RoadMap {}
  for i, (x, y) in shifts[..count] {
    roads.join_through(Spot { x: F64(500 + x), y: F64(350 + y) }, degrees + i * 180 / count, 200.0)
  }

  lines = geometry.curves(roads)
  minutes = among_lanes(roads, lines).minutes
  for id, spot in minutes {
    expect not is_covered(id, minutes) and passes(lines[id], spot, 2.0, 2.0)
    expect lines.all((other, curve) => other == id or not passes(curve, spot, 25.2, 18.0))
  }
}

test "the minutes of lanes side by side are apart, and nearest to their own" (
  degrees: Degrees,
  count: LaneCount,
) {
  var roads = RoadMap {}
  for _ in 0..count {
    roads.join_through(Spot { x: 500.0, y: 350.0 }, degrees, 120.0)
  }

  lines = geometry.curves(roads)
  minutes = among_lanes(roads, lines).minutes
  for id, spot in minutes {
    expect not is_covered(id, minutes) and passes(lines[id], spot, 2.0, 2.0)
    expect lines.all((other, curve) => other == id or not passes(curve, spot, 14.0, 10.0))
  }
}

// Lanes between the points of a small grid often cross.
type Column = Int where 0 <= it < 4
type Spacing = Int where 60 <= it <= 200
type Row = Int where 0 <= it < 3

test "on any map, minutes only move if they must, and are only covered if there's no room" (
  ends: [((Column, Row), (Column, Row)); 10],
  spacing: Spacing,
) {
  var roads = RoadMap {}
  for (from, to) in ends {
    places = [from, to].map(((x, y)) => Point { x: 200 + spacing * x, y: 150 + spacing * y })
    if from != to { roads.join(places[0], places[1]) }
  }

  lines = geometry.curves(roads)
  middles = Map.of(lines.keys(), id => (id, lines[id].at(0.5)))
  minutes = among_lanes(roads, lines).minutes
  for id, spot in minutes {
    expect passes(lines[id], spot, 2.0, 2.0)
    if not is_covered(id, middles) { expect spot == middles[id] and not is_covered(id, minutes) }
    if not is_covered(id, minutes) { continue }

    // Room is a stretch of the lane that's well clear of the other minutes, lanes and junctions.
    expect not points_along(lines[id]).any(place => {
      minutes.all((other, it) => other == id or are_far(it, place))
        and roads.junctions.all((_, it) => are_far(Spot(it.place), place))
        and lines.all((other, curve) => other == id or not passes(curve, place, 50.0, 50.0))
    })
  }
}

test "minutes that only just clear their neighbors aren't covered by those that move" {
  (side, has_diagonal) = each((112, true), (72, false))
  (left, right, top, bottom) = (200, 200 + side, 150, 150 + side)
  var roads = RoadMap {}
  for _ in 0..2 {
    roads.join(Point { x: left, y: bottom }, Point { x: left, y: top })
  }

  if has_diagonal {
    roads.join(Point { x: right, y: bottom }, Point { x: right, y: top })
    roads.join(Point { x: right, y: top }, Point { x: left, y: bottom })
  } else {
    for y in [top, bottom] { roads.join(Point { x: left, y }, Point { x: right, y }) }
  }

  expect not is_covered("2", among_lanes(roads, geometry.curves(roads)).minutes)
}

test "minutes are moved on a map of 60 junctions, and stay in the middle on one of 61" {
  var roads = RoadMap {}
  for degrees in [40, 130] {
    roads.join_through(Spot { x: 500.0, y: 350.0 }, degrees, 200.0)
  }

  count = each(60, 61)
  for i in 4..count {
    roads.junctions["{i}"] = junction("Far", Point { x: 15 * i, y: 20 })
  }

  expect is_covered("0", among_lanes(roads, geometry.curves(roads)).minutes) == (count == 61)
}
