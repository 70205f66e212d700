import ../../share/road_map { JunctionDetails, Lane, LaneDetails, Name, Point }
import ./map_layout { MapLayout }

fn junction(name: Name, place: Point) -> Junction {
  Junction { details: JunctionDetails { name, landmark: "" }, place }
}

fn name_place(roads: RoadMap, id: Str) -> Spot { MapLayout(roads).names[id] }

test "a name goes above its junction, unless a lane's minutes are there" {
  var roads = RoadMap {}
  roads.junctions["farm"] = junction("Farm", Point { x: 500, y: 400 })
  roads.junctions["oaks"] = junction("Oaks", Point { x: 500, y: 290 })
  expect name_place(roads, "farm") == Spot { x: 0.0, y: -22.0 }

  roads.lanes["track"] = Lane {
    from: "farm",
    to: "oaks",
    details: LaneDetails { name: "Track", minutes: 4 },
  }

  expect name_place(roads, "farm") == Spot { x: 0.0, y: 22.0 }
}

type NameSize = Int where 1 <= it <= 40

test "a name stays on the sheet, however long it is and wherever its junction is" (
  place: Point,
  size: NameSize,
) {
  (name, at) = (Name.of("W".repeat(size)) else never, Spot(place))
  offset = usual_place(junction(name, place))
  (x, y) = (at.x + offset.x * largest_scale, at.y + offset.y * largest_scale)
  reach = width_of(name, 15.0) / 2.0 * largest_scale
  expect -0.01 <= x - reach and x + reach <= 1000.01 and 0.0 <= y <= 700.0
}
