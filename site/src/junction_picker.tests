import ../../share/road_map { Junction, JunctionDetails, Point }

test "an empty field doesn't mean a junction whose name doesn't show, though that can be picked" {
  var roads = RoadMap {}
  details = JunctionDetails { name: "\u{ad}", landmark: "" }
  roads.junctions["unseen"] = Junction { details, place: Point { x: 5, y: 5 } }
  expect Entry.typed(each("", " "), roads).junction(roads) is none
  expect Entry.picked("unseen", roads).junction(roads) == "unseen"
}
