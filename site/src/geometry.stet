// Where things go on a drawing of the map.
import extra/zoomable { Zoom }
import ../../share/road_map { Lane, Point, RoadMap, Way }

pub data Spot { x: F64, y: F64 }

pub fn Spot.new(point: Point) -> Spot { Spot { x: F64(point.x), y: F64(point.y) } }

// Junctions are kept this far from the sheet's edges, so that their dots can be seen.
const margin = 20

pub fn Spot.nearest_point(self) -> Point {
  Point {
    x: @x.round().to_int_clamped(margin, road_map.width - margin),
    y: @y.round().to_int_clamped(margin, road_map.height - margin),
  }
}

// A place for a new junction, as near the middle as it can be without crowding another.
pub fn clearing(roads: RoadMap) -> Point {
  middle = Point { x: road_map.width / 2, y: road_map.height / 2 }
  var places = List<Point>()
  for y in 50..road_map.height by 100 {
    for x in 100..road_map.width by 100 { places.push(Point { x, y }) }
  }

  places.retain(place => roads.junctions.all((_, other) => distance(place, other.place) > 120.0))
  places.min_by(place => (place.x - middle.x).abs() + (place.y - middle.y).abs()) else middle
}

fn distance(from: Point, to: Point) -> F64 { F64(to.x - from.x).hypot(F64(to.y - from.y)) }

// A lane's line, which is a quadratic curve.
pub data Curve { start: Spot, control: Spot, end: Spot }

// The space between the middles of lanes that join the same two junctions.
const lane_gap = 44.0

// How far a lane keeps from the middle of a junction that it only passes.
const berth = 24.0

// The bends that are tried for that, gentlest first.
const swerves: [F64] = [0.0, 90.0, -90.0, 180.0, -180.0, 270.0, -270.0]

// Each lane's line, by id. It's straight, unless other lanes join the same two junctions, or
// another junction is in its way.
pub fn curves(roads: RoadMap) -> Map<Text, Curve> {
  var side_by_side = Map<(Text, Text), List<Text>>()
  for id, lane in roads.lanes {
    pair = if lane.from < lane.to { (lane.from, lane.to) } else { (lane.to, lane.from) }
    side_by_side.get_or_insert(pair, []).push(id)
  }

  places = roads.junctions.map((_, junction) => Spot(junction.place))
  var found = Map<Text, Curve>()
  for (first, second), ids in side_by_side {
    start = roads.junctions.get(first) else continue
    end = roads.junctions.get(second) else continue
    lines = lines_between(Spot(start.place), Spot(end.place), ids.size, places)
    for i, id in ids {
      found[id] = if roads.lanes[id].from == first { lines[i] } else { lines[i].reversed() }
    }
  }

  found
}

// On a map that's too crowded for any swerve to clear every junction, they don't swerve.
fn lines_between(start: Spot, end: Spot, count: Size, junctions: [Spot]) -> List<Curve> {
  for swerve in swerves {
    lines = fanned(start, end, count, swerve)
    if lines.all(line => line.is_clear(junctions)) { return lines }
  }

  fanned(start, end, count, 0.0)
}

fn fanned(start: Spot, end: Spot, count: Size, swerve: F64) -> List<Curve> {
  List.filled_by(count, i => bowed(start, end, swerve + lane_gap * F64(2 * i + 1 - count)))
}

// Whether its middle is on the sheet, and it runs over none of these junctions on its way.
fn Curve.is_clear(self, junctions: [Spot]) -> Bool {
  (run, drop) = (@end.x - @start.x, @end.y - @start.y)
  length = max(1.0, run.hypot(drop))
  for junction in junctions {
    along = ((junction.x - @start.x) * run + (junction.y - @start.y) * drop) / length
    if not (berth < along < length - berth) { continue }
    abreast = @at(along / length)
    if (junction.x - abreast.x).hypot(junction.y - abreast.y) < berth { return false }
  }

  middle = @at(0.5)
  0.0 <= middle.x <= F64(road_map.width) and 0.0 <= middle.y <= F64(road_map.height)
}

fn bowed(start: Spot, end: Spot, bow: F64) -> Curve {
  (run, drop) = (end.x - start.x, end.y - start.y)
  length = max(1.0, run.hypot(drop))
  control = Spot {
    x: (start.x + end.x) / 2.0 - bow * drop / length,
    y: (start.y + end.y) / 2.0 + bow * run / length,
  }

  Curve { start, control, end }
}

// A way's line, in the direction that it's driven.
pub fn curve_of(way: Way, roads: RoadMap, lines: Map<Text, Curve>) -> Curve? {
  (try lines.get(way.lane)).as_driven(try roads.lanes.get(way.lane), way)
}

// Takes the lane whose line this is.
pub fn Curve.as_driven(self, lane: Lane, way: Way) -> Curve {
  if lane.from == way.from { self } else { @reversed() }
}

pub fn Curve.reversed(self) -> Curve { Curve { start: @end, control: @control, end: @start } }

pub fn Curve.path(self) -> Text {
  "M {@start.x} {@start.y} Q {@control.x} {@control.y} {@end.x} {@end.y}"
}

// `part` goes from 0 at the start to 1 at the end.
pub fn Curve.at(self, part: F64) -> Spot {
  between(between(@start, @control, part), between(@control, @end, part), part)
}

// An upright rectangle on the map.
pub data Bounds { left: F64, top: F64, right: F64, bottom: F64 }

// All of the curve is inside this, with `room` to spare.
pub fn Curve.bounds(self, room: F64 = 0.0) -> Bounds {
  Bounds {
    left: min(min(@start.x, @end.x), @control.x) - room,
    top: min(min(@start.y, @end.y), @control.y) - room,
    right: max(max(@start.x, @end.x), @control.x) + room,
    bottom: max(max(@start.y, @end.y), @control.y) + room,
  }
}

pub fn Bounds.meets(self, other: Bounds) -> Bool {
  @left < other.right and other.left < @right and @top < other.bottom and other.top < @bottom
}

// It's exact for a straight lane, and close for one that bends.
pub fn Curve.distance_to(self, spot: Spot) -> F64 {
  (run, drop) = (@end.x - @start.x, @end.y - @start.y)
  part =
    ((spot.x - @start.x) * run + (spot.y - @start.y) * drop) / max(1.0, run * run + drop * drop)
  abreast = @at(part.clamp(0.0, 1.0))
  (across, down) = (spot.x - abreast.x, spot.y - abreast.y)
  if not (0.0 < part < 1.0) { return (across * across + down * down).sqrt() }
  (behind, ahead) = (between(@start, @control, part), between(@control, @end, part))
  (x, y) = (ahead.x - behind.x, ahead.y - behind.y)
  (across * y - down * x).abs() / max(1.0, (x * x + y * y).sqrt())
}

// In degrees clockwise from north.
pub fn Curve.bearing_at(self, part: F64) -> F64 {
  (behind, ahead) = (between(@start, @control, part), between(@control, @end, part))
  degrees = (ahead.x - behind.x).atan2(behind.y - ahead.y).to_degrees()
  if degrees < 0.0 { degrees + 360.0 } else { degrees }
}

// The angle at which words run along its middle without being upside down.
pub fn Curve.upright_slope(self) -> F64 {
  bearing = @bearing_at(0.5)
  if bearing < 180.0 { bearing - 90.0 } else { bearing - 270.0 }
}

fn between(from: Spot, to: Spot, part: F64) -> Spot {
  Spot { x: from.x + (to.x - from.x) * part, y: from.y + (to.y - from.y) * part }
}

pub fn compass_point(bearing: F64) -> Str {
  points: [Str] = [
    "north", "northeast", "east", "southeast", "south", "southwest", "west", "northwest",
  ]
  points[(bearing / 45.0).round().to_int_clamped(0, 8) % 8]
}

pub fn places_of(junction_ids: [Text], roads: RoadMap) -> List<Point> {
  junction_ids.filter_map(id => roads.junctions.get(id)?.place)
}

// The closest view that shows all of these points, with room around them for their names.
pub fn framing(points: [Point]) -> Zoom {
  if points.is_empty() { return Zoom() }
  (xs, ys) = (points.map(point => across(point)), points.map(point => down(point)))
  (left, right) = (xs.min() else 0.0, xs.max() else 1.0)
  (top, bottom) = (ys.min() else 0.0, ys.max() else 1.0)
  span = max(right - left, bottom - top) + 0.3

  // A slight zoom would cut off names at the edges and gain little.
  if span > 0.67 { return Zoom() }
  Zoom(scale: 1.0 / span, x: (left + right) / 2.0, y: (top + bottom) / 2.0)
}

pub fn is_in_view(point: Point, zoom: Zoom) -> Bool {
  reach = 0.43 / zoom.scale
  zoom.scale <= 1.0
    or ((across(point) - zoom.x).abs() < reach and (down(point) - zoom.y).abs() < reach)
}

// These are fractions of the sheet.
fn across(point: Point) -> F64 { F64(point.x) / F64(road_map.width) }
fn down(point: Point) -> F64 { F64(point.y) / F64(road_map.height) }
