// Where each junction's name goes, so that it covers no other label. A name's place is its middle,
// measured from its junction.
import ../../share/road_map { Junction, RoadMap }
import ./geometry { Curve, Spot }
import ./marks { arrows, badge, lane_name, largest_scale, most_junctions, Room, width_of }

// Returns a place for each junction's id, on a drawing that has every lane. One that's left out has
// its usual place.
pub fn among_lanes(
  roads: RoadMap,
  lines: Map<Text, Curve>,
  minutes: Map<Text, Spot>,
) -> Map<Text, Spot> {
  var fixed = List<Room>()
  for id, lane in roads.lanes {
    curve = lines.get(id) else continue
    fixed.push(badge(minutes[id]))
    fixed.append(lane_name(lane.details.name, curve))
    if lane.details.traffic is :forward | :backward { fixed.append(arrows(curve)) }
  }

  placed(roads, fixed)
}

// The same while she drives, when the lanes have only the letters of her turns. A letter's badge is
// drawn a quarter larger than that of a lane's minutes.
pub fn among_letters(roads: RoadMap, letters: [Spot]) -> Map<Text, Spot> {
  placed(roads, letters.map(at => Room { at, half_width: 18.0, half_height: 13.0 }))
}

// The place of a name that has nothing in its way.
pub fn usual_place(junction: Junction) -> Spot {
  places_for(junction).first()?.offset else Spot { x: 0.0, y: -rise }
}

const font_size = 15.0
const name_half_height = 9.5

// A name clears its junction's dot if its middle is this far above or below it, or its end is this
// far to one side.
const rise = 22.0
const side_gap = 18.0

// Names keep clear of a plain dot, with a little to spare.
const dot_radius = 12.0

// The later passes let a name move over for one that had nowhere else to go.
const passes = 3

// The places that a name can take, best first. Those near an edge are pushed back onto the sheet.
fn places_for(junction: Junction) -> List<Room> {
  (at, half_width) = (Spot(junction.place), width_of(junction.details.name, font_size) / 2.0)
  leftmost = half_width - at.x / largest_scale
  rightmost = (F64(road_map.width) - at.x) / largest_scale - half_width
  var offsets = List<Spot>()

  // Above or below, and slid along by these parts of half its width.
  for shift in [0.0, 0.25, -0.25, 0.5, -0.5, 0.75, -0.75, 1.0, -1.0] {
    for y in [-rise, rise] {
      offsets.push(Spot { x: min(max(shift * half_width, leftmost), rightmost), y })
    }
  }

  // To one side, level with the dot or a little higher or lower.
  for y in [0.0, -12.0, 12.0] {
    for x in [half_width + side_gap, -half_width - side_gap] { offsets.push(Spot { x, y }) }
  }

  offsets
    .filter(offset => {
      y = at.y + offset.y * largest_scale
      margin = name_half_height * largest_scale
      leftmost <= offset.x <= rightmost and margin <= y <= F64(road_map.height) - margin
    })
    .map(offset => Room { at, offset, half_width, half_height: name_half_height })
}

// Each name in turn takes the place where it covers least.
fn placed(roads: RoadMap, others: [Room]) -> Map<Text, Spot> {
  if roads.junctions.size > most_junctions { return Map() }
  junctions = roads.junctions.values()
  dots = junctions.map(it => Room {
    at: Spot(it.place),
    half_width: dot_radius,
    half_height: dot_radius,
  })

  fixed = others + dots
  var names = List<Room?>.filled(junctions.size, none)
  for _ in 0..passes {
    for i, junction in junctions {
      names[i] = none
      places = places_for(junction)
      first = places.first() else continue
      near = fixed.filter(it => could_reach(first, it))
        + names.filter_map(it => it).filter(it => could_reach(first, it))
      var least = F64.infinity()
      for place in places {
        cost = place.cost_among(near)
        if cost < least { (least, names[i]) = (cost, place) }
        if cost == 0.0 { break }
      }
    }
  }

  var found = Map<Text, Spot>()
  for i, id in roads.junctions.keys() {
    if names[i] is some(name) { found[id] = name.offset }
  }

  found
}

// Whether this name could reach the other mark, from any of its places.
fn could_reach(name: Room, other: Room) -> Bool {
  reach_across = 2.0 * name.half_width + side_gap + other.offset.x.abs() + other.half_width
  reach_down = rise + name.half_height + other.offset.y.abs() + other.half_height
  (name.at.y - other.at.y).abs() < reach_down * largest_scale
    and (name.at.x - other.at.x).abs() < reach_across * largest_scale
}
