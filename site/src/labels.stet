// Where each lane's minutes and each junction's name go, so that they cover no other label. Sizes
// here are those of the marks in drawing.stet and map.css.
import ../../share/road_map { Junction, RoadMap }
import ./geometry { Bounds, Curve, Spot }

// Marks are enlarged on a small sheet, and shrink against the map as it's zoomed. A label keeps one
// place, which has to do at all of these scales.
const largest_scale = 1.8
const scales: [F64] = [largest_scale, 1.45, 1.1, 0.7]

// The room that a mark takes. It's pinned to the map `at` one spot, and scaled about that.
data Room {
  at: Spot,
  offset: Spot = Spot { x: 0.0, y: 0.0 },
  half_width: F64,
  half_height: F64,
  weight: F64 = 1.0,  // how much it matters if this is covered
  shown_up_to: F64 = largest_scale,
}

fn Room.overlap(self, other: Room, scale: F64) -> F64 {
  across = (@at.x - other.at.x) / scale + @offset.x - other.offset.x
  down = (@at.y - other.at.y) / scale + @offset.y - other.offset.y
  max(0.0, @half_width + other.half_width - across.abs())
    * max(0.0, @half_height + other.half_height - down.abs())
}

// All that it takes up, at any scale.
fn Room.bounds(self) -> Bounds {
  Bounds {
    left: @at.x + min(0.0, @offset.x - @half_width) * largest_scale,
    top: @at.y + min(0.0, @offset.y - @half_height) * largest_scale,
    right: @at.x + max(0.0, @offset.x + @half_width) * largest_scale,
    bottom: @at.y + max(0.0, @offset.y + @half_height) * largest_scale,
  }
}

// What it costs to touch a mark at all, as an area.
const touching = 100.0

fn Room.cost_among(self, others: [Room]) -> F64 {
  var cost = 0.0
  for other in others {
    for scale in scales {
      area = if scale <= other.shown_up_to { @overlap(other, scale) } else { 0.0 }
      if area > 0.0 { cost += other.weight * (touching + area) }
    }
  }

  cost
}

// A text's width can't be measured before it's drawn, so this goes by a typical bold font.
fn width_of(text: Str, font_size: F64) -> F64 {
  var ems = 0.0
  for c in text.chars {
    ems += match c {
      'i' | 'j' | 'l' | 'f' | 'r' | 't' | 'I' | '\'' | ' ' | '.' => 0.33
      'm' | 'w' | 'M' | 'W' => 0.9
      'A'..='Z' => 0.73
      else => 0.6
    }
  }

  ems * font_size
}

const name_half_height = 9.5

// The places that a name can take, best first. Those near an edge are pushed back onto the sheet.
fn places_for(junction: Junction) -> List<Room> {
  (at, half_width) = (Spot(junction.place), width_of(junction.details.name, 15.0) / 2.0)
  leftmost = half_width - at.x / largest_scale
  rightmost = (F64(road_map.width) - at.x) / largest_scale - half_width
  var offsets = List<Spot>()
  for shift in [0.0, 0.25, -0.25, 0.5, -0.5, 0.75, -0.75, 1.0, -1.0] {
    for y in [-22.0, 22.0] {
      offsets.push(Spot { x: min(max(shift * half_width, leftmost), rightmost), y })
    }
  }

  for y in [0.0, -12.0, 12.0] {
    for x in [half_width + 18.0, -half_width - 18.0] { offsets.push(Spot { x, y }) }
  }

  offsets
    .filter(offset => {
      y = at.y + offset.y * largest_scale
      margin = name_half_height * largest_scale
      leftmost <= offset.x <= rightmost and margin <= y <= F64(road_map.height) - margin
    })
    .map(offset => Room { at, offset, half_width, half_height: name_half_height })
}

// The middle of a name that has nothing in its way, from its junction.
pub fn usual_place(junction: Junction) -> Spot {
  places_for(junction).first()?.offset else Spot { x: 0.0, y: -22.0 }
}

pub data Labels {
  minutes: Map<Text, Spot>,  // on the map, by the lane's id
  names: Map<Text, Spot>,  // from the junction, by its id. One that's left out has its usual place.
}

// The middle of each label, on a drawing that has every lane.
pub fn among_lanes(roads: RoadMap, lines: Map<Text, Curve>) -> Labels {
  minutes = minutes_of(roads, lines)
  var marks = List<Room>()
  for id, lane in roads.lanes {
    curve = lines.get(id) else continue
    marks.push(badge(minutes[id]))
    marks.append(lane_name(lane.details.name, curve))
    if lane.details.traffic is :forward | :backward { marks.append(arrows(curve)) }
  }

  Labels { minutes, names: placed(roads, marks) }
}

fn badge(at: Spot, gap: F64 = 0.0) -> Room {
  Room { at, half_width: 14.0 + gap, half_height: 10.0 + gap }
}

fn arrows(curve: Curve) -> List<Room> {
  [0.27, 0.73].map(part => Room {
    at: curve.at(part),
    half_width: 4.0,
    half_height: 4.0,
    weight: 0.01,
  })
}

// Minutes go in the middle of their lane, unless they would touch others there.
fn minutes_of(roads: RoadMap, lines: Map<Text, Curve>) -> Map<Text, Spot> {
  var found = Map.of(lines.keys(), id => (id, lines[id].at(0.5)))
  if roads.junctions.size > most_junctions { return found }
  middles = found.values().map(at => badge(at))
  var crowded = List<Text>(), fixed = List<Room>()
  for i, id in lines.keys() {
    if middles.count(other => middles[i].overlap(other, largest_scale) > 0.0) > 1 {
      crowded.push(id)
    } else {
      // Minutes that could be read are never covered to make room for others.
      fixed.push(Room { ..middles[i], weight: F64.infinity() })
    }

    // A lane's name shows at any scale once the lane is chosen.
    for it in lane_name(roads.lane_name(id), lines[id]) {
      fixed.push(Room { ..it, weight: 0.002, shown_up_to: largest_scale })
    }
  }

  for _, junction in roads.junctions {
    fixed.push(Room { at: Spot(junction.place), half_width: 14.0, half_height: 14.0 })
  }

  (marks, curves) =
    (fixed.map(it => (it.bounds(), it)), lines.values().map(it => (it.bounds(), it)))
  var movers = crowded.map(id => Mover(lines[id], marks, curves))
  spread(edit movers)
  for i, id in crowded { found[id] = movers[i].room.at }
  found
}

// A place for a lane's minutes, and what it costs among the marks and lanes that don't move.
data Choice { room: Room, cost: F64 }

// Minutes that may move. The cheapest choices come first, and of those, the nearest to the middle.
data Mover { room: Room, reach: Bounds, choices: List<Choice> }

// Minutes that are this far from another lane are plainly not its own, and a click can't hit it.
const lane_clearance = 29.0 * largest_scale

// This runs at each move of a drag, so bounds rule out what's far away before it's measured.
fn Mover.new(curve: Curve, fixed: [(Bounds, Room)], curves: [(Bounds, Curve)]) -> Mover {
  (reach, clearance) = (curve.bounds(15.0 * largest_scale), curve.bounds(lane_clearance))
  others = curves.filter(it => it.0.meets(clearance) and it.1 != curve).map(it => it.1)

  // Even a lane that's open both ways has an arrow when it's part of a route.
  marks = fixed.filter(it => it.0.meets(reach)) + arrows(curve).map(it => (it.bounds(), it))
  var choices = List<Choice>()
  for step in 0..=32 {
    side = if step % 2 == 0 { 1.0 } else { -1.0 }
    gap = if step == 0 { 0.0 } else { 0.5 }  // It may always stay put, but moves only with a gap.
    room = badge(curve.at(0.5 + side * 0.025 * F64((step + 1) / 2)), gap: gap)
    bounds = room.bounds()
    var cost = room.cost_among(marks.filter(it => it.0.meets(bounds)).map(it => it.1))
    for other in others {
      nearness = max(0.0, 1.0 - other.distance_to(room.at) / lane_clearance)
      cost += 3.0 * touching * nearness * nearness
    }

    choices.push(Choice { room, cost })
  }

  Mover { room: choices[0].room, reach, choices: choices.sorted_by(choice => choice.cost) }
}

// A crowded map could go on improving slightly, and make dragging slow.
const most_passes = 5

// Each in turn takes its best place among the others, until none can do better.
fn spread(edit movers: [Mover]) {
  for _ in 0..most_passes {
    var has_moved = false
    for i in 0..movers.size {
      var others = List<Room>()
      for j, other in movers {
        if j != i and other.room.bounds().meets(movers[i].reach) { others.push(other.room) }
      }

      var least = F64.infinity(), best = movers[i].room
      for choice in movers[i].choices {
        if choice.cost >= least { break }
        cost = choice.cost + choice.room.cost_among(others)
        if cost < least { (least, best) = (cost, choice.room) }
      }

      if best != movers[i].room { (movers[i].room, has_moved) = (best, true) }
    }

    if not has_moved { break }
  }
}

// It slopes with its lane, so it's taken as a row of squares. It only shows close in.
fn lane_name(name: Str, curve: Curve) -> List<Room> {
  (slope, step) = (curve.upright_slope().to_radians(), width_of(name, 13.0) / 5.0)
  List.filled_by(5, i => {
    along = F64(i - 2) * step
    Room {
      at: curve.at(0.5),
      offset: Spot {
        x: along * slope.cos() + 24.0 * slope.sin(),
        y: along * slope.sin() - 24.0 * slope.cos(),
      },
      half_width: 7.0,
      half_height: 7.0,
      weight: 0.01,
      shown_up_to: 1.2,
    }
  })
}

// The same while she drives, when the lanes have only the letters of her turns.
pub fn among_letters(roads: RoadMap, letters: [Spot]) -> Map<Text, Spot> {
  placed(roads, letters.map(at => Room { at, half_width: 18.0, half_height: 13.0 }))
}

// With more junctions than this the sheet has no clear places left, and looking for them would make
// dragging one slow.
const most_junctions = 60

// Each name in turn takes the place where it covers least. The later passes let one move over for a
// name that had nowhere else to go.
fn placed(roads: RoadMap, marks: [Room]) -> Map<Text, Spot> {
  if roads.junctions.size > most_junctions { return Map() }
  junctions = roads.junctions.values()
  dots = junctions.map(it => Room { at: Spot(it.place), half_width: 12.0, half_height: 12.0 })
  fixed = marks + dots
  var names = List<Room?>.filled(junctions.size, none)
  for _ in 0..3 {
    for i, junction in junctions {
      names[i] = none
      places = places_for(junction)
      first = places.first() else continue
      near = fixed.filter(it => first.is_near(it))
        + names.filter_map(it => it).filter(it => first.is_near(it))
      var least = F64.infinity()
      for place in places {
        cost = place.cost_among(near)
        if cost < least { (least, names[i]) = (cost, place) }
        if cost == 0.0 { break }
      }
    }
  }

  var found = Map<Text, Spot>()
  for i, id in roads.junctions.keys() {
    if names[i] is some(name) { found[id] = name.offset }
  }

  found
}

// Whether this name could reach the other mark, from any of its places.
fn Room.is_near(self, other: Room) -> Bool {
  reach_across = 2.0 * @half_width + 18.0 + other.offset.x.abs() + other.half_width
  reach_down = 22.0 + @half_height + other.offset.y.abs() + other.half_height
  (@at.y - other.at.y).abs() < reach_down * largest_scale
    and (@at.x - other.at.x).abs() < reach_across * largest_scale
}
