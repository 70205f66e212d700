// Where each lane's minutes go, so that they cover no other lane's.
import ../../share/road_map { RoadMap }
import ./geometry { Bounds, Curve, Spot }
import ./marks {
  arrows, badge, badge_half_width, lane_name, largest_scale, most_junctions, Room, touching,
}

// Minutes keep clear of a junction's dot at its largest, which is when it has a sign.
const dot_radius = 14.0

// A lane's name shows at any scale once the lane is chosen. That's seldom, so covering it matters
// even less than covering an arrow.
const chosen_name_weight = 0.002

// They go in the middle of their lane, unless they would touch others there. Returns a spot on the
// map for each lane's id.
pub fn place(roads: RoadMap, lines: Map<Text, Curve>) -> Map<Text, Spot> {
  var found = Map.of(lines.keys(), id => (id, lines[id].at(0.5)))
  if roads.junctions.size > most_junctions { return found }
  middles = found.values().map(at => badge(at))
  var crowded = List<Text>(), fixed = List<Room>()
  for i, id in lines.keys() {
    if middles.count(other => middles[i].overlap(other, largest_scale) > 0.0) > 1 {
      crowded.push(id)
    } else {
      // Minutes that could be read are never covered to make room for others.
      fixed.push(Room { ..middles[i], weight: F64.infinity() })
    }

    for it in lane_name(roads.lane_name(id), lines[id]) {
      fixed.push(Room { ..it, weight: chosen_name_weight, shown_up_to: largest_scale })
    }
  }

  for _, junction in roads.junctions {
    fixed.push(Room { at: Spot(junction.place), half_width: dot_radius, half_height: dot_radius })
  }

  (obstacles, curves) =
    (fixed.map(it => (it.bounds(), it)), lines.values().map(it => (it.bounds(), it)))
  var movers = crowded.map(id => Mover(lines[id], obstacles, curves))
  spread(edit movers)
  for i, id in crowded { found[id] = movers[i].room.at }
  found
}

// A place for a lane's minutes, and what it costs among the marks and lanes that don't move.
data Choice { room: Room, cost: F64 }

// Minutes that may move. The cheapest choices come first, and of those, the nearest to the middle.
data Mover { room: Room, reach: Bounds, choices: List<Choice> }

// Minutes that are this far from another lane are plainly not its own, and a click can't hit it.
// That's 17 to a corner of their badge, and the 12 on each side of a lane that take its clicks.
const lane_clearance = 29.0 * largest_scale

// Sitting right on another lane is as bad as touching three marks. That fades with distance.
const on_another_lane = 3.0 * touching

// The places that are tried are this far apart, as a part of the lane. With this many on each side
// of the middle, they stop a tenth of the way from its ends.
const step_length = 0.025
const steps_each_way = 16

// Minutes may always stay put, but only move to where they have this much to spare.
const gap_when_moved = 0.5

// How far minutes can stick out from their lane, with that gap.
const overhang = (badge_half_width + 2.0 * gap_when_moved) * largest_scale

// This runs at each move of a drag, so bounds rule out what's far away before it's measured.
fn Mover.new(curve: Curve, fixed: [(Bounds, Room)], curves: [(Bounds, Curve)]) -> Mover {
  (reach, clearance) = (curve.bounds(overhang), curve.bounds(lane_clearance))
  others = curves.filter(it => it.0.meets(clearance) and it.1 != curve).map(it => it.1)

  // Even a lane that's open both ways has an arrow when it's part of a route.
  near = fixed.filter(it => it.0.meets(reach)) + arrows(curve).map(it => (it.bounds(), it))
  var choices = List<Choice>()
  for step in 0..=2 * steps_each_way {
    side = if step % 2 == 0 { 1.0 } else { -1.0 }
    gap = if step == 0 { 0.0 } else { gap_when_moved }
    room = badge(curve.at(0.5 + side * step_length * F64((step + 1) / 2)), gap: gap)
    bounds = room.bounds()
    var cost = room.cost_among(near.filter(it => it.0.meets(bounds)).map(it => it.1))
    for other in others {
      nearness = max(0.0, 1.0 - other.distance_to(room.at) / lane_clearance)
      cost += on_another_lane * nearness * nearness
    }

    choices.push(Choice { room, cost })
  }

  Mover { room: choices[0].room, reach, choices: choices.sorted_by(choice => choice.cost) }
}

// A crowded map could go on improving slightly, and make dragging slow.
const most_passes = 5

// Each in turn takes its best place among the others, until none can do better.
fn spread(edit movers: [Mover]) {
  for _ in 0..most_passes {
    var has_moved = false
    for i in 0..movers.size {
      var others = List<Room>()
      for j, other in movers {
        if j != i and other.room.bounds().meets(movers[i].reach) { others.push(other.room) }
      }

      var least = F64.infinity(), best = movers[i].room
      for choice in movers[i].choices {
        if choice.cost >= least { break }
        cost = choice.cost + choice.room.cost_among(others)
        if cost < least { (least, best) = (cost, choice.room) }
      }

      if best != movers[i].room { (movers[i].room, has_moved) = (best, true) }
    }

    if not has_moved { break }
  }
}
