// The room that each mark on the map takes, and what it costs for one to cover another. Lanes'
// minutes and junctions' names are both placed by this. Sizes are those in drawing.stet and
// map.css.
import ./geometry { Bounds, Curve, Spot }

// With more junctions than this the sheet has no clear places left, and looking for them would make
// dragging one slow. So every label then stays in its usual place.
pub const most_junctions = 60

// Marks are enlarged on a small sheet, and shrink against the map as it's zoomed. A label keeps one
// place, which has to do at all of these scales.
pub const largest_scale = 1.8
const scales: [F64] = [largest_scale, 1.45, 1.1, 0.7]

// The room that a mark takes. It's pinned to the map `at` one spot, and scaled about that.
pub data Room {
  at: Spot,
  offset: Spot = Spot { x: 0.0, y: 0.0 },
  half_width: F64,
  half_height: F64,
  weight: F64 = 1.0,  // how much it matters if this is covered
  shown_up_to: F64 = largest_scale,
}

pub fn Room.overlap(self, other: Room, scale: F64) -> F64 {
  across = (@at.x - other.at.x) / scale + @offset.x - other.offset.x
  down = (@at.y - other.at.y) / scale + @offset.y - other.offset.y
  max(0.0, @half_width + other.half_width - across.abs())
    * max(0.0, @half_height + other.half_height - down.abs())
}

// All that it takes up, at any scale.
pub fn Room.bounds(self) -> Bounds {
  Bounds {
    left: @at.x + min(0.0, @offset.x - @half_width) * largest_scale,
    top: @at.y + min(0.0, @offset.y - @half_height) * largest_scale,
    right: @at.x + max(0.0, @offset.x + @half_width) * largest_scale,
    bottom: @at.y + max(0.0, @offset.y + @half_height) * largest_scale,
  }
}

// What it costs to touch a mark at all, as an area.
pub const touching = 100.0

pub fn Room.cost_among(self, others: [Room]) -> F64 {
  var cost = 0.0
  for other in others {
    for scale in scales {
      area = if scale <= other.shown_up_to { @overlap(other, scale) } else { 0.0 }
      if area > 0.0 { cost += other.weight * (touching + area) }
    }
  }

  cost
}

// A text's width can't be measured before it's drawn, so this goes by a typical bold font.
pub fn width_of(text: Str, font_size: F64) -> F64 {
  var ems = 0.0
  for c in text.chars {
    ems += match c {
      'i' | 'j' | 'l' | 'f' | 'r' | 't' | 'I' | '\'' | ' ' | '.' => 0.33
      'm' | 'w' | 'M' | 'W' => 0.9
      'A'..='Z' => 0.73
      else => 0.6
    }
  }

  ems * font_size
}

// ## The marks on a lane

pub const badge_half_width = 14.0
const badge_half_height = 10.0

// The box that has a lane's minutes, with a `gap` all round it.
pub fn badge(at: Spot, gap: F64 = 0.0) -> Room {
  Room { at, half_width: badge_half_width + gap, half_height: badge_half_height + gap }
}

// An arrow or a lane's name matters far less than a label, so it only decides between places that
// are otherwise as good.
const minor_weight = 0.01

// How far along a one-way lane its arrows are. They're about midway between its minutes and its
// ends.
pub const first_arrow = 0.27
pub const second_arrow = 0.73

pub fn arrows(curve: Curve) -> List<Room> {
  [first_arrow, second_arrow].map(part => Room {
    at: curve.at(part),
    half_width: 4.0,
    half_height: 4.0,
    weight: minor_weight,
  })
}

// How far a lane's name is from its line.
pub const lane_name_rise = 24.0
const lane_name_font_size = 13.0

// It only shows close in, where marks are no larger than this.
const lane_name_scale = 1.2

// It slopes with its lane, so it's taken as a row of five squares.
pub fn lane_name(name: Str, curve: Curve) -> List<Room> {
  (slope, step) = (curve.upright_slope().to_radians(), width_of(name, lane_name_font_size) / 5.0)
  List.filled_by(5, i => {
    along = F64(i - 2) * step
    Room {
      at: curve.at(0.5),
      offset: Spot {
        x: along * slope.cos() + lane_name_rise * slope.sin(),
        y: along * slope.sin() - lane_name_rise * slope.cos(),
      },
      half_width: 7.0,
      half_height: 7.0,
      weight: minor_weight,
      shown_up_to: lane_name_scale,
    }
  })
}
