// The pieces that every drawing of the map is made of. They're styled in map.css.
import extra/zoomable { Zoomable }
import ../../share/road_map { Junction, Point, Way }
import ./geometry { Curve, Spot }
import ./map_layout { MapLayout, PlacedLane }
import ./marks
import ./name_labels

// The sheet that the other pieces go on, which can be panned and zoomed. It begins close in on the
// `focus`, and moves only when that no longer fits.
pub view Sheet(label: Str, focus: List<Point> = [], children: view(), ...svg) {
  var zoom = geometry.framing(focus)

  task keep_in_view {
    restart on focus

    if not focus.all(point => geometry.is_in_view(point, @zoom)) { @zoom = geometry.framing(focus) }
  }

  <div class="sheet" class.is-close={@zoom.scale > 1.5}>
    <Zoomable label={label} zoom={edit @zoom} most={5.0}>
      <svg
        data-map=""
        viewBox="0 0 {road_map.width} {road_map.height}"
        style.--zoom="{@zoom.scale}"
        ...
      >
        children()
      </svg>
    </Zoomable>
    <span class="north" aria-hidden="true">"↑ N"</span>
  </div>
}

// What's in a Mark keeps a size that can be read, however small or magnified the sheet is.
pub view Mark(at: Spot, children: view(), ...g) {
  <g transform="translate({at.x} {at.y})" ...><g class="mark">children()</g></g>
}

pub view Arrow(curve: Curve, part: F64) {
  <Mark at={curve.at(part)}>
    <path class="arrow" d="M -4.5 3 L 0 -3 L 4.5 3" transform="rotate({curve.bearing_at(part)})"/>
  </Mark>
}

// A lane, with its time in minutes and an arrow if it's one way.
pub view LaneLine(placed: PlacedLane, ...g) {
  (details, curve) = (placed.lane.details, placed.curve)

  <g class="lane" class.closed={details.traffic is :closed} ...>
    <title>{details.name}</title>
    <path class="reach" d={curve.path()}/>
    <path class="verge" d={curve.path()}/>
    <path class="tarmac" d={curve.path()}/>
    if details.traffic is :forward | :backward {
      flow = if details.traffic is :forward { curve } else { curve.reversed() }
      <Arrow curve={flow} part={marks.first_arrow}/>
      <Arrow curve={flow} part={marks.second_arrow}/>
    }
    <Badge
      at={placed.minutes_at}
      text={if details.traffic is :closed { "✕" } else { "{details.minutes}" }}
    />
    <Mark at={curve.at(0.5)} class="lane-name">
      <text y={-marks.lane_name_rise} transform="rotate({curve.upright_slope()})">
        {details.name}
      </text>
    </Mark>
  </g>
}

pub view AllLanes(layout: MapLayout) {
  for id, placed in layout.lanes key id { <LaneLine placed={placed}/> }
}

// How far along a route's line its arrow is. Minutes keep clear of it as they do of a lane's first.
const route_arrow = 0.28

// A lane as part of a route, with an arrow for the way that it's driven. `children` go on top.
pub view RouteLine(curve: Curve, children: view(), ...g) {
  <g class="route" ...>
    <path class="line" d={curve.path()}/>
    <Arrow curve={curve} part={route_arrow}/>
    children()
  </g>
}

// The same over a drawing that has every lane, where it would hide that lane's minutes.
pub view RouteOverLane(way: Way, layout: MapLayout, ...RouteLine) {
  placed = layout.lanes.get(way.lane) else return

  <RouteLine curve={placed.curve.as_driven(placed.lane, way)} ...>
    <Badge at={placed.minutes_at} text="{way.minutes}"/>
  </RouteLine>
}

pub view Badge(at: Spot, text: Str) {
  <Mark at={at} class="lane-badge">
    <rect x="-14" y="-10" width="28" height="20" rx="6"/>
    <text>{text}</text>
  </Mark>
}

// A junction's dot and name. `name_at` comes from name_labels.stet, and `sign` goes in the dot.
pub view JunctionDot(junction: Junction, name_at: Spot? = none, sign: Str = "", ...g) {
  live offset = name_at else name_labels.usual_place(junction)

  <g class="junction" ...>
    <Mark at={Spot(junction.place)}>
      <circle class="halo" r="22"/>
      <circle class="dot" r={if sign.is_empty() { 9 } else { 14 }}/>
      if not sign.is_empty() { <text class="sign">{sign}</text> }
      <text class="name" x={@offset.x} y={@offset.y}>{junction.details.name}</text>
    </Mark>
  </g>
}
