// Where a new drop goes in a round, so that it adds least to the round's quickest time.
import ../share/road_map { RoadMap }
import ../share/round { Stops }
import ./atlas { Atlas, takes_at_best }

pub data Fit {
  stops: Stops,  // with the drop among them
  place: Int,    // its index there
  added: Int,
  minutes: Int,  // the round's new quickest time
}

// Returns none if the round is Blocked, or no place will do.
pub fn best_fit(stops: Stops, drop: Text, edit today: Atlas) -> Fit? {
  claim identical(today.roads, old today.roads)
  claim if result is some(fit) { fit.is_best(stops, drop, today.roads) }
  claim (result is not none) == has_a_place(stops, drop, today.roads)

  before = try today.time_through(stops)
  var best: Fit? = none
  for place in 1..stops.size {
    invariant identical(today.roads, old today.roads)
    invariant if best is some(fit) {
      fit.place < place and fit.has_true_figures(stops, drop, today.roads)
    }

    invariant every other in 1..place {
      every minutes: Int {
        if would_take(today.roads, with_drop(stops, drop, other), minutes) {
          best is some(fit) and (fit.minutes, fit.place) <= (minutes, other)
        }
      }
    }

    longer = Stops.of(stops[..place] + [drop] + stops[place..]) else continue
    minutes = today.time_through(longer) else continue
    if best is some(earlier) and earlier.minutes <= minutes { continue }
    best = Fit { stops: longer, place, added: minutes - before, minutes }
  }

  best
}

// ## What the claims above mean

// Whether it has the right figures, and is the earliest of the places that give the quickest round.
pub spec fn Fit.is_best(self, stops: [Text], drop: Text, roads: RoadMap) -> Bool {
  @has_true_figures(stops, drop, roads) and every other in 1..stops.size {
    every minutes: Int {
      if would_take(roads, with_drop(stops, drop, other), minutes) {
        (@minutes, @place) <= (minutes, other)
      }
    }
  }
}

spec fn Fit.has_true_figures(self, stops: [Text], drop: Text, roads: RoadMap) -> Bool {
  0 < @place < stops.size
    and @stops == with_drop(stops, drop, @place)
    and takes_at_best(roads, stops, @minutes - @added)
    and would_take(roads, @stops, @minutes)
}

// Whether the round isn't Blocked, and could be saved by hand with the drop between two of its
// stops.
pub spec fn has_a_place(stops: [Text], drop: Text, roads: RoadMap) -> Bool {
  (any minutes: Int { takes_at_best(roads, stops, minutes) }) and any place in 1..stops.size {
    any minutes: Int { would_take(roads, with_drop(stops, drop, place), minutes) }
  }
}

pub spec fn with_drop(stops: [Text], drop: Text, place: Int) -> [Text] {
  stops[..place] + [drop] + stops[place..]
}

// Whether a round may have these stops, and would take this long at best.
pub spec fn would_take(roads: RoadMap, stops: [Text], minutes: Int) -> Bool {
  stops.size <= round.most_stops
    and (every i in 1..stops.size { stops[i - 1] != stops[i] })
    and takes_at_best(roads, stops, minutes)
}
