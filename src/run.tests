// Runs on generated maps, compared with a model that follows her from junction to junction.
import random
import ../share/road_map { RoadMap }
import ./helpers/history { each_moment }
import ./helpers/sketches { quickest_by_search, round_through, Sketch, sketched, spot, Spot }

fn begun(stops: [Spot], roads: RoadMap) -> Run? {
  begin("id", round_through(stops.map(it => Int(it))) else never, roads, 1, Moment.epoch())
}

// She takes any turns, and may give up.
fn drive_beside_the_model(sketches: [Sketch], stops: [Spot], edit rng: random.Rng) {
  roads = sketched(sketches)
  times = List.filled_by(stops.size - 1, i => quickest_by_search(sketches, stops[i], stops[i + 1]))
  var driven = begun(stops, roads) else {
    expect times.has(none)
    return
  }

  quickest = times.sum(time => time else never)
  var here = stops[0], delivered = 0, minutes = 0, lost = 0
  while delivered < times.size and not rng.chance(0.05) {
    expect driven.status() is :under_way and driven.counted_legs().is_empty()
    goal = stops[delivered + 1]
    ways = roads.ways().filter(way => {
      spot(way.from) == here and quickest_by_search(sketches, spot(way.to), goal) is not none
    })

    (way, before) = (rng.choice(ways) else never, copy driven)
    driven.take_turn(roads, way.lane) catch _ { panic("it's on offer") }
    expect driven.continues(before) and driven.is_scored_on(roads)
    onward = quickest_by_search(sketches, spot(way.to), goal) else never
    lost += way.minutes + onward - (quickest_by_search(sketches, here, goal) else never)
    minutes += way.minutes
    here = spot(way.to)
    if here == goal { delivered += 1 }
  }

  if delivered < times.size {
    driven.give_up() catch _ { panic("it's under way") }
    expect driven.credit() is none and driven.is_scored_on(roads)
    expect driven.counted_legs().map(leg => leg.status())
      == List.filled(delivered, Status.arrived) + [Status.given_up]
  } else {
    expect driven.credit() == 100 * quickest / minutes and lost == minutes - quickest
    expect driven.counted_legs().size == times.size
  }

  expect (driven.minutes(), driven.quickest(), driven.lost()) == (minutes, quickest, lost)
  expect driven.give_up() fails e and e.message == "This run has already ended."
}

test "a run's figures agree with a model, wherever she goes" (seed: u16) {
  set_time_limit(2m)
  each_moment(seed, past => {
    var rng = random.new(seed + past.journeys.size)
    stops = List<Spot>.filled_by(3 + rng.below(3), _ => rng.below(6))
    if round_through(stops.map(it => Int(it))) is not none {
      drive_beside_the_model(past.sketches, stops, edit rng)
    }
  })
}

test "passing a later stop early doesn't deliver there" {
  roads = sketched([Sketch { from: 0, to: 1, minutes: 1 }, Sketch { from: 1, to: 2, minutes: 2 }])
  var driven = begun([0, 2, 1], roads) else never
  for (lane, finished) in [("lane 0", 0), ("lane 1", 1), ("lane 1", 2)] {
    driven.take_turn(roads, lane)
    expect driven.finished() == finished
  }

  expect (driven.minutes(), driven.credit()) == (5, 100)
}
