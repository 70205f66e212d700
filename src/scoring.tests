import ./helpers/sketches { quickest_by_search, Sketch, sketched, Spot }

test "a turn costs what a search of every route says" (sketches: List<Sketch>, destination: Spot) {
  guide = Guide(sketched(sketches).ways(), "{destination}")
  for from in 0..=5 {
    for way in choices(guide, "{from}") {
      best = quickest_by_search(sketches, from, destination) else never
      onward = quickest_by_search(sketches, way.to.to_int() else never, destination) else never
      expect time_lost(guide, way) == way.minutes + onward - best
    }
  }
}

test "a wrong turn costs the detour, or the way there and back if that's less" {
  guide = Guide(
    sketched([
      Sketch { from: 0, to: 1, minutes: 2 },
      Sketch { from: 0, to: 2, minutes: 2 },
      Sketch { from: 2, to: 1, minutes: 1 },
      Sketch { from: 0, to: 3, minutes: 4 },
      Sketch { from: 0, to: 4, minutes: 1, traffic: :forward },
    ]).ways(),
    "1",
  )

  // There's no way out of 4, so that turn isn't offered.
  costs = choices(guide, "0").map(way => "{way.to} costs {time_lost(guide, way)}")
  expect costs == ["1 costs 0", "2 costs 1", "3 costs 8"]
}

expect credit(7, 7) == 100
expect credit(7, 10) == 70
expect credit(1000, 1001) == 99
