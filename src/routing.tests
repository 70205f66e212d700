import ./helpers/sketches { quickest_by_search, Sketch, sketched, Spot }

test "a guide's times match a search of every route" (sketches: List<Sketch>, destination: Spot) {
  guide = Guide(sketched(sketches).ways(), "{destination}")
  for start in 0..=5 {
    expect guide.time_from("{start}") == quickest_by_search(sketches, start, destination)
  }
}

test "the quickest route may have more turns, and obeys one-way and closed lanes" {
  ways = sketched([
    Sketch { from: 0, to: 2, minutes: 4 },
    Sketch { from: 0, to: 1, minutes: 1, traffic: :forward },
    Sketch { from: 1, to: 2, minutes: 2 },
    Sketch { from: 2, to: 3, minutes: 1, traffic: :closed },
  ]).ways()
  expect Guide(ways, "2").quickest_route("0").map(way => way.lane) == ["lane 1", "lane 2"]
  expect Guide(ways, "0").quickest_route("2").map(way => way.lane) == ["lane 0"]
  expect Guide(ways, "3").time_from("0") is none
}
