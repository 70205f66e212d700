import ./helpers/sketches { quickest_by_search, Sketch, sketched, Spot, straight_road }

fn begun(roads: RoadMap, start: Spot, destination: Spot) -> Journey? {
  errand = Errand { start: "{start}", destination: "{destination}", reason: :set_by_owner }
  begin(errand, roads, 1, Moment.epoch())
}

test "however she wanders, her costs add up to the time that she lost" (
  sketches: List<Sketch>,
  start: Spot,
  picks: List<u8>,
) {
  roads = sketched(sketches)
  guide = Guide(roads.ways(), "0")
  var journey = begun(roads, start, 0) else return
  for pick in picks {
    if journey.status() is :arrived { break }
    choices = scoring.choices(guide, journey.position())
    journey.take_turn(roads, choices[pick % choices.size].lane)
  }

  for way in guide.quickest_route(copy journey.position()) { journey.take_turn(roads, way.lane) }
  quickest = quickest_by_search(sketches, start, 0) else never
  expect journey.status() is :arrived and journey.minutes() - journey.lost() == quickest
  expect (journey.credit() == 100) == (journey.minutes() == quickest)
}

test "a turn has to be from where she is, and before the journey ends" {
  roads = sketched(straight_road(last: 3))
  var journey = begun(roads, 0, 3) else never
  expect journey.take_turn(roads, "lane 1") fails e and e.message.contains("from here")
  for i in 0..3 { journey.take_turn(roads, "lane {i}") }
  expect journey.turns.map(turn => turn.had_choice) == [false, true, true]
  expect journey.take_turn(roads, "lane 2") fails e and e.message.contains("already ended")
}

test "a lane that isn't offered gives her no choice, but a second one to the same place does" {
  (to, had_choice) = each((2, false), (1, true))
  other = Sketch { from: 0, to, minutes: 3, traffic: :forward }
  roads = sketched([Sketch { from: 0, to: 1, minutes: 1 }, other])
  var journey = begun(roads, 0, 1) else never
  journey.take_turn(roads, "lane 0")
  expect journey.turns[0].had_choice == had_choice
}

test "she can still arrive after going round in circles for a long time" {
  roads = sketched(straight_road(last: 3))
  var journey = begun(roads, 0, 3) else never
  for _ in 0..501 { journey.take_turn(roads, "lane 0") }
  for i in 1..3 { journey.take_turn(roads, "lane {i}") }
  expect journey.minutes() == 503 and journey.lost() == 500 and journey.credit() == 0
}

expect begun(sketched(straight_road(last: 3)), each(3, 4), 3) is none
