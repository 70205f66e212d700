import ./helpers/history { each_moment, has_choice_by_search }
import ./helpers/sketches {
  quickest_by_search, round_through, Sketch, sketched, spot, Spot, straight_road, turns_at,
}
import ./helpers/town { all_quickest, links, number, Quickest, town, town_size }

fn planned(sketches: [Sketch], past: [Journey], seed: Int = 0) -> Errand? {
  var rng = random.new(seed)
  plan(sketched(sketches), past, edit rng)
}

test "after a miss, the next journey goes to its destination, and no quickest route avoids it" (
  sketches: List<Sketch>,
  missed: Spot,
  goal: Spot,
  seed: u8,
) {
  errand = planned(sketches, [turns_at("{missed}", [1], "{goal}")], seed)
  expect (errand?.reason == :missed("{missed}")) == has_choice_by_search(sketches, missed, goal)
  Errand { start, destination, reason } = errand else return
  quickest = quickest_by_search(sketches, spot(start), spot(destination)) else never
  expect quickest > 0
  if reason is :missed(_) { expect spot(destination) == goal }
  if reason is :missed(_) and spot(start) != missed {
    around = quickest_by_search(sketches, spot(start), spot(destination), visited: [missed])
    expect around is not some(time) or time > quickest
  }
}

test "while she has a miss, the next journey is a return to the oldest" (seed: u16) {
  set_time_limit(2m)
  each_moment(seed, past => {
    var rng = random.new(seed)
    errand = plan(past.roads(), past.journeys, edit rng)
    (junction, destination) = past.misses().first() else {
      expect errand?.reason is not some(:missed(_))
      return
    }

    expect errand?.reason == :missed("{junction}") and errand?.destination == "{destination}"
    start = spot(errand?.start else never)
    quickest = quickest_by_search(past.sketches, start, destination) else never
    around = quickest_by_search(past.sketches, start, destination, visited: [junction])
    expect start == junction or around != quickest
  })
}

test "with no miss, she gets her round's first leg that's unlearned and has a route" (seed: u16) {
  set_time_limit(2m)
  each_moment(seed, past => {
    var rng = random.new(seed)
    stops = [3 + seed % 3, 0, 1, 2, 0].map(stop => Int(stop))
    var same_rng = copy rng
    errand = plan(past.roads(), past.journeys, edit rng, round_to_learn: round_through(stops))
    first = [0, 1, 2, 3].first_where(i => {
      past.has_route(stops[i], stops[i + 1]) and not past.has_learned(stops[i], stops[i + 1])
    })

    if past.misses().is_empty() and first is some(i) {
      (start, destination) = ("{stops[i]}", "{stops[i + 1]}")
      expect errand == Errand { start, destination, reason: :leg_to_learn("A round") }
    } else {
      expect errand == plan(past.roads(), past.journeys, edit same_rng)
    }
  })
}

test "her oldest miss comes first, then what she hasn't tried, and last what she knows" {
  seed = each(0..5)
  misses = [turns_at("1", [0]), turns_at("3", [1]), turns_at("2", [1])]
  expect planned(straight_road(), misses, seed)?.reason == :missed("3")

  once = ["2", "1", "3", "4"].map(junction => turns_at(junction, [0]))
  expect planned(straight_road(), once[..3], seed)?.reason == :unseen("4")
  expect planned(straight_road(), once + once[..3], seed)?.reason == :learning("4")
  expect planned(straight_road(), once + once, seed)?.reason == :refresher("2")
}

test "a turn that she keeps missing is met from each start, and the best starts come first" {
  var past: List<Journey> = [turns_at("3", [1])]
  for seed in 0..4 {
    errand = planned(straight_road(), past, seed) else never
    past.push(Journey { ..turns_at("3", [1]), errand })
  }

  // From 3 it's only two turns, and she began there.
  starts = past.map(it => it.errand.start)
  expect starts[1..4].sorted() == ["0", "1", "2"] and starts[4] == "3"
  expect past.all(it => it.errand.destination == "5")
}

// ## On maps where the planner's limits apply

// Every start and destination whose quickest routes all give her a choice of turns at `focus`.
fn all_trips_through(roads: RoadMap, focus: Int) -> Map<(Int, Int), Quickest> {
  (ways_out, others) =
    (links(roads).filter(it => it.0 == focus), links(roads).filter(it => it.0 != focus))
  (best, around) = (all_quickest(ways_out + others), all_quickest(others))
  var trips = Map<(Int, Int), Quickest>()
  for goal in 0..town_size {
    if goal == focus or ways_out.count(it => best[it.1][goal] is not none) < 2 { continue }
    for start in 0..town_size {
      quickest = best[start][goal] else continue
      if around[start][goal]?.minutes != quickest.minutes { trips[(start, goal)] = quickest }
    }
  }

  trips
}

// Expects a journey to be one of these trips, and to be new and of three to six turns if any can.
fn expect_best_of(trips: Map<(Int, Int), Quickest>, errand: Errand, past: [Journey]) {
  chosen = ends_of(errand)
  expect trips.has(chosen)
  last_twelve = past[max(0, past.size - 12)..].map(it => ends_of(it.errand))
  if trips.any((ends, _) => not last_twelve.has(ends)) { expect not last_twelve.has(chosen) }
  if trips.any(
    (ends, it) => not last_twelve.has(ends) and it.fewest_turns >= 3 and it.most_turns <= 6
  ) {
    expect trips[chosen].most_turns >= 3 and trips[chosen].fewest_turns <= 6
  }
}

fn ends_of(errand: Errand) -> (Int, Int) { (number(errand.start), number(errand.destination)) }

type TownSpot = Int where 0 <= it < town_size

// She makes the same miss on each of 14 journeys, which is more than the planner remembers.
test "in a town, each journey revisits her miss, is new, and has three to six turns if any can" (
  seed: u16,
  focus: TownSpot,
  goal: TownSpot,
) {
  set_time_limit(2m)
  (roads, missed) = (town(seed), turns_at("{focus}", [1], "{goal}"))
  var trips = all_trips_through(roads, focus), rng = random.new(focus)
  trips.retain((ends, _) => ends.1 == goal)
  var past: List<Journey> = [missed]
  for _ in 0..14 {
    errand = plan(roads, past, edit rng) else never
    expect (errand.reason == :missed("{focus}")) == not trips.is_empty()
    if trips.is_empty() { return }
    expect_best_of(trips, errand, past)
    past.push(Journey { ..missed, errand })
  }
}

// She has tried every junction but `focus`, and gives up each of 14 journeys before she gets there.
fn keep_giving_up(roads: RoadMap, focus: Int) {
  trips = all_trips_through(roads, focus)
  var past = roads.junctions.keys().filter(id => id != "{focus}").map(id => turns_at(id, [0]))
  var rng = random.new(focus)
  for _ in 0..14 {
    errand = plan(roads, past, edit rng) else never
    expect (errand.reason == :unseen("{focus}")) == not trips.is_empty()
    if trips.is_empty() { return }
    expect_best_of(trips, errand, past)
    past.push(Journey { ..turns_at("{focus}", []), errand })
  }
}

test "in a town, a journey to any destination is new, and has three to six turns if any can" (
  seed: u16,
  focus: TownSpot,
) {
  set_time_limit(2m)
  keep_giving_up(town(seed), focus)
}

// Here the planner once stopped at its limits, and set a journey of two turns.
test "the planner looks past its limits for a good journey" { keep_giving_up(town(0), 0) }

expect planned([], []) is none
expect planned([Sketch { from: 0, to: 1, minutes: 1 }], []) is none
