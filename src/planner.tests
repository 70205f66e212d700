import ./history { each_moment, spot }
import ./knowledge { turns_at }
import ./routing { quickest_by_search, Sketch, sketched, Spot }
import ./town { all_quickest, links, number, Quickest, town, town_size }

fn planned(sketches: [Sketch], past: [Journey], seed: Int = 0) -> Errand? {
  var rng = random.new(seed)
  plan(sketched(sketches), past, edit rng)
}

// Junctions 0 to 5 are in a row, a minute apart.
fn straight_road() -> List<Sketch> {
  [0, 1, 2, 3, 4].map(i => Sketch { from: i, to: i + 1, minutes: 1 })
}

// Whether some journey would give her a choice of turns there.
fn can_be_practiced(sketches: [Sketch], junction: Spot) -> Bool {
  ways_out = sketched(sketches).ways().filter(way => spot(way.from) == junction)
  [0, 1, 2, 3, 4, 5].any(goal => {
    goal != junction
      and ways_out.count(way => quickest_by_search(sketches, spot(way.to), goal) is not none) > 1
  })
}

test "after a miss, no quickest route of the next journey avoids that junction" (
  sketches: List<Sketch>,
  missed: Spot,
  seed: u8,
) {
  errand = planned(sketches, [turns_at("{missed}", [1])], seed)
  expect (errand?.reason == :missed("{missed}")) == can_be_practiced(sketches, missed)
  Errand { start, destination, reason } = errand else return
  quickest = quickest_by_search(sketches, spot(start), spot(destination)) else never
  expect quickest > 0
  if reason is :missed(_) and spot(start) != missed {
    around = quickest_by_search(sketches, spot(start), spot(destination), visited: [missed])
    expect around is not some(time) or time > quickest
  }
}

test "while she has a miss, the next journey is a return to the oldest" (seed: u16) {
  set_time_limit(2m)
  each_moment(seed, past => {
    var rng = random.new(seed)
    errand = plan(past.roads(), past.journeys, edit rng)
    (junction, destination) = past.misses().first() else {
      expect errand?.reason is not some(:missed(_))
      return
    }

    expect errand?.reason == :missed("{junction}") and errand?.destination == "{destination}"
    start = spot(errand?.start else never)
    quickest = quickest_by_search(past.sketches, start, destination) else never
    around = quickest_by_search(past.sketches, start, destination, visited: [junction])
    expect start == junction or around != quickest
  })
}

test "her oldest miss comes first, then what she hasn't tried, and last what she knows" {
  seed = each(0..5)
  misses = [turns_at("1", [0]), turns_at("3", [1]), turns_at("2", [1])]
  expect planned(straight_road(), misses, seed)?.reason == :missed("3")

  once = ["2", "1", "3", "4"].map(junction => turns_at(junction, [0]))
  expect planned(straight_road(), once[..3], seed)?.reason == :unseen("4")
  expect planned(straight_road(), once + once[..3], seed)?.reason == :learning("4")
  expect planned(straight_road(), once + once, seed)?.reason == :refresher("2")
}

test "a junction that she keeps missing is met on a new journey each time" {
  var past: List<Journey> = [turns_at("2", [1])], pairs = Set<(Text, Text)>()
  for seed in 0..8 {
    errand = planned(straight_road(), past, seed) else never
    expect (spot(errand.start) - spot(errand.destination)).abs() >= 3
    pairs.add((errand.start, errand.destination))
    past.push(Journey { ..turns_at("2", [1]), errand })
  }

  expect pairs.size == 8
}

// ## On maps where the planner's limits apply

// Every start and destination whose quickest routes all give her a choice of turns at `focus`.
fn all_trips_through(roads: RoadMap, focus: Int) -> Map<(Int, Int), Quickest> {
  (ways_out, others) =
    (links(roads).filter(it => it.0 == focus), links(roads).filter(it => it.0 != focus))
  (best, around) = (all_quickest(ways_out + others), all_quickest(others))
  var trips = Map<(Int, Int), Quickest>()
  for goal in 0..town_size {
    if goal == focus or ways_out.count(it => best[it.1][goal] is not none) < 2 { continue }
    for start in 0..town_size {
      quickest = best[start][goal] else continue
      if around[start][goal]?.minutes != quickest.minutes { trips[(start, goal)] = quickest }
    }
  }

  trips
}

// She misses the same junction on each of 14 journeys, which is more than the planner remembers.
fn keep_missing(roads: RoadMap, focus: Int) {
  trips = all_trips_through(roads, focus)
  var past: List<Journey> = [turns_at("{focus}", [1])]
  var driven = List<(Int, Int)>()
  var rng = random.new(focus)
  for _ in 0..14 {
    errand = plan(roads, past, edit rng) else never
    expect (errand.reason == :missed("{focus}")) == not trips.is_empty()
    if trips.is_empty() { return }

    chosen = (number(errand.start), number(errand.destination))
    expect trips.has(chosen)
    last_twelve = driven[max(0, driven.size - 12)..]
    if trips.any((ends, _) => not last_twelve.has(ends)) { expect not last_twelve.has(chosen) }
    if trips.any(
      (ends, it) => not last_twelve.has(ends) and it.fewest_turns >= 3 and it.most_turns <= 6
    ) {
      expect trips[chosen].most_turns >= 3 and trips[chosen].fewest_turns <= 6
    }

    driven.push(chosen)
    past.push(Journey { ..turns_at("{focus}", [1]), errand })
  }
}

type TownSpot = Int where 0 <= it < town_size

test "in a town, each journey revisits her miss, is new, and has three to six turns if any can" (
  seed: u16,
  focus: TownSpot,
) {
  set_time_limit(2m)
  keep_missing(town(seed), focus)
}

// Here the planner once stopped at its limits, and set a journey of two turns.
test "the planner looks past its limits for a good journey" { keep_missing(town(0), 0) }

expect planned([], []) is none
expect planned([Sketch { from: 0, to: 1, minutes: 1 }], []) is none
