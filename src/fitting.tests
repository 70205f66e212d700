// Drops on generated maps, compared with a model that works out the detour at each place.
import random
import ./helpers/sketches { quickest_by_search, round_through, Sketch, sketched, straight_road }
import ./helpers/town { all_quickest, links, number, town, town_size }

data Placed { place: Int, added: Int, minutes: Int }

fn placed(roads: RoadMap, stops: [Int], drop: Int) -> Placed? {
  var today = Atlas(roads)
  fit = try best_fit((round_through(stops) else never).stops, "{drop}", edit today)
  var others = fit.stops.map(number)
  expect others.remove(fit.place) == drop and others == stops
  Placed { place: fit.place, added: fit.added, minutes: fit.minutes }
}

fn placed_by_detours(stops: [Int], drop: Int, time: fn(Int, Int) -> Int?) -> Placed? {
  if stops.size == 20 { return none }
  var total = 0, detours = List<(Int, Int)>()
  for place in 1..stops.size {
    (from, to) = (stops[place - 1], stops[place])
    direct = try time(from, to)
    total += direct
    if drop != from and drop != to and (time(from, drop), time(drop, to)) is (some(a), some(b)) {
      detours.push((a + b - direct, place))
    }
  }

  (added, place) = try detours.min()
  Placed { place, added, minutes: total + added }
}

fn any_stops(count: Int, junction_count: Int, edit rng: random.Rng) -> List<Int> {
  var stops: List<Int> = [rng.below(junction_count)]
  for i in 1..count {
    stops.push((stops[i - 1] + 1 + rng.below(junction_count - 1)) % junction_count)
  }

  stops
}

test "on a town, a drop goes where its detour is least" (seed: u16) {
  var rng = random.new(seed)
  roads = town(seed)
  best = all_quickest(links(roads))
  stops = any_stops(3 + rng.below(18), town_size, edit rng)
  for drop in [rng.below(town_size), stops[1]] {
    expect placed(roads, stops, drop)
      == placed_by_detours(stops, drop, (from, to) => best[from][to]?.minutes)
  }
}

test "on a small map with gaps, a drop is refused just when no place will do" (
  sketches: List<Sketch>,
  seed: u16,
) {
  var rng = random.new(seed)
  stops = any_stops(3 + rng.below(3), 5, edit rng)
  for drop in 0..5 {
    expect placed(sketched(sketches), stops, drop)
      == placed_by_detours(stops, drop, (from, to) => { quickest_by_search(sketches, from, to) })
  }
}

test "a junction may come again, but not beside itself, though that would add nothing" {
  road = sketched(straight_road(last: 3))
  expect placed(road, [0, 1, 3], 0) == Placed { place: 2, added: 2, minutes: 5 }
  expect placed(road, [0, 1, 3], 1) is none
  expect placed(road, [0, 1, 0], 0) is none
}

test "a drop never goes first or last, even if there's nowhere else" {
  one_way = sketched(straight_road(last: 3, traffic: :forward))
  expect placed(one_way, [0, 1, 2], 3) is none
  expect placed(one_way, [1, 2, 3], 0) is none
  expect placed(one_way, [0, 1, 3], 2) == Placed { place: 2, added: 0, minutes: 3 }
}

test "there's room for a twentieth stop, and no more" {
  road = sketched(straight_road(last: 3))
  to_and_fro = List.filled_by(20, i => i % 2)
  expect placed(road, to_and_fro[..19], 2) == Placed { place: 1, added: 2, minutes: 20 }
  expect placed(road, to_and_fro, 2) is none
}
