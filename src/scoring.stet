// What a turn costs, and what a whole route earns.
import ../share/road_map { Way }
import ./routing { Guide }

// A route's credit, out of 100.
pub const full_credit = 100

// The turns that a driver is offered. One that would leave her with no route on isn't among them.
pub fn choices(guide: Guide, junction: Str) -> List<Way> {
  claim every way in result { guide.ways.has(way) and way.from == junction }
  claim every way in guide.ways {
    if way.from == junction { result.has(way) == (guide.time_from(way.to) is not none) }
  }

  // She is never stuck.
  claim if junction != guide.destination and guide.time_from(junction) is not none {
    not result.is_empty()
  }

  guide.ways.filter(way => way.from == junction and guide.time_from(way.to) is not none)
}

// The minutes that this turn adds to the best remaining route.
pub fn time_lost(guide: Guide, way: Way) -> Int {
  require guide.ways.has(way) and guide.time_from(way.to) is not none
  claim guide.time_from(way.from) is some(best)
    and guide.time_from(way.to) is some(onward)
    and best + result == way.minutes + onward
  claim result >= 0

  best = guide.time_from(way.from) else never
  onward = guide.time_from(way.to) else never
  way.minutes + onward - best
}

// The quickest time as a percentage of hers. It's rounded down, so that a slower route never
// reaches full credit, however long the journey is.
pub fn credit(quickest: Int, taken: Int) -> Int {
  require 1 <= quickest <= taken
  claim result * taken <= 100 * quickest < (result + 1) * taken
  claim (result == full_credit) == (taken == quickest)
  claim 0 <= result <= full_credit

  full_credit * quickest / taken
}

// Taking longer never earns more.
pub proof fn dawdling_never_pays(quickest: Int, taken: Int, longer: Int) {
  require 1 <= quickest <= taken <= longer
  claim credit(quickest, longer) <= credit(quickest, taken)
}
