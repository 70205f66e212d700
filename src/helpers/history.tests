// Generated histories of one driver on a small map that the owner keeps editing, and a slow model
// of what they should add up to. The model shares no code with the knowledge or the planner.
import random { Rng }
import ../../share/errand { Errand }
import ../../share/road_map { RoadMap, Traffic }
import ../../share/standing { Standing }
import ../journey { Journey }
import ../scoring
import ./sketches { quickest_by_search, Sketch, sketched, spot, Spot }

pub data History { sketches: List<Sketch>, removed: List<Spot> = [], journeys: List<Journey> = [] }

const spots: List<Spot> = [0, 1, 2, 3, 4, 5]

// Calls `check` after each journey and each edit.
pub fn each_moment(seed: Int, check: fn(History)) {
  var rng = random.new(seed)
  var history = History { sketches: List.filled_by(4 + rng.below(6), _ => any_lane(edit rng)) }
  for _ in 0..30 {
    match rng.below(40) {
      0 => history.remove(rng.below(6))
      1..=9 => history.edit_a_lane(edit rng)
      else => history.drive(edit rng)
    }

    check(history)
  }
}

fn any_lane(edit rng: Rng) -> Sketch {
  traffic = if rng.chance(0.4) { Traffic.both_ways } else { rng.choice(Traffic.all) else never }
  Sketch { from: rng.below(6), to: rng.below(6), minutes: 1 + rng.below(4), traffic }
}

fn History.edit_a_lane(edit self, edit rng: Rng) {
  i = rng.below(@sketches.size)
  Sketch { from, to, .. } = @sketches[i]
  if @removed.has(from) or @removed.has(to) { return }
  @sketches[i] = Sketch { ..any_lane(edit rng), from, to }
}

fn History.remove(edit self, junction: Spot) {
  @removed.push(junction)
  for edit lane in @sketches {
    if lane.from == junction or lane.to == junction { lane.traffic = :closed }
  }
}

pub fn History.roads(self) -> RoadMap {
  var roads = sketched(@sketches)
  roads.junctions.retain((id, _) => not @removed.has(spot(id)))
  roads.lanes.retain((_, lane) => roads.junctions.has(lane.from) and roads.junctions.has(lane.to))
  roads
}

// She has only three destinations, so that she often meets a turn again. She may stop partway, and
// gives that journey up when she begins the next.
fn History.drive(edit self, edit rng: Rng) {
  roads = @roads()
  errand = Errand { start: "{rng.below(6)}", destination: "{rng.below(3)}", reason: :set_by_owner }
  var driven = journey.begin(errand, roads, 1, Moment.epoch()) else return
  guide = driven.guide(roads)
  while driven.status() is :under_way and not rng.chance(0.1) {
    is_careful = rng.chance(0.7)
    ways = scoring.choices(guide, driven.position())
      .filter(way => guide.is_quickest(way) or not is_careful)
    driven.take_turn(roads, (rng.choice(ways) else never).lane) catch _ { panic("it's on offer") }
  }

  for edit earlier in @journeys {
    if earlier.status() is :under_way { earlier.has_given_up = true }
  }

  @journeys.push(driven)
}

// ## The model

// Where this lane leads from the junction, if it's open that way.
fn far_end(lane: Sketch, junction: Spot) -> Spot? {
  if lane.from == lane.to { return none }
  if lane.from == junction and lane.traffic is :both_ways | :forward { return lane.to }
  if lane.to == junction and lane.traffic is :both_ways | :backward { return lane.from }
  none
}

// Whether today's map gives her a choice there, on the way to this destination.
pub fn has_choice_by_search(sketches: [Sketch], junction: Spot, destination: Spot) -> Bool {
  ends = sketches.filter_map(lane => far_end(lane, junction))
  junction != destination
    and ends.count(end => quickest_by_search(sketches, end, destination) is not none) > 1
}

pub fn History.junctions_to_learn(self) -> List<Spot> {
  spots.filter(junction => spots.any(goal => has_choice_by_search(@sketches, junction, goal)))
}

fn went_wrong(driven: Journey, junction: Spot) -> Bool {
  driven.turns.any(turn => spot(turn.way.from) == junction and turn.lost > 0)
}

// The junction and destination of each miss that's neither put right nor set aside. The one that
// she last got wrong longest ago is first.
pub fn History.misses(self) -> List<(Spot, Spot)> {
  var misses = List<(Spot, Spot)>()
  for driven in @journeys {
    if driven.status() is :under_way { continue }
    for turn in driven.turns {
      miss = (spot(turn.way.from), spot(driven.errand.destination))
      if turn.lost > 0 or (turn.had_choice and not went_wrong(driven, miss.0)) {
        misses.retain(other => other != miss)
      }

      if turn.lost > 0 { misses.push(miss) }
    }
  }

  misses.filter(((junction, destination)) => has_choice_by_search(@sketches, junction, destination))
}

// The journeys that have ended, and gave her a choice there.
pub fn History.counting_at(self, junction: Spot) -> List<Journey> {
  @journeys.filter(driven => {
    driven.status() is not :under_way
      and driven.turns.any(turn => spot(turn.way.from) == junction and turn.had_choice)
  })
}

// Whether she lost no time there, and each lane that she took from it is a quickest way today.
fn History.is_still_right(self, driven: Journey, junction: Spot) -> Bool {
  destination = spot(driven.errand.destination)
  best = quickest_by_search(@sketches, junction, destination) else return false
  for turn in driven.turns {
    if spot(turn.way.from) != junction { continue }
    lane = @sketches[turn.way.lane.strip_prefix("lane ")?.to_int() else never]
    end = far_end(lane, junction) else return false
    if quickest_by_search(@sketches, end, destination) != best - lane.minutes { return false }
  }

  not went_wrong(driven, junction)
}

pub fn History.standing(self, junction: Spot) -> Standing {
  if @misses().any(miss => miss.0 == junction) { return :missed }
  match @counting_at(junction).reversed() {
    [] => :unseen
    [last, before, ..] if [last, before].all(it => @is_still_right(it, junction)) => :known
    else => :learning
  }
}

pub fn History.has_route(self, start: Spot, destination: Spot) -> Bool {
  quickest_by_search(@sketches, start, destination) is not none
}

// Whether her latest journey between these arrived, and took a quickest turn each time, both then
// and on today's map, with no miss on the way.
pub fn History.has_learned(self, start: Spot, destination: Spot) -> Bool {
  latest = @journeys.last_where(it => {
    it.status() is not :under_way
      and (spot(it.errand.start), spot(it.errand.destination)) == (start, destination)
  }) else return false

  latest.status() is :arrived and latest.turns.all(turn => {
    junction = spot(turn.way.from)
    @is_still_right(latest, junction) and not @misses().has((junction, destination))
  })
}
