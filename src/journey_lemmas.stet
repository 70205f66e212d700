// Steps in the proofs of journey.stet.
part of journey

// After each turn, the time that's left is the quickest time, plus what she has lost, less what she
// has driven.
proof fn time_left(journey: Journey, roads: RoadMap, count: Size) {
  require journey.agrees_with(roads) and count <= journey.turns.size

  spec done = journey.turns[..count]
  claim roads.is_quickest_time(
    journey.position_after(count),
    journey.errand.destination,
    journey.quickest + done.sum(turn => turn.lost) - done.sum(turn => turn.way.minutes),
  )

  if count > 0 {
    time_left(journey, roads, count - 1)
    prove journey.turns[count - 1].agrees_with(roads, journey.errand.destination)
  }
}

pub proof fn guide_scores_as_the_map_does(journey: Journey, guide: Guide, roads: RoadMap) {
  require guide.is_for(roads) and guide.destination == journey.errand.destination
  claim journey.is_scored_by(guide) == journey.agrees_with(roads)

  routing.times_are_the_maps(guide, roads, journey.errand.start)
  prove every turn in journey.turns {
    is_fair(turn, turn.way.from, guide) == turn.agrees_with(roads, guide.destination)
  } by {
    guide_scores_a_turn_as_the_map_does(turn, guide, roads)
  }
}

pub proof fn guide_scores_a_turn_as_the_map_does(turn: Turn, guide: Guide, roads: RoadMap) {
  require guide.is_for(roads)
  claim is_fair(turn, turn.way.from, guide) == turn.agrees_with(roads, guide.destination)

  (way, destination) = (turn.way, guide.destination)
  routing.losses_are_the_maps(guide, roads, way, turn.lost)
  prove every other: Way {
    roads.has_route(other.to, destination) == (guide.time_from(other.to) is not none)
  } by {
    routing.times_are_the_maps(guide, roads, other.to)
  }

  if guide.ways.first_where(
    other => other.from == way.from
      and other.lane != way.lane
      and guide.time_from(other.to) is not none
  ) is some(other) {
    prove is_alternative(roads, other, way, destination)
  }
}

pub proof fn offers_what_the_map_allows(journey: Journey, guide: Guide, roads: RoadMap) {
  require guide.is_for(roads) and guide.destination == journey.errand.destination
  claim every way: Way {
    journey.may_take(way, roads)
      == (guide.ways.has(way)
        and way.from == journey.position()
        and guide.time_from(way.to) is not none)
  } by {
    routing.times_are_the_maps(guide, roads, way.to)
  }
}

pub proof fn right_turns_keep_to_time(journey: Journey, guide: Guide, count: Size) {
  require count <= journey.turns.size

  spec done = journey.turns[..count]
  claim if journey.is_scored_by(guide) and every turn in done { turn.lost <= 0 } {
    guide.time_from(journey.position_after(count)) is some(left)
      and done.map(turn => turn.way).sum(way => way.minutes) + left == journey.quickest
  }

  if count > 0 { right_turns_keep_to_time(journey, guide, count - 1) }
}
