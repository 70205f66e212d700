// Steps in the proofs of knowledge.stet.
part of knowledge

// Whether this is the journey that it dates from, or none if it dates from none.
spec fn Miss.is_dated(self, journeys: [Journey], index: Int?) -> Bool {
  match index {
    some(i) => @dates_from(journeys, i)
    none => every i in 0..journeys.size { not @dates_from(journeys, i) }
  }
}

spec fn Record.follows(self, before: Record, lost: Int, journey_number: Int) -> Bool {
  @lost == before.lost + lost
    and (@journey_before, @last_journey) == (before.last_journey, journey_number)
    and if lost > 0 {
      @right == before.right and @missed == before.missed + 1
    } else {
      @right == before.right + 1 and @missed == before.missed
    }
}

proof fn one_more_counts(before: Record, after: Record, journeys: [Journey], junction: Str) {
  require journeys.size > 0

  spec (earlier, last) = (journeys[..journeys.size - 1], journeys[journeys.size - 1])

  require before.sums_up(earlier, junction) and counts_for(last, junction)
  require after.follows(before, lost_at(last.turns, junction), journeys.size)

  claim after.sums_up(journeys, junction)

  prove losses_at(journeys, junction)
    == losses_at(earlier, junction) + [lost_at(last.turns, junction)]
}

proof fn the_last_two_decide(record: Record, journeys: [Journey], roads: RoadMap, junction: Str) {
  require record.sums_up(journeys, junction)
  claim has_learned(journeys, roads, junction)
    == (record.journey_before > 0
      and was_and_is_right(journeys[record.last_journey - 1], junction, roads)
      and was_and_is_right(journeys[record.journey_before - 1], junction, roads))
}
