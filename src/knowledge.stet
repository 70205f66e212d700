// What a driver knows of each junction. It's worked out from her journeys and today's map, so it
// can't disagree with them.
part knowledge_lemmas

import ../share/road_map { RoadMap }
import ../share/standing { Standing }
import ./atlas { Atlas }
import ./journey { Journey, Turn }

// The counts are of journeys. Passing a junction twice in one journey counts once.
pub data Record {
  right: Int = 0,
  missed: Int = 0,
  lost: Int = 0,  // minutes

  // The last two journeys that count there, numbered from 1.
  last_journey: Int = 0,
  journey_before: Int = 0,
}

fn Record.add(edit self, lost: Int, journey_number: Int) {
  claim @follows(old self, lost, journey_number)

  if lost > 0 { @missed += 1 } else { @right += 1 }
  @lost += lost
  (@journey_before, @last_journey) = (@last_journey, journey_number)
}

// A wrong turn at a junction, on the way to a destination.
pub data Miss { junction: Text, destination: Text }

pub type Knowledge {
  records: Map<Text, Record>,  // by junction
  learned: Set<Text>,          // where her last two journeys are still right

  // Those that are neither put right nor set aside. The one that she last got wrong longest ago
  // comes first.
  pub readonly misses: List<Miss>,
}

// Takes her journeys, oldest first. One that's under way doesn't count, or this would tell her how
// it's going.
pub fn Knowledge.new(journeys: [Journey], edit today: Atlas) -> Knowledge {
  claim identical(today.roads, old today.roads)
  claim every junction: Text { result.of(junction).sums_up(journeys, junction) }
  claim every junction: Text {
    result.standing(junction) == standing_from(journeys, today.roads, junction)
  }

  claim every miss: Miss {
    result.misses.has(miss) == miss.is_due(journeys, today.roads)
  }

  claim are_oldest_first(result.misses, journeys)

  records = records_of(journeys)
  learned = junctions_learned(records, journeys, edit today)
  Knowledge { records, learned, misses: misses_due(journeys, edit today) }
}

pub fn Knowledge.of(self, junction: Str) -> Record { @records.get(junction) else Record {} }

// The destinations of her misses at this junction.
pub fn Knowledge.missed_for(self, junction: Str) -> List<Text> {
  claim every destination: Text {
    result.has(destination) == @misses.has(Miss { junction, destination })
  }

  @misses.filter(miss => miss.junction == junction).map(miss => miss.destination)
}

pub fn Knowledge.standing(self, junction: Str) -> Standing {
  if @misses.any(miss => miss.junction == junction) { return :missed }
  if @learned.has(junction) { return :known }
  if @of(junction).last_journey > 0 { :learning } else { :unseen }
}

fn junctions_learned(
  records: Map<Text, Record>,
  journeys: [Journey],
  edit today: Atlas,
) -> Set<Text> {
  proved require every id: Text { (records.get(id) else Record {}).sums_up(journeys, id) }
  claim identical(today.roads, old today.roads)
  claim every id: Text { result.has(id) == has_learned(journeys, today.roads, id) }

  var learned = Set<Text>()
  for junction, record in records {
    invariant identical(today.roads, old today.roads)
    invariant every id: Text {
      learned.has(id) == (not _rest.has(id) and has_learned(journeys, today.roads, id))
    }

    proof the_last_two_decide(record, journeys, today.roads, junction)
    if record.journey_before > 0
        and is_still_right(journeys[record.last_journey - 1], junction, edit today)
        and is_still_right(journeys[record.journey_before - 1], junction, edit today) {
      learned.add(junction)
    }
  }

  learned
}

fn is_still_right(journey: Journey, junction: Str, edit today: Atlas) -> Bool {
  claim identical(today.roads, old today.roads)
  claim result == was_and_is_right(journey, junction, today.roads)

  for Turn { way, lost, .. } in journey.turns {
    if way.from != junction { continue }
    if lost > 0 or not today.is_quickest(way.lane, junction, journey.errand.destination) {
      return false
    }
  }

  true
}

fn records_of(journeys: [Journey]) -> Map<Text, Record> {
  claim every id: Text { (result.get(id) else Record {}).sums_up(journeys, id) }

  var records = Map<Text, Record>()
  for i, journey in journeys {
    invariant every id: Text { (records.get(id) else Record {}).sums_up(journeys[..i], id) }

    if journey.status() is :under_way { continue }
    losses = lost_at_choices(journey)
    for junction, lost in losses {
      invariant every id: Text {
        (records.get(id) else Record {}).sums_up(
          journeys[..if losses.has(id) and not _rest.has(id) { i + 1 } else { i }],
          id,
        )
      }

      spec before = records.get(junction) else Record {}
      records.get_or_insert(junction, Record {}).add(lost, i + 1)
      proof one_more_counts(before, records[junction], journeys[..i + 1], junction)
    }
  }

  records
}

fn misses_due(journeys: [Journey], edit today: Atlas) -> List<Miss> {
  claim identical(today.roads, old today.roads)
  claim every miss: Miss { result.has(miss) == miss.is_due(journeys, today.roads) }
  claim are_oldest_first(result, journeys)

  last_wrong = misses_not_put_right(journeys)
  var due = List<Miss>()
  for miss, _ in last_wrong {
    if today.offers_choice(miss.junction, miss.destination) { due.push(miss) }
  }

  due.sorted_by(miss => (last_wrong[miss], last_wrong_turn(journeys[last_wrong[miss]], miss)))
}

// Each comes with the index of the journey on which she last got it wrong.
fn misses_not_put_right(journeys: [Journey]) -> Map<Miss, Int> {
  claim every miss: Miss { miss.is_dated(journeys, result.get(miss)) }

  var last_wrong = Map<Miss, Int>()
  for i, journey in journeys {
    invariant every it: Miss { it.is_dated(journeys[..i], last_wrong.get(it)) }

    if journey.status() is :under_way { continue }
    losses = lost_at_choices(journey)
    for junction, lost in losses {
      invariant every it: Miss {
        is_done = it.is_faced_on(journey) and not _rest.has(it.junction)
        it.is_dated(journeys[..if is_done { i + 1 } else { i }], last_wrong.get(it))
      }

      miss = Miss { junction, destination: journey.errand.destination }
      if lost > 0 { last_wrong[miss] = i } else { _ = last_wrong.swap_remove(miss) }
    }
  }

  last_wrong
}

fn last_wrong_turn(journey: Journey, miss: Miss) -> Int {
  journey.turns.find_last_where(turn => turn.way.from == miss.junction and turn.lost > 0)
    else panic("she lost time there")
}

// The minutes that she lost at each junction where she had a choice.
fn lost_at_choices(journey: Journey) -> Map<Text, Int> {
  claim every id: Text {
    result.has(id) == any turn in journey.turns { is_choice_at(turn, id) }
  }

  claim every id: Text { (result.get(id) else 0) == lost_at(journey.turns, id) }

  var lost = Map<Text, Int>()
  for i, turn in journey.turns {
    invariant every id: Text {
      lost.has(id) == any done in journey.turns[..i] { is_choice_at(done, id) }
    }

    invariant every id: Text { (lost.get(id) else 0) == lost_at(journey.turns[..i], id) }

    if turn.had_choice { lost.get_or_insert(turn.way.from, 0) += turn.lost }
  }

  lost
}

// ## What the claims above mean

// This is what `Knowledge.new` claims, for a function that's given the result.
pub spec fn Knowledge.is_true_to(self, journeys: [Journey], roads: RoadMap) -> Bool {
  (every junction: Text {
    @of(junction).sums_up(journeys, junction)
      and @standing(junction) == standing_from(journeys, roads, junction)
  }) and every miss: Miss { @misses.has(miss) == miss.is_due(journeys, roads) }
}

// Whether this is what her journeys say of that junction.
pub spec fn Record.sums_up(self, journeys: [Journey], junction: Str) -> Bool {
  losses = losses_at(journeys, junction)
  @right == losses.count(lost => lost <= 0)
    and @missed == losses.count(lost => lost > 0)
    and @lost == losses.sum()
    and is_last_among(journeys, journeys.size, @last_journey, junction)
    and is_last_among(journeys, max(0, @last_journey - 1), @journey_before, junction)
}

// Whether the last of her first `count` journeys that counts there has this number, or none does
// and the number is 0.
spec fn is_last_among(journeys: [Journey], count: Int, number: Int, junction: Str) -> Bool {
  0 <= number <= count <= journeys.size
    and (number == 0 or counts_for(journeys[number - 1], junction))
    and every i in number..count { not counts_for(journeys[i], junction) }
}

pub spec fn standing_from(journeys: [Journey], roads: RoadMap, junction: Str) -> Standing {
  if any miss: Miss { miss.junction == junction and miss.is_due(journeys, roads) } {
    return :missed
  }

  if has_learned(journeys, roads, junction) { return :known }
  if any journey in journeys { counts_for(journey, junction) } { :learning } else { :unseen }
}

// Whether her last two journeys that count there were right, and would be on today's map.
spec fn has_learned(journeys: [Journey], roads: RoadMap, junction: Str) -> Bool {
  any last in 0..journeys.size {
    any before in 0..last {
      (every i in before..journeys.size {
        counts_for(journeys[i], junction) == (i == before or i == last)
      })
        and was_and_is_right(journeys[before], junction, roads)
        and was_and_is_right(journeys[last], junction, roads)
    }
  }
}

spec fn was_and_is_right(journey: Journey, junction: Str, roads: RoadMap) -> Bool {
  every turn in journey.turns {
    if turn.way.from == junction {
      turn.lost <= 0
        and atlas.is_quickest(roads, turn.way.lane, junction, journey.errand.destination)
    }
  }
}

// Whether she made this miss, and it's neither put right nor set aside.
pub spec fn Miss.is_due(self, journeys: [Journey], roads: RoadMap) -> Bool {
  atlas.offers_choice(roads, @junction, @destination)
    and any i in 0..journeys.size { @dates_from(journeys, i) }
}

// Whether she got it wrong on this journey, and hasn't faced the same choice since.
pub spec fn Miss.dates_from(self, journeys: [Journey], i: Int) -> Bool {
  0 <= i < journeys.size
    and @is_faced_on(journeys[i])
    and lost_at(journeys[i].turns, @junction) > 0
    and every later in i + 1..journeys.size { not @is_faced_on(journeys[later]) }
}

spec fn Miss.is_faced_on(self, journey: Journey) -> Bool {
  journey.errand.destination == @destination and counts_for(journey, @junction)
}

// Whatever else she has got right there, a wrong turn keeps its junction Missed until she has taken
// the right one to the same destination, or the map no longer gives her that choice.
pub proof fn only_the_right_turn_clears_a_miss(
  journeys: [Journey],
  roads: RoadMap,
  miss: Miss,
  wrong: Size,
) {
  require wrong < journeys.size and miss.is_faced_on(journeys[wrong])
  require every i in wrong..journeys.size {
    if miss.is_faced_on(journeys[i]) { lost_at(journeys[i].turns, miss.junction) > 0 }
  }

  require atlas.offers_choice(roads, miss.junction, miss.destination)
  claim standing_from(journeys, roads, miss.junction) is :missed

  last = journeys.find_last_where(journey => miss.is_faced_on(journey)) else never
  prove miss.dates_from(journeys, last)
}

// Whether she last got this wrong no later than she last got the other wrong.
pub spec fn Miss.is_as_old_as(self, other: Miss, journeys: [Journey]) -> Bool {
  every i in 0..journeys.size {
    every j in 0..i {
      not (@dates_from(journeys, i) and other.dates_from(journeys, j))
    }
  }
}

spec fn are_oldest_first(misses: [Miss], journeys: [Journey]) -> Bool {
  every b in 0..misses.size {
    every a in 0..=b { misses[a].is_as_old_as(misses[b], journeys) }
  }
}

// What she lost there on each journey that counts, oldest first.
pub spec fn losses_at(journeys: [Journey], junction: Str) -> [Int] {
  journeys
    .filter(journey => counts_for(journey, junction))
    .map(journey => lost_at(journey.turns, junction))
}

spec fn counts_for(journey: Journey, junction: Str) -> Bool {
  journey.status() is not :under_way and any turn in journey.turns { is_choice_at(turn, junction) }
}

spec fn lost_at(turns: [Turn], junction: Str) -> Int {
  turns.sum(turn => if is_choice_at(turn, junction) { turn.lost } else { 0 })
}

spec fn is_choice_at(turn: Turn, junction: Str) -> Bool {
  turn.had_choice and turn.way.from == junction
}
