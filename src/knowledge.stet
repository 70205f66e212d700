// What a driver knows of each junction. It's worked out from her journeys, so it can't disagree
// with them.
import ../share/road_map { RoadMap }
import ../share/standing { Standing }
import ./journey { Journey }

// The counts are of journeys. Passing a junction twice in one journey counts once.
pub data Record {
  right: Int = 0,
  missed: Int = 0,
  streak: Int = 0,        // how many she has got right since she last missed it
  lost: Int = 0,          // minutes
  last_journey: Int = 0,  // counting from 1
}

pub fn Record.standing(self) -> Standing {
  if @right == 0 and @missed == 0 { return :unseen }
  match @streak {
    0 => :missed
    1 => :learning
    else => :known
  }
}

fn Record.add(edit self, lost: Int, journey_number: Int) {
  require @right >= 0 and @missed >= 0 and @streak >= 0

  // However well she knew it, one wrong turn brings it back, and one right turn isn't enough after.
  claim (@standing() is :missed) == (lost > 0)
  claim (@standing() is :known) == (lost <= 0 and old @streak >= 1)

  if lost > 0 {
    (@missed, @streak) = (@missed + 1, 0)
  } else {
    (@right, @streak) = (@right + 1, @streak + 1)
  }

  @lost += lost
  @last_journey = journey_number
}

pub type Knowledge { records: Map<Text, Record> = Map() }  // by junction

// Takes her journeys, oldest first. One that's under way doesn't count, or this would tell her how
// it's going.
pub fn Knowledge.new(journeys: [Journey]) -> Knowledge {
  var records = Map<Text, Record>()
  for i, journey in journeys {
    if journey.status() is :under_way { continue }
    for junction, lost in lost_at_choices(journey) {
      records.get_or_insert(junction, Record {}).add(lost, i + 1)
    }
  }

  Knowledge { records }
}

pub fn Knowledge.of(self, junction: Str) -> Record { @records.get(junction) else Record {} }

// The minutes that she lost at each junction where she had a choice.
fn lost_at_choices(journey: Journey) -> Map<Text, Int> {
  var lost = Map<Text, Int>()
  for turn in journey.turns {
    if turn.had_choice { lost.get_or_insert(turn.way.from, 0) += turn.lost }
  }

  lost
}

// The junctions that have more than one way out. There's nothing to learn at the others.
pub fn junctions_to_learn(roads: RoadMap) -> List<Text> {
  var ways_out = Map<Text, Int>()
  for way in roads.ways() { ways_out.get_or_insert(way.from, 0) += 1 }
  ways_out.keys().filter(junction => ways_out[junction] > 1)
}
