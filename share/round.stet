// A delivery round: the stops that a driver makes, in order.
import json { Json }
import ./legs { Leg }
import ./road_map { Name }

pub const fewest_stops = 3
pub const most_stops = 20

// Each is a junction's id. A form shows the message that follows the `where`.
pub type Stops = List<Text>
  where fewest_stops <= it.size <= most_stops and not has_a_stop_twice_running(it),
    "A round has 3 to 20 stops, and the same one can't come twice running."

pub fn has_a_stop_twice_running(stops: [Text]) -> Bool {
  claim result == any i in 1..stops.size { stops[i - 1] == stops[i] }

  for i in 1..stops.size {
    if stops[i - 1] == stops[i] { return true }
  }

  false
}

pub data Round { name: Name, stops: Stops }

// Everyone who is signed in may see every round, so its row is sent as it's saved.
pub Round is Json

pub fn Round.legs(self) -> List<Leg> {
  claim result.size == @stops.size - 1
  claim every i, leg in result { leg.start == @stops[i] and leg.destination == @stops[i + 1] }

  List.filled_by(@stops.size - 1, i => Leg { start: @stops[i], destination: @stops[i + 1] })
}
