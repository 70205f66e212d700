// A start and a destination, and the words for them.
import json { Json }
import ./road_map { RoadMap }

// This is one stop of a round and the next, or the two ends of a journey. Each is a junction's id.
pub data Leg { start: Text, destination: Text }

// A journey that an owner has set is saved as one, and is sent as it's saved.
pub Leg is Json

pub fn Leg.title(self, roads: RoadMap) -> Text {
  "{roads.junction_name(@start)} to {roads.junction_name(@destination)}"
}

// A leg that comes twice is named once.
pub fn titles(legs: [Leg], roads: RoadMap) -> List<Text> {
  var found = List<Text>()
  for i, leg in legs {
    if not legs[..i].has(leg) { found.push(leg.title(roads)) }
  }

  found
}

// Says that the legs with these titles have no route. It may finish a sentence that's been begun.
pub fn no_route_along(blocked: [Text], after: Str? = none) -> Text {
  opening = if after is some(words) { "{words} no" } else { "No" }
  "{opening} open lanes lead from {blocked.join(", or from ")}."
}
