// The map as it is now, which everyone who is signed in may study.
import graph
import server/backend { User }
import ../share/road_map { RoadMap }
import ./state { State }

export query current(_user: User, db: State) -> RoadMap { db.road_map() }

// The junctions that can't be both reached and left from the largest part of the map. That's
// usually a lane that's missing, or one way in the wrong direction.
export query cut_off(_user: User, db: State) -> List<Text> {
  roads = db.road_map()
  links = roads.ways().map(way => (way.from, way.to))
  parts = graph.strongly_connected_components(roads.junctions.keys(), links)
  largest = parts.max_by(part => part.size) else return []
  roads.junctions.keys().filter(id => not largest.has(id))
}
