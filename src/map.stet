// The map as it is now, which everyone who is signed in may study.
import server/backend { User }
import ../share/road_map { RoadMap }
import ./state { State }

export query current(_user: User, db: State) -> RoadMap { db.road_map() }
