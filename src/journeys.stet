// What's shown of one journey: the road ahead while it's under way, and a review once it has ended.
import calls
import server/backend { User }
import ../share/road_map { RoadMap, Way }
import ./access { SavedJourney }
import ./account
import ./journey { Errand, Journey, Turn }
import ./routing { Guide }
import ./scoring
import ./state { State }

// Nothing here says whether a turn was right. `roads` has only the lanes that she has driven or may
// take next.
pub data Drive {
  roads: RoadMap,
  start: Text,
  destination: Text,
  position: Text,
  driven: List<Way>,
  choices: List<Way>,
}

// `better` has the turns that would have lost no time, if this one lost some.
pub data ReviewedTurn { way: Way, lost: Int, better: List<Way> }

pub data Review {
  roads: RoadMap,
  has_map_changed: Bool,
  driver_id: Text,
  driver_name: Text,
  is_mine: Bool,
  errand: Errand,
  began: Moment,
  turns: List<ReviewedTurn>,
  quickest_route: List<Way>,
  minutes: Int,
  quickest: Int,
  lost: Int,
  credit: Int?,  // none if she gave up
}

pub type JourneyPage = driving(Drive) | ended(Review)

export query one(user: User, db: State, id: Text) -> JourneyPage {
  saved = access.journey_to_see(db, user, id)
  if saved.journey.status() is not :under_way { return :ended(review(db, user, saved)) }
  if saved.driver_id != user.id { fail calls.forbidden("That journey is still under way.") }
  :driving(drive(saved.journey, db.roads_of(saved.journey)))
}

fn drive(current: Journey, take roads: RoadMap) -> Drive {
  driven = current.turns.map(turn => turn.way)
  choices = scoring.choices(current.errand.guide(roads), current.position())
  in_sight = Set.of((driven + choices).map(way => way.lane))
  roads.lanes.retain((lane_id, _) => in_sight.has(lane_id))
  Errand { start, destination, .. } = current.errand
  Drive { roads, start, destination, position: current.position(), driven, choices }
}

fn review(db: State, user: User, saved: SavedJourney) -> Review {
  ended = saved.journey
  roads = db.roads_of(ended)
  guide = ended.errand.guide(roads)
  Review {
    has_map_changed: roads.lanes != db.road_map().lanes,
    roads,
    driver_id: saved.driver_id,
    driver_name: account.name_of(db, saved.driver_id),
    is_mine: saved.driver_id == user.id,
    errand: ended.errand,
    began: ended.began,
    turns: ended.turns.map(turn => reviewed(turn, guide)),
    quickest_route: closest_quickest_route(ended, guide),
    minutes: ended.minutes(),
    quickest: ended.quickest,
    lost: ended.lost(),
    credit: ended.credit(),
  }
}

fn reviewed(turn: Turn, guide: Guide) -> ReviewedTurn {
  choices = scoring.choices(guide, turn.way.from)
  better = choices.filter(way => turn.lost > 0 and guide.is_quickest(way))
  ReviewedTurn { way: turn.way, lost: turn.lost, better }
}

// Of the routes that tie for quickest, this follows hers up to her first wrong turn, so that a
// right turn never looks like a mistake.
fn closest_quickest_route(ended: Journey, guide: Guide) -> List<Way> {
  right_count = ended.turns.find_where(turn => turn.lost > 0) else ended.turns.size
  shared = ended.turns[..right_count].map(turn => turn.way)
  shared + guide.quickest_route(shared.last()?.to else ended.errand.start)
}
