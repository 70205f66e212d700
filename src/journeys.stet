// What's shown of one journey or run: the road ahead while it's under way, and a review once it has
// ended.
import calls
import server/backend { User }
import ../share/errand { Errand }
import ../share/road_map { RoadMap, Way }
import ../share/round { Round }
import ./access { SavedJourney, SavedRun }
import ./account
import ./journey { Journey, Turn }
import ./run { Run }
import ./routing { Guide }
import ./scoring
import ./state { State }

// Nothing here says whether a turn was right. `roads` has only the lanes that she has driven or may
// take next.
pub data Drive {
  roads: RoadMap,
  start: Text,
  destination: Text,
  position: Text,
  driven: List<Way>,
  choices: List<Way>,
}

// `better` has the turns that would have lost no time, if this one lost some.
pub data ReviewedTurn { way: Way, lost: Int, better: List<Way> }

pub data Review {
  roads: RoadMap,
  has_map_changed: Bool,
  driver_id: Text,
  driver_name: Text,
  is_mine: Bool,
  errand: Errand,
  began: Moment,
  turns: List<ReviewedTurn>,
  quickest_route: List<Way>,
  minutes: Int,
  quickest: Int,
  lost: Int,
  credit: Int?,  // none if she gave up
}

// `leg` is the one that she's on. Nothing here says how she did on those that she has finished.
pub data RunDrive { round: Round, finished: Int, leg: Drive }

// `legs` are those that count, so there are none after one that she gave up.
pub data RunReview {
  round: Round,
  legs: List<Review>,
  minutes: Int,
  quickest: Int,
  lost: Int,
  credit: Int?,  // none if she gave up
}

pub type JourneyPage = driving(Drive) | ended(Review) | running(RunDrive) | run_ended(RunReview)

export query one(user: User, db: State, id: Text) -> JourneyPage {
  spec is_run = db.runs.row(id) is some(row) and (row.owner == user.id or access.is_owner(user))
  claim succeeds
    == if is_run {
      db.runs.row(id)?.owner == user.id or db.run(id)?.status() != :under_way
    } else {
      db.journeys.row(id) is some(row)
        and (row.owner == user.id
          or (access.is_owner(user) and db.journey(id)?.status() != :under_way))
    }

  claim if succeeds and is_run {
    db.run(id) is some(saved)
      and if db.agrees_with_run(saved) {
        db.editions.row(saved.edition) is some(roads) and result.is_true_to_run(saved, roads)
      }
  }

  claim if succeeds and not is_run {
    db.journey(id) is some(saved)
      and if db.agrees_with_journey(saved) {
        db.editions.row(saved.edition) is some(roads) and result.is_true_to_journey(saved, roads)
      }
  }

  if access.run_to_see(db, user, id) is some(found) { return run_page(db, user, found) }
  saved = access.journey_to_see(db, user, id) else fail calls.not_found("There's no such journey.")
  journey_page(db, user, saved)
}

fn journey_page(db: State, user: User, saved: SavedJourney) -> JourneyPage {
  claim succeeds == (saved.driver_id == user.id or saved.journey.status() is not :under_way)
  claim if succeeds and db.agrees_with_journey(saved.journey) {
    db.editions.row(saved.journey.edition) is some(roads)
      and result.is_true_to_journey(saved.journey, roads)
  }

  if saved.journey.status() is not :under_way { return :ended(review(db, user, saved)) }
  if saved.driver_id != user.id { fail calls.forbidden("That journey is still under way.") }
  :driving(drive(saved.journey, db.roads_of(saved.journey)))
}

fn run_page(db: State, user: User, saved: SavedRun) -> JourneyPage {
  claim succeeds == (saved.driver_id == user.id or saved.run.status() is not :under_way)
  claim if succeeds and db.agrees_with_run(saved.run) {
    db.editions.row(saved.run.edition) is some(roads) and result.is_true_to_run(saved.run, roads)
  }

  SavedRun { id, driver_id, run } = saved
  if run.status() is not :under_way {
    return :run_ended(RunReview {
      round: run.round,
      legs: run.counted_legs()
        .map(leg => review(db, user, SavedJourney { id, driver_id, journey: leg })),
      minutes: run.minutes(),
      quickest: run.quickest(),
      lost: run.lost(),
      credit: run.credit(),
    })
  }

  if driver_id != user.id { fail calls.forbidden("That run is still under way.") }
  leg = drive(run.legs[run.finished()], db.edition(run.edition))
  :running(RunDrive { round: run.round, finished: run.finished(), leg })
}

// Whether it shows just the road ahead, until the journey ends. It then has its review.
spec fn JourneyPage.is_true_to_journey(self, saved: Journey, roads: RoadMap) -> Bool {
  match self {
    :driving(now) => saved.status() is :under_way and now.offers_every_turn(saved, roads)
    :ended(shown) => saved.status() is not :under_way and shown.is_true_to(saved, roads)
    else => false
  }
}

// Whether it shows just the leg that she's on, until the run ends. It then has the run's own
// figures, and a review of each leg that counts.
spec fn JourneyPage.is_true_to_run(self, run: Run, roads: RoadMap) -> Bool {
  match self {
    :running(now) => run.status() is :under_way
      and (now.round, now.finished) == (run.round, run.finished())
      and now.leg.offers_every_turn(run.legs[run.finished()], roads)
    :run_ended(shown) => run.status() is not :under_way
      and shown.round == run.round
      and (shown.minutes, shown.quickest, shown.lost, shown.credit)
        == (run.minutes(), run.quickest(), run.lost(), run.credit())
      and shown.legs.size == run.counted_legs().size
      and every i, leg in run.counted_legs() { shown.legs[i].is_true_to(leg, roads) }
    else => false
  }
}

// Whether it shows where she has been, and just the turns that she may take, of which there's one
// at least. It has no other lane.
spec fn Drive.offers_every_turn(self, current: Journey, roads: RoadMap) -> Bool {
  @driven == current.turns.map(turn => turn.way)
    and (@start, @position, @destination)
      == (current.errand.start, current.position(), current.errand.destination)
    and not @choices.is_empty()
    and (every way: Way { @choices.has(way) == current.may_take(way, roads) })
    and every id, _ in @roads.lanes {
      any way in @driven + @choices { way.lane == id }
    }
}

// Whether it has the journey's own turns and figures, and all of its advice is right on this map.
spec fn Review.is_true_to(self, ended: Journey, roads: RoadMap) -> Bool {
  @roads == roads
    and @errand == ended.errand
    and (@minutes, @quickest, @lost, @credit)
      == (ended.minutes(), ended.quickest, ended.lost(), ended.credit())
    and roads.is_route(@errand.start, @errand.destination, @quickest_route)
    and @quickest_route.sum(way => way.minutes) == @quickest
    and follows_right_turns(@quickest_route, ended.turns)
    and @turns.size == ended.turns.size
    and every i, turn in ended.turns { @turns[i].is_true_to(turn, roads, ended.errand.destination) }
}

// A wrong turn comes with every turn that would have been right, and there's always one.
spec fn ReviewedTurn.is_true_to(self, turn: Turn, roads: RoadMap, destination: Str) -> Bool {
  @way == turn.way
    and @lost == turn.lost
    and @better.is_empty() == (@lost == 0)
    and if @lost != 0 {
      every way: Way {
        @better.has(way) == (way.from == @way.from and roads.loses(way, destination, 0))
      }
    }
}

spec fn follows_right_turns(route: [Way], turns: [Turn]) -> Bool {
  every i in 0..turns.size {
    if every turn in turns[..i + 1] { turn.lost == 0 } { route.get(i) == turns[i].way }
  }
}

fn drive(current: Journey, take roads: RoadMap) -> Drive {
  claim if current.agrees_with(old roads) and current.status() is :under_way {
    result.offers_every_turn(current, old roads)
  }

  guide = current.guide(roads)
  proof journey.offers_what_the_map_allows(current, guide, roads)
  proof journey.guide_scores_as_the_map_does(current, guide, roads)
  driven = current.turns.map(turn => turn.way)
  choices = scoring.choices(guide, current.position())
  in_sight = Set.of((driven + choices).map(way => way.lane))
  roads.lanes.retain((lane_id, _) => in_sight.has(lane_id))
  Errand { start, destination, .. } = current.errand
  Drive { roads, start, destination, position: current.position(), driven, choices }
}

fn review(db: State, user: User, saved: SavedJourney) -> Review {
  claim if db.agrees_with_journey(saved.journey) {
    db.editions.row(saved.journey.edition) is some(roads)
      and result.is_true_to(saved.journey, roads)
  }

  ended = saved.journey
  roads = db.roads_of(ended)
  guide = ended.guide(roads)
  proof journey.guide_scores_as_the_map_does(ended, guide, roads)
  Review {
    has_map_changed: roads.lanes != db.road_map().lanes,
    roads,
    driver_id: saved.driver_id,
    driver_name: account.name_of(db, saved.driver_id),
    is_mine: saved.driver_id == user.id,
    errand: ended.errand,
    began: ended.began,
    turns: ended.turns.map(turn => reviewed(turn, guide)),
    quickest_route: closest_quickest_route(ended, guide),
    minutes: ended.minutes(),
    quickest: ended.quickest,
    lost: ended.lost(),
    credit: ended.credit(),
  }
}

fn reviewed(turn: Turn, guide: Guide) -> ReviewedTurn {
  claim every roads: RoadMap {
    if guide.is_for(roads) and turn.agrees_with(roads, guide.destination) {
      result.is_true_to(turn, roads, guide.destination)
    }
  } by {
    journey.guide_scores_a_turn_as_the_map_does(turn, guide, roads)
    prove every way: Way {
      roads.loses(way, guide.destination, 0) == (guide.ways.has(way) and guide.is_quickest(way))
    } by {
      routing.losses_are_the_maps(guide, roads, way, 0)
    }
  }

  choices = scoring.choices(guide, turn.way.from)
  better = choices.filter(way => turn.lost > 0 and guide.is_quickest(way))
  ReviewedTurn { way: turn.way, lost: turn.lost, better }
}

// Of the routes that tie for quickest, this follows hers up to her first wrong turn, so that a
// right turn never looks like a mistake.
fn closest_quickest_route(ended: Journey, guide: Guide) -> List<Way> {
  claim if ended.is_scored_by(guide) {
    guide.is_route(ended.errand.start, result)
      and result.sum(way => way.minutes) == ended.quickest
      and follows_right_turns(result, ended.turns)
  }

  right_count = ended.turns.find_where(turn => turn.lost > 0) else ended.turns.size
  shared = ended.turns[..right_count].map(turn => turn.way)
  proof journey.right_turns_keep_to_time(ended, guide, right_count)
  shared + guide.quickest_route(shared.last()?.to else ended.errand.start)
}
