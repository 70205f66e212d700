// How one driver is getting on. She sees her own, and an owner sees anyone's.
import fields
import server/backend { User }
import server/store
import ../share/road_map { RoadMap }
import ../share/legs { Leg }
import ../share/standing { Standing }
import ./access { DriverHistory, SavedJourney, SavedRun }
import ./account
import ./atlas { Atlas }
import ./journey { Journey }
import ./knowledge { Knowledge, Miss }
import ./lessons { Lesson }
import ./readiness
import ./routing
import ./scoring
import ./state { Assignment, SavedRound, State }

// `right` and `missed` count journeys, and `lost` is in minutes.
pub data JunctionProgress {
  id: Text,
  name: Text,
  landmark: Text,
  standing: Standing,
  missed_for: List<Text>,  // the ids of the destinations that she has still to get right
  right: Int,
  missed: Int,
  lost: Int,
}

// How a journey, a whole run or one of its legs went. A leg has its run's id, and its index there.
pub data ResultRow {
  id: Text,
  leg: Int?,
  title: Text,
  began: Moment,
  minutes: Int,
  lost: Int,
  credit: Int?,
}

pub JunctionProgress is fields.Fields
pub ResultRow is fields.Fields

// She's Ready for a round if none of its legs is `left`.
pub data RoundProgress { id: Text, name: Text, leg_count: Int, left: List<Leg>, is_blocked: Bool }

pub RoundProgress is fields.Fields

// A journey that the owner has set.
pub data NextJourney { ends: Leg, title: Text, has_route: Bool }

pub data Progress {
  name: Text,
  roads: RoadMap,
  junctions: List<JunctionProgress>,  // only those where a journey could give her a choice
  rounds: List<RoundProgress>,
  journey_count: Int,  // of those that have ended
  full_credit_count: Int,
  recent_credit: Int?,
  latest_journeys: List<ResultRow>,  // newest first
  past_runs: List<ResultRow>,        // newest first
  under_way: Text?,                  // its title
  assigned: NextJourney?,
  lesson: Lesson,
  next_leg: Leg?,  // the leg of that round that Start gives her, unless a journey has been set
}

const journeys_listed = 100
const journeys_averaged = 10

export query mine(user: User, db: State) -> Progress {
  claim succeeds and result.roads == db.road_map()
  claim succeeds and result.is_true_to(access.history_of(db, user, user.id), db.rounds_by_name())
  claim succeeds and result.lesson.round_among(db.rounds_by_name()) == db.round_to_learn(user.id)

  progress_of(db, user, user.id)
}

// Whether just these rounds and the junctions that she can learn are listed, with what these
// journeys say of each.
pub spec fn Progress.is_true_to(self, history: DriverHistory, rounds: [SavedRound]) -> Bool {
  ended = history.journeys.filter(it => it.journey.status() is not :under_way).map(it => it.journey)
  are_true_to(@junctions, ended, @roads)
    and are_true_to_rounds(@rounds, rounds, ended, @roads)
    and @next_leg == readiness.leg_to_set(@lesson.round_among(rounds), ended, @roads)
}

pub spec fn are_true_to_rounds(
  rows: [RoundProgress],
  rounds: [SavedRound],
  ended: [Journey],
  roads: RoadMap,
) -> Bool {
  rows.size == rounds.size and every i, saved in rounds { rows[i].is_true_to(saved, ended, roads) }
}

spec fn RoundProgress.is_true_to(
  self,
  saved: SavedRound,
  ended: [Journey],
  roads: RoadMap,
) -> Bool {
  @id == saved.id
    and @leg_count == saved.round.stops.size - 1
    and @left == readiness.legs_left(saved.round, ended, roads)
    and @is_blocked
      == any leg in saved.round.legs() { not roads.has_route(leg.start, leg.destination) }
}

spec fn are_true_to(rows: [JunctionProgress], ended: [Journey], roads: RoadMap) -> Bool {
  (every id: Text {
    atlas.can_be_practiced(roads, id) == any row in rows { row.id == id }
  }) and every row in rows { row.is_true_to(ended, roads) }
}

spec fn JunctionProgress.is_true_to(self, ended: [Journey], roads: RoadMap) -> Bool {
  losses = knowledge.losses_at(ended, @id)
  @standing == knowledge.standing_from(ended, roads, @id)
    and @right == losses.count(lost => lost <= 0)
    and @missed == losses.count(lost => lost > 0)
    and @lost == losses.sum()
    and every destination: Text {
      @missed_for.has(destination) == Miss { junction: @id, destination }.is_due(ended, roads)
    }
}

pub fn progress_of(db: State, user: User, driver_id: Str) -> Progress {
  claim result.is_true_to(access.history_of(db, user, driver_id), db.rounds_by_name())
  claim result.lesson.round_id == db.lessons.row(driver_id)

  report(
    account.name_of(db, driver_id),
    access.history_of(db, user, driver_id),
    db.assignments.get(driver_id),
    Lesson { round_id: db.lessons.get(driver_id) },
    db.rounds_by_name(),
    db.road_map(),
    db.editions,
  )
}

type Editions = store.Table<Int, RoadMap>

// This isn't given the State, so it can't depend on another driver's journeys.
fn report(
  name: Str,
  history: DriverHistory,
  assigned: Assignment?,
  lesson: Lesson,
  rounds: [SavedRound],
  take roads: RoadMap,
  editions: Editions,
) -> Progress {
  claim result.is_true_to(history, rounds) and result.lesson == lesson

  ended = history.journeys.filter(it => it.journey.status() is not :under_way)
  journeys = ended.map(it => it.journey)
  var today = Atlas(roads)
  known = Knowledge(journeys, edit today)
  Progress {
    name,
    lesson,
    next_leg: readiness.next_leg(lesson.round_among(rounds), journeys, known.misses, edit today),
    junctions: junction_progress(journeys, known, edit today),
    rounds: round_progress(rounds, journeys, known.misses, edit today),
    journey_count: journeys.size,
    full_credit_count: journeys.count(journey => journey.credit() == scoring.full_credit),
    recent_credit: recent_credit(journeys),
    latest_journeys: ended[max(0, ended.size - journeys_listed)..].reversed()
      .map(it => journey_row(editions, it)),
    past_runs: history.runs.filter(it => it.run.status() is not :under_way).reversed().map(run_row),
    under_way: title_under_way(history, editions),
    assigned: assigned.map(ends => NextJourney {
      ends,
      title: ends.title(roads),
      has_route: routing.has_route(roads, ends),
    }),
    roads,
  }
}

// The ones that she most needs to work on come first.
fn junction_progress(
  ended: [Journey],
  known: Knowledge,
  edit today: Atlas,
) -> List<JunctionProgress> {
  proved require known.is_true_to(ended, today.roads)
  claim identical(today.roads, old today.roads)
  claim are_true_to(result, ended, today.roads)

  rows = today.junctions_to_learn().map(id => {
    (details, record) = (copy today.roads.junctions[id].details, known.of(id))
    JunctionProgress {
      id,
      name: details.name,
      landmark: details.landmark,
      standing: known.standing(id),
      missed_for: known.missed_for(id),
      right: record.right,
      missed: record.missed,
      lost: record.lost,
    }
  })

  rows.sorted_by(row => (Int(row.standing), -row.lost, row.name.lower_ascii()))
}

pub fn round_progress(
  rounds: [SavedRound],
  ended: [Journey],
  misses: [Miss],
  edit today: Atlas,
) -> List<RoundProgress> {
  proved require every miss: Miss { misses.has(miss) == miss.is_due(ended, today.roads) }
  claim identical(today.roads, old today.roads)
  claim are_true_to_rounds(result, rounds, ended, today.roads)

  legs = rounds.flat_map(it => it.round.legs())
  learned = readiness.learned_among(legs, ended, misses, edit today)
  blocked = Set.of(today.without_a_route(legs))
  var rows = List<RoundProgress>()
  for i, saved in rounds {
    invariant are_true_to_rounds(rows, rounds[..i], ended, today.roads)

    prove every leg in saved.round.legs() { legs.has(leg) }
    row = round_row(saved, learned, blocked)
    prove row.is_true_to(saved, ended, today.roads)
    rows.push(row)
  }

  rows
}

fn round_row(saved: SavedRound, learned: Set<Leg>, blocked: Set<Leg>) -> RoundProgress {
  legs = saved.round.legs()
  RoundProgress {
    id: saved.id,
    name: saved.round.name,
    leg_count: legs.size,
    left: legs.filter(leg => not learned.has(leg)),
    is_blocked: legs.any(leg => blocked.has(leg)),
  }
}

// The average over her last few journeys, rounded down. One that she gave up counts as 0, so that
// giving up a bad journey can't flatter it.
pub fn recent_credit(ended: [Journey]) -> Int? {
  recent = ended[max(0, ended.size - journeys_averaged)..]
  if recent.is_empty() { return none }
  recent.sum(journey => journey.credit() else 0) / recent.size
}

fn journey_row(editions: Editions, saved: SavedJourney) -> ResultRow {
  journey = saved.journey
  ResultRow {
    id: saved.id,
    leg: saved.leg,
    title: title_of(editions, journey),
    began: journey.began,
    minutes: journey.minutes(),
    lost: journey.lost(),
    credit: journey.credit(),
  }
}

fn run_row(saved: SavedRun) -> ResultRow {
  run = saved.run
  ResultRow {
    id: saved.id,
    leg: none,
    title: run.round.name,
    began: run.began,
    minutes: run.minutes(),
    lost: run.lost(),
    credit: run.credit(),
  }
}

fn title_under_way(history: DriverHistory, editions: Editions) -> Text? {
  if history.run_under_way() is some(run) { return Text(run.round.name) }
  saved = try history.journeys.first_where(it => it.journey.status() is :under_way)
  title_of(editions, saved.journey)
}

// This has the names that its junctions had when it began.
fn title_of(editions: Editions, journey: Journey) -> Text {
  editions.read(journey.edition, roads => journey.errand.leg().title(roads))
    else panic("a journey's edition is saved with it")
}
