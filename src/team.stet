// What an owner sees of her drivers.
import calls
import fields
import server/backend { Staff, User }
import ../share/standing { Standing }
import ./access
import ./account
import ./atlas { Atlas }
import ./knowledge { Knowledge }
import ./progress { Progress, RoundProgress }
import ./roles
import ./state { database, SavedRound, State }

pub data TeamDriver {
  id: Text,
  name: Text,
  is_invited: Bool,
  known: Int,
  missed: Int,
  journey_count: Int,
  recent_credit: Int?,
  last_set_out: Moment?,
  standings: List<Standing>,    // in the order of the team's junctions
  rounds: List<RoundProgress>,  // the same rounds for every driver, in one order
}

// `known_by` and `missed_by` count drivers.
pub data TeamJunction {
  id: Text,
  name: Text,
  known_by: Int,
  missed_by: Int,
  standings: List<Standing>,
}

pub TeamDriver is fields.Fields
pub TeamJunction is fields.Fields

// A junction's standings are in the order of `drivers`.
pub data Team { drivers: List<TeamDriver>, junctions: List<TeamJunction> }

// Drivers who have been disabled are left out.
export query overview(staff: Staff) -> Team {
  db = database.state()
  roads = db.road_map()
  var today = Atlas(roads)
  junction_ids = today.junctions_to_learn()
  rounds = db.rounds_by_name()
  drivers = database.members()
    .list().items
    .filter(member => roles.with_rank(member.role) is :driver and not member.disabled)
    .map(
      member => summary(
        db,
        User.of_staff(staff),
        member.id,
        member.invited,
        junction_ids,
        rounds,
        edit today,
      )
    )
    .sorted_by(driver => driver.name.lower_ascii())

  var junctions = List<TeamJunction>()
  for i, id in junction_ids {
    standings = drivers.map(driver => driver.standings[i])
    junctions.push(TeamJunction {
      id,
      name: roads.junction_name(id),
      known_by: standings.count(it => it is :known),
      missed_by: standings.count(it => it is :missed),
      standings,
    })
  }

  Team { drivers, junctions }
}

fn summary(
  db: State,
  user: User,
  id: Str,
  is_invited: Bool,
  junction_ids: [Text],
  rounds: [SavedRound],
  edit today: Atlas,
) -> TeamDriver {
  proved require today.roads == db.road_map()

  spec journeys = access.history_of(db, user, id).journeys
    .map(saved => saved.journey)
    .filter(it => it.status() is not :under_way)
  claim result.standings
    == junction_ids.map(junction => knowledge.standing_from(journeys, today.roads, junction))
  claim progress.are_true_to_rounds(result.rounds, rounds, journeys, today.roads)
  claim identical(today.roads, old today.roads)
  claim result.journey_count == journeys.size
  claim result.last_set_out
    == if access.runs_of(db, user, id).first_where(it => it.run.status() is :under_way)
        is some(running) {
          some(running.run.began)
        } else {
          access.history_of(db, user, id).journeys.last()?.journey.began
        }

  history = access.history_of(db, user, id)
  ended = history.journeys.map(saved => saved.journey).filter(it => it.status() is not :under_way)
  known = Knowledge(ended, edit today)
  standings = junction_ids.map(junction => known.standing(junction))
  TeamDriver {
    id,
    name: account.name_of(db, id),
    is_invited,
    known: standings.count(it => it is :known),
    missed: standings.count(it => it is :missed),
    journey_count: ended.size,
    recent_credit: progress.recent_credit(ended),
    last_set_out: match history.run_under_way() {
      some(run) => run.began
      none => history.journeys.last()?.journey.began
    },
    standings,
    rounds: progress.round_progress(rounds, ended, known.misses, edit today),
  }
}

export query driver(staff: Staff, db: State, id: Text) -> Progress {
  claim if succeeds { result.roads == db.road_map() }
  claim if succeeds {
    result.is_true_to(access.history_of(db, User.of_staff(staff), id), db.rounds_by_name())
  }

  if not db.names.has(id) { fail calls.not_found("There's no such driver.") }
  progress.progress_of(db, User.of_staff(staff), id)
}
