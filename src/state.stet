// What the server saves, and the rules that it follows. Rows are held in memory, and each change is
// synced to a log on disk before the reply is sent.
import unicode
import server/members
import server/saved_state
import server/store
import ../share/road_map { Junction, Lane, RoadMap }
import ./roles { Role }

pub type UserName = Text
  where not it.is_blank() and it.char_count() <= 100, "Enter a name of up to 100 characters."

pub data JunctionIndexes { name: store.Index<Text> }

pub JunctionIndexes is store.Indexes<Text, Junction> {
  fn add_keys(edit self, _id: Text, junction: Junction) {
    @name.add_unique(unicode.name_key(junction.details.name))
  }
}

pub data LaneIndexes { end: store.Index<Text> }

pub LaneIndexes is store.Indexes<Text, Lane> {
  fn add_keys(edit self, _id: Text, lane: Lane) {
    @end.add(lane.from)
    @end.add(lane.to)
  }
}

pub type State {
  pub names: store.Table<Text, UserName> = store.Table(),  // by user id
  pub junctions: store.Table<Text, Junction, store.InMemory, JunctionIndexes> = store.Table(),
  pub lanes: store.Table<Text, Lane, store.InMemory, LaneIndexes> = store.Table(),
}

pub State is store.Tables

// The map as it is now.
pub fn State.road_map(self) -> RoadMap {
  RoadMap { junctions: @junctions.all().to_map(), lanes: @lanes.all().to_map() }
}

pub const database = saved_state.Database<State>.new()

// Users sign in with an email address that they've shown is theirs. Their session is in a cookie.
pub const store_options: saved_state.Options = saved_state.Options {
  members: members.Options {
    token_transport: :cookie,
    names: :confirmed_emails,
    top_role: Role.owner.rank(),  // so that an owner who leaves can be removed by another
  },
}

pub State is saved_state.Stored {
  keeps_members = true
  keeps_jobs = true
  staff_role = Role.owner.rank()  // The lowest rank for an export that takes `Staff`.

  // This runs after every change, whichever mutation made it. If a rule is broken, nothing is
  // saved. state.tests breaks each one on purpose.
  fn rules(before: State, after: State, edit tx: saved_state.Tx) {
    State { names, junctions, lanes } = after
    is_owner = tx.role >= Role.owner.rank()

    only_own_name = names.all_changes(before.names, (member_id, _, _) => member_id == tx.user_id)
    tx.guard_rule("only an owner can set someone else's name", only_own_name or is_owner)

    is_same_map = junctions.all_changes(before.junctions, (_, _, _) => false)
      and lanes.all_changes(before.lanes, (_, _, _) => false)
    kept_map = tx.keeps_rule("only an owner changes the map", is_same_map or is_owner)
    proved require kept_map
  }

  // These are true of all the rows, and a new release tests them on the rows that it starts with.
  fn invariants(before: State, after: State, edit checks: saved_state.Checks) {
    State { junctions, lanes, .. } = after

    ends_exist = lanes.all_new_values(
      before.lanes,
      lane => (lane.from, lane.to),
      ((from, to)) => junctions.has(from) and junctions.has(to),
    )
    checks.guard_rule("both ends of a lane are on the map", ends_exist)

    no_lanes_left = junctions.all_changes(before.junctions, (id, _, _) => {
      junctions.has(id) or lanes.count_by(it => it.end, id) == 0
    })

    checks.guard_rule("a junction's lanes are removed with it", no_lanes_left)
  }
}
