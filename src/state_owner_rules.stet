// The rules for what an owner keeps: people, the map, rounds and the journeys that she sets.
part of state

fn is_by_owner(tx: saved_state.Tx) -> Bool { tx.role >= Role.owner.rank() }

// ## People

fn people_rules(before: State, after: State, edit tx: saved_state.Tx) {
  State { names, invited_by, .. } = after
  is_owner = is_by_owner(tx)

  only_own_name = names.all_changes(before.names, (member_id, _, _) => member_id == tx.user_id)
  tx.guard_rule("only an owner can set someone else's name", only_own_name or is_owner)

  names_true_sender = invited_by.all_changes(before.invited_by, (_, _, sender_id) => {
    sender_id is none or (sender_id == tx.user_id and is_owner)
  })

  kept_senders =
    tx.keeps_rule("an invitation is saved as from the owner who sent it", names_true_sender)
  proved require kept_senders

  // Accepting an invitation is a change that's made for the person invited.
  may_get_in = before.invited_by.get(tx.user_id) is not some(sender_id)
    or is_active_owner(tx.members, sender_id)
  tx.guard_rule("nobody gets in on a former owner's invitation", may_get_in)
}

fn is_active_owner(everyone: members.Members, id: Str) -> Bool {
  everyone.get(id) is some(member) and member.role >= Role.owner.rank() and not member.disabled
}

// ## The map

fn map_rules(before: State, after: State, edit tx: saved_state.Tx) {
  State { junctions, lanes, .. } = after

  is_same_map = junctions.all_changes(before.junctions, (_, _, _) => false)
    and lanes.all_changes(before.lanes, (_, _, _) => false)
  kept_map = tx.keeps_rule("only an owner changes the map", is_same_map or is_by_owner(tx))
  proved require kept_map

  are_names_free = junctions.all_new_values(
    before.junctions,
    junction => junction.details.name,
    name => junctions.count_by(it => it.name, place_names.key(name)) == 1,
  )
  tx.guard_rule("no junction is given another's name", are_names_free)
}

fn map_invariants(before: State, after: State, edit checks: saved_state.Checks) {
  State { junctions, lanes, .. } = after

  ends_exist = lanes.all_new_values(
    before.lanes,
    lane => (lane.from, lane.to),
    ((from, to)) => junctions.has(from) and junctions.has(to),
  )
  kept_ends = checks.keeps_rule("both ends of a lane are on the map", ends_exist)
  proved require kept_ends

  no_lanes_left = junctions.all_changes(before.junctions, (id, _, _) => {
    junctions.has(id) or lanes.count_by(it => it.end, id) == 0
  })

  kept_lanes = checks.keeps_rule("a junction's lanes are removed with it", no_lanes_left)
  proved require kept_lanes
}

// ## Rounds, and who is down to learn them

fn round_rules(before: State, after: State, edit tx: saved_state.Tx) {
  State { rounds, lessons, .. } = after
  is_owner = is_by_owner(tx)

  are_same_rounds = rounds.all_changes(before.rounds, (_, _, _) => false)
  kept_rounds = tx.keeps_rule("only an owner changes the rounds", are_same_rounds or is_owner)
  proved require kept_rounds

  are_names_free = rounds.all_new_values(
    before.rounds,
    round => round.name,
    name => rounds.count_by(it => it.name, place_names.key(name)) == 1,
  )
  tx.guard_rule("no round is given another's name", are_names_free)

  are_same_lessons = lessons.all_changes(before.lessons, (_, _, _) => false)
  kept_lessons =
    tx.keeps_rule("only an owner puts a driver down to learn a round", are_same_lessons or is_owner)
  proved require kept_lessons
}

fn round_invariants(before: State, after: State, edit checks: saved_state.Checks) {
  State { junctions, rounds, lessons, .. } = after

  stops_exist = rounds.all_new_values(
    before.rounds,
    round => round.stops,
    stops => stops.all(id => junctions.has(id)),
  )
  checks.guard_rule("a round's stops are on the map", stops_exist)

  no_stops_left = junctions.all_changes(before.junctions, (id, _, _) => {
    junctions.has(id) or after.rounds_stopping_at(id).is_empty()
  })

  checks.guard_rule("a junction that's a stop isn't removed", no_stops_left)

  rounds_exist = lessons.all_new_values(before.lessons, id => id, id => rounds.has(id))
    and rounds.all_changes(before.rounds, (id, _, _) => {
      rounds.has(id) or lessons.count_by(it => it.round, id) == 0
    })

  checks.guard_rule("nobody is down to learn a round that's gone", rounds_exist)
}

// ## Journeys that an owner has set

fn assignment_rules(before: State, after: State, edit tx: saved_state.Tx) {
  State { assignments, .. } = after

  only_takes_own = assignments.all_changes(before.assignments, (driver_id, _, assignment) => {
    driver_id == tx.user_id and assignment is none
  })

  kept_assignments =
    tx.keeps_rule("only an owner sets a driver's journey", only_takes_own or is_by_owner(tx))
  proved require kept_assignments

  none_replaced =
    assignments.all_changes(before.assignments, (_, was, now) => { was is none or now is none })

  kept_waiting = tx.keeps_rule("a journey that's been set is never replaced", none_replaced)
  proved require kept_waiting
}
