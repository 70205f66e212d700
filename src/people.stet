// What owners do to other people's accounts. They can demote or disable each other, but nobody can
// change their own, so an owner is always left.
//
// Nothing here sets a password or an address, since whoever can do that can sign in as anyone, and
// read what's private to them. People choose their own passwords, by a link that's mailed to them.
import server/backend { After, Staff, Tx }
import server/members
import server/password_reset
import ./account
import ./account { UserName }
import ./account_mail
import ./roles
import ./roles { Role }
import ./state { database, State }

// If the role went to whoever joined first, a stranger could take over a new server. If no owner
// can sign in, a new ADMIN_EMAIL adds another, who can then disable the old ones.
pub fn add_first_owner() {
  members.add_admin_from_env_with(
    "ADMIN_EMAIL",
    "ADMIN_PASSWORD",
    database,
    Role.owner.rank(),
    (draft, owner) => { draft.state.names.insert(owner.id, "Owner") },
  )
}

pub data Person {
  key id: Text,
  name: Text,
  email: Text,
  role: Role,
  is_invited: Bool,
  is_disabled: Bool,
  may_change: Bool,
}

export query list(staff: Staff) -> List<Person> {
  database.members().list().items.map(member => Person {
    id: member.id,
    name: account.name_of(database.state(), member.id),
    email: member.name,
    role: roles.with_rank(member.role),
    is_invited: member.invited,
    is_disabled: member.disabled,
    may_change: member.id != staff.id,
  })
}

// Adds a member, and mails them a link. Until they've used it, inviting them again sends a new one.
// Checking the mail settings needs a port, which a transaction can't use. So this returns `After`,
// and Invitation's `save` is the transaction.
export mutation invite(_: Staff, name: UserName, email: Text, role: Role) -> After<Invitation, ()> {
  account_mail.check_can_send()
  After(Invitation { name, email, role })
}

data Invitation { name: UserName, email: Text, role: Role }

Invitation is backend.Change {
  fn save(self, staff: Staff, edit db: State, edit tx: Tx) {
    member = password_reset.invite(edit tx, @email, members.as_staff(staff), database)
    members.set_role(edit tx, member.id, @role.rank(), members.as_staff(staff), database)
    db.names.put(member.id, @name)
    db.invited_by.put(member.id, tx.user_id)
  }
}

// Removes someone who hasn't accepted, which ends their link and frees their address.
export mutation withdraw(staff: Staff, edit db: State, edit tx: Tx, id: Text) {
  claim if succeeds {
    db.names.row(id) is none and db.assignments.row(id) is none and db.lessons.row(id) is none
  }

  remove_invited(staff, edit db, edit tx, id)
}

fn remove_invited(staff: Staff, edit db: State, edit tx: Tx, id: Str) {
  members.withdraw_invitation(edit tx, id, members.as_staff(staff), database)
  db.names.remove(id)
  db.assignments.remove(id)
  db.lessons.remove(id)
  db.invited_by.remove(id)
}

// An owner who leaves could otherwise get back in by a spare address. Returns how many there were.
fn withdraw_all_from(staff: Staff, edit db: State, edit tx: Tx, sender_id: Str) -> Int {
  claim if succeeds { has_withdrawn(old db, db, sender_id) }

  invited_ids = db.invited_by.all().keys().filter(id => db.invited_by.get(id) == sender_id)
  for i, id in invited_ids {
    invariant every other: Text {
      is_gone = invited_ids[..i].has(other)
      db.invited_by.row(other) == (if is_gone { none } else { (old db).invited_by.row(other) })
        and db.names.row(other) == if is_gone { none } else { (old db).names.row(other) }
    }

    remove_invited(staff, edit db, edit tx, id)
  }

  invited_ids.size
}

// Returns how many of their invitations were withdrawn.
export mutation set_role(staff: Staff, edit db: State, edit tx: Tx, id: Text, role: Role) -> Int {
  claim if succeeds {
    has_withdrawn(old db, db, if role is :driver { id } else { none })
  }

  members.set_role(edit tx, id, role.rank(), members.as_staff(staff), database)
  if role is :owner { 0 } else { withdraw_all_from(staff, edit db, edit tx, id) }
}

// For someone who has left. They're signed out and can't sign in, and their rows stay. Returns how
// many of their invitations were withdrawn.
export mutation set_disabled(
  staff: Staff,
  edit db: State,
  edit tx: Tx,
  id: Text,
  is_disabled: Bool,
) -> Int {
  claim if succeeds {
    has_withdrawn(old db, db, if is_disabled { id } else { none })
  }

  if is_disabled {
    members.disable(edit tx, id, members.as_staff(staff), database)
    withdraw_all_from(staff, edit db, edit tx, id)
  } else {
    members.enable(edit tx, id, members.as_staff(staff), database)
    0
  }
}

// Whether everyone who was waiting on an invitation from this sender has gone, and nobody else has.
spec fn has_withdrawn(before: State, after: State, sender_id: Text?) -> Bool {
  every id: Text {
    if sender_id is not none and before.invited_by.row(id) == sender_id {
      after.invited_by.row(id) is none and after.names.row(id) is none
    } else {
      after.invited_by.row(id) == before.invited_by.row(id)
        and after.names.row(id) == before.names.row(id)
    }
  }
}
