// Signing in, and a user's own account. Nobody joins by themselves, since the map is the firm's.
import calls { Edit }
import server/backend { Password, Session, User }
import ./access
import ./state { database, State }

pub type UserName = state.UserName

pub fn name_of(db: State, user_id: Str) -> Text { db.names.get(user_id) else "" }

fn own_name(db: State, user: User) -> UserName {
  db.names.get(user.id) else panic("every account is added with a name")
}

pub data Me { name: UserName, is_owner: Bool }

export query me(user: User, db: State) -> Me {
  Me { name: own_name(db, user), is_owner: access.is_owner(user) }
}

export mutation rename(user: User, edit db: State, change: Edit<UserName>) -> UserName {
  name = change.over(own_name(db, user))
  db.names.put(user.id, name)
  name
}

export mutation sign_in(edit session: Session, email: Text, password: Password) by anyone {
  safe to repeat

  backend.sign_in(edit session, email, password, database)
}

export mutation change_password(
  edit session: Session,
  user: User,
  old_password: Password,
  new_password: Password,
) {
  backend.change_password(edit session, user, old_password, new_password, database, (_, _) => {})
}
