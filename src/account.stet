// Signing in, and a user's own account.
import calls { Edit }
import error
import server/backend { Password, Session, User }
import ./roles
import ./state { database, State }

pub type UserName = state.UserName

pub fn name_of(db: State, user_id: Str) -> Text { db.names.get(user_id) else "" }

pub fn set_name(edit db: State, user_id: Str, name: UserName) {
  if db.is_name_taken(name, user_id) {
    fail error.bad_request("Someone on the team already has that name. Add an initial.")
  }

  db.names.put(user_id, name)
}

pub data Profile { name: UserName, is_head: Bool }

export query me(user: User, db: State) -> Profile {
  name = db.names.get(user.id) else panic("every account is given a name")
  Profile { name, is_head: roles.is_head(user.role) }
}

export mutation rename(user: User, edit db: State, change: Edit<UserName>) -> UserName {
  name = change.over(me(user, db).name)
  set_name(edit db, user.id, name)
  name
}

// No screen calls this. It's here to tell a hand-made call that `people.invite` is the only way in.
// allow(unread): without its parameters, such a call would be told of an unknown field instead.
export mutation join(
  edit session: Session,
  name: UserName,
  email: Text,
  password: Password,
  code: Text?,
) by anyone {
  safe to repeat

  fail calls.forbidden("You need an invitation to join.")
}

export mutation sign_in(edit session: Session, email: Text, password: Password) by anyone {
  safe to repeat

  backend.sign_in(edit session, email, password, database)
}

export mutation change_password(
  edit session: Session,
  user: User,
  old_password: Password,
  new_password: Password,
) {
  backend.change_password(edit session, user, old_password, new_password, database, (_, _) => {})
}
