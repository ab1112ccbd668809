// Signing in, and a user's own account.
import calls
import unicode
import server/backend { Password, Session, User }
import ./roles
import ./state { database, State }

pub type UserName = state.UserName

pub fn name_of(db: State, user_id: Str) -> Text { db.names.get(user_id) else "" }

pub fn is_taken(db: State, name: Str) -> Bool {
  db.names.count_by(it => it.name, unicode.name_key(name)) > 0
}

// An account can always keep its own name, even one that it shared before that was refused.
pub fn give_name(edit db: State, user_id: Text, name: UserName) {
  is_own = db.names.get(user_id) is some(own) and unicode.name_key(own) == unicode.name_key(name)
  if is_taken(db, name) and not is_own {
    fail calls.invalid("Someone else has that name.", field: "name")
  }

  db.names.put(user_id, name)
}

export query my_name(user: User, db: State) -> UserName {
  db.names.get(user.id) else fail calls.not_found()
}

export query is_cataloger(user: User) -> Bool { roles.is_cataloger(user.role) }

// Every account sees the shop's stock and its customers, so a cataloger invites each of them.
export mutation join(name: UserName, email: Text, password: Password, code: Text?) by anyone {
  _ = (name, email, password, code)  // A call that gave these would otherwise be called malformed.
  fail calls.forbidden("You need an invitation to join.")
}

export mutation sign_in(edit session: Session, email: Text, password: Password) by anyone {
  safe to repeat

  backend.sign_in(edit session, email, password, database)
}

export mutation change_password(
  edit session: Session,
  user: User,
  old_password: Password,
  new_password: Password,
) {
  backend.change_password(edit session, user, old_password, new_password, database, (_, _) => {})
}
