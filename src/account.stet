// Signing in, and a user's own account. A newcomer gets one by an invitation, in people.stet.
import calls
import error
import server/backend { Password, Session, User }
import ./naming
import ./roles { Role }
import ./state { database, State }

pub type UserName = state.UserName

pub fn name_of(db: State, user_id: Str) -> Text { db.names.get(user_id) else "" }

// The log shows a run under its crew's name, so a newcomer can't have one that looks like
// another's. Someone who is invited again keeps the name that they have.
pub fn objection_to(db: State, name: Str, user_id: Str) -> error.Sentence? {
  if db.names.get(user_id) == name { return none }
  if not naming.is_visible(name) { return naming.has_invisible }
  if db.is_name_taken(name, user_id) { name_is_taken } else { none }
}

const name_is_taken = "Another crew has that name. Choose one that tells you apart."

export query my_name(user: User, db: State) -> Text { name_of(db, user.id) }

export query is_supervisor(user: User) -> Bool { user.role >= Role.supervisor.rank() }
export query is_admin(user: User) -> Bool { user.role >= Role.admin.rank() }

// Nobody joins by themselves. Only an earlier release's page calls this, and it's told why not.
export mutation join(
  edit _session: Session,
  name: UserName,
  email: Text,
  password: Password,
  code: Text?,
) by anyone {
  safe to repeat

  _ = (name, email, password, code)  // A caller sends these by name, so they have to stay.
  fail calls.forbidden("You need an invitation to join.")
}

export mutation sign_in(edit session: Session, email: Text, password: Password) by anyone {
  safe to repeat

  backend.sign_in(edit session, email, password, database)
}

export mutation change_password(
  edit session: Session,
  user: User,
  old_password: Password,
  new_password: Password,
) {
  backend.change_password(edit session, user, old_password, new_password, database, (_, _) => {})
}
