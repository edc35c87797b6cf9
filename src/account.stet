// Signing in, and a member's own name and password.
import calls { Edit }
import server/backend { Password, Session, User }
import ./roles { Role }
import ./state { database, State }

pub type UserName = state.UserName

pub fn name_of(db: State, user_id: Str) -> UserName { db.names.get(user_id) else "Someone" }

export query my_name(user: User, db: State) -> UserName { name_of(db, user.id) }

export mutation rename(user: User, edit db: State, change: Edit<UserName>) -> UserName {
  name = change.over(name_of(db, user.id))
  db.names.put(user.id, name)
  name
}

export query is_committee(user: User) -> Bool { user.role >= Role.committee.rank() }
export query is_admin(user: User) -> Bool { user.role >= Role.admin.rank() }

// A second account would be a second vote, so the only way in is `people.invite`. No screen calls
// this, and it's only here to tell a caller so.
// allow(unread): a call is only refused in these words if its arguments fit these parameters.
export mutation join(
  edit session: Session,
  name: UserName,
  email: Text,
  password: Password,
  code: Text?,
) by anyone {
  safe to repeat

  fail calls.forbidden("You need an invitation to join.")
}

export mutation sign_in(edit session: Session, email: Text, password: Password) by anyone {
  safe to repeat

  backend.sign_in(edit session, email, password, database)
}

export mutation change_password(
  edit session: Session,
  user: User,
  old_password: Password,
  new_password: Password,
) {
  backend.change_password(edit session, user, old_password, new_password, database, (_, _) => {})
}
