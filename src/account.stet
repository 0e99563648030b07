// Signing in, and a user's own account.
import calls
import server/backend { Password, Session, User }
import ./roles { Role }
import ./state { database, State }

pub type UserName = state.UserName

export query my_name(user: User, db: State) -> Text { db.name_of(user, user.id) }

export query is_staff(user: User) -> Bool { state.is_staff(user) }
export query is_admin(user: User) -> Bool { user.role >= Role.admin.rank() }

// What a team measures tells its rivals what it's working on, so everyone has to be invited. The
// page never calls this, and it's only here to tell a stranger why they can't join.
export mutation join(
  edit _session: Session,
  name: UserName,
  email: Text,
  password: Password,
  code: Text?,
) by anyone {
  safe to repeat

  _ = (name, email, password, code)  // Without these names, a call would be refused as malformed.
  fail calls.forbidden("You need an invitation to join.")
}

export mutation sign_in(edit session: Session, email: Text, password: Password) by anyone {
  safe to repeat

  backend.sign_in(edit session, email, password, database)
}

export mutation change_password(
  edit session: Session,
  user: User,
  old_password: Password,
  new_password: Password,
) {
  backend.change_password(edit session, user, old_password, new_password, database, (_, _) => {})
}
