// Signing in, and a user's own account.
import calls
import server/backend { Password, Session, User }
import ./roles
import ./roles { Role }
import ./state { database, State }

pub type UserName = state.UserName

pub fn name_of(db: State, user_id: Str) -> Text { db.names.get(user_id) else "" }

export query my_name(user: User, db: State) -> Text { name_of(db, user.id) }

// What the header shows of whoever is signed in.
pub data Me { name: Text, is_planner: Bool }

export query me(user: User?, db: State) -> Me? by anyone {
  user.map(it => Me { name: name_of(db, it.id), is_planner: roles.is_planner(it.role) })
}

export query is_admin(user: User) -> Bool { user.role >= Role.admin.rank() }

// Everyone is invited, so the page never calls this. It's kept to tell a direct caller so.
export mutation join(
  edit _: Session,
  name: UserName,
  email: Text,
  password: Password,
  code: Text?,
) by anyone {
  safe to repeat

  _ = (name, email, password, code)  // Their names are the call's fields, so they can't be `_`.
  fail calls.forbidden("You need an invitation to join.")
}

export mutation sign_in(edit session: Session, email: Text, password: Password) by anyone {
  safe to repeat

  backend.sign_in(edit session, email, password, database)
}

export mutation change_password(
  edit session: Session,
  user: User,
  old_password: Password,
  new_password: Password,
) {
  backend.change_password(edit session, user, old_password, new_password, database, (_, _) => {})
}
