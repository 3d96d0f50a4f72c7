// Signing in, and a user's own account.
import calls
import server/backend { Password, Session, User }
import ./roles { Role }
import ./state { database, State }

pub type UserName = state.UserName

pub fn name_of(db: State, user_id: Str) -> Text { db.names.get(user_id) else "" }

pub data Me { name: Text, role: Role }

pub fn Me.of(db: State, user: User) -> Me {
  Me { name: name_of(db, user.id), role: roles.with_rank(user.role) }
}

// Gives none to a visitor who hasn't signed in.
export query me(user: User?, db: State) -> Me? by anyone { user.map(it => Me.of(db, it)) }

// The wardens' screens wait for this, since most of what they show is public.
export query check_is_warden(user: User) {
  if user.role < Role.warden.rank() { fail calls.forbidden("Only a warden can open this page.") }
}

export query my_name(user: User, db: State) -> Text { name_of(db, user.id) }

// Nobody joins by themselves, and the page never calls this. It only tells a stranger so.
export mutation join(
  edit _session: Session,
  name: UserName,
  email: Text,
  password: Password,
  code: Text?,
) by anyone {
  safe to repeat

  _ = (name, email, password, code)
  fail calls.forbidden("You need an invitation to join.")
}

export mutation sign_in(edit session: Session, email: Text, password: Password) by anyone {
  safe to repeat

  backend.sign_in(edit session, email, password, database)
}

export mutation change_password(
  edit session: Session,
  user: User,
  old_password: Password,
  new_password: Password,
) {
  backend.change_password(edit session, user, old_password, new_password, database, (_, _) => {})
}
