// Signing in, and a user's own account.
import calls { Edit }
import server/backend { Password, Session, Staff, User }
import ../share/roles { Role }
import ../share/words { Name, TypedName }
import ./state { database, State }

pub fn name_of(db: State, user_id: Str) -> Text { db.names.get(user_id) else "" }

pub fn put_name(edit db: State, user_id: Str, name: TypedName) {
  if db.is_name_taken(name, user_id) {
    fail calls.invalid("Someone else already has that name. If there are two, add an initial.")
  }

  db.names.put(user_id, name)
}

pub data Me { name: Name, role: Role }

export query me(user: User, db: State) -> Me {
  name = db.names.get(user.id) else panic("every account is added with a name")
  Me { name, role: roles.with_rank(user.role) }
}

// The first referee's account starts with no real name to sign with. Everyone else keeps the name
// that the referee invited them by, so that an operator can't sign as somebody else.
export mutation rename(referee: Staff, edit db: State, name: Edit<Name>) -> Name {
  new_name = name.over(db.names.get(referee.id) else panic("every account is added with a name"))
  put_name(edit db, referee.id, TypedName.of(new_name) else fail calls.invalid("Enter a name."))
  new_name
}

// The register names children, so the referee invites each person. The page never calls this, which
// tells anyone who does why they can't join.
export mutation join(name: TypedName, email: Text, password: Password, code: Text?) by anyone {
  safe to repeat

  _ = (name, email, password, code)  // A request with a field that isn't listed would get a 400.
  fail calls.forbidden("You need an invitation to join.")
}

export mutation sign_in(edit session: Session, email: Text, password: Password) by anyone {
  safe to repeat

  backend.sign_in(edit session, email, password, database)
}

export mutation change_password(
  edit session: Session,
  user: User,
  old_password: Password,
  new_password: Password,
) {
  backend.change_password(edit session, user, old_password, new_password, database, (_, _) => {})
}
