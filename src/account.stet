// Signing in, and a user's own account. People only get one by `people.invite`.
import calls
import unicode
import server/backend { Password, Session, User }
import ./access
import ./access { Duty }
import ./namesakes
import ./roles { Role }
import ./state { database, State }

pub type UserName = state.UserName

pub fn name_of(db: State, user_id: Str) -> Text { db.names.get(user_id) else "" }

// Finds someone else's spelling of the name, whether they're working, invited or disabled.
pub fn namesake(db: State, user_id: Str, name: Str) -> Text? {
  claim if result is none { db.is_name_free(user_id, name) }

  namesakes.find(db.names, user_id, name, it => Text(it))
}

// A clerk picks a driver by name. Someone who already shares theirs may keep it.
pub fn give_name(edit db: State, user_id: Str, name: UserName) {
  if namesakes.clash(db.names, user_id, name, it => Text(it)) is some(other) {
    fail calls.invalid(
      "There's already someone called {unicode.trim(other)}. Add a surname or an initial.",
      field: "name",
    )
  }

  db.names.put(user_id, name)
}

// The page goes by `duties` to choose what it offers, and never tests the role itself.
pub data Me { id: Text, name: Text, role: Role, duties: List<Duty>, has_been_charged: Bool }

export query me(user: User, db: State) -> Me {
  viewer = access.viewer(user)
  Me {
    id: user.id,
    name: name_of(db, user.id),
    role: viewer.role,
    duties: viewer.duties(),
    has_been_charged: access.has_been_charged(db, viewer),
  }
}

// The page never calls this. It's only here to tell whoever does that they can't join, whatever
// they send.
export mutation join(
  edit session: Session,
  name: UserName,
  email: Text,
  password: Password,
  code: Text?,
) by anyone {
  safe to repeat

  _ = (session, name, email, password, code)
  fail calls.forbidden("You need an invitation to join.")
}

export mutation sign_in(edit session: Session, email: Text, password: Password) by anyone {
  safe to repeat

  backend.sign_in(edit session, email, password, database)
}

export mutation change_password(
  edit session: Session,
  user: User,
  old_password: Password,
  new_password: Password,
) {
  backend.change_password(edit session, user, old_password, new_password, database, (_, _) => {})
}
