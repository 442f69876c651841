// Signing in, and a user's own account.
import calls { Edit }
import server/backend { Password, Session, User }
import ./access
import ./roles { Role }
import ./state { database, State }

pub type UserName = state.UserName

pub data Me { id: Text, name: UserName, is_bookkeeper: Bool, is_admin: Bool }

export query me(user: User, db: State) -> Me {
  Me {
    id: user.id,
    name: own_row(db, user).name,
    is_bookkeeper: access.is_bookkeeper(user),
    is_admin: user.role >= Role.admin.rank(),
  }
}

export mutation rename(user: User, edit db: State, name: Edit<UserName>) -> UserName {
  var person = own_row(db, user)
  person.name = name.over(person.name)
  check_name_is_free(db, person.name, user.id)
  db.people.put(user.id, person)
  person.name
}

fn own_row(db: State, user: User) -> state.Person {
  db.people.get(user.id) else panic("every account is given a name")
}

pub fn check_name_is_free(db: State, name: Str, own_id: Str) {
  others = db.namesakes(name, own_id)

  // An earlier release gave out the names of those who had left, and whoever got one may keep it.
  if others.any(other => other.has_left) and db.name_of(own_id) != name {
    fail calls.invalid(
      "That name belongs to someone who has left. Add a last name or an initial.",
      field: "name",
    )
  }

  if others.any(other => not other.has_left) {
    fail calls.invalid(
      "Someone here is already called that. Add a last name or an initial.",
      field: "name",
    )
  }
}

export mutation sign_in(edit session: Session, email: Text, password: Password) by anyone {
  safe to repeat

  backend.sign_in(edit session, email, password, database)
}

export mutation change_password(
  edit session: Session,
  user: User,
  old_password: Password,
  new_password: Password,
) {
  backend.change_password(edit session, user, old_password, new_password, database, (_, _) => {})
}
