// Signing in, and a user's own account. Nobody joins by themselves, since a lead invites each
// person.
import calls { Edit }
import server/backend { Password, Session, User }
import ../share/spelling
import ./access { Action }
import ./model/correction { Author }
import ./roles { Role }
import ./state { database, State }

pub type UserName = state.UserName

pub fn name_of(db: State, user_id: Str) -> UserName {
  db.names.get(user_id) else "A former colleague"
}

pub fn author_name(db: State, author: Author) -> Text {
  match author {
    :member(id) => name_of(db, id)
    :sample(name) => name
  }
}

// `allowed` tells the page which buttons to offer.
pub data Me { name: UserName, role: Role, allowed: List<Action> }

export query me(user: User, db: State) -> Me {
  Me {
    name: name_of(db, user.id),
    role: roles.with_rank(user.role),
    allowed: Action.all.filter(action => access.may(user.role, action)),
  }
}

// Corrections are shown under their reviewer's name, so nobody may take a colleague's.
pub fn set_name(edit db: State, user_id: Str, name: UserName) {
  if is_taken(db, user_id, name) { fail calls.invalid("A colleague already has that name.") }
  db.names.put(user_id, name)
}

pub fn is_taken(db: State, user_id: Str, name: Str) -> Bool {
  key = spelling.name_key(name)
  db.names.all().to_list().any(((id, taken)) => id != user_id and spelling.name_key(taken) == key)
}

export mutation rename(user: User, edit db: State, name: Edit<UserName>) -> UserName {
  new_name = name.over(name_of(db, user.id))
  set_name(edit db, user.id, new_name)
  new_name
}

export mutation sign_in(edit session: Session, email: Text, password: Password) by anyone {
  safe to repeat

  backend.sign_in(edit session, email, password, database)
}

export mutation change_password(
  edit session: Session,
  user: User,
  old_password: Password,
  new_password: Password,
) {
  backend.change_password(edit session, user, old_password, new_password, database, (_, _) => {})
}
