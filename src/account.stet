// Joining, signing in, and a user's own account.
import calls { Edit }
import error
import server/backend { Password, Session, User }
import ../share/joining { anyone_may_join }
import ./access
import ./account_mail
import ./names
import ./roles { Role }
import ./state { database, State }

pub type UserName = state.UserName

pub fn name_of(db: State, user_id: Str) -> Text { db.names.get(user_id) else "" }

// Someone can keep the name that they have, even if it would be refused now.
pub fn set_name(edit db: State, user_id: Text, name: UserName) {
  if db.names.get(user_id) == name { return }
  db.names.put(user_id, name)
  check_new_name(db, name)
}

// Call this once the name has been given. The failure undoes that.
pub fn check_new_name(db: State, name: Str) {
  if names.flaw_in(name) is some(why) { fail error.bad_request("{why}") }
  if db.count_named(name) > 1 {
    fail error.conflict("Someone else has that name. Try adding an initial.")
  }
}

pub data Driver { key id: Text, name: Text }

pub fn driver(db: State, id: Str) -> Driver { Driver { id, name: name_of(db, id) } }

pub data Me { name: UserName, role: Role }

export query me(user: User, db: State) -> Me {
  name = db.names.get(user.id) else fail calls.not_found()
  Me { name, role: roles.with_rank(user.role) }
}

// This isn't part of `me`, which every screen asks for, since it may read every log.
export query may_rename(user: User, db: State) -> Bool { access.may_rename_self(db, user) }

export mutation rename(user: User, edit db: State, name: Edit<UserName>) -> UserName {
  saved = db.names.get(user.id) else fail calls.not_found()
  if not access.may_rename_self(db, user) {
    fail calls.forbidden(
      "You're in a draw or a duel's log, so ask a supervisor to change your name."
    )
  }

  new_name = name.over(saved)
  set_name(edit db, user.id, new_name)
  new_name
}

// The page calls this twice: the first call mails a code, and the second brings it. Without that, a
// stranger could take someone's address, and be given a role by a supervisor who goes by it. The
// function that's passed last runs in the transaction that adds the user. It can refuse them or
// save rows.
export mutation join(
  edit session: Session,
  name: UserName,
  email: Text,
  password: Password,
  code: Text?,
) by anyone {
  safe to repeat

  if not anyone_may_join { fail calls.forbidden("You need an invitation to join.") }
  account_mail.check_can_send()
  backend.sign_up_with_code(edit session, email, password, code, database, (draft, user) => {
    draft.state.names.insert(user.id, name)
    check_new_name(draft.state, name)
  })
}

export mutation sign_in(edit session: Session, email: Text, password: Password) by anyone {
  safe to repeat

  backend.sign_in(edit session, email, password, database)
}

export mutation change_password(
  edit session: Session,
  user: User,
  old_password: Password,
  new_password: Password,
) {
  backend.change_password(edit session, user, old_password, new_password, database, (_, _) => {})
}
