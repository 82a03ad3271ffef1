// Joining, signing in, and a user's own account.
import calls { Edit }
import error
import unicode
import server/backend { Password, Session, Tx, User }
import ../share/joining { anyone_may_join }
import ./account_mail
import ./roles { Role }
import ./state { database, State }

pub type UserName = state.UserName

pub fn name_of(db: State, user_id: Str) -> Text { db.names.get(user_id) else "" }

// Invited and disabled people have names too.
pub fn is_taken(db: State, name: Str) -> Bool {
  db.names.count_by(it => it.name_key, unicode.name_key(name)) > 0
}

// Anyone may keep or respell the name that they have, even if they share it.
pub fn set_name(edit db: State, user_id: Str, name: UserName) {
  is_theirs = db.names.get(user_id) is some(own) and unicode.name_key(own) == unicode.name_key(name)
  if is_taken(db, name) and not is_theirs {
    // A sign-up's change can't fail with `calls.invalid`, and this reaches the page in the same
    // way.
    fail error.bad_request("Someone already has that name. Add an initial or a surname.")
  }

  db.names.put(user_id, name)
}

export query my_name(user: User, db: State) -> Text { name_of(db, user.id) }

export mutation rename(edit db: State, edit tx: Tx, change: Edit<Text>) -> Text {
  name = UserName.of(change.over(name_of(db, tx.user_id)))
    else fail calls.invalid("Enter a name of up to 100 characters.")
  set_name(edit db, tx.user_id, name)
  name
}

export query is_organizer(user: User) -> Bool { user.role >= Role.organizer.rank() }
export query is_admin(user: User) -> Bool { user.role >= Role.admin.rank() }

// The page calls this twice: the first call mails a code, and the second brings it. Without that, a
// stranger could take someone's address, and be given their records by staff who go by it. The
// name is saved in the transaction that adds the user.
export mutation join(
  edit session: Session,
  name: UserName,
  email: Text,
  password: Password,
  code: Text?,
) by anyone {
  safe to repeat

  if not anyone_may_join { fail calls.forbidden("You need an invitation to join.") }
  account_mail.check_can_send()
  backend.sign_up_with_code(edit session, email, password, code, database, (draft, user) => {
    // Not before this, or a visitor with no code could find out who's in the pool.
    set_name(edit draft.state, user.id, name)
  })
}

export mutation sign_in(edit session: Session, email: Text, password: Password) by anyone {
  safe to repeat

  backend.sign_in(edit session, email, password, database)
}

export mutation change_password(
  edit session: Session,
  user: User,
  old_password: Password,
  new_password: Password,
) {
  backend.change_password(edit session, user, old_password, new_password, database, (_, _) => {})
}
