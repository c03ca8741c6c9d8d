// Joining, signing in, and a user's own account. privacy.stet can't call an export that takes a
// Session, so each of those claims instead that it doesn't fetch the State.
import calls
import server/backend { Password, Session, Tx, User }
import server/saved_state
import ./access
import ./account_mail
import ./roles { Role }
import ./state { database, State }
import ./visible { is_visible }

pub type UserName = state.UserName

pub fn name_of(db: State, user_id: Str) -> Text { db.names.get(user_id) else "" }

pub fn check_name(name: UserName) {
  if not is_visible(name) {
    fail calls.invalid("Enter a name of up to 100 characters.", field: "name")
  }
}

pub fn is_disabled(tx: Tx, user_id: Str) -> Bool { tx.members.get(user_id)?.disabled == true }

// `is_purchaser` is true for an admin too.
pub data Me { name: Text, role: Role, is_purchaser: Bool }

export query me(user: User, db: State) -> Me {
  Me {
    name: name_of(db, user.id),
    role: roles.with_rank(user.role),
    is_purchaser: access.is_purchaser(user),
  }
}

// The page calls this twice: the first call mails a code, and the second brings it. Without that, a
// stranger could take someone's address, and be given their records by purchasers who go by it. The
// function that's passed last runs in the transaction that adds the user. It can refuse them or
// save rows.
export mutation join(
  edit session: Session,
  name: UserName,
  email: Text,
  password: Password,
  code: Text?,
) by anyone {
  safe to repeat

  claim never uses saved_state.Database.state

  check_name(name)
  account_mail.check_can_send()
  backend.sign_up_with_code(edit session, email, password, code, database, (draft, user) => {
    draft.state.names.insert(user.id, name)
  })
}

export mutation sign_in(edit session: Session, email: Text, password: Password) by anyone {
  safe to repeat

  claim never uses saved_state.Database.state

  backend.sign_in(edit session, email, password, database)
}

export mutation change_password(
  edit session: Session,
  user: User,
  old_password: Password,
  new_password: Password,
) {
  claim never uses saved_state.Database.state

  backend.change_password(edit session, user, old_password, new_password, database, (_, _) => {})
}
