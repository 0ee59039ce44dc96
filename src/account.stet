// Joining, signing in, and a user's own account.
import calls
import server/backend { Password, Session, User }
import server/members { Member }
import ../share/joining { anyone_may_join }
import ./access
import ./account_mail
import ./state { database, State }

pub type UserName = state.UserName

pub fn name_of(db: State, user_id: Str) -> Text { db.names.get(user_id) else "" }

// Someone as other people see them.
pub data Player { key id: Text, name: Text }

pub fn player(db: State, id: Str) -> Player { Player { id, name: name_of(db, id) } }

// Someone as a director sees them when choosing between people, since names can be equal.
pub data Contact { key id: Text, name: Text, email: Text }

pub fn contact(db: State, member: Member) -> Contact {
  Contact { id: member.id, name: name_of(db, member.id), email: member.name }
}

pub data Me { id: Text, name: Text, has_address: Bool, is_director: Bool, is_admin: Bool }

export query me(user: User, db: State) -> Me {
  Me {
    id: user.id,
    name: name_of(db, user.id),
    has_address: db.addresses.has(user.id),
    is_director: access.is_director(user),
    is_admin: access.is_admin(user),
  }
}

// The page calls this twice: the first call mails a code, and the second brings it. Without that, a
// stranger could take someone's address, and be given their records by a director who goes by it.
// The function that's passed last runs in the transaction that adds the user. It can refuse them or
// save rows.
export mutation join(
  edit session: Session,
  name: UserName,
  email: Text,
  password: Password,
  code: Text?,
) by anyone {
  safe to repeat

  if not anyone_may_join { fail calls.forbidden("You need an invitation to join.") }
  account_mail.check_can_send()
  backend.sign_up_with_code(edit session, email, password, code, database, (draft, user) => {
    draft.state.names.insert(user.id, name)
  })
}

export mutation sign_in(edit session: Session, email: Text, password: Password) by anyone {
  safe to repeat

  backend.sign_in(edit session, email, password, database)
}

export mutation change_password(
  edit session: Session,
  user: User,
  old_password: Password,
  new_password: Password,
) {
  backend.change_password(edit session, user, old_password, new_password, database, (_, _) => {})
}
