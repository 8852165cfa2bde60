// Joining, signing in, and a user's own account.
import calls
import unicode
import server/backend { Password, Session, User }
import ./account_mail
import ./rows
import ./state { database, State }

pub type UserName = rows.UserName

export query my_name(user: User, db: State) -> Text { db.person(user.id).name }

// The page calls this twice: the first call mails a code, and the second brings it. Without that, a
// stranger could take someone's address, and with it their invitations.
export mutation join(
  edit session: Session,
  name: UserName,
  email: Text,
  password: Password,
  code: Text?,
) by anyone {
  safe to repeat

  account_mail.check_can_send()
  if has_false_capital(email) {
    fail calls.invalid("Type your address in lower case.", field: "email")
  }

  backend.sign_up_with_code(edit session, email, password, code, database, (draft, user) => {
    draft.state.people.insert(user.id, rows.Person { name, email: unicode.lower(user.name) })
  })
}

// Invitations go by an address's lower case. That turns the Kelvin sign into a plain k, so a code
// that was mailed to a look-alike of kim@example.com would earn Kim's invitations.
fn has_false_capital(address: Str) -> Bool {
  unicode.upper(unicode.lower(address)) != unicode.upper(address)
}

export mutation sign_in(edit session: Session, email: Text, password: Password) by anyone {
  safe to repeat

  backend.sign_in(edit session, email, password, database)
}

export mutation change_password(
  edit session: Session,
  user: User,
  old_password: Password,
  new_password: Password,
) {
  backend.change_password(edit session, user, old_password, new_password, database, (_, _) => {})
}
