// Joining, signing in, and a user's own account.
import calls
import error
import unicode
import server/backend { Password, Session, User }
import ../share/joining { anyone_may_join }
import ./account_mail
import ./roles { Role }
import ./state { database, name_key, State }

pub type UserName = state.UserName

// Every name that's shown comes from here. What only sets the direction of text is left out, or
// U+202E and "nimdA" would be drawn as "Admin".
pub fn name_of(db: State, user_id: Str) -> Text {
  saved: Text = db.names.get(user_id) else ""
  unicode.split_where(saved, sets_direction).join("")
}

fn sets_direction(c: Char) -> Bool {
  c is '\u{61c}' | '\u{200e}' | '\u{200f}' | '\u{202a}'..='\u{202e}' | '\u{2066}'..='\u{2069}'
}

const admin_name = "Admin"

// UserName can't require this, since an earlier release saved names that have no letter or digit.
fn check_readable(name: Str) {
  if name_key(name).is_empty() {
    fail error.with_field(error.bad_request("A name needs at least one letter or digit."), "name")
  }
}

// Gives an account the name that was typed for it, in place of any that it had.
pub fn give_name(edit db: State, user_id: Str, name: UserName) {
  // It keeps its own, even one that wouldn't be given today.
  if db.names.get(user_id) == name { return }

  check_readable(name)
  db.names.remove(user_id)
  if db.count_named(name) > 0 or name_key(name) == name_key(admin_name) {
    fail error.with_field(error.bad_request("That name is taken. Choose another."), "name")
  }

  db.names.insert(user_id, name)
}

// Returns the first of "Admin", "Admin 2" and so on that nobody has.
pub fn free_admin_name(db: State) -> UserName {
  var name: UserName = admin_name, number = 1
  while db.count_named(name) > 0 {
    number += 1
    name = "{admin_name} {number}"
  }

  name
}

export query my_name(user: User, db: State) -> Text { name_of(db, user.id) }

export query is_staff(user: User) -> Bool { user.role >= Role.staff.rank() }
export query is_admin(user: User) -> Bool { user.role >= Role.admin.rank() }

// The page calls this twice: the first call mails a code, and the second brings it. Without that, a
// stranger could take someone's address, and be given their records by staff who go by it. The
// function that's passed last runs in the transaction that adds the user. It can refuse them or
// save rows.
export mutation join(
  edit session: Session,
  name: UserName,
  email: Text,
  password: Password,
  code: Text?,
) by anyone {
  safe to repeat

  if not anyone_may_join { fail calls.forbidden("You need an invitation to join.") }
  account_mail.check_can_send()
  check_readable(name)  // so that they needn't wait for a code to hear of it
  backend.sign_up_with_code(edit session, email, password, code, database, (draft, user) => {
    give_name(edit draft.state, user.id, name)
  })
}

export mutation sign_in(edit session: Session, email: Text, password: Password) by anyone {
  safe to repeat

  backend.sign_in(edit session, email, password, database)
}

export mutation change_password(
  edit session: Session,
  user: User,
  old_password: Password,
  new_password: Password,
) {
  backend.change_password(edit session, user, old_password, new_password, database, (_, _) => {})
}
