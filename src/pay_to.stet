// How a member would like to be paid, such as a handle in a payment app.
import calls { Edit }
import server/backend { User }
import server/private_rows { Private }
import ../share/lead { Note }
import ./access
import ./state { State }

export query mine(user: User, db: State) -> Note { access.own_pay_to(db, user) else "" }

export mutation update(user: User, edit db: State, change: Edit<Note>) -> Note {
  claim identical(db, State { ..old db, pay_to: db.pay_to })

  note = change.over(access.own_pay_to(db, user) else "")
  db.pay_to.put(user.id, Private(user.id, copy note))
  note
}
