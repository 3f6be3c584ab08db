// Staff hide spam and abuse. What's hidden stays saved, so no trail is broken and it can be undone.
import server/backend { Staff, Tx, User }
import ./access
import ./state { Poster, State, Tip }

export mutation set_poster_hidden(
  staff: Staff,
  edit db: State,
  edit tx: Tx,
  id: Text,
  is_hidden: Bool,
) {
  saved = access.poster(db, moderator(staff, tx), id, :moderate)
  db.posters.put(id, Poster { ..saved, is_hidden })
}

export mutation set_tip_hidden(
  staff: Staff,
  edit db: State,
  edit tx: Tx,
  id: Text,
  number: Int,
  is_hidden: Bool,
) {
  saved = access.tip(db, moderator(staff, tx), id, number, :moderate)
  db.tips.put((id, number), Tip { ..saved, is_hidden })
  if is_hidden { db.tip_hiders.put((id, tx.user_id), ()) }
}

// The rules are about `tx.user_id`, and their proofs don't otherwise know that it's the staff's id.
fn moderator(staff: Staff, tx: Tx) -> User {
  user = User.of_staff(staff)
  if user.id != tx.user_id { panic("a change is made for its caller") }
  user
}
