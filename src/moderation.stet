// Staff hide spam and abuse. What's hidden stays saved, so no trail is broken and it can be undone.
import server/backend { Staff, User }
import ./access
import ./state { Poster, State, Tip }

export mutation set_poster_hidden(staff: Staff, edit db: State, id: Text, is_hidden: Bool) {
  saved = access.poster(db, User.of_staff(staff), id, :moderate)
  db.posters.put(id, Poster { ..saved, is_hidden })
}

export mutation set_tip_hidden(
  staff: Staff,
  edit db: State,
  id: Text,
  number: Int,
  is_hidden: Bool,
) {
  saved = access.tip(db, User.of_staff(staff), id, number, :moderate)
  db.tips.put((id, number), Tip { ..saved, is_hidden })
}
