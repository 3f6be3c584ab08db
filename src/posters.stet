// What a seeker does with their own posters.
import calls { Edit, Seen }
import server/backend { Tx, User }
import ../share/details { Details }
import ./access
import ./news
import ./state { LastEdit, Poster, State }

// Returns the new poster's id.
export mutation post(user: User, edit db: State, edit tx: Tx, details: Details) -> Text {
  access.check_room_for_poster(db, user, tx.now)
  id = tx.new_id()
  db.posters.insert(id, Poster { seeker_id: user.id, details, posted_at: tx.now })
  id
}

export query details_to_edit(user: User, db: State, id: Text) -> Details {
  claim if succeeds {
    db.posters.row(id) is some(saved) and saved.seeker_id == user.id and result == saved.details
  }

  access.poster(db, user, id, :manage).details
}

export mutation update(
  user: User,
  edit db: State,
  edit tx: Tx,
  id: Text,
  change: Edit<Details>,
) -> Details {
  // The rules would take a save that brings back the earlier words for an undo.
  claim if succeeds and (old db).posters.row(id) is some(was) and was.details != result {
    db.last_edits.row(id)?.replaced == was.details
  }

  saved = access.poster(db, user, id, :manage)
  details = change.over(saved.details)
  if breaks_promise(db, id, saved, details) {
    fail calls.invalid(
      "There are tips already, so the reward can't go below ${saved.details.reward}.",
      field: "reward",
    )
  }

  if details != saved.details {
    db.last_edits.put(id, LastEdit { id: tx.new_id(), replaced: saved.details })
  }

  set_details(edit db, edit tx, id, saved, details)
  details
}

// `seen` is the id of the edit that the screen offered to undo.
export mutation undo_edit(user: User, edit db: State, edit tx: Tx, id: Text, seen: Seen<Text>) {
  // It's the seeker's, it's the edit that they saw, and only the details and their date change.
  claim if succeeds {
    (old db).posters.row(id) is some(was)
      and (old db).last_edits.row(id) is some(undone)
      and db.posters.row(id) is some(now)
      and was.seeker_id == user.id
      and undone.id == seen.value
      and now == Poster { ..was, details: undone.replaced, edited_at: now.edited_at }
  }

  // There's no second undo, and no redo.
  claim if succeeds { db.last_edits.row(id) is none }

  saved = access.poster(db, user, id, :manage)
  last = db.last_edits.get(id) else fail calls.invalid("There's no edit to undo.")
  seen.check_unchanged(
    last.id,
    message: "This poster has been edited again, so nothing was undone. Read it again first.",
  )

  if breaks_promise(db, id, saved, last.replaced) {
    fail calls.invalid(
      "That edit raised the reward, which can't go below ${saved.details.reward} now that there "
        + "are tips. So nothing was undone."
    )
  }

  db.last_edits.remove(id)
  set_details(edit db, edit tx, id, saved, last.replaced)
}

fn breaks_promise(db: State, id: Str, saved: Poster, details: Details) -> Bool {
  details.reward < saved.details.reward and db.tips.count_under(id) > 0
}

fn set_details(edit db: State, edit tx: Tx, id: Str, saved: Poster, details: Details) {
  if details != saved.details {
    db.posters.put(id, Poster { ..saved, details, edited_at: tx.now })
  }

  if details.reward > saved.details.reward {
    news.tell_tipsters(edit db, edit tx, id, _ => :raised(details.reward))
  }
}

export mutation call_off(user: User, edit db: State, edit tx: Tx, id: Text) {
  saved = access.poster(db, user, id, :manage)
  db.posters.put(id, Poster { ..saved, status: :called_off })
  news.tell_tipsters(edit db, edit tx, id, _ => :called_off)
}

export mutation reopen(user: User, edit db: State, edit tx: Tx, id: Text) {
  saved = access.poster(db, user, id, :reopen)
  db.posters.put(id, Poster { ..saved, status: :open })
  news.tell_tipsters(edit db, edit tx, id, _ => :reopened)
}
