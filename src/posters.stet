// What a seeker does with their own posters.
import calls { Edit }
import server/backend { Tx, User }
import ../share/details { Details }
import ./access
import ./news
import ./state { Poster, State }

// Returns the new poster's id.
export mutation post(user: User, edit db: State, edit tx: Tx, details: Details) -> Text {
  access.check_room_for_poster(db, user, tx.now)
  id = tx.new_id()
  db.posters.insert(id, Poster { seeker_id: user.id, details, posted_at: tx.now })
  id
}

export query details_to_edit(user: User, db: State, id: Text) -> Details {
  claim if succeeds {
    db.posters.row(id) is some(saved) and saved.seeker_id == user.id and result == saved.details
  }

  access.poster(db, user, id, :manage).details
}

export mutation update(
  user: User,
  edit db: State,
  edit tx: Tx,
  id: Text,
  change: Edit<Details>,
) -> Details {
  saved = access.poster(db, user, id, :manage)
  details = change.over(saved.details)
  promised = saved.details.reward
  if details.reward < promised and db.tips.count_under(id) > 0 {
    fail calls.invalid(
      "There are tips already, so the reward can't go below ${promised}.",
      field: "reward",
    )
  }

  if details != saved.details {
    db.posters.put(id, Poster { ..saved, details, edited_at: tx.now })
  }

  if details.reward > promised {
    news.tell_tipsters(edit db, edit tx, id, _ => :raised(details.reward))
  }

  details
}

export mutation call_off(user: User, edit db: State, edit tx: Tx, id: Text) {
  saved = access.poster(db, user, id, :manage)
  db.posters.put(id, Poster { ..saved, status: :called_off })
  news.tell_tipsters(edit db, edit tx, id, _ => :called_off)
}

export mutation reopen(user: User, edit db: State, edit tx: Tx, id: Text) {
  saved = access.poster(db, user, id, :reopen)
  db.posters.put(id, Poster { ..saved, status: :open })
  news.tell_tipsters(edit db, edit tx, id, _ => :reopened)
}
