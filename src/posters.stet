// What a seeker does with their own posters.
import server/backend { Tx, User }
import ../share/details { Details }
import ./state { Poster, State }

// Returns the new poster's id.
export mutation post(user: User, edit db: State, edit tx: Tx, details: Details) -> Text {
  id = tx.new_id()
  db.posters.insert(id, Poster { seeker_id: user.id, details, posted_at: tx.now })
  id
}
