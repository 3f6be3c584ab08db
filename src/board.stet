// The board, which every member can read.
import server/backend { User }
import ../share/details { Details }
import ./account
import ./state { Poster, State }

pub data Card { key id: Text, details: Details, seeker: Text, posted_at: Moment }

export query list(_: User, db: State) -> List<Card> {
  db.posters.all().reversed().map(row => card(db, row.key(), row.value()))
}

fn card(db: State, id: Str, poster: Poster) -> Card {
  Card {
    id,
    details: poster.details,
    seeker: account.name_of(db, poster.seeker_id),
    posted_at: poster.posted_at,
  }
}
