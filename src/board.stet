// The board, which every member can read.
import server/backend { User }
import ../share/details { Details }
import ./account
import ./state { Poster, Stage, State }

pub data Card { key id: Text, details: Details, stage: Stage, seeker: Text, posted_at: Moment }

export query list(_: User, db: State) -> List<Card> {
  db.posters.all().reversed().map(row => card(db, row.key(), row.value()))
}

fn card(db: State, id: Str, poster: Poster) -> Card {
  Card {
    id,
    details: poster.details,
    stage: poster.stage(),
    seeker: account.name_of(db, poster.seeker_id),
    posted_at: poster.posted_at,
  }
}
