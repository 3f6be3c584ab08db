// All that a poster's own screen shows.
import server/backend { User }
import ../share/details { Details }
import ./access
import ./account
import ./state { Stage, State }

pub data PosterPage {
  key id: Text,
  details: Details,
  stage: Stage,
  seeker: Text,
  posted_at: Moment,
  edited_at: Moment?,
  is_mine: Bool,
  may_manage: Bool,
  may_reopen: Bool,
}

export query get(user: User, db: State, id: Text) -> PosterPage {
  poster = access.poster(db, user, id, :read)
  PosterPage {
    id,
    details: poster.details,
    stage: poster.stage(),
    seeker: account.name_of(db, poster.seeker_id),
    posted_at: poster.posted_at,
    edited_at: poster.edited_at,
    is_mine: access.is_seeker(user, poster),
    may_manage: access.may(user, poster, :manage),
    may_reopen: access.may(user, poster, :reopen),
  }
}
