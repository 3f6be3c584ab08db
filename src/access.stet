// Who may see and do what. Queries and mutations get their rows from these functions, and don't
// test the user themselves. The page's buttons come from the same tables, so it offers only what
// the server would allow.
import calls
import server/backend { User }
import ./state { Poster, Stage, State }

// ## Posters

// To manage a poster is to edit it, call it off, reply to its tips or mark the one that worked.
pub type PosterAction = read | manage | reopen

// Gives the reason for refusing, or none. The first row that matches wins.
table poster_refusal(action: PosterAction, is_seeker: Bool, stage: Stage) -> Str? {
  :read              | _     | _           => none
  :manage or :reopen | false | _           => "Only the person who put up this poster can do that."
  _                  | _     | :found      => "This has been found, so the poster is closed."
  :reopen            | _     | :called_off => none
  :reopen            | _     | :open       => "This poster is already open."
  _                  | _     | :called_off => "This search has been called off."
  _                  | _     | :open       => none
}

pub fn is_seeker(user: User, saved: Poster) -> Bool { saved.seeker_id == user.id }

pub fn may(user: User, saved: Poster, action: PosterAction) -> Bool {
  poster_refusal(action, is_seeker(user, saved), saved.stage()) is none
}

// Returns the poster if `user` may do `action` to it. Otherwise the page shows why they may not.
pub fn poster(db: State, user: User, id: Str, action: PosterAction) -> Poster {
  saved = db.posters.get(id) else fail calls.not_found("There's no such poster.")
  if poster_refusal(action, is_seeker(user, saved), saved.stage()) is some(reason) {
    fail calls.forbidden(reason)
  }

  saved
}
