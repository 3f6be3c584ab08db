// The server's routes.
import server/backend
import server/http
import server/verbs { Verbs }
import ./account
import ./account_mail
import ./board
import ./finds
import ./ledger
import ./moderation
import ./news
import ./pay_to
import ./people
import ./photos
import ./poster_page
import ./posters
import ./records
import ./reset
import ./state { database }
import ./tips

// To keep one user from filling the server, add `calls_per_tenant` (`stet doc OVERLOAD`).
pub fn config() -> http.Config {
  http.Config {
    logged_params: ["id"],  // The log shows each mutation's id, so it mustn't be a secret.
  }
}

// A file's add_routes serves its queries and mutations.
pub fn add(edit router: backend.Router) {
  account.add_routes(edit router)
  board.add_routes(edit router)
  finds.add_routes(edit router)
  ledger.add_routes(edit router)
  moderation.add_routes(edit router)
  news.add_routes(edit router)
  pay_to.add_routes(edit router)
  people.add_routes(edit router)
  photos.add_routes(edit router)
  poster_page.add_routes(edit router)
  posters.add_routes(edit router)
  records.add_routes(edit router)
  reset.add_routes(edit router)
  tips.add_routes(edit router)
  router.stream("GET /photos/:id", photos.send)
  backend.add_sign_out(edit router, database)
  router.background(() => account_mail.send_codes(database))
  router.background(() => account_mail.send_links(database))
}

// Says who sent each request.
pub fn identify(request: backend.Credentials) -> backend.Identity {
  backend.identify(request, database.members())
}
