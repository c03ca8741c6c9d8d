// The server's routes.
import server/backend
import server/http
import ./account
import ./account_mail
import ./audience
import ./bidding
import ./board
import ./not_bidding
import ./notice_mail
import ./orders
import ./people
import ./questions
import ./reset
import ./standings
import ./state { database }
import ./trades

pub fn config() -> http.Config {
  http.Config {
    logged_params: ["id"],  // The log shows each mutation's id, so it mustn't be a secret.
  }
}

// A file's add_routes serves its queries and mutations.
pub fn add(edit router: backend.Router) {
  account.add_routes(edit router)
  audience.add_routes(edit router)
  bidding.add_routes(edit router)
  board.add_routes(edit router)
  not_bidding.add_routes(edit router)
  orders.add_routes(edit router)
  people.add_routes(edit router)
  questions.add_routes(edit router)
  reset.add_routes(edit router)
  standings.add_routes(edit router)
  trades.add_routes(edit router)
  backend.add_sign_out(edit router, database)
  router.background(() => orders.close_at_deadlines())
  router.background(() => notice_mail.send_queued())
  router.background(() => account_mail.send_codes(database))
  router.background(() => account_mail.send_links(database))
}

// Says who sent each request.
pub fn identify(request: backend.Credentials) -> backend.Identity {
  backend.identify(request, database.members())
}
