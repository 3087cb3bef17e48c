// The server's routes.
import server/backend
import server/http
import ./account
import ./account_mail
import ./clocks
import ./conversation
import ./directory
import ./lists
import ./menu
import ./moves
import ./notices
import ./people
import ./requests
import ./reset
import ./state { database }
import ./tally
import ./teams
import ./time_zone

// To limit how fast one user can call the server, add `calls_per_tenant` (`stet doc OVERLOAD`).
pub fn config() -> http.Config {
  http.Config {
    logged_params: ["id"],  // The log shows each mutation's id, so it mustn't be a secret.
  }
}

// A file's add_routes serves its queries and mutations.
pub fn add(edit router: backend.Router) {
  account.add_routes(edit router)
  conversation.add_routes(edit router)
  directory.add_routes(edit router)
  lists.add_routes(edit router)
  menu.add_routes(edit router)
  moves.add_routes(edit router)
  people.add_routes(edit router)
  requests.add_routes(edit router)
  reset.add_routes(edit router)
  tally.add_routes(edit router)
  teams.add_routes(edit router)
  time_zone.add_routes(edit router)
  backend.add_sign_out(edit router, database)
  router.background(() => account_mail.send_codes(database))
  router.background(() => account_mail.send_links(database))
  router.background(() => clocks.watch())
  router.background(() => notices.send_queued())
}

// Says who sent each request.
pub fn identify(request: backend.Credentials) -> backend.Identity {
  backend.identify(request, database.members())
}
