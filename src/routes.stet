// The server's routes.
import server/backend
import server/http
import ./account
import ./account_mail
import ./auctions
import ./board
import ./head_starts
import ./parts_sheet
import ./people
import ./pledges
import ./reset
import ./rounds
import ./setup
import ./state { database }
import ./teams

// To keep one user from filling the server, add `calls_per_tenant` (`stet doc OVERLOAD`).
pub fn config() -> http.Config {
  http.Config {
    logged_params: ["id"],  // The log shows each mutation's id, so it mustn't be a secret.
  }
}

// A file's add_routes serves its queries and mutations.
pub fn add(edit router: backend.Router) {
  account.add_routes(edit router)
  auctions.add_routes(edit router)
  board.add_routes(edit router)
  head_starts.add_routes(edit router)
  people.add_routes(edit router)
  pledges.add_routes(edit router)
  reset.add_routes(edit router)
  rounds.add_routes(edit router)
  setup.add_routes(edit router)
  teams.add_routes(edit router)
  parts_sheet.add_route(edit router)
  backend.add_sign_out(edit router, database)
  router.background(() => rounds.close_at_deadlines())
  router.background(() => account_mail.send_links(database))
}

// Says who sent each request.
pub fn identify(request: backend.Credentials) -> backend.Identity {
  backend.identify(request, database.members())
}
