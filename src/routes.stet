// The server's routes.
import server/backend
import server/http
import ./account
import ./account_mail
import ./contests
import ./officials
import ./entries
import ./start_list
import ./draw
import ./timekeeping
import ./board_judging
import ./pen_judging
import ./results
import ./finals
import ./rounds
import ./people
import ./reset
import ./state { database }

// To keep one user from filling the server, add `calls_per_tenant` (`stet doc OVERLOAD`).
pub fn config() -> http.Config {
  http.Config {
    logged_params: ["id"],  // The log shows each mutation's id, so it mustn't be a secret.
  }
}

// A file's add_routes serves its queries and mutations.
pub fn add(edit router: backend.Router) {
  account.add_routes(edit router)
  contests.add_routes(edit router)
  officials.add_routes(edit router)
  entries.add_routes(edit router)
  start_list.add_routes(edit router)
  draw.add_routes(edit router)
  timekeeping.add_routes(edit router)
  board_judging.add_routes(edit router)
  pen_judging.add_routes(edit router)
  results.add_routes(edit router)
  finals.add_routes(edit router)
  rounds.add_routes(edit router)
  people.add_routes(edit router)
  reset.add_routes(edit router)
  backend.add_sign_out(edit router, database)
  router.background(() => account_mail.send_codes(database))
  router.background(() => account_mail.send_links(database))
}

// Says who sent each request.
pub fn identify(request: backend.Credentials) -> backend.Identity {
  backend.identify(request, database.members())
}
