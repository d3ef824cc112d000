// The server's routes.
import server/backend
import server/http
import ./account
import ./account_mail
import ./arrivals
import ./board
import ./cupboard
import ./days
import ./emails/workers
import ./families
import ./needs
import ./packing
import ./people
import ./promises
import ./reset
import ./state { database }

// To keep one user from filling the server, add `calls_per_tenant` (`stet doc OVERLOAD`).
pub fn config() -> http.Config {
  http.Config {
    logged_params: ["id"],  // The log shows each mutation's id, so it mustn't be a secret.
  }
}

// A file's add_routes serves its queries and mutations.
pub fn add(edit router: backend.Router) {
  account.add_routes(edit router)
  arrivals.add_routes(edit router)
  board.add_routes(edit router)
  cupboard.add_routes(edit router)
  days.add_routes(edit router)
  families.add_routes(edit router)
  needs.add_routes(edit router)
  packing.add_routes(edit router)
  people.add_routes(edit router)
  promises.add_routes(edit router)
  reset.add_routes(edit router)
  backend.add_sign_out(edit router, database)
  router.background(() => account_mail.send_codes(database))
  router.background(() => account_mail.send_links(database))
  workers.start(edit router)
}

// Says who sent each request.
pub fn identify(request: backend.Credentials) -> backend.Identity {
  backend.identify(request, database.members())
}
