// The server's routes.
import server/backend
import server/http
import ./account
import ./account_mail
import ./change_log
import ./changes
import ./history
import ./manual
import ./moves
import ./parts
import ./people
import ./reset
import ./sections
import ./standing
import ./state { database }
import ./to_do
import ./verdicts

// To keep one user from filling the server, add `calls_per_tenant` (`stet doc OVERLOAD`).
pub fn config() -> http.Config {
  http.Config {
    logged_params: ["id"],  // The log shows each mutation's id, so it mustn't be a secret.
  }
}

// A file's add_routes serves its queries and mutations.
pub fn add(edit router: backend.Router) {
  account.add_routes(edit router)
  change_log.add_routes(edit router)
  changes.add_routes(edit router)
  history.add_routes(edit router)
  manual.add_routes(edit router)
  moves.add_routes(edit router)
  parts.add_routes(edit router)
  people.add_routes(edit router)
  reset.add_routes(edit router)
  sections.add_routes(edit router)
  standing.add_routes(edit router)
  to_do.add_routes(edit router)
  verdicts.add_routes(edit router)
  backend.add_sign_out(edit router, database)
  router.background(() => account_mail.send_codes(database))
  router.background(() => account_mail.send_links(database))
}

// Says who sent each request.
pub fn identify(request: backend.Credentials) -> backend.Identity {
  backend.identify(request, database.members())
}
