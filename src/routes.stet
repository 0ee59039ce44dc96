// The server's routes.
import server/backend
import server/http
import ./account
import ./account_mail
import ./alerts
import ./cases
import ./dates
import ./desk
import ./entries
import ./games
import ./handover
import ./leaves
import ./moves
import ./pairings
import ./people
import ./play_mail
import ./profile
import ./questions
import ./reset
import ./results
import ./standings
import ./state { database }
import ./time_claims
import ./tournaments

// To keep one user from filling the server, add `calls_per_tenant` (`stet doc OVERLOAD`).
pub fn config() -> http.Config {
  http.Config {
    logged_params: ["id"],  // The log shows each mutation's id, so it mustn't be a secret.
  }
}

// A file's add_routes serves its queries and mutations.
pub fn add(edit router: backend.Router) {
  account.add_routes(edit router)
  alerts.add_routes(edit router)
  cases.add_routes(edit router)
  dates.add_routes(edit router)
  desk.add_routes(edit router)
  entries.add_routes(edit router)
  games.add_routes(edit router)
  handover.add_routes(edit router)
  leaves.add_routes(edit router)
  moves.add_routes(edit router)
  pairings.add_routes(edit router)
  people.add_routes(edit router)
  profile.add_routes(edit router)
  questions.add_routes(edit router)
  reset.add_routes(edit router)
  results.add_routes(edit router)
  standings.add_routes(edit router)
  time_claims.add_routes(edit router)
  tournaments.add_routes(edit router)
  backend.add_sign_out(edit router, database)
  router.background(() => account_mail.send_codes(database))
  router.background(() => account_mail.send_links(database))
  play_mail.add_senders(edit router)
}

// Says who sent each request.
pub fn identify(request: backend.Credentials) -> backend.Identity {
  backend.identify(request, database.members())
}
