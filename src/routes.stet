// The server's routes.
import server/backend
import server/http
import ./account
import ./account_mail
import ./alerts
import ./bookings
import ./calendar
import ./changes
import ./flags
import ./history
import ./lateness
import ./lines
import ./people
import ./reset
import ./runs
import ./sample
import ./shifts
import ./state { database }
import ./steps
import ./systems
import ./work

// To keep one user from filling the server, add `calls_per_tenant` (`stet doc OVERLOAD`).
pub fn config() -> http.Config {
  http.Config {
    logged_params: ["id"],  // The log shows each mutation's id, so it mustn't be a secret.
  }
}

// A file's add_routes serves its queries and mutations.
pub fn add(edit router: backend.Router) {
  account.add_routes(edit router)
  bookings.add_routes(edit router)
  calendar.add_routes(edit router)
  changes.add_routes(edit router)
  flags.add_routes(edit router)
  history.add_routes(edit router)
  lines.add_routes(edit router)
  people.add_routes(edit router)
  reset.add_routes(edit router)
  runs.add_routes(edit router)
  sample.add_routes(edit router)
  shifts.add_routes(edit router)

  // A save sends back each run that it alters or removes, and a year's shift has 3,660.
  router.with(http.Options { max_body: 16_000_000 }, group => steps.add_routes(edit group))
  systems.add_routes(edit router)
  work.add_routes(edit router)
  backend.add_sign_out(edit router, database)
  router.background(() => account_mail.send_links(database))
  router.background(() => alerts.send_queued())
  router.background(() => lateness.watch_clock())
}

// Says who sent each request.
pub fn identify(request: backend.Credentials) -> backend.Identity {
  backend.identify(request, database.members())
}
