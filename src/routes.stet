// The server's routes.
import server/backend
import server/http
import ./account
import ./account_mail
import ./balances
import ./chart
import ./closures
import ./decisions
import ./inbox
import ./notices
import ./people
import ./planner
import ./requests
import ./reset
import ./review
import ./schedules
import ./state { database }
import ./summaries
import ./teams
import ./workplace

pub fn config() -> http.Config {
  http.Config {
    logged_params: ["id"],  // The log shows each mutation's id, so it mustn't be a secret.
  }
}

// A file's add_routes serves its queries and mutations.
pub fn add(edit router: backend.Router) {
  account.add_routes(edit router)
  balances.add_routes(edit router)
  chart.add_routes(edit router)
  closures.add_routes(edit router)
  decisions.add_routes(edit router)
  inbox.add_routes(edit router)
  people.add_routes(edit router)
  planner.add_routes(edit router)
  requests.add_routes(edit router)
  reset.add_routes(edit router)
  review.add_routes(edit router)
  schedules.add_routes(edit router)
  summaries.add_routes(edit router)
  teams.add_routes(edit router)
  workplace.add_routes(edit router)
  backend.add_sign_out(edit router, database)
  router.background(() => account_mail.send_links(database))
  router.background(() => notices.send_all())
}

// Says who sent each request.
pub fn identify(request: backend.Credentials) -> backend.Identity {
  backend.identify(request, database.members())
}
