// The server's routes.
import server/backend
import server/http
import ./account
import ./account_mail
import ./correction_mail
import ./corrections
import ./daily
import ./gardens
import ./give_back_mail
import ./lengthening
import ./outlook
import ./people
import ./reminder_mail
import ./reports
import ./requests
import ./reset
import ./season_mail
import ./seasons
import ./species
import ./state { database }
import ./turns
import ./varieties

// To keep one user from filling the server, add `calls_per_tenant` (`stet doc OVERLOAD`).
pub fn config() -> http.Config {
  http.Config {
    logged_params: ["id"],  // The log shows each mutation's id, so it mustn't be a secret.
  }
}

// A file's add_routes serves its queries and mutations.
pub fn add(edit router: backend.Router) {
  account.add_routes(edit router)
  corrections.add_routes(edit router)
  gardens.add_routes(edit router)
  lengthening.add_routes(edit router)
  outlook.add_routes(edit router)
  people.add_routes(edit router)
  reports.add_routes(edit router)
  requests.add_routes(edit router)
  reset.add_routes(edit router)
  seasons.add_routes(edit router)
  species.add_routes(edit router)
  turns.add_routes(edit router)
  varieties.add_routes(edit router)
  backend.add_sign_out(edit router, database)
  router.background(() => account_mail.send_codes(database))
  router.background(() => account_mail.send_links(database))
  router.background(() => daily.settle_corrections())
  router.background(() => correction_mail.send_queued())
  router.background(() => give_back_mail.send_queued())
  router.background(() => reminder_mail.queue_daily())
  router.background(() => reminder_mail.send_queued())
  router.background(() => season_mail.send_queued())
}

// Says who sent each request.
pub fn identify(request: backend.Credentials) -> backend.Identity {
  backend.identify(request, database.members())
}
