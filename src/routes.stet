// The server's routes.
import server/backend
import server/http
import server/jobs
import ./account
import ./account_mail
import ./asking
import ./call_offs
import ./delivery
import ./giving
import ./handouts
import ./history
import ./inbox
import ./listings
import ./notice_mail
import ./notices
import ./people
import ./promises
import ./reset
import ./stalled
import ./state { database }
import ./varieties

// To keep one user from filling the server, add `calls_per_tenant` (`stet doc OVERLOAD`).
pub fn config() -> http.Config {
  http.Config {
    logged_params: ["id"],  // The log shows each mutation's id, so it mustn't be a secret.
  }
}

// A file's add_routes serves its queries and mutations.
pub fn add(edit router: backend.Router) {
  account.add_routes(edit router)
  asking.add_routes(edit router)
  call_offs.add_routes(edit router)
  delivery.add_routes(edit router)
  giving.add_routes(edit router)
  handouts.add_routes(edit router)
  history.add_routes(edit router)
  inbox.add_routes(edit router)
  listings.add_routes(edit router)
  people.add_routes(edit router)
  promises.add_routes(edit router)
  reset.add_routes(edit router)
  stalled.add_routes(edit router)
  varieties.add_routes(edit router)
  backend.add_sign_out(edit router, database)
  router.background(() => account_mail.send_codes(database))
  router.background(() => account_mail.send_links(database))
  router.background(() => notice_mail.send_notices())
  router.background(
    () => jobs.when_due(database, db => db.reminders.times(it => it.due), notices.remind)
  )
  router.background(
    () => jobs.when_due(
      database,
      db => db.mailing_reminders.times(it => it.due),
      notices.remind_to_mail,
    )
  )
}

// Says who sent each request.
pub fn identify(request: backend.Credentials) -> backend.Identity {
  backend.identify(request, database.members())
}
