// The server's routes.
import server/backend
import server/http
import ./account
import ./account_mail
import ./booking
import ./handover
import ./impact
import ./laptops
import ./overview
import ./people
import ./promises
import ./reset
import ./shifts
import ./state { database }
import ./waiting_list
import ./work
import ./workshop

// To keep one user from filling the server, add `calls_per_tenant` (`stet doc OVERLOAD`).
pub fn config() -> http.Config {
  http.Config {
    logged_params: ["id"],  // The log shows these, so none may be a secret or name a family.
  }
}

// A file's add_routes serves its queries and mutations.
pub fn add(edit router: backend.Router) {
  account.add_routes(edit router)
  booking.add_routes(edit router)
  handover.add_routes(edit router)
  impact.add_routes(edit router)
  laptops.add_routes(edit router)
  overview.add_routes(edit router)
  people.add_routes(edit router)
  promises.add_routes(edit router)
  reset.add_routes(edit router)
  shifts.add_routes(edit router)
  waiting_list.add_routes(edit router)
  work.add_routes(edit router)
  workshop.add_routes(edit router)
  backend.add_sign_out(edit router, database)
  router.background(() => account_mail.send_codes(database))
  router.background(() => account_mail.send_links(database))
}

// Says who sent each request.
pub fn identify(request: backend.Credentials) -> backend.Identity {
  backend.identify(request, database.members())
}
