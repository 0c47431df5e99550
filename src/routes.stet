// The server's routes.
import server/backend
import server/http
import ./account
import ./account_mail
import ./activities
import ./answers
import ./birthdays
import ./children
import ./club
import ./family
import ./history
import ./letters
import ./people
import ./planning
import ./registers
import ./reminders
import ./reset
import ./skips
import ./state { database }

// To keep one user from filling the server, add `calls_per_tenant` (`stet doc OVERLOAD`).
pub fn config() -> http.Config {
  http.Config {
    logged_params: ["id"],  // The log shows each mutation's id, so it mustn't be a secret.
  }
}

// A file's add_routes serves its queries and mutations.
pub fn add(edit router: backend.Router) {
  account.add_routes(edit router)
  activities.add_routes(edit router)
  answers.add_routes(edit router)
  birthdays.add_routes(edit router)
  children.add_routes(edit router)
  club.add_routes(edit router)
  family.add_routes(edit router)
  history.add_routes(edit router)
  people.add_routes(edit router)
  planning.add_routes(edit router)
  registers.add_routes(edit router)
  reminders.add_routes(edit router)
  reset.add_routes(edit router)
  skips.add_routes(edit router)
  backend.add_sign_out(edit router, database)
  router.background(() => account_mail.send_codes(database))
  router.background(() => account_mail.send_links(database))
  router.background(() => letters.deliver())
}

// Says who sent each request.
pub fn identify(request: backend.Credentials) -> backend.Identity {
  backend.identify(request, database.members())
}
