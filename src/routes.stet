// The server's routes.
import server/backend
import server/http
import ./account
import ./account_mail
import ./deals
import ./funnels
import ./ladders
import ./people
import ./playbook
import ./reports
import ./reset
import ./state { database }
import ./terms
import ./trails

// To keep one user from filling the server, add `calls_per_tenant` (`stet doc OVERLOAD`).
pub fn config() -> http.Config {
  http.Config {
    logged_params: ["id"],  // The log shows each mutation's id, so it mustn't be a secret.
  }
}

// A report from before the limit on terms may have 2 MB of them, and a correction sends both the
// saved report and the new one.
const max_report_call = 5_000_000

// A file's add_routes serves its queries and mutations.
pub fn add(edit router: backend.Router) {
  account.add_routes(edit router)
  deals.add_routes(edit router)
  funnels.add_routes(edit router)
  ladders.add_routes(edit router)
  people.add_routes(edit router)
  playbook.add_routes(edit router)
  router.with(http.Options { max_body: max_report_call }, group => reports.add_routes(edit group))
  reset.add_routes(edit router)
  terms.add_routes(edit router)
  trails.add_routes(edit router)
  backend.add_sign_out(edit router, database)
  router.background(() => account_mail.send_links(database))
}

// Says who sent each request.
pub fn identify(request: backend.Credentials) -> backend.Identity {
  backend.identify(request, database.members())
}
