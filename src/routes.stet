// The server's routes.
import server/backend
import server/http
import ./account
import ./account_mail
import ./answering
import ./batch_answering
import ./deleted
import ./desk_history
import ./desks
import ./forms
import ./history
import ./importing
import ./overview
import ./people
import ./referrals
import ./register
import ./report
import ./reset
import ./retiring
import ./review
import ./seats
import ./state { database }
import ./workload

pub fn config() -> http.Config {
  http.Config {
    logged_params: ["id"],  // The log shows each mutation's id, so it mustn't be a secret.
  }
}

// A batch may quote 1,000 reasons of 1,000 characters. JSON writes a character in up to six bytes.
const for_answers = http.Options { max_body: 16 << 20 }

// A paste may have two million characters, and its confirmation as many again in old and new notes.
const for_imports = http.Options { max_body: 32 << 20 }

// A file's add_routes serves its queries and mutations.
pub fn add(edit router: backend.Router) {
  account.add_routes(edit router)
  answering.add_routes(edit router)
  deleted.add_routes(edit router)
  desk_history.add_routes(edit router)
  desks.add_routes(edit router)
  forms.add_routes(edit router)
  history.add_routes(edit router)
  overview.add_routes(edit router)
  people.add_routes(edit router)
  referrals.add_routes(edit router)
  register.add_routes(edit router)
  report.add_route(edit router)
  reset.add_routes(edit router)
  retiring.add_routes(edit router)
  review.add_routes(edit router)
  seats.add_routes(edit router)
  workload.add_routes(edit router)
  router.with(for_answers, group => batch_answering.add_routes(edit group))
  router.with(for_imports, group => importing.add_routes(edit group))

  backend.add_sign_out(edit router, database)
  router.background(() => account_mail.send_links(database))
}

// Says who sent each request.
pub fn identify(request: backend.Credentials) -> backend.Identity {
  backend.identify(request, database.members())
}
