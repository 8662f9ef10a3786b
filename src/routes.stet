// The server's routes.
import server/backend
import server/http
import ./account
import ./account_mail
import ./agreed
import ./check_in
import ./coaching
import ./journal
import ./offers
import ./requests
import ./reset
import ./series
import ./sharing
import ./shifts
import ./state { database }
import ./suggestions
import ./task_list
import ./team
import ./visits

// The log shows no call's arguments, since those can be her marks and her notes.
pub fn config() -> http.Config { http.Config {} }

// A file's add_routes serves its queries and mutations.
pub fn add(edit router: backend.Router) {
  account.add_routes(edit router)
  agreed.add_routes(edit router)
  check_in.add_routes(edit router)
  coaching.add_routes(edit router)
  journal.add_routes(edit router)
  offers.add_routes(edit router)
  requests.add_routes(edit router)
  reset.add_routes(edit router)
  series.add_routes(edit router)
  sharing.add_routes(edit router)
  shifts.add_routes(edit router)
  suggestions.add_routes(edit router)
  task_list.add_routes(edit router)
  team.add_routes(edit router)
  visits.add_routes(edit router)
  backend.add_sign_out(edit router, database)
  router.background(() => account_mail.send_codes(database))
  router.background(() => account_mail.send_links(database))
}

// Says who sent each request.
pub fn identify(request: backend.Credentials) -> backend.Identity {
  backend.identify(request, database.members())
}
