// The server's routes.
import server/backend
import server/http
import ./account
import ./account_mail
import ./decision_mail
import ./decisions
import ./district
import ./overview
import ./people
import ./places
import ./places_file
import ./reset
import ./revisions
import ./school_year
import ./schools
import ./sheets
import ./state { database }

pub fn config() -> http.Config {
  http.Config {
    logged_params: ["id"],  // The log shows each mutation's id, so it mustn't be a secret.
  }
}

// A file's add_routes serves its queries and mutations.
pub fn add(edit router: backend.Router) {
  account.add_routes(edit router)
  decisions.add_routes(edit router)
  district.add_routes(edit router)
  overview.add_routes(edit router)
  people.add_routes(edit router)
  places.add_routes(edit router)
  places_file.add_download(edit router)
  reset.add_routes(edit router)
  revisions.add_routes(edit router)
  school_year.add_routes(edit router)
  schools.add_routes(edit router)
  sheets.add_routes(edit router)
  backend.add_sign_out(edit router, database)
  router.background(() => account_mail.send_links(database))
  router.background(() => decision_mail.send_notices())
}

// Says who sent each request.
pub fn identify(request: backend.Credentials) -> backend.Identity {
  backend.identify(request, database.members())
}
