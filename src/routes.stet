// The server's routes.
import server/backend
import server/http
import ./account
import ./account_mail
import ./drawing
import ./entries
import ./following
import ./organizing
import ./people
import ./reset
import ./spreadsheet
import ./state { database }

pub fn config() -> http.Config {
  http.Config {
    logged_params: ["id"],  // The log shows which tournament or account a mutation was for.
  }
}

// A file's add_routes serves its queries and mutations.
pub fn add(edit router: backend.Router) {
  account.add_routes(edit router)
  drawing.add_routes(edit router)
  entries.add_routes(edit router)
  following.add_routes(edit router)
  organizing.add_routes(edit router)
  people.add_routes(edit router)
  reset.add_routes(edit router)
  spreadsheet.add_routes(edit router)
  backend.add_sign_out(edit router, database)
  router.background(() => account_mail.send_codes(database))
  router.background(() => account_mail.send_links(database))
}

// Says who sent each request.
pub fn identify(request: backend.Credentials) -> backend.Identity {
  backend.identify(request, database.members())
}
