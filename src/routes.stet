// The server's routes.
import server/backend
import server/http
import ./account
import ./account_mail
import ./authors
import ./history
import ./invitations
import ./news
import ./overview
import ./papers
import ./people
import ./reset
import ./review
import ./rounds
import ./sheets
import ./state { database }
import ./suggestions

// allowance.stet limits what one account can add. Nothing limits how often it may call.
pub fn config() -> http.Config {
  http.Config {
    logged_params: ["id"],  // The log shows each mutation's id, so it mustn't be a secret.
  }
}

// A file's add_routes serves its queries and mutations.
pub fn add(edit router: backend.Router) {
  account.add_routes(edit router)
  authors.add_routes(edit router)
  history.add_routes(edit router)
  invitations.add_routes(edit router)
  overview.add_routes(edit router)
  papers.add_routes(edit router)
  people.add_routes(edit router)
  reset.add_routes(edit router)
  review.add_routes(edit router)
  rounds.add_routes(edit router)
  sheets.add_routes(edit router)
  suggestions.add_routes(edit router)
  backend.add_sign_out(edit router, database)
  router.background(() => account_mail.send_codes(database))
  router.background(() => account_mail.send_links(database))
  router.background(() => news.send_queued())
}

// Says who sent each request.
pub fn identify(request: backend.Credentials) -> backend.Identity {
  backend.identify(request, database.members())
}
