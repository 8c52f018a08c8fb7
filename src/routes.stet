// The server's routes.
import server/backend
import server/http
import ./account
import ./account_mail
import ./addresses
import ./classes
import ./corrections
import ./drafts
import ./excuses
import ./gradebook
import ./home
import ./overlaps
import ./overview
import ./papers
import ./people
import ./quiz_view
import ./quizzes
import ./reports
import ./reset
import ./state { database }

// To keep one user from filling the server, add `calls_per_tenant` (`stet doc OVERLOAD`).
pub fn config() -> http.Config {
  http.Config {
    logged_params: ["id"],  // The log shows each mutation's id, so it mustn't be a secret.

    // Opening a quiz sends back all of it, and the largest doesn't fit the usual 2 MB.
    max_body: 4_000_000,
  }
}

// A file's add_routes serves its queries and mutations.
pub fn add(edit router: backend.Router) {
  account.add_routes(edit router)
  addresses.add_routes(edit router)
  classes.add_routes(edit router)
  corrections.add_routes(edit router)
  drafts.add_routes(edit router)
  excuses.add_routes(edit router)
  gradebook.add_routes(edit router)
  home.add_routes(edit router)
  overlaps.add_routes(edit router)
  overview.add_routes(edit router)
  papers.add_routes(edit router)
  people.add_routes(edit router)
  quiz_view.add_routes(edit router)
  quizzes.add_routes(edit router)
  reports.add_routes(edit router)
  reset.add_routes(edit router)
  backend.add_sign_out(edit router, database)
  router.background(() => account_mail.send_codes(database))
  router.background(() => account_mail.send_links(database))
}

// Says who sent each request.
pub fn identify(request: backend.Credentials) -> backend.Identity {
  backend.identify(request, database.members())
}
