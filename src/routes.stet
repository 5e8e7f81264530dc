// The server's routes.
import server/backend
import server/http
import server/verbs { Verbs }
import ./account
import ./account_mail
import ./cases
import ./closing
import ./handover
import ./invitations
import ./notices
import ./office
import ./opening
import ./people
import ./posting
import ./reset
import ./state { database }
import ./thread
import ./unread

// To keep one user from filling the server, add `calls_per_tenant` (`stet doc OVERLOAD`).
pub fn config() -> http.Config {
  http.Config {
    logged_params: ["id"],  // The log shows each mutation's id, so it mustn't be a secret.
  }
}

// A file's add_routes serves its queries and mutations.
pub fn add(edit router: backend.Router) {
  account.add_routes(edit router)
  cases.add_routes(edit router)
  closing.add_routes(edit router)
  handover.add_routes(edit router)
  invitations.add_routes(edit router)
  office.add_routes(edit router)
  opening.add_routes(edit router)
  people.add_routes(edit router)
  posting.add_routes(edit router)
  reset.add_routes(edit router)
  thread.add_routes(edit router)
  unread.add_routes(edit router)
  router.stream("GET /files/:id/:number", thread.send_file)
  backend.add_sign_out(edit router, database)
  router.background(() => account_mail.send_links(database))
  router.background(() => notices.send_all())
}

// Says who sent each request.
pub fn identify(request: backend.Credentials) -> backend.Identity {
  backend.identify(request, database.members())
}
