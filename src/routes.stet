// The server's routes.
import server/backend
import server/http
import server/verbs { Verbs }
import ./account
import ./account_mail
import ./answering
import ./board
import ./castings
import ./free_days
import ./moving
import ./offering
import ./outbox
import ./overview
import ./people
import ./photos
import ./picking
import ./profiles
import ./questions
import ./reset
import ./roster
import ./state { database }

pub fn config() -> http.Config {
  http.Config {
    logged_params: ["id"],  // The log shows each mutation's id, so it mustn't be a secret.
  }
}

// A file's add_routes serves its queries and mutations.
pub fn add(edit router: backend.Router) {
  account.add_routes(edit router)
  answering.add_routes(edit router)
  board.add_routes(edit router)
  castings.add_routes(edit router)
  free_days.add_routes(edit router)
  moving.add_routes(edit router)
  offering.add_routes(edit router)
  overview.add_routes(edit router)
  people.add_routes(edit router)
  photos.add_routes(edit router)
  picking.add_routes(edit router)
  profiles.add_routes(edit router)
  questions.add_routes(edit router)
  reset.add_routes(edit router)
  roster.add_routes(edit router)
  router.stream("GET /photos/:id", photos.send)
  backend.add_sign_out(edit router, database)
  router.background(() => account_mail.send_codes(database))
  router.background(() => account_mail.send_links(database))
  router.background(() => outbox.send_all())
}

// Says who sent each request.
pub fn identify(request: backend.Credentials) -> backend.Identity {
  backend.identify(request, database.members())
}
