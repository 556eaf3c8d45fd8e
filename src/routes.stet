// The server's routes.
import server/backend
import server/http
import ./account
import ./account_mail
import ./assigning
import ./checking
import ./counting
import ./ending
import ./history
import ./importing
import ./inventories
import ./moving
import ./overview
import ./people
import ./register
import ./reset
import ./results
import ./reviewing
import ./shelf_record
import ./shelves
import ./state { database }

pub fn config() -> http.Config {
  http.Config {
    logged_params: ["id"],  // The log shows each mutation's id, so it mustn't be a secret.
  }
}

// A file's add_routes serves its queries and mutations.
pub fn add(edit router: backend.Router) {
  account.add_routes(edit router)
  assigning.add_routes(edit router)
  checking.add_routes(edit router)
  counting.add_routes(edit router)

  // Saving a report's words takes about as much memory again as saving its categories.
  router.with(http.Options { memory: 512 << 20 }, group => ending.add_routes(edit group))
  history.add_routes(edit router)
  importing.add_routes(edit router)
  inventories.add_routes(edit router)

  // Every package in the largest report may be ticked.
  router.with(
    http.Options { max_body: 16 << 20, memory: 512 << 20 },
    group => moving.add_routes(edit group),
  )
  overview.add_routes(edit router)
  people.add_routes(edit router)
  register.add_routes(edit router)
  reset.add_routes(edit router)
  results.add_routes(edit router)
  reviewing.add_routes(edit router)
  shelf_record.add_routes(edit router)
  shelves.add_routes(edit router)
  backend.add_sign_out(edit router, database)
  router.background(() => account_mail.send_links(database))
}

// Says who sent each request.
pub fn identify(request: backend.Credentials) -> backend.Identity {
  backend.identify(request, database.members())
}
