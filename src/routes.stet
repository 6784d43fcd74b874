// The server's routes.
import server/backend
import server/http
import ./account
import ./account_mail
import ./board
import ./my_parts
import ./my_rehearsals
import ./my_slots
import ./orders
import ./people
import ./rehearsals
import ./reset
import ./songs
import ./standings
import ./state { database }
import ./turns

// To keep one user from filling the server, add `calls_per_tenant` (`stet doc OVERLOAD`).
pub fn config() -> http.Config {
  http.Config {
    logged_params: ["id"],  // The log shows each mutation's id, so it mustn't be a secret.
  }
}

// A file's add_routes serves its queries and mutations.
pub fn add(edit router: backend.Router) {
  account.add_routes(edit router)
  board.add_routes(edit router)
  my_parts.add_routes(edit router)
  my_rehearsals.add_routes(edit router)
  my_slots.add_routes(edit router)
  orders.add_routes(edit router)
  people.add_routes(edit router)
  rehearsals.add_routes(edit router)
  reset.add_routes(edit router)
  songs.add_routes(edit router)
  standings.add_routes(edit router)
  turns.add_routes(edit router)
  backend.add_sign_out(edit router, database)
  router.background(() => account_mail.send_codes(database))
  router.background(() => account_mail.send_links(database))
}

// Says who sent each request.
pub fn identify(request: backend.Credentials) -> backend.Identity {
  backend.identify(request, database.members())
}
