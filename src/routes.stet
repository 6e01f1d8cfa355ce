// The server's routes.
import server/backend
import server/http
import ./account
import ./account_mail
import ./apart
import ./board
import ./classes
import ./dishes
import ./lineups
import ./palates
import ./people
import ./reset
import ./results
import ./roster
import ./rounds
import ./scoring
import ./seating
import ./state { database }
import ./tastings

pub fn config() -> http.Config {
  http.Config {
    logged_params: ["id"],  // The log shows each mutation's id, so it mustn't be a secret.
  }
}

// A file's add_routes serves its queries and mutations.
pub fn add(edit router: backend.Router) {
  account.add_routes(edit router)
  apart.add_routes(edit router)
  board.add_routes(edit router)
  classes.add_routes(edit router)
  dishes.add_routes(edit router)
  lineups.add_routes(edit router)
  palates.add_routes(edit router)
  people.add_routes(edit router)
  reset.add_routes(edit router)
  results.add_routes(edit router)
  roster.add_routes(edit router)
  rounds.add_routes(edit router)
  scoring.add_routes(edit router)
  seating.add_routes(edit router)
  tastings.add_routes(edit router)
  backend.add_sign_out(edit router, database)
  router.background(() => account_mail.send_codes(database))
  router.background(() => account_mail.send_links(database))
}

// Says who sent each request.
pub fn identify(request: backend.Credentials) -> backend.Identity {
  backend.identify(request, database.members())
}
