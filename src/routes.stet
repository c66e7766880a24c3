// The server's routes.
import server/backend
import server/http
import ./account
import ./account_mail
import ./heats
import ./hosting
import ./lobby
import ./matches
import ./organizing
import ./pencil
import ./people
import ./playing
import ./prospects
import ./reset
import ./standings
import ./state { database }
import ./tournaments
import ./withdrawing

pub fn config() -> http.Config {
  http.Config {
    logged_params: ["id"],  // The log shows each mutation's id, so it mustn't be a secret.
  }
}

// A file's add_routes serves its queries and mutations.
pub fn add(edit router: backend.Router) {
  account.add_routes(edit router)
  heats.add_routes(edit router)
  hosting.add_routes(edit router)
  lobby.add_routes(edit router)
  matches.add_routes(edit router)
  organizing.add_routes(edit router)
  pencil.add_routes(edit router)
  people.add_routes(edit router)
  playing.add_routes(edit router)
  prospects.add_routes(edit router)
  reset.add_routes(edit router)
  standings.add_routes(edit router)
  tournaments.add_routes(edit router)
  withdrawing.add_routes(edit router)
  backend.add_sign_out(edit router, database)
  router.background(() => account_mail.send_codes(database))
  router.background(() => account_mail.send_links(database))
}

// Says who sent each request.
pub fn identify(request: backend.Credentials) -> backend.Identity {
  backend.identify(request, database.members())
}
