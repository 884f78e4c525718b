// The server's routes.
import server/backend
import server/http
import server/verbs { Verbs }
import ./account
import ./account_mail
import ./board
import ./book
import ./branches
import ./dealing
import ./desk
import ./due_deals
import ./family
import ./game_mail
import ./helping
import ./margins
import ./needs
import ./party
import ./people
import ./photos
import ./playing
import ./reminders
import ./reset
import ./riddles
import ./rooms
import ./schedule
import ./spreading
import ./state { database }

pub fn config() -> http.Config {
  http.Config {
    logged_params: ["id"],  // The log shows each mutation's id, so it mustn't be a secret.
  }
}

// A file's add_routes serves its queries and mutations.
pub fn add(edit router: backend.Router) {
  account.add_routes(edit router)
  board.add_routes(edit router)
  book.add_routes(edit router)
  branches.add_routes(edit router)
  dealing.add_routes(edit router)
  desk.add_routes(edit router)
  family.add_routes(edit router)
  helping.add_routes(edit router)
  margins.add_routes(edit router)
  needs.add_routes(edit router)
  party.add_routes(edit router)
  people.add_routes(edit router)
  photos.add_routes(edit router)
  playing.add_routes(edit router)
  reset.add_routes(edit router)
  riddles.add_routes(edit router)
  rooms.add_routes(edit router)
  schedule.add_routes(edit router)
  spreading.add_routes(edit router)
  router.stream("GET /photos/:number", photos.send)
  backend.add_sign_out(edit router, database)
  router.background(() => account_mail.send_codes(database))
  router.background(() => account_mail.send_links(database))
  router.background(() => game_mail.send_notices())
  router.background(() => due_deals.run())
  router.background(() => reminders.run())
}

// Says who sent each request.
pub fn identify(request: backend.Credentials) -> backend.Identity {
  backend.identify(request, database.members())
}
