// The server's routes.
import server/backend
import server/http
import ./account
import ./account_mail
import ./activity
import ./board
import ./cast
import ./copies
import ./day_sheets
import ./drives
import ./judging
import ./lines
import ./own_part
import ./parts
import ./pasting
import ./people
import ./releases
import ./reset
import ./scenes
import ./schedule
import ./sign_outs
import ./state { database }
import ./take_cards
import ./take_log
import ./takes
import ./title
import ./warnings

// To keep one user from filling the server, add `calls_per_tenant` (`stet doc OVERLOAD`).
pub fn config() -> http.Config {
  http.Config {
    logged_params: ["id"],  // The log shows each mutation's id, so it mustn't be a secret.
  }
}

// A file's add_routes serves its queries and mutations.
pub fn add(edit router: backend.Router) {
  account.add_routes(edit router)
  activity.add_routes(edit router)
  board.add_routes(edit router)
  cast.add_routes(edit router)
  copies.add_routes(edit router)
  day_sheets.add_routes(edit router)
  drives.add_routes(edit router)
  judging.add_routes(edit router)
  lines.add_routes(edit router)
  own_part.add_routes(edit router)
  parts.add_routes(edit router)
  pasting.add_routes(edit router)
  people.add_routes(edit router)
  releases.add_routes(edit router)
  reset.add_routes(edit router)
  scenes.add_routes(edit router)
  schedule.add_routes(edit router)
  sign_outs.add_routes(edit router)
  take_cards.add_routes(edit router)
  take_log.add_routes(edit router)
  takes.add_routes(edit router)
  title.add_routes(edit router)
  warnings.add_routes(edit router)
  backend.add_sign_out(edit router, database)
  router.background(() => account_mail.send_links(database))
}

// Says who sent each request.
pub fn identify(request: backend.Credentials) -> backend.Identity {
  backend.identify(request, database.members())
}
