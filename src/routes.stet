// The server's routes.
import server/backend
import server/http
import ./account
import ./account_mail
import ./board
import ./charge
import ./check_ins
import ./delays
import ./delivery
import ./escalation
import ./follow_ups
import ./friends
import ./home
import ./reset
import ./state { database }
import ./timers
import ./trips
import ./warnings
import ./watches
import ./zones

pub fn config() -> http.Config {
  http.Config {
    logged_params: ["id"],  // The log shows each mutation's id, so it mustn't be a secret.
  }
}

// A file's add_routes serves its queries and mutations.
pub fn add(edit router: backend.Router) {
  account.add_routes(edit router)
  board.add_routes(edit router)
  charge.add_routes(edit router)
  check_ins.add_routes(edit router)
  delays.add_routes(edit router)
  follow_ups.add_routes(edit router)
  friends.add_routes(edit router)
  home.add_routes(edit router)
  reset.add_routes(edit router)
  trips.add_routes(edit router)
  watches.add_routes(edit router)
  zones.add_routes(edit router)
  backend.add_sign_out(edit router, database)
  router.background(() => account_mail.send_codes(database))
  router.background(() => account_mail.send_links(database))
  router.background(() => timers.ring_when_due())
  router.background(() => escalation.catch_up_when_due())
  router.background(() => escalation.pick_up_earlier_alarms())
  router.background(() => warnings.end_pauses_when_due())
  router.background(() => delivery.send_queued())
}

// Says who sent each request.
pub fn identify(request: backend.Credentials) -> backend.Identity {
  backend.identify(request, database.members())
}
