// The server's routes.
import server/backend
import server/http
import server/jobs
import ./account
import ./account_mail
import ./classes
import ./copies
import ./exercises
import ./hand_in
import ./handover
import ./namesakes
import ./people
import ./reset
import ./results
import ./stages
import ./state { database }
import ./work
import ./writing

pub fn config() -> http.Config {
  http.Config {
    logged_params: ["id"],  // The log shows each mutation's id, so it mustn't be a secret.
  }
}

// A file's add_routes serves its queries and mutations.
pub fn add(edit router: backend.Router) {
  account.add_routes(edit router)
  classes.add_routes(edit router)
  copies.add_routes(edit router)
  exercises.add_routes(edit router)
  hand_in.add_routes(edit router)
  handover.add_routes(edit router)
  namesakes.add_routes(edit router)
  people.add_routes(edit router)
  reset.add_routes(edit router)
  results.add_routes(edit router)
  stages.add_routes(edit router)
  work.add_routes(edit router)
  writing.add_routes(edit router)
  backend.add_sign_out(edit router, database)
  router.background(() => account_mail.send_codes(database))
  router.background(() => account_mail.send_links(database))
  router.background(
    () => jobs.when_due(database, db => db.exercises.times(it => it.closes), stages.close_when_due)
  )
}

// Says who sent each request.
pub fn identify(request: backend.Credentials) -> backend.Identity {
  backend.identify(request, database.members())
}
