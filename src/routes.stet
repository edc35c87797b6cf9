// The server's routes.
import server/backend
import server/http
import server/jobs
import ./account
import ./account_mail
import ./announcements
import ./ballots
import ./bookings
import ./credits
import ./ideas
import ./outings
import ./people
import ./reset
import ./results
import ./state { database }
import ./votes

pub fn config() -> http.Config {
  http.Config {
    // A line for each write would say who ticked nothing, and how many ticks the others made.
    audit_before_write: false,
  }
}

// A file's add_routes serves its queries and mutations.
pub fn add(edit router: backend.Router) {
  account.add_routes(edit router)
  announcements.add_routes(edit router)
  ballots.add_routes(edit router)
  bookings.add_routes(edit router)
  credits.add_routes(edit router)
  ideas.add_routes(edit router)
  outings.add_routes(edit router)
  people.add_routes(edit router)
  reset.add_routes(edit router)
  results.add_routes(edit router)
  votes.add_routes(edit router)
  backend.add_sign_out(edit router, database)
  router.background(
    () => jobs.when_due(database, db => db.votes.times(it => it.closes), votes.close_when_due)
  )
  router.background(() => {
    jobs.when_due(database, db => db.bookings.times(it => it.handout), bookings.hand_out_when_due)
  })

  router.background(() => announcements.send_letters())
  router.background(() => account_mail.send_links(database))
}

// Says who sent each request.
pub fn identify(request: backend.Credentials) -> backend.Identity {
  backend.identify(request, database.members())
}
