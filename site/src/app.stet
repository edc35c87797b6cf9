// The page. Each screen is a view with an address, in one of the files that's imported here.
import calls { CallError }
import site
import widgets/dialog
import ../../src/bookings
import ../../src/ideas
import ../../src/outings
import ../../src/people
import ../../src/votes
import ./layout { Layout }
import ./account_screen
import ./committee_screen
import ./credits_screen
import ./help_screen
import ./home_screen
import ./ideas_screen
import ./outings_screen
import ./people_screen
import ./reset_screens
import ./results_screen
import ./seats_screen
import ./welcome { Welcome }

const config = site.Config {}

// These can cost someone what they can't get back, so no screen does one without a yes.
claim before Server.people.set_disabled(_, is_disabled) {
  not is_disabled or dialog.confirm returned true
}

claim before Server.bookings.add_companion(_) { dialog.confirm returned true }
claim before Server.bookings.drop_companion(_) { dialog.confirm returned true }
claim before Server.bookings.give_up(_) { dialog.confirm returned true }
claim before Server.ideas.decline(_) { dialog.confirm returned true }
claim before Server.outings.remove(_) { dialog.confirm returned true }
claim before Server.votes.call_off(_) { dialog.confirm returned true }
claim before Server.votes.cancel_outing(_) { dialog.confirm returned true }

// This takes a screen's place if there's no such address, or if a query that the screen awaits is
// refused.
view ErrorPage(error: CallError) at else in Layout {
  // If a session has just ended, the layout is already offering a sign-in.
  if error.kind is :signed_out and not Server.session_ended {
    <Welcome/>
  } else {
    <main class="flow narrow">
      <h1>{error.message}</h1>
      <a href="/">"Go to the vote"</a>
    </main>
  }
}
