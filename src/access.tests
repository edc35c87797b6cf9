import server/access_test { Customer }
import server/scenarios { TestClient, anonymous, as_user }
import server/two_worlds
import ./account
import ./kit {
  ask_for, call_off, close_vote, days_from_now, hold_vote, id_of, invited, joined, open_vote, play,
  reschedule, signed_in, tick,
}
import ./people
import ./votes
import ./ballots
import ./ideas
import ./bookings

// This fails if a user can see or change what's another's, or use what's only for staff. It finds
// each export by itself. What every member is meant to see is listed here.
test "each route keeps users apart" with scenarios {
  set_time_limit(5m)
  access_test.run(play_with_a_vote, set_up_users, [
    :shared("/_calls/account/join"),
    :shared("/_calls/reset/*"),
    :shared("/_calls/votes/one"),
    :shared("/_calls/votes/current"),
    :shared("/_calls/votes/turnout"),

    // Everyone sees how many voted. privacy.stet proves that these show no more of anyone else.
    :shared_reply("/_calls/results/*"),

    // Any member may book on any outing, whose places are all in one row.
    :shared_table("bookings"),
    :shared_input("POST /_calls/bookings/ask", "id"),
    :shared_input("POST /_calls/bookings/add_companion", "id"),
    :shared_input("POST /_calls/bookings/drop_companion", "id"),
    :shared_input("POST /_calls/bookings/give_up", "id"),
    :shared_input("POST /_calls/bookings/standing", "id"),
  ])
}

// The test above lets a `:shared` route send anything. This one plays a scene twice, changing only
// a secret, and fails if any route then sends an outsider something different. privacy.tests does
// that for ticks and balances.
test "only staff can tell what a member's email address is" with scenarios {
  set_time_limit(5m)
  two_worlds.run(play, worlds => {
    (admin, (bob, _)) = (signed_in("admin"), invited("bob"))

    // The test can't make up a vote, so this leaves it an outing to cancel and a vote to call off.
    _ = hold_vote(admin, [copy bob], [])
    _ = open_vote(admin)
    _ = worlds.secretly_either(
      owner: admin,
      outsiders: [bob, anonymous()],
      () => admin.post_call(Server.people.invite("Ann", "ann@example.com", :member)),
      () => admin.post_call(Server.people.invite("Ann", "amy@example.com", :member)),
    )
  })
}

// List what a lower role may use after `except`, so that a route that's added later is refused too.
const only_for_admins = """
  /_calls/people/* except /_calls/people/list /_calls/people/invite /_calls/people/withdraw
  /_calls/people/set_disabled
  """

fn play_with_a_vote(scene: fn()) {
  play(() => {
    _ = open_vote(signed_in("admin"))
    scene()
  })
}

// The user pays for one outing and has seats on it, saves up in another vote, and has a tick in a
// third. They vote alone, so that the next user's coming can't change their credits.
fn give_credits(admin: TestClient, user: TestClient) {
  earlier = admin.send(Server.votes.current()) else panic("one is always left open")
  call_off(admin, earlier)
  outing = hold_vote(admin, [copy user], [])
  reschedule(admin, outing.id, leaves_at: days_from_now(200))
  admin.send(Server.bookings.open(outing.id, 4))
  ask_for(user, outing.id, 2)
  second = open_vote(admin)
  user.send(Server.ballots.vote_for_none(second.id))
  _ = close_vote(admin, second)

  // This has to stay open for as long as the next user's votes take.
  third = open_vote(admin)
  reschedule(admin, third.id, days_from_now(90), days_from_now(97))
  tick(user, third, "Garden")
}

// This is called for each of two users, on one server. If the test can't make an export work, it
// prints a line to add here, and a release waits for that.
fn set_up_users(name: Str) -> Customer {
  (signed_out, admin) = (joined("old-{name}"), signed_in("admin"))

  // The test can't make up a change of password that works, so it copies this one.
  changing = Server.account.change_password("a-password", "a-password")
  user = as_user(name).with_login(joined(name).post_call(changing))
  expect signed_out.post("/_calls/sign_out", "").status() == 204
  ((clerk, _), (leaver, leaver_id)) =
    (invited("clerk-{name}", :committee), invited("left-{name}", :committee))
  admin.send(Server.people.invite("Guest", "guest-{name}@example.com", :member))
  admin.send(Server.people.withdraw(id_of(admin, "guest-{name}")))
  give_credits(admin, user)
  for number in 1..=3 { user.send(Server.ideas.suggest("{name}'s idea {number}")) }
  Customer {
    people: [user],
    staff: [copy admin, copy clerk],  // They may see every user's data.
    staff_only: [
      "/_calls/people/*",
      "/_calls/outings/*",
      "/_calls/ideas/waiting",
      "/_calls/ideas/accept",
      "/_calls/ideas/decline",
      "/_calls/votes/earliest_deadline",
      "/_calls/votes/open",
      "/_calls/votes/reschedule",
      "/_calls/votes/call_off",
      "/_calls/votes/final_ids",
      "/_calls/votes/cancel_outing",
      "/_calls/bookings/openable_ids",
      "/_calls/bookings/open",
      "/_calls/bookings/set_seats",
      "/_calls/bookings/roster",
    ],
    refused: [(signed_out, "/_calls/account/my_name"), (clerk, only_for_admins)],
    leavers: [(leaver, admin.new_call(Server.people.set_disabled(leaver_id, true)))],
  }
}
