// The first six play a scene twice on the real server, changing only what Ann ticks or whether she
// votes or books, and fail if any route then sends someone else something different. That also
// covers what privacy.stet's proofs don't: signing in, the lists of people, and whatever a mutation
// saves.
import server/scenarios { Reply, TestClient, anonymous, checkpoint, wait }
import server/two_worlds { Worlds }
import ./ballots
import ./bookings
import ./kit {
  add_companion, ask_for, call_off, cancel_outing, close_vote, days_from_now, hold_vote, invited,
  joined, open_vote, outing_id, play, reschedule, signed_in, skip_to, tick,
}

// What Ann does in one world, and what she does in the other.
type Difference = garden_or_museum | garden_or_none | one_tick_or_two

// The admin and three members, any of whom may vote.
data Voters { admin: TestClient, ann: TestClient, bob: TestClient, cy: TestClient }

fn Voters.new() -> Voters {
  Voters { admin: signed_in("admin"), ann: joined("ann"), bob: joined("bob"), cy: joined("cy") }
}

// The winner and one's own share are meant to be seen. So everyone else ticks the garden, which
// then wins whatever Ann does, and costs each of them all that they hold.
fn Voters.open_for_garden(self) -> ShownVote {
  vote = open_vote(@admin)
  for member in [@admin, @bob, @cy] { tick(member, vote, "Garden") }
  vote
}

fn Voters.vote_in_secret(self, edit worlds: Worlds, difference: Difference) -> ShownVote {
  // This leaves an outing for the outsiders to try canceling, and everyone with no credits.
  earlier = hold_vote(@admin, [@admin, @ann, @bob, @cy], [])
  reschedule(@admin, earlier.id, leaves_at: days_from_now(90))

  vote = @open_for_garden()
  if difference is :one_tick_or_two { tick(@ann, vote, "Museum") }
  _ = worlds.secretly_either(
    owner: @ann,
    outsiders: [@admin, @bob, anonymous()],
    () => post_tick(@ann, vote, "Garden"),
    () => match difference {
      :garden_or_museum | :one_tick_or_two => post_tick(@ann, vote, "Museum")
      :garden_or_none => @ann.post_call(Server.ballots.vote_for_none(vote.id))
    },
  )

  vote
}

fn post_tick(member: TestClient, vote: ShownVote, title: Str) -> Reply {
  member.post_call(Server.ballots.set_tick(outing_id(vote, title), vote.id, true))
}

// The outsiders can't make up a vote that's accepted, so between votes they copy these calls.
fn open_and_call_off(committee: TestClient) { call_off(committee, open_vote(committee)) }

// Once the vote is counted, Ann has paid 100 in one world and nothing in the other.
test "nobody else can tell what I ticked, how many or whether any, whatever their role"
    with scenarios {
  set_time_limit(20m)
  difference = each(Difference.garden_or_museum, :garden_or_none, :one_tick_or_two)
  (is_counted, is_canceled) = each((false, false), (true, false), (true, true))
  two_worlds.run(play, worlds => {
    voters = Voters()
    vote = voters.vote_in_secret(edit worlds, difference)
    if is_counted {
      chosen = close_vote(voters.admin, vote)
      expect cancel_outing(voters.bob, chosen) fails e and e.kind is :forbidden
      if is_canceled { cancel_outing(voters.admin, chosen) }
      open_and_call_off(voters.admin)
    }
  })
}

// Ann does the same in both worlds' later vote, but her tick counts for 100 in one and 200 in the
// other.
test "nobody else can tell what I carry into a later vote" with scenarios {
  set_time_limit(10m)
  (title, is_counted) = each(("Museum", false), ("Museum", true), ("Garden", true))
  two_worlds.run(play, worlds => {
    voters = Voters()
    _ = close_vote(voters.admin, voters.vote_in_secret(edit worlds, :garden_or_museum))
    later = voters.open_for_garden()
    tick(voters.ann, later, title)
    if is_counted {
      _ = close_vote(voters.admin, later)
      open_and_call_off(voters.admin)
    }
  })
}

// The garden wins in both worlds above, so they'd miss an export that gave away the leader. Here
// Ann's tick decides it, and only closing the vote may tell.
test "nobody can tell which outing is ahead" with scenarios {
  set_time_limit(10m)
  two_worlds.run(play, worlds => {
    (admin, ann, bob) = (signed_in("admin"), joined("ann"), joined("bob"))
    _ = hold_vote(admin, [copy bob], [])  // so that there's an outing to try canceling
    vote = open_vote(admin)
    _ = worlds.secretly_either(
      owner: ann,
      outsiders: [admin, bob, anonymous()],
      () => post_tick(ann, vote, "Garden"),
      () => post_tick(ann, vote, "Museum"),
    )
  })
}

// Ann votes in one world and Bob in the other, so the turnout and the winner are the same. The
// outsiders may have voted too, in case a list is only shown to voters.
test "nobody else can tell whether I voted, whatever their role" with scenarios {
  set_time_limit(20m)
  (is_counted, have_outsiders_voted) =
    each((false, false), (true, false), (false, true), (true, true))
  two_worlds.run(play, worlds => {
    (admin, (clerk, _), cy) = (signed_in("admin"), invited("clerk", :committee), joined("cy"))
    (ann, bob) = (joined("ann"), joined("bob"))
    earlier = hold_vote(admin, [copy cy], [])  // an outing to try canceling
    reschedule(admin, earlier.id, leaves_at: days_from_now(90))
    vote = open_vote(admin)
    if have_outsiders_voted {
      for member in [copy admin, copy clerk, copy cy] { tick(member, vote, "Museum") }
    }

    _ = worlds.secretly_either(
      owner: ann,
      outsiders: [cy, clerk, admin, anonymous()],
      () => post_tick(ann, vote, "Museum"),
      () => post_tick(bob, vote, "Museum"),
    )

    if is_counted {
      _ = close_vote(admin, vote)
      open_and_call_off(admin)
    }
  })
}

test "booking gives away nobody's ticks, before the handout or after it" with scenarios {
  set_time_limit(10m)
  is_handed_out = each(false, true)
  two_worlds.run(play, worlds => {
    Voters { admin, ann, bob, cy } = Voters()
    vote = open_vote(admin)
    for member in [copy admin, copy bob, copy cy] { tick(member, vote, "Museum") }
    _ = worlds.secretly_either(
      owner: ann,
      outsiders: [admin, bob, cy],
      () => post_tick(ann, vote, "Museum"),
      () => post_tick(ann, vote, "Garden"),
    )

    _ = close_vote(admin, vote)
    admin.send(Server.bookings.open(vote.id, 4))

    // The outsiders copy these calls.
    for member in [copy admin, copy bob, copy cy] {
      ask_for(member, vote.id, 2)
      member.send(Server.bookings.drop_companion(vote.id))
      add_companion(member, vote.id)
      member.send(Server.bookings.give_up(vote.id))
    }

    for (member, seats) in [(ann, 1), (bob, 2), (cy, 2), (admin, 1)] {
      ask_for(member, vote.id, seats)
    }

    if is_handed_out { skip_to(Clock.now() + 48h) }
    expect bob.send(Server.bookings.roster(vote.id)) fails e and e.kind is :forbidden
    open_and_call_off(admin)
  })
}

// Ann is left waiting in one world, and Cy in the other.
test "a member can't tell who else has asked for a seat, or has a miss" with scenarios {
  set_time_limit(10m)
  has_left = each(false, true)
  two_worlds.run(play, worlds => {
    Voters { admin, ann, bob, cy } = Voters()
    vote = hold_vote(admin, [copy bob], [])
    admin.send(Server.bookings.open(vote.id, 1))
    ask_for(bob, vote.id, 1)

    // The outsiders copy these calls.
    add_companion(bob, vote.id)
    bob.send(Server.bookings.drop_companion(vote.id))
    _ = worlds.secretly_either(
      owner: ann,
      outsiders: [bob, anonymous()],
      () => ann.post_call(Server.bookings.ask(vote.id, false)),
      () => cy.post_call(Server.bookings.ask(vote.id, false)),
    )

    skip_to(Clock.now() + 48h)
    if has_left {
      next = hold_vote(admin, [copy bob], [])
      admin.send(Server.bookings.open(next.id, 1))
      ask_for(bob, next.id, 1)
    }
  })
}

// The log goes to the hosting service, and the committee's list says whose each id is.
test "the log doesn't say who ticked nothing" with scenarios {
  play(() => {
    (vote, (ann, ann_id)) = (open_vote(signed_in("admin")), invited("ann"))
    since = checkpoint()
    ann.send(Server.ballots.vote_for_none(vote.id))
    wait(1m)
    expect since.log_lines().filter(line => line.contains(ann_id)).is_empty()
  })
}

type Press = tick(is_garden: Bool, is_ticked: Bool) | none_of_these

fn post_press(member: TestClient, vote: ShownVote, press: Press) -> Reply {
  match press {
    :tick(is_garden, is_ticked) => {
      id = outing_id(vote, if is_garden { "Garden" } else { "Museum" })
      member.post_call(Server.ballots.set_tick(id, vote.id, is_ticked))
    }
    :none_of_these => member.post_call(Server.ballots.vote_for_none(vote.id))
  }
}

test "the log names no voter and no outing, from the first tick to a refund" (presses: [Press; 3])
    with scenarios {
  set_time_limit(5m)
  play(() => {
    (admin, (ann, ann_id)) = (signed_in("admin"), invited("ann"))
    (vote, since) = (open_vote(admin), checkpoint())
    for press in presses { expect post_press(ann, vote, press).status() == 200 }
    ended = close_vote(admin, vote)
    for press in presses { expect post_press(ann, vote, press).status() == 400 }
    if ended.status is :chosen(_) { cancel_outing(admin, ended) }
    wait(1m)
    for id in vote.choices.map(it => Text(it.id)) + [ann_id] {
      expect since.log_lines().filter(line => line.contains(id)).is_empty()
    }
  })
}
