// The limits on when the committee may do what, tried on the real server.
import server/scenarios { TestClient, kill, start, start_build, wait }
import ./ballots
import ./credits { Balance }
import ./kit {
  at, balance, call_off, cancel_outing, close_vote, days_from_now, joined, open_vote, play,
  reschedule, shown, signed_in, skip_to, tick, winning_title,
}
import ./votes
import ./bookings

fn earliest_deadline(admin: TestClient) -> Moment { admin.send(Server.votes.earliest_deadline()) }

const too_short = "Members need at least 3 days to vote."
const too_soon = "Voting can't close until 21 days after the last vote did."
const earlier = "Members were promised that time, so it can be put later, but never earlier."

const too_late =
  "That outing left at least 7 days ago, so it's final. It can't be canceled or moved."

test "a month meets each limit, from a minute on either side" with scenarios {
  play(() => {
    (admin, ann, bob) = (signed_in("admin"), joined("ann"), joined("bob"))
    skip_to(at("03-01 10:00"))
    expect open_vote(admin, at("03-04 09:59"), at("03-20 09:00")) fails e and e.message == too_short
    expect ann.send(Server.votes.current()) is none
    vote = open_vote(admin, at("03-04 10:01"), at("03-20 09:00"))

    tick(ann, vote, "Museum")
    reschedule(admin, vote.id, closes_at: at("03-10 17:00"))
    expect reschedule(admin, vote.id, closes_at: at("03-09 17:00")) fails e and e.message == earlier
    reschedule(admin, vote.id, leaves_at: at("03-21 09:00"))

    skip_to(at("03-10 16:59"))
    for title in ["Garden", "Museum"] { tick(bob, vote, title) }
    wait(1m)
    chosen = shown(ann, vote.id)
    paid_up = Balance { earned: 100, spent: 100, held: 0 }
    expect winning_title(chosen) == "Museum" and balance(ann) == paid_up and balance(bob) == paid_up

    skip_to(at("03-11 10:00"))
    expect open_vote(admin, at("03-31 16:59")) fails e and e.message == too_soon
    for _ in 0..2 { call_off(admin, open_vote(admin, at("03-31 17:01"))) }

    is_canceled_in_time = each(true, false)
    if is_canceled_in_time {
      skip_to(at("03-28 08:59"))
      earliest = earliest_deadline(admin)
      cancel_outing(admin, chosen)
      expect balance(ann).held == 100 and balance(bob).held == 100
      expect earliest_deadline(admin) == earliest
      expect open_vote(admin, at("03-31 16:59")) fails e and e.message == too_soon
    } else {
      skip_to(at("03-28 09:01"))
      expect cancel_outing(admin, chosen) fails e and e.message == too_late
      expect reschedule(admin, vote.id, leaves_at: at("04-10 09:00")) fails e
        and e.message == too_late
      expect shown(ann, vote.id) == chosen and balance(ann) == paid_up and balance(bob) == paid_up
    }
  })
}

test "an outing that wins after its day can be canceled for 7 days from its closing"
    with scenarios {
  play(() => {
    (admin, ann) = (signed_in("admin"), joined("ann"))
    vote = open_vote(admin, at("03-10 17:00"), at("03-15 09:00"))
    tick(ann, vote, "Garden")
    kill()
    wait(at("03-23 09:00") - Clock.now())
    start([])
    wait(3s)
    chosen = shown(ann, vote.id)
    expect winning_title(chosen) == "Garden" and balance(ann).spent == 100
    expect admin.send(Server.bookings.open(vote.id, 4)) fails e
      and e.message == "That outing's leaving time has passed."

    if each(true, false) {
      skip_to(at("03-30 08:59"))
      cancel_outing(admin, chosen)
      expect balance(ann) == Balance { earned: 100, spent: 0, held: 100 }
    } else {
      skip_to(at("03-30 09:01"))
      expect cancel_outing(admin, chosen) fails e and e.message == too_late
      expect reschedule(admin, vote.id, leaves_at: at("04-10 09:00")) fails e
        and e.message == too_late
    }
  })
}

test "a vote in which nobody voted holds up the next" with scenarios {
  play(() => {
    admin = signed_in("admin")
    expect close_vote(admin, open_vote(admin, at("06-01 17:00"))).status is :no_winner
    skip_to(at("06-02 10:00"))
    expect open_vote(admin, at("06-21 17:00")) fails e and e.message == too_soon
    expect open_vote(admin, at("06-23 17:00")) succeeds
  })
}

// An earlier release could save such rows. Here they're made by putting the clock back before each
// vote opens, and then a new build starts on them.
test "saved votes that broke the limits still open, and the open one is counted on time"
    with scenarios {
  play(() => {
    (admin, ann, bob) = (signed_in("admin"), joined("ann"), joined("bob"))
    for deadline in ["03-10 17:00", "03-10 17:01", "03-10 18:01"] {
      skip_to(at("03-01 10:00"))
      vote = open_vote(admin, at(deadline))
      tick(ann, vote, "Garden")
      bob.send(Server.ballots.vote_for_none(vote.id))
      skip_to(min(vote.schedule.closes_at, at("03-10 17:02")))
    }

    start_build(1, [])
    expect balance(ann) == Balance { earned: 200, spent: 200, held: 0 }
    expect balance(bob) == Balance { earned: 200, spent: 0, held: 200 }

    vote = ann.send(Server.votes.current()) else panic("the third is open")
    reschedule(admin, vote.id, leaves_at: at("03-20 09:00"))
    skip_to(at("03-10 18:00"))
    tick(bob, vote, "Museum")
    wait(1m)
    expect winning_title(shown(ann, vote.id)) == "Museum" and balance(ann).held == 100
  })
}

type Days = Int where 0 <= it <= 25
type Shift = Int where -2 <= it <= 2

// What the committee tries with one vote. It tries to cancel `days_later` days after the deadline.
data Attempt { days_to_vote: Days, shift: Shift, is_called_off: Bool, days_later: Days }

test "the server accepts just what the limits allow" (attempts: [Attempt; 3]) with scenarios {
  set_time_limit(5m)
  play(() => {
    admin = signed_in("admin")
    var last_closing = Moment.epoch(), held = 0
    for attempt in attempts {
      least = max(Clock.now() + 3 * 24h, last_closing + 21 * 24h)

      // Here and below, the extra hour keeps the test's own seconds from deciding a case.
      var deadline = days_from_now(attempt.days_to_vote) + 1h
      if deadline < least {
        expect open_vote(admin, deadline) fails e and e.kind is :invalid
        deadline = earliest_deadline(admin)
        expect least <= deadline <= least + 2m
      }

      vote = open_vote(admin, deadline, deadline + 3 * 24h)
      shifted = deadline + attempt.shift * 24h
      if attempt.shift < 0 {
        expect reschedule(admin, vote.id, closes_at: shifted) fails e and e.message == earlier
      } else {
        reschedule(admin, vote.id, closes_at: shifted)
        deadline = shifted
      }

      skip_to(deadline - 1m)
      tick(admin, vote, "Garden")
      if attempt.is_called_off {
        call_off(admin, shown(admin, vote.id))
        continue
      }

      last_closing = close_vote(admin, shown(admin, vote.id)).schedule.closes_at
      skip_to(days_from_now(attempt.days_later) + 1h)
      if Clock.now() < vote.schedule.leaves_at + 7 * 24h {
        cancel_outing(admin, shown(admin, vote.id))
        held += 100
      } else {
        expect cancel_outing(admin, shown(admin, vote.id)) fails e and e.message == too_late
      }

      expect balance(admin).held == held
    }
  })
}
