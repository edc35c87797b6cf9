import calls { ExportCall, Seen }
import sim
import tasks
import test_tabs { css }
import server/scenarios { TestClient, becomes_true, kill, move_clock, start, wait }
import ./ballots
import ./credits { Balance }
import ./kit {
  add_outing, balance, call_off, cancel_outing, close_vote, days_from_now, hold_vote, invited,
  joined, open_vote, outing_id, play, reschedule, shown, signed_in, skip_to, tick, titles,
  winning_title,
}
import ./people
import ./votes
import ./outings

test "a member who keeps losing builds up credit until their choice wins" with scenarios {
  play(() => {
    (admin, ann, bob, cy) = (signed_in("admin"), joined("ann"), joined("bob"), joined("cy"))
    gardeners = [copy ann, bob]
    expect winning_title(hold_vote(admin, gardeners, [copy cy])) == "Garden"
    expect balance(ann) == Balance { earned: 100, spent: 100, held: 0 }
    expect balance(cy) == Balance { earned: 100, spent: 0, held: 100 }

    // It's 200 against 200, and the museum has waited longer.
    second = hold_vote(admin, gardeners, [copy cy])
    expect titles(second) == ["Museum", "Garden"] and winning_title(second) == "Museum"
    expect balance(ann) == Balance { earned: 200, spent: 100, held: 100 }
    expect balance(cy) == Balance { earned: 200, spent: 200, held: 0 }

    // The garden has 400 behind it, but costs only the 300 that were handed out.
    expect winning_title(hold_vote(admin, gardeners, [copy cy])) == "Garden"
    expect balance(ann) == Balance { earned: 300, spent: 250, held: 50 }
    expect balance(admin) == Balance { earned: 0, spent: 0, held: 0 }
  })
}

test "a vote in which nothing is ticked has no winner, but its voters gain credits" with scenarios {
  play(() => {
    (admin, ann) = (signed_in("admin"), joined("ann"))
    expect hold_vote(admin, [], []).status is :no_winner
    vote = open_vote(admin)
    ann.send(Server.ballots.vote_for_none(vote.id))
    expect close_vote(admin, vote).status is :no_winner
    expect balance(ann) == Balance { earned: 100, spent: 0, held: 100 }
  })
}

test "a vote closes by itself at its latest deadline, even if the server was down" with scenarios {
  play(() => {
    (admin, ann) = (signed_in("admin"), joined("ann"))
    vote = open_vote(admin)
    tick(ann, vote, "Museum")
    reschedule(admin, vote.id, days_from_now(9), days_from_now(14))
    wait(8 * 24h)
    expect shown(ann, vote.id).status is :open

    is_down = each(false, true)
    if is_down { kill() }
    wait(24h)
    if is_down { start([]) }
    expect tick(ann, vote, "Garden") fails e and e.message == "Voting has closed."
    wait(1m)
    expect winning_title(shown(ann, vote.id)) == "Museum" and balance(ann).earned == 100
  })
}

test "an outing can be moved after a fast clock has closed its vote" with scenarios {
  play(() => {
    (admin, ann) = (signed_in("admin"), joined("ann"))
    vote = open_vote(admin)
    tick(ann, vote, "Garden")
    move_clock(60 * 24h)
    wait(1m)
    move_clock(-60 * 24h)

    expect reschedule(admin, vote.id, leaves_at: vote.schedule.leaves_at + 24h) succeeds
  })
}

type Days = Int where -90 <= it <= 400

test "an outing can be moved to just the days of the coming year, unless it's final, whatever the clock said at closing" (
  clock_error: Days,
  ahead: Days,
) with scenarios {
  set_time_limit(5m)
  play(() => {
    move_clock(24h * clock_error)
    admin = signed_in("admin")
    vote = hold_vote(admin, [copy admin], [])
    move_clock(-24h * clock_error)

    (committee, leaves_at) = (signed_in("admin"), days_from_now(ahead))

    // The outing was to leave a week after the closing, so a slow clock may have made it final.
    if 1 <= ahead <= 366 and clock_error > -14 {
      expect reschedule(committee, vote.id, leaves_at: leaves_at) succeeds
    } else {
      expect reschedule(committee, vote.id, leaves_at: leaves_at) fails e and e.status == 400
    }
  })
}

test "a closed vote can't be called off or reopened" with scenarios {
  play(() => {
    (admin, ann) = (signed_in("admin"), joined("ann"))
    vote = hold_vote(admin, [copy ann], [])
    expect call_off(admin, vote) fails e and e.message == "Voting has closed."
    expect reschedule(admin, vote.id, days_from_now(7), days_from_now(14)) fails e
      and e.message == "Voting has closed."
    expect balance(ann).earned == 100
  })
}

test "a vote that's called off is never counted" with scenarios {
  play(() => {
    (admin, ann) = (signed_in("admin"), joined("ann"))
    vote = open_vote(admin)
    tick(ann, vote, "Garden")
    call_off(admin, vote)
    wait(8 * 24h)
    expect shown(ann, vote.id).status is :called_off and balance(ann).earned == 0
  })
}

test "a disabled member's ballot still counts, and they keep their credits" with scenarios {
  play(() => {
    (admin, (ann, ann_id), bob) = (signed_in("admin"), invited("ann"), joined("bob"))
    _ = hold_vote(admin, [copy bob], [copy ann])
    vote = open_vote(admin, titles: ["Zoo", "Museum"])
    tick(bob, vote, "Zoo")
    for title in ["Zoo", "Museum"] { tick(ann, vote, title) }
    admin.send(Server.people.set_disabled(ann_id, true))
    expect tick(ann, vote, "Zoo", is_ticked: false) fails e and e.kind is :signed_out

    // Ann has 200 and Bob has 100, and they split a cost of 200.
    expect winning_title(close_vote(admin, vote)) == "Zoo"
    admin.send(Server.people.set_disabled(ann_id, false))
    expect balance(signed_in("ann")) == Balance { earned: 200, spent: 100, held: 100 }
  })
}

test "a ballot lists the outings that have waited longest first" with scenarios {
  play(() => {
    (admin, ann) = (signed_in("admin"), joined("ann"))
    for title in ["Zoo", "Garden", "Museum"] {
      vote = open_vote(admin, titles: ["Garden", "Museum", "Zoo", "Boat"])
      tick(ann, vote, title)
      _ = close_vote(admin, vote)
    }

    expect titles(open_vote(admin, titles: ["Museum", "Garden", "Boat", "Zoo"]))
      == ["Boat", "Zoo", "Garden", "Museum"]
  })
}

test "an outing that's removed and listed again counts as never having had a turn" with scenarios {
  (is_listed_again, first) = each((false, "Museum"), (true, "Garden"))
  play(() => {
    (admin, ann) = (signed_in("admin"), joined("ann"))
    _ = hold_vote(admin, [], [copy ann])
    _ = hold_vote(admin, [copy ann], [])
    if is_listed_again {
      garden = admin.send(Server.outings.list()).first_where(it => it.details.title == "Garden")
      admin.send(Server.outings.remove(Seen.of(garden else panic("it has just won"))))
      _ = add_outing(admin, "Garden")
    }

    third = hold_vote(admin, [copy ann], [copy ann])
    expect titles(third)[0] == first and winning_title(third) == first
  })
}

test "an outing's wait starts from its latest trip, even one that was put off" with scenarios {
  play(() => {
    (admin, ann) = (signed_in("admin"), joined("ann"))
    put_off = hold_vote(admin, [copy ann], [])
    reschedule(admin, put_off.id, leaves_at: days_from_now(90))
    _ = hold_vote(admin, [copy ann], [])
    _ = hold_vote(admin, [], [copy ann])
    wait(50 * 24h)

    // The garden's trips were on days 36 and 97, and the museum's was on day 58.
    expect titles(open_vote(admin)) == ["Museum", "Garden"]
  })
}

// ## Canceling

test "canceling returns what each supporter paid, however unequal, even after its day"
    with scenarios {
  play(() => {
    (admin, ann, bob, cy) = (signed_in("admin"), joined("ann"), joined("bob"), joined("cy"))
    _ = hold_vote(admin, [copy ann, copy bob], [copy cy])

    // Bob pays all of his 100, and Cy all of her 200.
    museum = hold_vote(admin, [copy ann], [copy bob, copy cy]).id
    reschedule(admin, museum, leaves_at: days_from_now(36))
    _ = hold_vote(admin, [copy ann, copy cy], [])
    expect [balance(ann).held, balance(bob).held, balance(cy).held] == [100, 0, 0]

    wait(20 * 24h)
    cancel_outing(admin, shown(admin, museum))
    expect balance(ann) == Balance { earned: 300, spent: 200, held: 100 }
    expect balance(bob) == Balance { earned: 200, spent: 100, held: 100 }
    expect balance(cy) == Balance { earned: 300, spent: 100, held: 200 }
  })
}

test "only the committee cancels, only a chosen outing, and only once" with scenarios {
  play(() => {
    (admin, ann) = (signed_in("admin"), joined("ann"))
    vote = hold_vote(admin, [copy ann], [])
    expect cancel_outing(ann, vote) fails e and e.kind is :forbidden
    cancel_outing(admin, vote)
    expect cancel_outing(admin, vote) fails e
      and e.message == "That outing has already been canceled."
    expect balance(ann) == Balance { earned: 100, spent: 0, held: 100 }

    // The garden never had its turn, so it's still first in line for a tie.
    next = open_vote(admin)
    expect titles(next) == ["Garden", "Museum"]
    expect cancel_outing(admin, next) fails e and e.message == "That vote hasn't chosen an outing."
  })
}

test "a trip that took place can't be refunded a week later, even by moving it first"
    with scenarios {
  play(() => {
    (admin, ann) = (signed_in("admin"), joined("ann"))
    vote = hold_vote(admin, [copy ann], [])
    skip_to(vote.schedule.leaves_at + 7 * 24h)
    if each(false, true) {
      expect reschedule(admin, vote.id, leaves_at: days_from_now(1)) fails e and e.kind is :invalid
    }

    expect cancel_outing(admin, vote) fails e and e.kind is :invalid
    expect balance(ann) == Balance { earned: 100, spent: 100, held: 0 }
  })
}

// ## At the same time, and when things break

// Sends a call within a few milliseconds of a deadline, and returns whether it was accepted.
fn is_accepted_near<T: Owned>(deadline: Moment, member: TestClient, call: ExportCall<T>) -> Bool {
  wait(deadline - Clock.now() + 1ms * (Sim.below(5) - 3))
  member.post_call(call).status() == 200
}

test "of ticks that race with the closing, just those that were accepted count, once"
    with scenarios {
  play(() => {
    members = ["ann", "bob", "cy"].map(name => joined(name))
    vote = open_vote(signed_in("admin"))
    ticking = Server.ballots.set_tick(outing_id(vote, "Garden"), vote.id, true)
    skip_to(vote.schedule.closes_at - 5s)
    simulate(only: [], () => {
      is_accepted =
        tasks.map(members, member => is_accepted_near(vote.schedule.closes_at, member, ticking))
      wait(3s)
      for i, member in members {
        credits = if is_accepted[i] { 100 } else { 0 }
        expect balance(member) == Balance { earned: credits, spent: credits, held: 0 }
      }
    })
  })
}

test "a cancellation that races with another, and with a closing, refunds once" with scenarios {
  play(() => {
    (admin, (clerk, _), ann) = (signed_in("admin"), invited("clerk", :committee), joined("ann"))
    first = hold_vote(admin, [copy ann], []).id
    reschedule(admin, first, leaves_at: days_from_now(30))
    second = open_vote(admin)
    tick(ann, second, "Museum")
    canceling = Server.votes.cancel_outing(Seen.of(shown(admin, first)))
    skip_to(second.schedule.closes_at - 5s)
    simulate(only: [], () => {
      is_accepted = tasks.map([copy admin, copy clerk], member => {
        is_accepted_near(second.schedule.closes_at, member, canceling)
      })

      wait(3s)
      expect is_accepted[0] != is_accepted[1]
      expect balance(ann) == Balance { earned: 200, spent: 100, held: 100 }
      expect ann.send(Server.credits.statement()).last()?.balance == 100
    })
  })
}

test "a vote is counted once, even if the server crashes or its disk fails" with scenarios {
  set_time_limit(5m)
  play(() => {
    (admin, ann, bob) = (signed_in("admin"), joined("ann"), joined("bob"))
    vote = open_vote(admin)
    tick(ann, vote, "Garden")
    tick(bob, vote, "Museum")
    skip_to(vote.schedule.closes_at - 5s)
    simulate(() => wait(3s))
    expect becomes_true(15m, () => shown(ann, vote.id).status is :chosen(_))
    expect balance(ann) == Balance { earned: 100, spent: 100, held: 0 }
    expect balance(bob) == Balance { earned: 100, spent: 0, held: 100 }
  })
}

// ## Through the page

test "the committee moves an outing, and cancels it" with scenarios, test_tabs {
  play(() => {
    (admin, ann) = (signed_in("admin"), joined("ann"))
    _ = hold_vote(admin, [], [copy ann])
    tab = admin.open_tab("/committee")
    expect tab.texts(css("form .badge")) == ["Hasn't had a turn yet", "Last chosen for March 2027"]
    tab.click("Move Museum, Monday, March 15, 2027 at 9:00 AM")
    tab.type(css("dialog input"), "2027-02-20T09:00")
    tab.click("Save")
    expect tab.is_visible("That time has already passed.")
    tab.type(css("dialog input"), "2027-03-16T13:00")
    tab.click("Save")
    expect balance(ann).held == 0

    tab.click("Cancel Museum, Tuesday, March 16, 2027 at 1:00 PM")
    tab.set_network(each(:ok, :lost_reply(1)), optional: true)
    tab.click("Cancel the outing")
    wait(30s)
    expect tab.texts(css(".chosen .badge")) == ["Canceled"] and balance(ann).held == 100
  })
}

test "once an outing is final, the page offers neither to move it nor to cancel it"
    with scenarios, test_tabs {
  play(() => {
    (admin, ann) = (signed_in("admin"), joined("ann"))
    cancel_outing(admin, hold_vote(admin, [copy ann], []))
    skip_to(hold_vote(admin, [], [copy ann]).schedule.leaves_at + 7 * 24h - 10s)
    tab = admin.open_tab("/committee")
    expect tab.texts(css(".chosen button")) == ["Move the outing", "Cancel it"]
    wait(15s)
    expect tab.count(css(".chosen button")) == 0
    expect tab.texts(css(".chosen .badge")) == ["Final", "Canceled"]
  })
}
