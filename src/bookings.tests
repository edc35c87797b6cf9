// Booking on the real server.
import tasks
import server/scenarios { becomes_true, kill, start, wait }
import ./kit {
  Center, ask_for, at, balance, cancel_outing, close_vote, id_of, joined, misses_of, open_vote,
  play, position_of, reschedule, shown, signed_in, skip_to, tick,
}
import ./people

test "only the committee opens booking, once, with 1 to 500 seats" with scenarios {
  play(() => {
    center = Center()
    Center { ann, museum, .. } = center
    expect ask_for(ann, museum, 1) fails e and e.message == "Booking isn't open yet."
    expect ann.send(Server.bookings.open(museum, 4)) fails e and e.kind is :forbidden
    for seats in [0, 501, each(1, 500)] {
      expect center.roster(museum).stage is :not_open
      body: Text = "\{\"id\":\"{museum}\",\"seats\":{seats}}"
      reply = center.admin.post("/_calls/bookings/open", body)
      if seats is 1 | 500 {
        expect reply.status() == 200
      } else {
        expect reply.status() == 400 and reply.contains("Give a number of seats from 1 to 500.")
      }
    }

    expect center.open(museum, 4) fails e and e.message == "Booking has already been opened."
    next = open_vote(center.admin, at("04-07 17:00"), at("04-18 09:00"))
    expect center.open(next.id, 4) fails e and e.message == "That vote hasn't chosen an outing."
  })
}

test "booking only opens if the outing leaves after the handout" with scenarios {
  play(() => {
    center = Center()
    skip_to(at("03-19 09:00"))
    expect center.open(center.museum, 4) fails e and e.message.contains("48 hours")
    skip_to(at("03-19 08:59"))
    expect center.open(center.museum, 4) succeeds
  })
}

test "an outing that leaves too soon to be booked is paid for, and can be booked once it's moved"
    with scenarios {
  play(() => {
    (admin, ann) = (signed_in("admin"), joined("ann"))
    vote = open_vote(admin, at("03-05 17:00"), at("03-07 09:00"))
    tick(ann, vote, "Museum")
    _ = close_vote(admin, vote)
    expect (balance(ann).earned, balance(ann).spent) == (100, 100)
    expect admin.send(Server.bookings.openable_ids()).is_empty()
    expect admin.send(Server.bookings.open(vote.id, 4)) fails e and e.message.contains("48 hours")

    reschedule(admin, vote.id, leaves_at: at("03-15 09:00"))
    expect admin.send(Server.bookings.openable_ids()) == [vote.id]
    expect admin.send(Server.bookings.open(vote.id, 4)) succeeds
  })
}

type Fate = as_planned | canceled | moved

test "the committee is prompted to open booking just when that would be accepted" with scenarios {
  (fate, now) =
    (each(Fate.as_planned, :canceled, :moved), each("03-19 08:59", "03-19 09:00", "03-21 09:01"))
  play(() => {
    center = Center()
    Center { admin, ann, museum, .. } = center
    _ = open_vote(admin, at("04-07 17:00"), at("04-18 09:00"))
    skip_to(at(now))
    if fate is :canceled { cancel_outing(admin, shown(ann, museum)) }
    if fate is :moved { reschedule(admin, museum, leaves_at: at("04-25 09:00")) }

    if fate is :moved or (fate is :as_planned and now == "03-19 08:59") {
      expect admin.send(Server.bookings.openable_ids()) == [museum]
      center.open(museum, 4)
    }

    expect admin.send(Server.bookings.openable_ids()).is_empty()
    expect center.open(museum, 4) fails e and e.kind is :invalid
  })
}

test "requests gather until the handout, even if the server is down for it" with scenarios {
  play(() => {
    center = Center()
    Center { ann, museum, .. } = center
    center.gather()
    ask_for(ann, museum, 2)
    expect reschedule(center.admin, museum, leaves_at: at("03-13 09:00")) fails e
      and e.message == "The outing has to leave after its seats are handed out."

    is_down = each(false, true)
    skip_to(at(if is_down { "03-13 09:00" } else { "03-13 09:59" }))
    expect center.lists(museum) == " | ann bob+1 cy+1 dee" and position_of(ann, museum) == :asked
    if is_down {
      kill()
      wait(3h)
      start([])
    } else {
      wait(2m)
    }

    expect center.lists(museum) == "ann bob+1 | cy+1 dee"
    expect ann.send(Server.bookings.standing(museum)).count == SeatCount { seats: 4, taken: 3 }
    expect center.members().map(it => position_of(it, museum))
      == [some(:seated), some(:seated), some(:waiting(1)), some(:waiting(2)), none]
  })
}

test "a seat that's given up goes to the first in line, and moves no credits" with scenarios {
  play(() => {
    center = Center()
    balances = center.members().map(it => balance(it))
    center.gather()
    center.trade_places()
    expect center.lists(center.museum) == "bob+1 cy+1 | dee eve ann"
    expect center.roster(center.museum).count == SeatCount { seats: 4, taken: 4 }
    expect center.members().map(it => balance(it)) == balances
  })
}

test "two members with the same name each have their own place" with scenarios {
  play(() => {
    center = Center()
    Center { ann, bob, museum, .. } = center
    center.open(museum, 1)
    for member in [copy ann, copy bob] { ask_for(member, museum, 1) }
    expect bob.send(Server.account.rename(Edit.of("bob", "ann"))) == "ann"
    skip_to(at("03-13 10:01"))
    expect position_of(ann, museum) == :seated and position_of(bob, museum) == :waiting(1)
    expect center.lists(museum) == "ann | ann"
  })
}

test "dropping a companion keeps a place, and needs one" with scenarios {
  play(() => {
    center = Center()
    Center { bob, cy, eve, museum, .. } = center
    center.gather()
    skip_to(at("03-13 10:01"))
    cy.send(Server.bookings.drop_companion(museum))
    expect center.lists(museum) == "ann bob+1 cy | dee"
    bob.send(Server.bookings.drop_companion(museum))
    expect center.lists(museum) == "ann bob cy dee | "
    for call in [Server.bookings.drop_companion(museum), Server.bookings.give_up(museum)] {
      expect eve.send(call) fails e and e.message == "You have no place on this outing."
    }
  })
}

test "nothing changes once the outing has left or been canceled" with scenarios {
  play(() => {
    center = Center()
    Center { admin, bob, museum, .. } = center
    center.gather()
    center.trade_places()
    reason = if each(true, false) {
      skip_to(at("03-21 09:01"))
      "That outing's leaving time has passed."
    } else {
      cancel_outing(admin, shown(bob, museum))
      "That outing has been canceled."
    }

    expect ask_for(admin, museum, 1) fails e and e.message == reason
    expect bob.send(Server.bookings.give_up(museum)) fails e and e.message == reason
    expect bob.send(Server.bookings.drop_companion(museum)) fails e and e.message == reason
    expect center.set_seats(museum, 9) fails e and e.message == reason
    expect center.lists(museum) == "bob+1 cy+1 | dee eve ann"
    expect center.roster(museum).stage is :ended
  })
}

test "there's no handout for an outing that was canceled, or left while the server was down"
    with scenarios {
  play(() => {
    center = Center()
    center.gather()
    is_canceled = each(true, false)
    if is_canceled {
      cancel_outing(center.admin, shown(center.ann, center.museum))
      skip_to(at("03-13 10:01"))
    } else {
      kill()
      wait(10 * 24h)
      start([])
    }

    wait(1m)
    expect center.lists(center.museum) == " | ann bob+1 cy+1 dee"
    expect center.members().map(it => misses_of(it))
      == if is_canceled { [0, 0, 0, 0, 0] } else { [1, 1, 1, 1, 0] }
    if not is_canceled {
      reschedule(center.admin, center.museum, leaves_at: at("04-25 09:00"))
      expect center.lists(center.museum) == "ann bob+1 | cy+1 dee"
    }
  })
}

test "someone who was disabled after an outing's day loses their place if it's moved"
    with scenarios {
  play(() => {
    center = Center()
    center.gather()
    skip_to(at("03-20 10:00"))
    skip_to(at("03-22 10:00"))
    center.set_disabled("bob", true)
    expect center.lists(center.museum) == "ann bob+1 | cy+1 dee"

    is_back = each(false, true)
    if is_back { center.set_disabled("bob", false) }
    reschedule(center.admin, center.museum, leaves_at: at("04-25 09:00"))
    expect center.lists(center.museum)
      == if is_back { "ann bob+1 | cy+1 dee" } else { "ann cy+1 dee | " }
  })
}

test "a request that races with its member's being disabled leaves them no place" with scenarios {
  play(() => {
    center = Center()
    center.open(center.museum, 3)
    admin = signed_in("admin")
    disabling = Server.people.set_disabled(id_of(admin, "ann"), true)
    simulate(only: [], () => {
      _ = tasks.map([true, false], is_admin => {
        if is_admin {
          admin.send(disabling)
        } else {
          _ = center.ann.post_call(Server.bookings.ask(center.museum, false))
        }
      })

      expect center.lists(center.museum) == " | "
    })
  })
}

test "of two who ask for the last seat at once, one is seated and the other is first in line"
    with scenarios {
  play(() => {
    center = Center()
    museum = center.museum
    center.open(museum, 3)
    ask_for(center.cy, museum, 2)
    skip_to(at("03-13 10:01"))
    simulate(only: [], () => {
      _ = tasks.map([copy center.ann, copy center.bob], member => ask_for(member, museum, 1))
      expect center.lists(museum) is "ann cy+1 | bob" | "bob cy+1 | ann"
    })
  })
}

test "the handout is made, even if the server crashes or its disk fails" with scenarios {
  set_time_limit(5m)
  play(() => {
    center = Center()
    center.gather()
    :gathering(handout_at) = center.roster(center.museum).stage else panic("it has just opened")
    skip_to(handout_at - 5s)
    simulate(() => wait(3s))
    expect becomes_true(15m, () => center.lists(center.museum) == "ann bob+1 | cy+1 dee")
  })
}
