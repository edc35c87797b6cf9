// Adding a companion to a place, on the real server.
import tasks
import server/scenarios { checkpoint, wait }
import ./bookings { SeatCount }
import ./kit {
  Center, add_companion, ask_for, at, balance, cancel_outing, four_alone, full_bus, half_empty_bus,
  misses_of, no_seat, play, seat_news, shown, skip_to, who_heard,
}

fn taken(center: Center) -> Int? { center.roster(center.museum).count?.taken }

test "a companion who is added before the handout is seated in their member's turn" with scenarios {
  play(() => {
    center = full_bus()
    expect center.lists(center.museum) == "ann+1 bob cy | dee"
    expect center.roster(center.museum).count == SeatCount { seats: 4, taken: 4 }
  })
}

test "a member who is waiting adds a companion, and stays where they are in line" with scenarios {
  play(() => {
    center = full_bus()
    Center { bob, cy, dee, eve, museum, .. } = center
    wait(1m)
    since = checkpoint()
    ask_for(eve, museum, 1)
    add_companion(dee, museum)
    expect center.lists(museum) == "ann+1 bob cy | dee+1 eve"
    bob.send(Server.bookings.give_up(museum))
    expect center.lists(museum) == "ann+1 cy | dee+1 eve" and taken(center) == 3
    cy.send(Server.bookings.give_up(museum))
    expect center.lists(museum) == "ann+1 dee+1 | eve" and who_heard(seat_news, since) == "dee"
  })
}

test "a request still dates from when it was first made, so it earns its miss" with scenarios {
  play(() => {
    center = full_bus()
    ask_for(center.eve, center.museum, 1)
    add_companion(center.dee, center.museum)
    skip_to(at("03-21 09:01"))
    expect center.members().map(it => misses_of(it)) == [0, 0, 0, 1, 0]
  })
}

test "a seated member's companion gets one seat at once, with no mail and no credits"
    with scenarios {
  play(() => {
    center = half_empty_bus()
    Center { ann, museum, .. } = center
    wait(1m)
    (since, balances) = (checkpoint(), center.members().map(it => balance(it)))
    ask_for(ann, museum, 2)
    expect center.lists(museum) == "ann bob+1 | " and taken(center) == 3
    for _ in 0..2 {
      add_companion(ann, museum)
      expect center.lists(museum) == "ann+1 bob+1 | " and taken(center) == 4
    }

    ann.send(Server.bookings.drop_companion(museum))
    expect taken(center) == 3
    add_companion(ann, museum)
    expect taken(center) == 4

    wait(1m)
    for name in ["admin", "ann", "bob", "cy", "dee", "eve"] {
      expect since.outgoing_calls("MAIL {name}@example.com").is_empty()
    }

    expect center.members().map(it => balance(it)) == balances
  })
}

test "a companion is refused without a place, or once booking has ended" with scenarios {
  play(() => {
    center = half_empty_bus()
    Center { admin, ann, bob, cy, museum, .. } = center
    expect add_companion(cy, museum) fails e and e.message == "You have no place on this outing."
    reason = if each(true, false) {
      skip_to(at("03-21 09:01"))
      "That outing's leaving time has passed."
    } else {
      cancel_outing(admin, shown(ann, museum))
      "That outing has been canceled."
    }

    for member in [ann, bob] {
      expect add_companion(member, museum) fails e and e.message == reason
    }

    expect center.lists(museum) == "ann bob+1 | "
  })
}

test "a full outing refuses a new companion, and takes nobody's seat" with scenarios {
  play(() => {
    center = full_bus()
    expect add_companion(center.bob, center.museum) fails e and e.message == no_seat
    add_companion(center.ann, center.museum)
    expect center.lists(center.museum) == "ann+1 bob cy | dee"
  })
}

test "of two who add a companion for the last seat at once, one is refused and keeps their own"
    with scenarios {
  play(() => {
    center = four_alone()
    museum = center.museum
    center.set_seats(museum, 5)
    skip_to(at("03-14 10:00"))
    simulate(only: [], () => {
      replies = tasks.map([copy center.ann, copy center.bob], member => {
        member.post_call(Server.bookings.add_companion(museum))
      })

      expect replies.count(it => it.contains(no_seat)) == 1
      expect center.lists(museum)
        == if replies[0].status() == 200 { "ann+1 bob cy dee | " } else { "ann bob+1 cy dee | " }
    })
  })
}
