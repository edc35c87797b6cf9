// How misses carry from one outing to the next, on the real server. misses.tests has the count.
import server/scenarios
import ./bookings
import ./kit {
  Center, add_companion, ask_for, at, balance, cancel_outing, close_vote, misses_of, open_vote,
  play, reschedule, shown, skip_to, tick,
}

// Museum has left with Bob and Cy. Dee had asked before its handout, and Eve and Ann after it.
fn after_museum() -> Center {
  center = Center()
  center.gather()
  center.trade_places()
  skip_to(at("03-21 08:59"))
  expect misses(center) == [0, 0, 0, 0, 0]
  skip_to(at("03-21 09:01"))
  expect misses(center) == [0, 0, 0, 1, 0]
  skip_to(at("03-22 10:00"))
  center
}

fn misses(center: Center) -> List<Int> { center.members().map(it => misses_of(it)) }

// Garden wins, and four members ask for its two seats. Returns its vote's id.
fn gather_for_garden(center: Center) -> Text {
  vote = open_vote(center.admin, at("04-07 17:00"), at("04-18 09:00"))
  tick(center.eve, vote, "Garden")
  _ = close_vote(center.eve, vote)
  skip_to(at("04-08 10:00"))
  center.open(vote.id, 2)
  for member in [center.bob, center.eve, center.ann, center.dee] { ask_for(member, vote.id, 1) }
  vote.id
}

test "whoever was left behind comes first next time, until they've had a seat" with scenarios {
  play(() => {
    center = after_museum()
    garden = gather_for_garden(center)
    skip_to(at("04-10 10:01"))
    expect center.lists(garden) == "bob dee | eve ann"
    center.set_seats(garden, 3)
    expect center.lists(garden) == "bob dee eve | ann"
    for is_disabled in [true, false] {
      center.set_disabled("bob", is_disabled)
      expect center.lists(garden) == "ann dee eve | "
      expect center.lists(center.museum) == "bob+1 cy+1 | dee eve ann"
    }

    expect misses_of(center.dee) == 1
    skip_to(at("04-18 09:00"))
    expect misses_of(center.dee) == 0
  })
}

test "a companion can't have the last seat while a pair who were left behind wait for it"
    with scenarios {
  play(() => {
    center = after_museum()
    Center { bob, dee, .. } = center
    garden = gather_for_garden(center)
    dee.send(Server.bookings.give_up(garden))
    skip_to(at("04-10 10:01"))
    ask_for(dee, garden, 2)
    center.set_seats(garden, 3)
    expect add_companion(bob, garden) fails e
      and e.message.starts_with("A pair who are ahead of you in line are waiting")
    expect center.lists(garden) == "bob eve | dee+1 ann"
  })
}

test "a pair who can never fit hold up the whole line, and everyone in it gets a miss"
    with scenarios {
  play(() => {
    center = Center()
    center.open(center.museum, 1)
    for member in center.members() { ask_for(member, center.museum, 1) }
    add_companion(center.ann, center.museum)
    skip_to(at("03-13 10:01"))
    expect center.lists(center.museum) == " | ann+1 bob cy dee eve"
    skip_to(at("03-21 09:01"))
    expect misses(center) == [1, 1, 1, 1, 1]
  })
}

test "a canceled outing gives no miss, and returns what was paid, seated or not" with scenarios {
  play(() => {
    center = after_museum()
    expect center.members().map(it => balance(it).held) == [0, 0, 0, 0, 100]
    cancel_outing(center.admin, shown(center.ann, center.museum))
    expect center.members().map(it => balance(it).held) == [100, 100, 100, 0, 100]

    garden = gather_for_garden(center)
    skip_to(at("04-10 10:01"))
    expect center.lists(garden) == "bob eve | ann dee"
  })
}

test "an outing that's moved after its day gives no miss, and can be booked again" with scenarios {
  play(() => {
    center = after_museum()
    museum = center.museum
    reschedule(center.admin, museum, leaves_at: at("04-25 09:00"))
    garden = gather_for_garden(center)
    skip_to(at("04-11 10:00"))
    expect center.lists(garden) == "bob eve | ann dee"
    expect center.lists(museum) == "bob+1 cy+1 | dee eve ann"
    center.bob.send(Server.bookings.drop_companion(museum))
    expect center.lists(museum) == "bob cy+1 dee | eve ann"

    // Both are still to leave, and Eve is seated on one and waiting on the other.
    center.set_disabled("eve", true)
    expect center.lists(garden) == "ann bob | dee" and center.lists(museum) == "bob cy+1 dee | ann"
  })
}

test "a line keeps the misses that it opened with" with scenarios {
  play(() => {
    center = Center()
    center.gather()
    is_missed_first = each(true, false)
    leaves_at = at(if is_missed_first { "04-08 09:00" } else { "04-09 09:00" })
    reschedule(center.admin, center.museum, leaves_at: leaves_at)
    garden = gather_for_garden(center)
    if is_missed_first {
      cancel_outing(center.admin, shown(center.ann, center.museum))
    }

    skip_to(at("04-09 10:00"))
    ask_for(center.cy, garden, 1)
    expect misses_of(center.cy) == if is_missed_first { 0 } else { 1 }
    expect center.lists(garden)
      == if is_missed_first { " | dee cy bob eve ann" } else { " | bob eve ann dee cy" }
  })
}
