// Booking through the page.
import calls { Edit }
import test_tabs { BrowserTab, css }
import server/scenarios { becomes_true, wait }
import ../share/vote { ShownVote }
import ./bookings
import ./kit {
  Center, ask_for, at, cancel_outing, close_vote, four_alone, full_bus, half_empty_bus, no_seat,
  open_vote, play, reschedule, shown, signed_in, skip_to, tick,
}
import ./account
import ./people

const seat_standing = css(".own-seat p")
const question = css("dialog")

test "a member asks for seats, and reads where they stand at each stage" with scenarios, test_tabs {
  play(() => {
    center = Center()
    Center { ann, bob, cy, museum, .. } = center
    if each(false, true) {
      _ = open_vote(center.admin, at("04-07 17:00"), at("04-18 09:00"))
    }

    early = cy.open_tab("/")
    expect early.texts(seat_standing) == ["Booking isn't open yet."]
    expect early.count(css(".own-seat button")) == 0
    center.open(museum, 4)
    ask_for(ann, museum, 1)
    ask_for(bob, museum, 2)
    expect becomes_true(15s, () => early.is_visible("You haven't asked for a seat."))
    early.click("Ask for two, with a companion")
    expect early.texts(seat_standing) == [
      "You've asked for a seat, with a companion.",
      "Seats will be handed out on Saturday, March 13, 2027 at 10:00 AM.",
      "0 of 4 seats taken.",
    ]
    early.close()

    skip_to(at("03-13 10:01"))
    tab = cy.open_tab("/")
    expect tab.texts(seat_standing)
      == ["You're number 1 in line, with a companion.", "3 of 4 seats taken."]
    tab.click("Drop my companion")
    tab.click("Go alone")
    expect tab.texts(seat_standing) == ["You have a seat.", "4 of 4 seats taken."]

    for member in [center.dee, center.eve] { ask_for(member, museum, 1) }
    tab.click("Give up my place")
    tab.set_network(:lost_reply(1))
    tab.click("Give it up")
    wait(30s)
    tab.click("Ask for one seat")
    expect tab.texts(seat_standing) == ["You're number 2 in line.", "4 of 4 seats taken."]
    expect tab.texts(css(".own-seat button")) == ["Add a companion", "Give up my place"]
  })
}

const needs_two = "You'll then need two seats, and may get none where one was free."

test "a second press after asking for one seat adds no companion, until that's confirmed"
    with scenarios, test_tabs {
  play(() => {
    tab = half_empty_bus().cy.open_tab("/")
    tab.click("Ask for one seat")
    wait(700ms)
    tab.click("Add a companion")
    expect tab.texts(seat_standing) == ["You have a seat.", "4 of 6 seats taken."]
    expect tab.has_text(question, "Add a companion on Museum?")
    expect not tab.has_text(question, needs_two)

    if each(true, false) { tab.click("Go alone") } else { tab.press("escape") }
    expect tab.texts(seat_standing) == ["You have a seat.", "4 of 6 seats taken."]
    tab.click("Add a companion")
    tab.click("Add my companion")
    expect tab.texts(seat_standing) == ["You have a seat, with a companion.", "5 of 6 seats taken."]
  })
}

test "a member who has no seat yet is told that they'll need two" with scenarios, test_tabs {
  play(() => {
    center = if each(true, false) { four_alone() } else { full_bus() }
    (tab, lists) = (center.dee.open_tab("/"), center.lists(center.museum))
    tab.click("Add a companion")
    expect center.lists(center.museum) == lists
    expect tab.has_text(question, "Add a companion on Museum?")
      and tab.has_text(question, needs_two)
    tab.click("Go alone")
    expect center.lists(center.museum) == lists
  })
}

test "a second press of Enter doesn't answer yes to a companion" with scenarios, test_tabs {
  play(() => {
    tab = half_empty_bus().ann.open_tab("/")
    tab.press_in("Add a companion", "enter")
    expect tab.count(question) == 1
    wait(700ms)
    tab.press("enter")
    expect tab.texts(seat_standing) == ["You have a seat.", "3 of 6 seats taken."]
  })
}

test "a member adds a companion before the handout" with scenarios, test_tabs {
  play(() => {
    tab = four_alone().ann.open_tab("/")
    tab.click("Add a companion")
    tab.click("Add my companion")
    expect tab.texts(seat_standing)[0] == "You've asked for a seat, with a companion."
    expect tab.texts(css(".own-seat button")) == ["Drop my companion", "Give up my place"]
  })
}

test "a seated member adds a companion, drops them and adds them back" with scenarios, test_tabs {
  play(() => {
    center = half_empty_bus()
    expect not center.cy.open_tab("/").is_visible("Add a companion")
    tab = center.ann.open_tab("/")
    tab.click("Add a companion")
    tab.click("Add my companion")
    expect tab.texts(seat_standing) == ["You have a seat, with a companion.", "4 of 6 seats taken."]
    list = center.admin.open_tab("/committee/seats/{center.museum}")
    expect list.texts(css(".passengers p, .passengers li"))
      == ["Head count, with companions: 4", "ann and a companion", "bob and a companion"]

    tab.click("Drop my companion")
    expect tab.has_text(css("dialog"), "You can add them again later")
    tab.click("Go alone")
    expect tab.texts(seat_standing) == ["You have a seat.", "3 of 6 seats taken."]
    tab.click("Add a companion")
    tab.click("Add my companion")
    expect tab.texts(seat_standing) == ["You have a seat, with a companion.", "4 of 6 seats taken."]
  })
}

test "a member is told why there's no seat for a companion" with scenarios, test_tabs {
  play(() => {
    tab = full_bus().bob.open_tab("/")
    tab.click("Add a companion")
    tab.click("Add my companion")
    expect tab.screen().contains(no_seat)
    expect tab.texts(seat_standing) == ["You have a seat.", "4 of 4 seats taken."]
  })
}

test "the committee is asked before it disables a member, and not before it enables one"
    with scenarios, test_tabs {
  play(() => {
    center = full_bus()
    Center { admin, bob, museum, .. } = center
    tab = admin.open_tab("/committee/people")
    tab.click("Change bob@example.com")
    tab.click("Disable their account")
    expect center.lists(museum) == "ann+1 bob cy | dee"
    expect tab.has_text(question, "Disable bob's account?")
    expect tab.has_text(
      question,
      "They'll be signed out, and lose any seat or place in line on outings that are still to leave. Enabling them again won't bring those back.",
    )

    if each(true, false) { tab.click("Keep their account") } else { tab.press("escape") }
    expect bob.send(Server.bookings.standing(museum)).own?.position == :seated

    tab.click("Change bob@example.com")
    tab.click("Disable their account")

    // This moves Bob's row while the question is open.
    admin.send(Server.people.invite("Abe", "abe@example.com", :member))
    wait(15s)
    tab.click("Disable it")
    expect center.lists(museum) == "ann+1 cy dee | "
    expect bob.send(Server.account.my_name()) fails e and e.kind is :signed_out

    tab.click("Change bob@example.com")
    tab.click("Enable their account")
    expect tab.count(question) == 0
    expect signed_in("bob").send(Server.bookings.standing(museum)).own is none
  })
}

const signposts = css(".signpost")

// Opens a vote on six outings, which closes on 7 April.
fn open_long_ballot(center: Center) -> ShownVote {
  titles = ["Garden", "Museum", "Farm", "Harbor", "Theater", "Market"]
  open_vote(center.admin, at("04-07 17:00"), at("04-18 09:00"), titles)
}

test "a line above the ballot says where I stand and leads to my card, until the outing leaves"
    with scenarios, test_tabs {
  play(() => {
    center = full_bus()
    tab = center.dee.open_tab("/")
    expect tab.count(signposts) == 0
    _ = open_long_ballot(center)
    expect becomes_true(15s, () => tab.texts(signposts) == ["Museum: You're number 1 in line."])
    expect tab.texts(css(".signpost, .tickable, .own-seat"))[0].starts_with("Museum: You're")
    tab.click(signposts)
    card = css("#{tab.address().cut('#').1 else ""}")
    expect tab.name_of(card) == "Your seat on Museum"

    if each(true, false) {
      skip_to(at("03-21 09:00"))
    } else {
      cancel_outing(center.admin, shown(center.dee, center.museum))
    }

    expect becomes_true(15s, () => tab.count(signposts) == 0)
  })
}

test "each outing has a line of its own, once its booking opens" with scenarios, test_tabs {
  play(() => {
    center = full_bus()
    Center { admin, ann, .. } = center
    reschedule(admin, center.museum, leaves_at: at("04-25 09:00"))
    garden = open_long_ballot(center)
    tick(ann, garden, "Garden")
    _ = close_vote(ann, garden)
    _ = open_vote(admin, at("05-05 17:00"))

    (tab, museums) = (ann.open_tab("/"), "Museum: You have a seat, with a companion.")
    expect tab.texts(signposts) == [museums]
    center.open(garden.id, 4)
    expect becomes_true(
      15s,
      () => tab.texts(signposts) == ["Garden: You haven't asked for a seat.", museums],
    )
  })
}

test "on a phone, that line is in view, and pressing it brings the card into view"
    with scenarios, test_tabs {
  play(() => {
    center = full_bus()
    _ = open_long_ballot(center)
    tab = center.dee.open_tab("/")
    tab.resize(360, 640)
    expect is_in_view(tab, signposts) and not is_in_view(tab, css(".own-seat"))
    tab.click(signposts)
    wait(2s)
    expect is_in_view(tab, css(".own-seat"))
  })
}

test "on a phone, the first outing is in view, below that line and the advice on ticking"
    with scenarios, test_tabs {
  play(() => {
    center = full_bus()
    _ = open_long_ballot(center)
    tab = center.ann.open_tab("/")
    tab.resize(360, 640)
    expect is_in_view(tab, css("hgroup p")) and is_in_view(tab, css("li:first-child .tickable"))
  })
}

// On a phone, the navigation covers the foot of the window.
fn is_in_view(tab: BrowserTab, target: Str) -> Bool {
  box = tab.bounding_box(target)
  box.y >= 0 and box.y + box.height <= tab.bounding_box(css("header nav")).y
}

test "once an outing has left, a member sees their own miss, until it's canceled"
    with scenarios, test_tabs {
  play(() => {
    center = Center()
    center.gather()
    center.trade_places()
    skip_to(at("03-21 09:01"))
    (bobs, dees) = (center.bob.open_tab("/"), center.dee.open_tab("/"))
    expect bobs.texts(seat_standing)[0] == "Booking has ended. You had a seat, with a companion."
    expect bobs.count(css(".own-seat button, .misses")) == 0
    expect dees.texts(seat_standing)[0] == "Booking has ended. You didn't get a seat."
    expect dees.has_text(css(".misses"), "You have 1 miss.")

    cancel_outing(center.admin, shown(center.dee, center.museum))
    expect becomes_true(15s, () => dees.count(css(".own-seat, .misses")) == 0)
  })
}

test "the committee opens booking, and reads when the handout is" with scenarios, test_tabs {
  play(() => {
    tab = Center().admin.open_tab("/committee")
    tab.click("Seats on Museum, Sunday, March 21, 2027 at 9:00 AM")
    tab.type("Number of seats", "501")
    tab.click("Open booking")
    expect tab.is_visible("Give a number of seats from 1 to 500.")
    tab.type("Number of seats", "4")
    tab.click("Open booking")
    expect tab.is_visible("Seats will be handed out on Saturday, March 13, 2027 at 10:00 AM.")
    expect tab.is_visible("0 of 4 seats taken.")
    expect tab.is_visible("Nobody has a seat.") and tab.is_visible("Nobody is waiting.")
  })
}

test "the committee's first screen leads to booking, until that opens" with scenarios, test_tabs {
  play(() => {
    center = Center(now: at("03-11 09:00"))
    tab = center.admin.open_tab("/committee")
    expect tab.texts(css(".signpost, h1")) == [
      "Booking can be opened on Museum, which leaves on Sunday, March 21, 2027 at 9:00 AM.",
      "Open the next vote",
    ]

    tab.click(signposts)
    expect tab.address() == "/committee/seats/{center.museum}"
    tab.type("Number of seats", "4")
    tab.click("Open booking")
    tab.click("Votes")
    expect tab.texts(css(".signpost, h1")) == ["Open the next vote"]
  })
}

test "the committee reads the line in order, and prints the passengers by name"
    with scenarios, test_tabs {
  play(() => {
    center = Center()
    center.gather()
    center.trade_places()
    _ = center.eve.send(Server.account.rename(Edit.of("eve", "Álvarez")))
    tab = center.admin.open_tab("/committee/seats/{center.museum}")
    expect tab.texts(css(".passengers li")) == ["bob and a companion", "cy and a companion"]
    expect tab.is_visible("Head count, with companions: 4")
    expect tab.texts(css(".waiting li")) == ["dee", "Álvarez", "ann"]

    tab.type("Number of seats", "3")
    tab.click("Change the seats")
    expect tab.is_visible("4 seats are taken, so there can't be fewer than that.")
    tab.type("Number of seats", "6")
    tab.click("Change the seats")
    expect tab.texts(css(".waiting li")) == ["ann"]
    expect tab.texts(css("h1, hgroup p, .passengers p, .passengers li")) == [
      "Museum", "Sunday, March 21, 2027 at 9:00 AM", "Head count, with companions: 6",
      "Álvarez", "bob and a companion", "cy and a companion", "dee",
    ]

    tab.click("Print")
  })
}
