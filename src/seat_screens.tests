// Booking through the page. All times are UTC.
import test_tabs { css }
import server/scenarios { becomes_true, wait }
import ./bookings { Center, ask_for }
import ./limits { at }
import ./main { play }
import ./settling { cancel_outing }
import ./votes { shown, skip_to }

const standing = css(".own-seat p")

test "a member asks for seats, and reads where they stand at each stage" with scenarios, test_tabs {
  play(() => {
    center = Center()
    Center { ann, bob, cy, museum, .. } = center
    if each(false, true) {
      _ = center.committee.open(at("04-07 17:00"), at("04-18 09:00"))
    }

    early = cy.open_tab("/")
    expect early.texts(standing) == ["Booking isn't open yet."]
    expect early.count(css(".own-seat button")) == 0
    center.open(museum, 4)
    ask_for(ann, museum, 1)
    ask_for(bob, museum, 2)
    expect becomes_true(15s, () => early.is_visible("You haven't asked for a seat."))
    early.click("Ask for two, with a companion")
    expect early.texts(standing) == [
      "You've asked for a seat, with a companion.",
      "Seats will be handed out on Saturday, March 13, 2027 at 10:00 AM.",
      "0 of 4 seats taken.",
    ]
    early.close()

    skip_to(at("03-13 10:01"))
    tab = cy.open_tab("/")
    expect tab.texts(standing)
      == ["You're number 1 in line, with a companion.", "3 of 4 seats taken."]
    tab.click("Drop my companion")
    tab.click("Go alone")
    expect tab.texts(standing) == ["You have a seat.", "4 of 4 seats taken."]

    for member in [center.dee, center.eve] { ask_for(member, museum, 1) }
    tab.click("Give up my place")
    tab.set_network(:lost_reply(1))
    tab.click("Give it up")
    wait(30s)
    tab.click("Ask for one seat")
    expect tab.texts(standing) == ["You're number 2 in line.", "4 of 4 seats taken."]
    expect tab.texts(css(".own-seat button")) == ["Give up my place"]
  })
}

test "once an outing has left, a member sees their own miss, until it's canceled"
    with scenarios, test_tabs {
  play(() => {
    center = Center()
    center.gather()
    center.trade_places()
    skip_to(at("03-21 09:01"))
    (bobs, dees) = (center.bob.open_tab("/"), center.dee.open_tab("/"))
    expect bobs.texts(standing)[0] == "Booking has ended. You had a seat, with a companion."
    expect bobs.count(css(".own-seat button, .misses")) == 0
    expect dees.texts(standing)[0] == "Booking has ended. You didn't get a seat."
    expect dees.has_text(css(".misses"), "You have 1 miss.")

    cancel_outing(center.committee.admin, shown(center.dee, center.museum))
    expect becomes_true(15s, () => dees.count(css(".own-seat, .misses")) == 0)
  })
}
