import test_tabs { css }
import server/scenarios { becomes_true, wait }
import ./kit {
  call_off, cancel_outing, close_vote, hold_vote, joined, open_vote, play, signed_in, skip_to, tick,
}

const own_part = css(".own-part")

test "each member reads the winners, and their own part in each vote" with scenarios, test_tabs {
  play(() => {
    (admin, ann, bob, cy) = (signed_in("admin"), joined("ann"), joined("bob"), joined("cy"))
    tab = ann.open_tab("/results")
    expect tab.is_visible("No vote has closed yet.")

    _ = hold_vote(admin, [copy bob, copy cy], [copy ann])
    cancel_outing(admin, hold_vote(admin, [copy bob, copy cy], [copy ann]))
    _ = hold_vote(admin, [copy cy], [])

    // Ann has 300 and Bob has 200, and they split a cost of 300.
    _ = hold_vote(admin, [copy cy], [copy ann, copy bob])
    call_off(admin, open_vote(admin))
    _ = hold_vote(admin, [], [])
    _ = open_vote(admin)

    tab.reload()
    expect tab.texts(css(".result .badge"))
      == ["No winner", "Called off", "Chosen", "Chosen", "Canceled", "Chosen"]
    expect tab.texts(css(".result h3")) == ["Museum", "Garden", "Museum", "Garden"]
    expect tab.texts(own_part) == [
      "You didn't vote this time, so your credits stayed as they were.",
      "This vote wasn't counted, so nobody's credits changed.",
      "You ticked this one. You gained 100 credits, and paid 150 as your share.",
      "You didn't vote this time, so your credits stayed as they were.",
      "You gained 100 credits, and the 200 that you paid have been returned to you.",
      "You gained 100 credits and paid nothing. They go toward your turn.",
    ]

    expect tab.texts(css(".past-ballot p")).map(text => text.first_bytes(1)).join("") == "003133"
    expect tab.texts(css(".ticked")) == List<Text>.filled(3, "Museum (you ticked this)")
  })
}

test "an open ballot gives way to the result, which stays until the outing has left"
    with scenarios, test_tabs {
  play(() => {
    (admin, ann) = (signed_in("admin"), joined("ann"))
    (vote, tab) = (open_vote(admin), ann.open_tab("/"))
    tab.click("Museum")
    _ = close_vote(admin, vote)
    expect becomes_true(15s, () => tab.texts(css(".result h3")) == ["Museum"])
    expect tab.texts(css(".when")) == ["Monday, March 15, 2027 at 9:00 AM"]
    tab.close()

    wait(3 * 24h)
    _ = open_vote(admin)
    later = ann.open_tab("/")
    expect later.texts(css(".result h3")) == ["Museum"]
    later.close()  // An open tab would run its queries again at each jump of the clock.
    wait(5 * 24h)
    expect ann.send(Server.results.news()).is_empty()
  })
}

test "a tick that arrives after the closing is refused, and the member is told"
    with scenarios, test_tabs {
  play(() => {
    (admin, ann, bob) = (signed_in("admin"), joined("ann"), joined("bob"))
    vote = open_vote(admin)
    tick(bob, vote, "Garden")
    skip_to(vote.schedule.closes_at - 1m)
    tab = ann.open_tab("/")
    wait(vote.schedule.closes_at - 1s - Clock.now())  // The page tries again after 2 seconds.
    tab.set_network(:late_request(5s))
    tab.click("Garden")
    tab.set_network(:ok)
    wait(10s)
    expect tab.has_text(css("body"), "Voting has closed.")
    expect tab.has_text(own_part, "You didn't vote this time")
  })
}

test "between votes, the first screen has the last result, however old" with scenarios, test_tabs {
  play(() => {
    (admin, ann) = (signed_in("admin"), joined("ann"))
    _ = hold_vote(admin, [copy ann], [])
    cancel_outing(admin, hold_vote(admin, [], [copy ann]))
    wait(20 * 24h)
    tab = ann.open_tab("/")
    expect tab.texts(css(".result h3")) == ["Museum"]
    expect tab.texts(css(".when")) == ["Was planned for Tuesday, April 6, 2027 at 9:00 AM"]
  })
}
