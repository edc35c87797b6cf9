import test_tabs { css }
import server/scenarios { TestClient, anonymous, becomes_true, wait }
import ./kit { call_off, joined, open_vote, play, signed_in, tick }
import ./votes

// Returns the titles of the outings that a member has ticked in the open vote.
pub fn ticked(member: TestClient) -> List<Text>? {
  ballot = try member.send(Server.ballots.current())
  ticks = try ballot.ticks
  ballot.vote.choices.filter(it => ticks.has(it.id)).map(it => Text(it.details.title))
}

test "each member has their own ticks, and can change their mind" with scenarios {
  play(() => {
    (admin, ann, bob) = (signed_in("admin"), joined("ann"), joined("bob"))
    vote = open_vote(admin)
    for title in ["Garden", "Museum", "Garden"] { tick(ann, vote, title) }
    tick(bob, vote, "Museum")
    expect ticked(ann) == some(["Garden", "Museum"])

    tick(ann, vote, "Garden", is_ticked: false)
    tick(bob, vote, "Museum", is_ticked: false)
    expect ticked(ann) == some(["Museum"]) and ticked(bob) == some([]) and ticked(admin) is none
    expect admin.send(Server.votes.turnout(vote.id)) == 2
  })
}

test "voting for none counts as voting, and never wipes a tick" with scenarios {
  play(() => {
    (ann, vote) = (joined("ann"), open_vote(signed_in("admin")))
    ann.send(Server.ballots.vote_for_none(vote.id))
    expect ticked(ann) == some([])
    tick(ann, vote, "Garden")
    ann.send(Server.ballots.vote_for_none(vote.id))
    expect ticked(ann) == some(["Garden"])
  })
}

test "a tick needs an account, an open vote and an outing that's on its ballot" with scenarios {
  play(() => {
    (admin, ann) = (signed_in("admin"), joined("ann"))
    vote = open_vote(admin)
    expect tick(anonymous(), vote, "Garden") fails e and e.kind is :signed_out
    expect ann.send(Server.ballots.set_tick("casino", vote.id, true)) fails e
      and e.message == "That outing isn't on this ballot."
    expect ann.send(Server.ballots.vote_for_none("no-such-vote")) fails e and e.kind is :not_found

    call_off(admin, vote)
    _ = open_vote(admin)
    expect tick(ann, vote, "Garden") fails e
      and e.message == "The committee has called off this vote."
    expect ticked(ann) is none
  })
}

// ## Through the page

const saved_notice = css(".standing p")

test "a member ticks and unticks, and is told what's saved" with scenarios, test_tabs {
  play(() => {
    (ann, bob, vote) = (joined("ann"), joined("bob"), open_vote(signed_in("admin")))
    tab = ann.open_tab("/")
    expect tab.texts(css("h1")) == ["Where shall we go in March?"]
    expect tab.texts(css(".terms dd"))
      == ["Monday, March 8, 2027 at 9:00 AM", "Monday, March 15, 2027 at 9:00 AM", "Nobody yet"]
    expect tab.texts(saved_notice) == ["You haven't voted yet."]

    tab.click("None of these for me")
    expect tab.has_text(saved_notice, "You've ticked nothing, but you'll still gain credits.")
    for title in ["Garden", "Museum"] { tab.click(title) }
    expect tab.texts(saved_notice) == ["Your vote is saved. You've ticked 2 outings."]
    tab.click("Garden")
    tab.reload()
    expect tab.is_checked("Museum") and not tab.is_checked("Garden")

    tick(bob, vote, "Garden")
    expect becomes_true(15s, () => tab.is_visible("2 members"))
    expect not tab.is_checked("Garden")
  })
}

test "a tick is saved, whatever the network does" with scenarios, test_tabs {
  play(() => {
    (ann, _) = (joined("ann"), open_vote(signed_in("admin")))
    tab = ann.open_tab("/")
    tab.set_network(each(:lost_request(1), :lost_reply(1), :repeat(5s), :late_request(5s)))
    for title in ["Garden", "Museum", "Garden"] { tab.click(title) }
    wait(45s)
    expect ticked(ann) == some(["Museum"])
    expect tab.texts(saved_notice) == ["Your vote is saved. You've ticked 1 outing."]
  })
}

test "a tick that can't be saved is never called saved, and goes back" with scenarios, test_tabs {
  play(() => {
    (ann, _) = (joined("ann"), open_vote(signed_in("admin")))
    tab = ann.open_tab("/")
    tab.set_network(:offline)
    tab.click("Garden")
    expect tab.is_checked("Garden") and tab.texts(saved_notice) == ["Saving…"]
    wait(1m)
    expect not tab.is_checked("Garden") and tab.texts(saved_notice) == ["You haven't voted yet."]
  })
}
