import test_tabs { css, open_blank_tab }
import server/scenarios { TestClient, checkpoint, move_clock, wait }
import ./ballots
import ./kit {
  Center, add_outing, at, balance, call_off, cancel_outing, days_from_now, hold_vote, invited,
  joined, open_vote, play, reschedule, shown, sign_in_by_form, signed_in, skip_to, tick, titles,
}
import ./outings

test "a vote needs two different outings that are on the list" with scenarios {
  play(() => {
    admin = signed_in("admin")
    (zoo, farm) = (add_outing(admin, "Zoo"), add_outing(admin, "Farm"))
    attempts: List<List<Text>> = [[], [zoo], [zoo, zoo], [zoo, farm, "casino"]]
    schedule = Schedule { closes_at: days_from_now(7), leaves_at: days_from_now(14) }
    for ids in attempts {
      expect admin.send(Server.votes.open(ids, schedule)) fails e and e.kind is :invalid
    }

    expect admin.send(Server.votes.current()) is none
  })
}

test "a vote's dates have to make sense" with scenarios {
  play(() => {
    admin = signed_in("admin")
    for (closes, leaves, reason) in [(0, 9, "passed"), (7, 7, "after voting"), (7, 400, "a year")] {
      expect open_vote(admin, days_from_now(closes), days_from_now(leaves)) fails e
        and e.message.contains(reason)
    }
  })
}

test "a second vote can't open until the first is called off" with scenarios {
  play(() => {
    admin = signed_in("admin")
    first = open_vote(admin)
    expect open_vote(admin) fails e and e.message == "Another vote is already open."
    call_off(admin, first)
    second = open_vote(admin)
    expect admin.send(Server.votes.current()) == second
  })
}

test "a ballot keeps its wording when the list of outings changes" with scenarios {
  play(() => {
    admin = signed_in("admin")
    vote = open_vote(admin)
    [garden, museum] = admin.send(Server.outings.list()) else panic("two were added")
    _ = admin.send(Server.outings.update(garden.id, Edit.of(garden.details, museum.details)))
    admin.send(Server.outings.remove(Seen.of(museum)))
    expect titles(shown(admin, vote.id)) == ["Garden", "Museum"]
  })
}

test "a vote isn't called off by someone who hasn't seen its new dates" with scenarios {
  play(() => {
    admin = signed_in("admin")
    vote = open_vote(admin)
    later = Schedule { closes_at: days_from_now(9), leaves_at: days_from_now(20) }
    reschedule(admin, vote.id, later.closes_at, later.leaves_at)
    expect call_off(admin, vote) fails e and e.code == "changed_elsewhere"
    expect shown(admin, vote.id) == ShownVote { ..vote, schedule: later }
  })
}

test "a member can't open, move or call off a vote" with scenarios {
  play(() => {
    (ann, vote) = (joined("ann"), open_vote(signed_in("admin")))
    expect reschedule(ann, vote.id, days_from_now(1), days_from_now(2)) fails e
      and e.kind is :forbidden
    expect call_off(ann, vote) fails e and e.kind is :forbidden
    expect ann.send(Server.votes.open([], vote.schedule)) fails e and e.kind is :forbidden
  })
}

test "the log says who on the committee took each step" with scenarios {
  play(() => {
    ((clerk, clerk_id), since) = (invited("clerk", :committee), checkpoint())
    chosen = hold_vote(clerk, [copy clerk], [])
    cancel_outing(clerk, chosen)
    next = open_vote(clerk)
    reschedule(clerk, next.id, days_from_now(30), days_from_now(40))
    call_off(clerk, shown(clerk, next.id))
    expect since.log_lines().filter_map(line => line.cut_text("{clerk_id} ").1) == [
      "opened vote {chosen.id}",
      "canceled the outing of vote {chosen.id}",
      "opened vote {next.id}",
      "set the dates of vote {next.id}",
      "called off vote {next.id}",
    ]
  })
}

// ## Which refusal comes first

// Returns the field and the words with which those dates are refused.
fn refusal_of(admin: TestClient, id: Str, closes_at: Moment?, leaves_at: Moment?) -> Text {
  reschedule(admin, id, closes_at, leaves_at) catch refusal {
    return "{refusal.field else "no field"}: {refusal.message}"
  }

  "accepted"
}

test "an open vote's new dates are refused for the first thing that's wrong with them"
    with scenarios {
  play(() => {
    admin = signed_in("admin")
    id = open_vote(admin, at("03-10 17:00")).id
    (past, early, late) = (at("02-01 09:00"), at("03-09 17:00"), at("03-11 17:00"))
    too_far = days_from_now(400)
    expect refusal_of(admin, id, past, past) == "closes_at: That time has already passed."
    expect refusal_of(admin, id, early, past)
      == "leaves_at: The outing has to come after voting closes."
    expect refusal_of(admin, id, early, too_far)
      == "closes_at: Members were promised that time, so it can be put later, but never earlier."
    expect refusal_of(admin, id, late, too_far)
      == "leaves_at: That's over a year away. Please check the year."

    call_off(admin, shown(admin, id))
    expect refusal_of(admin, id, past, past) == "no field: The committee has called off this vote."
    ended = hold_vote(admin, [], []).id
    expect refusal_of(admin, ended, none, past) == "no field: Voting has closed."
  })
}

test "an outing's move is refused for the first thing that's wrong with it" with scenarios {
  play(() => {
    center = Center()
    Center { admin, museum, .. } = center
    center.open(museum, 4)
    past = at("02-01 09:00")
    expect refusal_of(admin, museum, past, past) == "no field: Voting has closed."
    expect refusal_of(admin, museum, none, past) == "leaves_at: That time has already passed."
    expect refusal_of(admin, museum, none, days_from_now(400))
      == "leaves_at: That's over a year away. Please check the year."
    expect refusal_of(admin, museum, none, at("03-12 09:00"))
      == "leaves_at: The outing has to leave after its seats are handed out."

    is_canceled = each(true, false)
    if is_canceled { cancel_outing(admin, shown(admin, museum)) }
    skip_to(at("03-28 09:00"))
    expect refusal_of(admin, museum, past, past)
      == if is_canceled {
        "no field: That outing has been canceled."
      } else {
        "no field: That outing left at least 7 days ago, so it's final. It can't be canceled or moved."
      }

    // Before any of those, it's refused if someone else has changed the dates.
    stale = Schedule { closes_at: past, leaves_at: past }
    moving = Edit.of(stale, Schedule { ..stale, leaves_at: at("04-01 09:00") })
    expect admin.send(Server.votes.reschedule(museum, moving)) fails e
      and e.code == "changed_elsewhere"
  })
}

// ## Time to vote

test "not even an admin can close a vote before its deadline" with scenarios, test_tabs {
  play(() => {
    (admin, ann, bob) = (signed_in("admin"), joined("ann"), joined("bob"))
    vote = open_vote(admin)
    tick(ann, vote, "Museum")
    tab = admin.open_tab("/committee")
    expect tab.is_visible("1 member")
    expect tab.texts(css("main button")) == ["Change the dates", "Call off the vote"]
    tab.close()

    // A page from before the button was removed would still send this.
    expect admin.post("/_calls/votes/close_now", "\{}").text_at("kind") == "out_of_date"
    wait(5 * 24h)
    expect tick(bob, vote, "Garden") succeeds
  })
}

test "a deadline can't be two seconds away, as a vote opens or afterward" with scenarios {
  play(() => {
    admin = signed_in("admin")
    soon = Clock.now() + 2s
    if each(true, false) {
      expect open_vote(admin, closes_at: soon) fails e and e.kind is :invalid
    } else {
      vote = open_vote(admin)
      expect reschedule(admin, vote.id, closes_at: soon) fails e and e.kind is :invalid
    }
  })
}

// ## Time between votes

test "the committee can't make credits by holding one vote after another" with scenarios {
  play(() => {
    admin = signed_in("admin")
    for _ in 0..20 {
      deadline = Clock.now() + 3 * 24h + 1m
      _ = {
        vote = open_vote(admin, closes_at: deadline)
        admin.send(Server.ballots.vote_for_none(vote.id))
      } catch refusal {
        expect refusal.kind is :invalid
      }

      skip_to(deadline)
    }

    // Those closed on days 3, 24 and 45.
    expect balance(admin).held == 300
  })
}

test "a closing that a fast clock dated in the future holds nothing up" with scenarios {
  play(() => {
    admin = signed_in("admin")
    _ = open_vote(admin)
    move_clock(60 * 24h)
    wait(1m)
    move_clock(-60 * 24h)
    expect open_vote(admin, closes_at: days_from_now(4)) succeeds
  })
}

// ## Through the page

test "the committee opens a vote, changes its dates and calls it off" with scenarios, test_tabs {
  play(() => {
    admin = signed_in("admin")
    tab = admin.open_tab("/committee")
    expect tab.is_visible("A vote needs at least two outings to choose from.")
    for title in ["Zoo", "Farm", "Opera"] { _ = add_outing(admin, title) }
    tab.reload()
    tab.click("Opera")
    tab.click("Open the vote")
    expect tab.is_visible("Tick at least two outings to vote on.")
    tab.click("Zoo")
    tab.click("Open the vote")
    expect tab.texts(css(".on-ballot li")) == ["Zoo", "Opera"]
    expect tab.texts(css("dd"))
      == ["Thursday, March 11, 2027 at 5:00 PM", "Monday, March 22, 2027 at 10:00 AM", "Nobody yet"]

    tab.click("Change the dates")
    expect tab.is_visible("Once you've put this later, it can't be brought back.")
    tab.type("Voting closes", "2027-03-11T16:59")
    tab.click("Save")
    expect tab.is_visible(
      "Members were promised that time, so it can be put later, but never earlier."
    )
    tab.type("Voting closes", "2027-03-25T12:00")
    tab.click("Save")
    expect tab.is_visible("The outing has to come after voting closes.")
    tab.type("The outing leaves", "2027-04-02T09:30")
    tab.click("Save")
    expect tab.texts(css("h1")) == ["The vote for April 2027 is open"]
    expect tab.texts(css("dd"))
      == ["Thursday, March 25, 2027 at 12:00 PM", "Friday, April 2, 2027 at 9:30 AM", "Nobody yet"]

    tab.click("Call off the vote")
    tab.click("Call it off")
    expect tab.texts(css("h1")) == ["Open the next vote"]
  })
}

test "the form shows the earliest deadline in the reader's time, and takes no earlier one"
    with scenarios, test_tabs {
  play(() => {
    admin = signed_in("admin")
    for title in ["Zoo", "Farm"] { _ = add_outing(admin, title) }
    tab = open_blank_tab()
    tab.set_time_zone("Asia/Tokyo")
    tab.visit("/committee")
    sign_in_by_form(tab, "admin", "a-password")
    expect tab.is_visible("The earliest that it can close is Thursday, March 4, 2027 at 6:01 PM.")
    wait(2m + 5s)
    expect tab.is_visible("The earliest that it can close is Thursday, March 4, 2027 at 6:03 PM.")

    for title in ["Zoo", "Farm"] { tab.click(title) }
    tab.type("Voting closes", "2027-03-04T18:02")
    tab.click("Open the vote")
    expect tab.is_visible("Members need at least 3 days to vote.")
    tab.type("Voting closes", "2027-03-04T18:03")
    tab.click("Open the vote")
    expect tab.texts(css("dd"))[0] == "Thursday, March 4, 2027 at 6:03 PM"
  })
}

test "after a closing, the form shows the later limit and suggests dates that are accepted"
    with scenarios, test_tabs {
  (days_since, earliest, suggested) = each(
    (0, "Monday, March 29, 2027 at 9:01 AM", "Monday, April 5, 2027 at 5:00 PM"),
    (19, "Tuesday, March 30, 2027 at 9:01 AM", "Tuesday, April 6, 2027 at 5:00 PM"),
  )

  play(() => {
    admin = signed_in("admin")
    vote = open_vote(admin)
    skip_to(vote.schedule.closes_at + 5s)
    move_clock(days_since * 24h)
    tab = admin.open_tab("/committee")
    expect tab.is_visible("The earliest that it can close is {earliest}.")
    for title in ["Garden", "Museum"] { tab.click(title) }
    tab.click("Open the vote")
    expect tab.texts(css("dd"))[0] == suggested
  })
}

test "the form that appears as a vote closes goes by that closing" with scenarios, test_tabs {
  play(() => {
    admin = signed_in("admin")
    skip_to(open_vote(admin).schedule.closes_at - 10s)
    tab = admin.open_tab("/committee")
    wait(15s)
    expect tab.value("Voting closes") == "2027-04-05T17:00"
    expect tab.value("The outing leaves") == "2027-04-16T10:00"

    for title in ["Garden", "Museum"] { tab.click(title) }
    tab.type("Voting closes", "2027-03-29T08:59")
    tab.click("Open the vote")
    expect tab.is_visible("Voting can't close until 21 days after the last vote did.")
  })
}
