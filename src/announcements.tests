import calls { Edit, Seen }
import test_tabs
import server/scenarios { Checkpoint, TestClient, checkpoint, set_peer, wait }
import ./account { joined, signed_in }
import ./ballots { tick }
import ./main { play }
import ./people { invited }
import ./settling { cancel_outing, close_vote, hold_vote }
import ./votes { ShownVote, move_outing, open_vote, shown }

// Returns the first line of each mail that someone has been sent.
fn mail_to(name: Str, since: Checkpoint) -> List<Text> {
  wait(1m)
  since.outgoing_calls("MAIL {name}@example.com").map(sent => Text(sent.body.lines()[0]))
}

test "a member hears when a vote opens or closes, and when its outing changes" with scenarios {
  play(() => {
    (admin, ann, _) = (signed_in("admin"), joined("ann"), joined("bo"))
    since = checkpoint()
    opened = open_vote(admin)
    tick(ann, opened, "Museum")
    wait(7 * 24h)
    expect mail_to("bo", since).size == 2

    schedule = shown(admin, opened.id).schedule
    var later = copy schedule
    later.leaves_at += 24h
    _ = admin.send(Server.votes.reschedule(opened.id, Edit.of(schedule, later)))
    wait(1m)
    cancel_outing(admin, shown(admin, opened.id))
    expect mail_to("bo", since) == [
      "A new vote is open. Tick each outing that you'd enjoy:",
      "Museum won the vote. See the date, and your credits.",
      "Museum has been moved. Please check the new date.",
      "Museum is canceled. Any credits that you paid for it have been returned.",
    ]

    expect mail_to("ann", since) == mail_to("bo", since)
  })
}

test "no mail goes to a member who has turned it off, or who has left" with scenarios, test_tabs {
  play(() => {
    (admin, ann, (_, bo_id), cy) = (signed_in("admin"), joined("ann"), invited("bo"), joined("cy"))
    tab = ann.open_tab("/account")
    tab.click("Email me when a vote opens, and when an outing is chosen or changed")
    admin.send(Server.people.set_disabled(bo_id, true))

    since = checkpoint()
    _ = hold_vote(admin, [cy], [])
    expect mail_to("cy", since).size == 2
    expect mail_to("ann", since).is_empty() and mail_to("bo", since).is_empty()
  })
}

test "after an outage of mail, nobody is told that a canceled outing is on" with scenarios {
  play(() => {
    (admin, ann) = (signed_in("admin"), joined("ann"))
    set_peer("smtp", :down)
    vote = hold_vote(admin, [ann], [])
    wait(1m)
    cancel_outing(admin, vote)
    wait(5s)

    since = checkpoint()
    set_peer("smtp", :ok)
    wait(1h)
    expect mail_to("ann", since)
      == ["Garden is canceled. Any credits that you paid for it have been returned."]
  })
}

data Changes { is_moved: Bool, is_canceled: Bool }
type Fate = called_off | no_winner | chosen(Changes)

// Runs a vote to that end, and returns what's still worth saying of it.
fn run_vote(admin: TestClient, title: Str, fate: Fate) -> List<Text> {
  vote = open_vote(admin, [title, "Museum"])
  if fate is :called_off { admin.send(Server.votes.call_off(Seen.of(vote))) }
  if fate is :no_winner { _ = close_vote(admin, vote) }
  :chosen(changes) = fate else return []

  tick(admin, vote, title)
  news = change_outing(admin, close_vote(admin, vote), title, changes)
  if changes.is_canceled { return news }
  news + ["{title} won the vote. See the date, and your credits."]
}

// Returns what's still worth saying of those changes.
fn change_outing(admin: TestClient, vote: ShownVote, title: Str, changes: Changes) -> List<Text> {
  if changes.is_moved { _ = move_outing(admin, vote, 90) }
  if changes.is_canceled {
    cancel_outing(admin, shown(admin, vote.id))
    return ["{title} is canceled. Any credits that you paid for it have been returned."]
  }

  if changes.is_moved { ["{title} has been moved. Please check the new date."] } else { [] }
}

// A letter is only tried for three days, so the letters of two closings can't both be waiting.
test "mail that was held up says all that's still true, and nothing else" (
  earlier: Changes,
  fate: Fate,
  is_next_open: Bool,
) with scenarios {
  set_time_limit(5m)
  play(() => {
    admin = signed_in("admin")
    garden = move_outing(admin, hold_vote(admin, [copy admin], []), 60)
    wait(1m)
    set_peer("smtp", :down)
    var news = run_vote(admin, "Farm", fate) + change_outing(admin, garden, "Garden", earlier)
    if is_next_open {
      _ = open_vote(admin)
      news.push("A new vote is open. Tick each outing that you'd enjoy:")
    }

    since = checkpoint()
    set_peer("smtp", :ok)
    wait(1h)
    expect mail_to("admin", since).sorted() == news.sorted()
  })
}
