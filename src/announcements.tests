import test_tabs
import server/scenarios { TestClient, checkpoint, kill, move_clock, set_peer, start, wait }
import ../share/outing { Details }
import ../share/vote { Choice, Schedule, ShownVote, Status }
import ./ballots
import ./bookings
import ./kit {
  Center, ask_for, at, call_off, cancel_outing, close_vote, days_from_now, hold_vote, invited,
  joined, mail_to, open_vote, play, reschedule, seat_news, shown, signed_in, skip_to, tick,
  who_heard,
}
import ./people

test "each mail has its own subject and words" {
  choices = ["Zoo", "Farm"].map(title => Choice { id: title, details: Details { title } })
  schedule = Schedule { closes_at: at("03-05 17:00"), leaves_at: at("03-15 09:00") }
  vote = Vote { choices, schedule, status: :chosen("Farm") }
  expect Event.all.filter_map(event => wording(vote, event)).map(it => Text("{it.0} | {it.1}")) == [
    "Where shall we go next? | A new vote is open. Tick each outing that you'd enjoy:\n\n- Zoo\n- Farm",
    "Our next outing has been chosen | Farm won the vote. See the date, and your credits.",
    "Our outing has a new date | Farm has been moved. Please check the new date.",
    "Our outing is canceled | Farm is canceled. Any credits that you paid for it have been returned.",
    "Booking is open | You can now ask for a seat on Farm.\n\nPaying credits doesn't reserve one, so please ask if you'd like to come.",
    "You have a seat | You have a seat on Farm.\n\nIf you can't come, please give it up, so that someone else can.",
  ]

  expect wording(Vote { ..vote, status: :no_winner }, :closed) is none
}

test "a member hears when a vote opens or closes, and when its outing changes" with scenarios {
  play(() => {
    (admin, ann, _) = (signed_in("admin"), joined("ann"), joined("bob"))
    since = checkpoint()
    opened = open_vote(admin)
    tick(ann, opened, "Museum")
    wait(7 * 24h)
    expect mail_to("bob", since).size == 2

    reschedule(admin, opened.id, leaves_at: opened.schedule.leaves_at + 24h)
    wait(1m)
    cancel_outing(admin, shown(admin, opened.id))
    expect mail_to("bob", since) == [
      "A new vote is open. Tick each outing that you'd enjoy:",
      "Museum won the vote. See the date, and your credits.",
      "Museum has been moved. Please check the new date.",
      "Museum is canceled. Any credits that you paid for it have been returned.",
    ]

    expect mail_to("ann", since) == mail_to("bob", since)
  })
}

test "no mail goes to a member who has turned it off, or who has left" with scenarios, test_tabs {
  play(() => {
    (admin, ann, (_, bob_id), cy) =
      (signed_in("admin"), joined("ann"), invited("bob"), joined("cy"))
    tab = ann.open_tab("/account")
    tab.click("Email me about votes, outings and seats")
    admin.send(Server.people.set_disabled(bob_id, true))

    since = checkpoint()
    _ = hold_vote(admin, [cy], [])
    expect mail_to("cy", since).size == 2
    expect mail_to("ann", since).is_empty() and mail_to("bob", since).is_empty()
  })
}

test "after an outage of mail, nobody is told that a canceled outing is on" with scenarios {
  play(() => {
    (admin, ann) = (signed_in("admin"), joined("ann"))
    set_peer("smtp", :down)
    vote = hold_vote(admin, [ann], [])
    wait(1m)
    cancel_outing(admin, vote)
    wait(5s)

    since = checkpoint()
    set_peer("smtp", :ok)
    wait(1h)
    expect mail_to("ann", since)
      == ["Garden is canceled. Any credits that you paid for it have been returned."]
  })
}

test "mail that's held up is tried for 3 days, and then dropped" with scenarios {
  (hours_down, told) = each((70, "admin ann bob cy dee eve"), (74, ""))
  play(() => {
    Center { admin, museum, .. } = Center()
    wait(1m)
    since = checkpoint()
    set_peer("smtp", :down)
    cancel_outing(admin, shown(admin, museum))
    wait(hours_down * 1h)
    set_peer("smtp", :ok)
    wait(6h)
    news = "Museum is canceled. Any credits that you paid for it have been returned."
    expect who_heard(news, since) == told
  })
}

test "those who have joined hear that a vote is open, but not of its new dates or its calling off"
    with scenarios {
  play(() => {
    (admin, _) = (signed_in("admin"), joined("ann"))
    admin.send(Server.people.invite("bob", "bob@example.com", :member))
    wait(1m)
    since = checkpoint()
    vote = open_vote(admin, at("03-05 17:00"), at("03-15 09:00"))
    expect who_heard(vote_news, since) == "admin ann"

    reschedule(admin, vote.id, closes_at: at("03-08 17:00"))
    reschedule(admin, vote.id, leaves_at: at("03-20 09:00"))
    wait(1m)
    call_off(admin, shown(admin, vote.id))
    wait(30 * 24h)
    expect since.outgoing_calls("MAIL").size == 2
  })
}

data Changes { is_moved: Bool, is_canceled: Bool }
type Fate = called_off | no_winner | chosen(Changes)

// Runs a vote to that end, and returns what's still worth saying of it.
fn run_vote(admin: TestClient, title: Str, fate: Fate) -> List<Text> {
  vote = open_vote(admin, titles: [title, "Museum"])
  if fate is :called_off { call_off(admin, vote) }
  if fate is :no_winner { _ = close_vote(admin, vote) }
  :chosen(changes) = fate else return []

  tick(admin, vote, title)
  news = change_outing(admin, close_vote(admin, vote), title, changes)
  if changes.is_canceled { return news }
  news + ["{title} won the vote. See the date, and your credits."]
}

// Returns what's still worth saying of those changes.
fn change_outing(admin: TestClient, vote: ShownVote, title: Str, changes: Changes) -> List<Text> {
  if changes.is_moved { reschedule(admin, vote.id, leaves_at: days_from_now(90)) }
  if changes.is_canceled {
    cancel_outing(admin, shown(admin, vote.id))
    return ["{title} is canceled. Any credits that you paid for it have been returned."]
  }

  if changes.is_moved { ["{title} has been moved. Please check the new date."] } else { [] }
}

// A letter is only tried for three days, so the letters of two closings can't both be waiting.
test "mail that was held up says all that's still true, and nothing else" (
  earlier: Changes,
  fate: Fate,
  is_next_open: Bool,
) with scenarios {
  set_time_limit(5m)
  play(() => {
    admin = signed_in("admin")
    garden = hold_vote(admin, [copy admin], [])
    reschedule(admin, garden.id, leaves_at: days_from_now(60))
    wait(1m)
    set_peer("smtp", :down)
    var news = run_vote(admin, "Farm", fate) + change_outing(admin, garden, "Garden", earlier)
    if is_next_open {
      _ = open_vote(admin)
      news.push("A new vote is open. Tick each outing that you'd enjoy:")
    }

    since = checkpoint()
    set_peer("smtp", :ok)
    wait(1h)
    expect mail_to("admin", since).sorted() == news.sorted()
  })
}

// ## The mail that opens a vote

const vote_news = "A new vote is open. Tick each outing that you'd enjoy:"

test "after a restart, held-up news of a vote only goes out before the deadline" with scenarios {
  starts_at = each("03-02 09:00", "03-05 17:00", "03-06 09:00")
  play(() => {
    (admin, ann) = (signed_in("admin"), joined("ann"))
    for name in ["bob", "cy", "dee", "eve"] { _ = joined(name) }
    set_peer("smtp", :down)
    tick(ann, open_vote(admin, at("03-05 17:00"), at("03-15 09:00")), "Museum")
    wait(1m)
    kill()

    since = checkpoint()
    move_clock(at(starts_at) - Clock.now())
    set_peer("smtp", :ok)
    start([])
    wait(1h)
    (everyone, result) =
      ("admin ann bob cy dee eve", "Museum won the vote. See the date, and your credits.")
    expect (who_heard(vote_news, since), who_heard(result, since))
      == if starts_at == "03-02 09:00" { (everyone, "") } else { ("", everyone) }
  })
}

type Deadline = as_planned | put_later | called_off

// A vote that's put later closes two hours after it was to.
fn Deadline.apply(self, admin: TestClient, vote: ShownVote) {
  match self {
    :as_planned => {}
    :put_later => reschedule(admin, vote.id, closes_at: vote.schedule.closes_at + 2h)
    :called_off => call_off(admin, vote)
  }
}

fn can_vote(member: TestClient, vote: ShownVote) -> Bool {
  member.post_call(Server.ballots.vote_for_none(vote.id)).status() == 200
}

test "whenever the server comes back, I hear of a vote just if I can still vote" with scenarios {
  (hours_late, deadline) = (each(-1..=3), each(Deadline.as_planned, :put_later, :called_off))
  play(() => {
    admin = signed_in("admin")
    set_peer("smtp", :down)
    vote = open_vote(admin, at("03-05 17:00"))
    deadline.apply(admin, vote)
    wait(1m)
    kill()

    since = checkpoint()
    move_clock(vote.schedule.closes_at + 1h * hours_late - Clock.now())
    set_peer("smtp", :ok, optional: true)
    start([])
    expect who_heard(vote_news, since) == if can_vote(admin, vote) { "admin" } else { "" }
  })
}

// The test plays the relay, since the fake one can't be slow before it has the whole mail.
test "wherever a slow relay pauses, I hear of a vote just if I can still vote" with scenarios {
  replies = ["220 ready", "250 hello", "250 sender", "250 recipient", "354 go on"]
  (pause, deadline) = (each(0..replies.size), each(Deadline.as_planned, :put_later, :called_off))
  play(() => {
    scenarios.listen_at("relay", 2525)
    start(["SMTP=127.0.0.1:2525"])
    admin = signed_in("admin")
    vote = open_vote(admin, at("03-05 17:00"))
    var heard = ""
    for step, reply in replies {
      if step == pause {
        wait(1s)
        deadline.apply(admin, vote)
        skip_to(vote.schedule.closes_at)
      }

      heard.add(scenarios.write_bytes("relay", "{reply}\r\n".bytes, 1s).bytes().utf8_lossy())
    }

    // A relay only delivers a mail that ends in a line with just a dot.
    expect heard.contains("DATA")
    expect heard.contains("\r\n.\r\n") == can_vote(admin, vote)
  })
}

// These are an early release's words, so they stay if today's mail is reworded.
test "an old letter that opens a vote, and has no topic, only goes out during that vote" {
  (status, title) = (each(Status.open, :called_off, :no_winner), each("Zoo", "Farm"))
  schedule = Schedule { closes_at: at("03-05 17:00"), leaves_at: at("03-15 09:00") }
  choices: List<Choice> = [Choice { id: title, details: Details { title } }]
  var db = State {}
  db.votes.insert("march", Vote { choices, schedule, status })

  letter = Letter {
    member_id: "ann",
    subject: "Where shall we go next?",
    text: "A new vote is open. Tick each outing that you'd enjoy:\n\n- Zoo",
  }

  expect not letter.is_still_true(db, schedule.closes_at)
  expect letter.is_still_true(db, schedule.closes_at - 1ms) == (status is :open and title == "Zoo")

  other = Letter { member_id: "ann", subject: "Our outing is canceled", text: "Zoo is canceled." }
  expect other.is_still_true(db, schedule.closes_at)
}

// ## Seats

const booking_news = "You can now ask for a seat on Museum."

test "everyone hears that booking is open, and I alone that I have a seat" with scenarios {
  play(() => {
    (center, since) = (Center(), checkpoint())
    center.gather()
    expect who_heard(booking_news, since) == "admin ann bob cy dee eve"
    expect who_heard(seat_news, since) == ""
    skip_to(at("03-13 10:01"))
    expect who_heard(seat_news, since) == "ann bob"
    center.trade_places()
    expect who_heard(seat_news, since) == "ann bob cy"
    center.set_seats(center.museum, 5)
    expect who_heard(seat_news, since) == "ann bob cy dee"
    center.set_disabled("dee", true)
    expect who_heard(seat_news, since) == "ann bob cy dee eve"
  })
}

test "someone who has turned mail off hears nothing of booking" with scenarios {
  play(() => {
    (center, since) = (Center(), checkpoint())
    center.ann.send(Server.announcements.set_wanted(false))
    center.gather()
    expect who_heard(booking_news, since) == "admin bob cy dee eve"
    skip_to(at("03-13 10:01"))
    expect who_heard(seat_news, since) == "bob"
  })
}

type Meanwhile = nothing | gave_up | asked_again | canceled | left

test "held-up mail about seats is only sent if it's still true" with scenarios {
  meanwhile = each(Meanwhile.nothing, :gave_up, :asked_again, :canceled, :left)
  play(() => {
    center = Center()
    Center { admin, ann, museum, .. } = center
    reschedule(admin, museum, leaves_at: at("03-13 15:00"))
    set_peer("smtp", :down)
    center.gather()
    skip_to(at("03-13 10:01"))
    if meanwhile is :gave_up | :asked_again { ann.send(Server.bookings.give_up(museum)) }
    if meanwhile is :asked_again { ask_for(ann, museum, 1) }
    if meanwhile is :canceled { cancel_outing(admin, shown(ann, museum)) }
    if meanwhile is :left { skip_to(at("03-13 15:00")) }

    since = checkpoint()
    set_peer("smtp", :ok)
    wait(1h)
    expect (who_heard(booking_news, since), who_heard(seat_news, since)) == match meanwhile {
      :nothing => ("admin ann bob cy dee eve", "ann bob")
      :gave_up | :asked_again => ("admin ann bob cy dee eve", "bob cy")
      :canceled | :left => ("", "")
    }
  })
}
