// These tests break each rule on purpose. The mutations never do, so nothing else would notice if a
// rule were weakened or removed. Each names the rule that it expects to refuse a change, since
// another might refuse it too.

import ../share/outing { Details }

const deadline = Moment.epoch() + 30 * 24h

fn vote_with(status: Status) -> Vote {
  choices = ["zoo", "farm"].map(id => Choice { id, details: Details { title: id } })
  Vote {
    choices,
    schedule: Schedule { closes_at: deadline, leaves_at: deadline + 24h },
    status,
    closing_number: if status.is_counted() { 1 } else { 0 },
    cancellation_number: if status is :canceled(_, _) { 2 } else { 0 },
  }
}

fn rescheduled(status: Status, closes: Duration = 0s, leaves: Duration = 0s) -> Vote {
  var vote = vote_with(status)
  vote.schedule.closes_at += closes
  vote.schedule.leaves_at += leaves
  vote
}

fn state_with(status: Status) -> State {
  var db = State {}
  db.votes.insert("may", vote_with(status))
  db
}

// Returns the name of the first rule that the edit breaks, or none if it may be saved.
fn broken(
  user_id: Str,
  role: Role = :member,
  before: State = state_with(:open),
  now: Moment = Moment.epoch(),
  make_edit: fn(edit State),
) -> Text? {
  var after = copy before, tx = saved_state.fake_tx(user_id, now, role.rank())
  make_edit(edit after)
  saved_state.run_rules(before, after, edit tx)
  tx.broken_rule.map(rule => Text(rule.text()))
}

test "only the committee sets someone else's name" {
  rule = "only the committee sets someone else's name"
  expect broken("ann", db => db.names.put("ann", "Ann")) is none
  expect broken("bob", db => db.names.put("ann", "Ann")) == rule
  expect broken("bob", :committee, db => db.names.put("ann", "Ann")) is none
}

test "only I change my name to another" {
  rule = "only I change my name to another"
  var before = State {}
  before.names.put("ann", "Ann")
  expect broken("bob", :admin, before, db => db.names.put("ann", "Bob")) == rule
  expect broken("bob", :admin, before, db => db.names.put("ann", " ANN ")) is none
  expect broken("bob", :admin, before, db => { db.names.remove("ann") }) is none
  expect broken("ann", :member, before, db => db.names.put("ann", "Annie")) is none
}

test "only I choose whether I get email" {
  rule = "only I choose whether I get email"
  expect broken("ann", db => db.mail_choices.put("ann", false)) is none
  expect broken("bob", :admin, db => db.mail_choices.put("ann", false)) == rule
}

test "only the committee changes the list of outings" {
  rule = "only the committee changes the list of outings"
  zoo = Outing { details: Details { title: "Zoo" } }
  expect broken("ann", :committee, db => db.outings.put("zoo", zoo)) is none
  expect broken("ann", db => db.outings.put("zoo", zoo)) == rule
}

test "an idea is its author's, and only the committee answers it" {
  rule = "an idea is its author's, and only the committee answers it"
  idea = Idea { author_id: "ann", title: "Zoo" }
  expect broken("ann", db => db.ideas.put("1", idea)) is none
  expect broken("bob", :admin, db => db.ideas.put("1", idea)) == rule

  var suggested = State {}
  suggested.ideas.insert("1", idea)
  (listed, reworded) = (Idea { ..idea, answer: :listed }, Idea { ..idea, title: "Gym" })
  expect broken("bob", :committee, suggested, db => db.ideas.put("1", listed)) is none
  expect broken("ann", :member, suggested, db => db.ideas.put("1", listed)) == rule
  expect broken("bob", :admin, suggested, db => db.ideas.put("1", reworded)) == rule
}

// ## Votes

test "only the committee runs a vote, until it's due" {
  rule = "only the committee runs a vote, until it's due"
  (closed, called_off) = (vote_with(:no_winner), vote_with(:called_off))
  expect broken("", now: deadline, db => db.votes.put("may", closed)) is none
  expect broken("", db => db.votes.put("may", closed)) == rule
  expect broken("", now: deadline, db => db.votes.put("may", called_off)) == rule
  expect broken("ann", :committee, db => db.votes.put("may", called_off)) is none
  expect broken("ann", db => db.votes.put("may", called_off)) == rule

  moved = rescheduled(:no_winner, leaves: 1h)
  expect broken("", now: deadline, db => db.votes.put("may", moved)) == rule
}

test "only one vote is open at a time" {
  rule = "only one vote is open at a time"
  (june, ended) = (vote_with(:open), state_with(:no_winner))
  expect broken("ann", :admin, db => db.votes.put("june", june)) == rule
  expect broken("ann", :admin, ended, db => db.votes.put("june", june)) is none
}

test "a ballot's outings and its result are final" {
  rule = "a ballot's outings and its result are final"
  shorter = Vote { ..vote_with(:open), choices: [] }
  expect broken("ann", :admin, db => db.votes.put("may", shorter)) == rule
  expect broken("ann", :admin, db => db.votes.remove("may")) == rule
  expect broken("ann", :admin, db => db.votes.put("june", vote_with(:chosen("zoo")))) == rule

  (chosen, canceled) = (state_with(:chosen("zoo")), vote_with(:canceled("zoo", deadline)))
  expect broken("ann", :admin, chosen, deadline, db => db.votes.put("may", canceled)) is none
  other = vote_with(each(Status.open, :called_off, :chosen("farm"), :canceled("farm", deadline)))
  expect broken("ann", :admin, chosen, deadline, db => db.votes.put("may", other)) == rule
}

test "once a vote is due, it can only be counted" {
  rule = "once a vote is due, it can only be counted"
  later = each(rescheduled(:open, closes: 1h), vote_with(:called_off))
  expect broken("ann", :admin, now: deadline - 1ms, db => db.votes.put("may", later)) is none
  expect broken("ann", :admin, now: deadline, db => db.votes.put("may", later)) == rule
}

const dating_rule = "a closing or a cancellation keeps the time it happened"

test "a closing or a cancellation is given the time that it happens" {
  (early, late) = (deadline - 1h, deadline + 1h)
  closed = rescheduled(:no_winner, closes: 1h)
  expect broken("ann", :admin, now: late, db => db.votes.put("may", closed)) is none
  expect broken("ann", :admin, now: deadline, db => db.votes.put("may", closed)) == dating_rule

  (chosen, canceled) = (state_with(:chosen("zoo")), vote_with(:canceled("zoo", late)))
  expect broken("ann", :admin, chosen, late, db => db.votes.put("may", canceled)) is none
  expect broken("ann", :admin, chosen, early, db => db.votes.put("may", canceled)) == dating_rule

  redated = rescheduled(:canceled("zoo", late), closes: 1h)
  expect broken("ann", :admin, chosen, late, db => db.votes.put("may", redated)) == dating_rule
}

test "once a vote has ended, only an outing that's still on can be given a new date" {
  status = each(Status.chosen("zoo"), :canceled("zoo", deadline), :no_winner, :called_off)
  (ended, redated) = (state_with(status), rescheduled(status, closes: 1h))
  expect broken("ann", :admin, ended, db => db.votes.put("may", redated)) == dating_rule

  moving = broken("ann", :admin, ended, db => db.votes.put("may", rescheduled(status, leaves: 1h)))
  expect if status is :chosen(_) { moving is none } else { moving == dating_rule }
}

test "a closing or a cancellation gets the next number, and keeps it" {
  rule = "a closing or a cancellation keeps its place in the order"
  closed = Vote { ..vote_with(:no_winner), closing_number: each(0, 2) }
  expect broken("", now: deadline, db => db.votes.put("may", closed)) == rule

  (chosen, canceled) = (state_with(:chosen("zoo")), vote_with(:canceled("zoo", deadline)))
  wrong = each(
    Vote { ..canceled, cancellation_number: 1 },
    Vote { ..canceled, closing_number: 2 },
    Vote { ..vote_with(:chosen("zoo")), closing_number: 2 },
  )
  expect broken("ann", :admin, chosen, deadline, db => db.votes.put("may", wrong)) == rule
}

test "voting ends at the deadline, even if the vote hasn't been counted yet" {
  vote = vote_with(:open)
  vote.check_open(deadline - 1ms)
  expect vote.check_open(deadline) fails e and e.message == "Voting has closed."
}

test "a vote opens at least 3 days before its deadline" {
  rule = "a vote opens at least 3 days before its deadline"
  (may, in_time) = (vote_with(:open), deadline - 3 * 24h)
  expect broken("ann", :admin, State {}, in_time, db => db.votes.put("may", may)) is none
  expect broken("ann", :admin, State {}, in_time + 1ms, db => db.votes.put("may", may)) == rule
}

test "I can vote until the deadline that I was shown" {
  rule = "I can vote until the deadline that I was shown"
  expect broken("ann", :admin, db => db.votes.put("may", rescheduled(:open, closes: 1ms))) is none
  sooner = rescheduled(each(Status.open, :no_winner), closes: -1ms)
  expect broken("ann", :admin, now: deadline - 1ms, db => db.votes.put("may", sooner)) == rule
}

const spacing_rule = "a deadline is at least 21 days after the last closing"

// Opens a vote at `now`, whose deadline is that long after May's.
fn broken_by_opening(before: State, now: Moment, gap: Duration) -> Text? {
  june = rescheduled(:open, closes: gap, leaves: gap)
  broken("ann", :admin, before, now, db => db.votes.put("june", june))
}

test "a deadline is at least 21 days after the last closing, however that vote ended" {
  ended = state_with(each(Status.no_winner, :chosen("zoo"), :canceled("zoo", deadline)))
  expect broken_by_opening(ended, deadline, 21 * 24h) is none
  expect broken_by_opening(ended, deadline, 21 * 24h - 1ms) == spacing_rule
  expect broken_by_opening(state_with(:called_off), deadline, 3 * 24h) is none
}

test "the 21 days can't be dodged by opening a vote in the change that counts the last" {
  dodging = broken("ann", :admin, now: deadline, db => {
    db.votes.put("may", vote_with(:no_winner))
    db.votes.put("june", rescheduled(:open, closes: 3 * 24h, leaves: 3 * 24h))
  })

  expect dodging == spacing_rule
}

test "a closing that's dated in the future holds nothing up, and hides no other" {
  var db = state_with(:no_winner)
  fast = rescheduled(:no_winner, closes: 10 * 24h)
  db.votes.insert("fast", Vote { ..fast, closing_number: 2 })
  expect broken_by_opening(db, deadline - 1ms, 3 * 24h) is none
  expect broken_by_opening(db, deadline, 21 * 24h) is none
  expect broken_by_opening(db, deadline, 21 * 24h - 1ms) == spacing_rule

  // Once another vote has closed, the wrong date doesn't count even after its day has come.
  db.votes.put("fast", fast)
  db.votes.put("may", Vote { ..vote_with(:no_winner), closing_number: 2 })
  expect broken_by_opening(db, deadline + 11 * 24h, 21 * 24h) is none
}

// The outing leaves a day after the deadline.
const final_at = deadline + 8 * 24h

test "a final outing is neither canceled nor moved" {
  rule = "a final outing is neither canceled nor moved"
  (chosen, now) = (state_with(:chosen("zoo")), each(final_at - 1ms, final_at))
  changed = each(vote_with(:canceled("zoo", now)), rescheduled(:chosen("zoo"), leaves: 30 * 24h))
  changing = broken("ann", :admin, chosen, now, db => db.votes.put("may", changed))
  expect if now < final_at { changing is none } else { changing == rule }
}

test "an outing that was chosen after its day is final 7 days after that closing" {
  var late = State {}
  late.votes.insert("may", rescheduled(:chosen("zoo"), leaves: -10 * 24h))
  now = deadline + 7 * 24h - each(1ms, 0s)
  moving = broken("ann", :admin, late, now, db => db.votes.put("may", vote_with(:chosen("zoo"))))
  is_final = now == deadline + 7 * 24h
  expect moving
    == if is_final { some("a final outing is neither canceled nor moved") } else { none }
}

// ## Ballots and credits

fn put_ballot(edit db: State, member_id: Str, ballot: Ballot) {
  db.ballots.put(("may", member_id), Private(member_id, ballot))
}

test "only I change my ticks, and only while voting is open" {
  rule = "only I change my ticks, and only while voting is open"
  (zoo, farm) = (Ballot { ticks: ["zoo"] }, Ballot { ticks: ["farm"] })
  var voted = state_with(:open)
  put_ballot(edit voted, "ann", zoo)
  expect broken("ann", :member, voted, db => put_ballot(edit db, "ann", farm)) is none
  expect broken("bob", :admin, voted, db => put_ballot(edit db, each("ann", "cy"), farm)) == rule
  expect broken("bob", :admin, voted, db => db.ballots.remove(("may", "ann"))) == rule

  as_bobs = Private("bob", zoo)
  expect broken("bob", :admin, voted, db => db.ballots.put(("may", "ann"), as_bobs)) == rule
  expect broken("ann", :member, voted, deadline, db => put_ballot(edit db, "ann", farm)) == rule

  called_off = state_with(:called_off)
  expect broken("ann", :member, called_off, db => put_ballot(edit db, "ann", zoo)) == rule
}

test "I only tick an outing that's on the ballot, and only once" {
  rule = "I only tick an outing that's on the ballot, and only once"
  expect broken("ann", db => put_ballot(edit db, "ann", Ballot { ticks: ["farm", "zoo"] })) is none
  wrong = Ballot { ticks: ["zoo", each("casino", "zoo")] }
  expect broken("ann", db => put_ballot(edit db, "ann", wrong)) == rule
}

fn put_account(edit db: State, member_id: Str, earned: Credits, spent: Credits) {
  db.accounts.put(member_id, Private(member_id, CreditAccount {
    earned,
    spent,
    held: earned - spent,
  }))
}

// Someone who has `held` credits from earlier votes, and whom a closing leaves like this.
data Voter { ticks: List<Text>, held: Credits = 0, earned: Credits = 100, paid: Credits = 0 }

// The books add up after this closing, so only the rules about a count can refuse it.
fn broken_by_closing(status: Status, voters: [Voter]) -> Text? {
  var voted = state_with(:open)
  for i, voter in voters {
    put_ballot(edit voted, "{i}", Ballot { ticks: voter.ticks })
    put_account(edit voted, "{i}", voter.held, 0)
  }

  broken("bob", :committee, voted, deadline, db => {
    db.votes.put("may", vote_with(status))
    for i, Voter { ticks, held, earned, paid } in voters {
      put_ballot(edit db, "{i}", Ballot { ticks, earned, paid })
      put_account(edit db, "{i}", held + earned, paid)
    }
  })
}

test "every voter gains the same credits when a vote is counted" {
  rule = "every voter gains the same credits when a vote is counted"
  expect broken_by_closing(:no_winner, [Voter { ticks: [] }]) is none
  expect broken_by_closing(:no_winner, [Voter { ticks: [], earned: each(0, 99, 200) }]) == rule

  var voted = state_with(:open)
  put_ballot(edit voted, "ann", Ballot { ticks: [] })
  uncounted = vote_with(each(Status.open, :called_off))
  granting = broken("bob", :committee, voted, db => {
    db.votes.put("may", uncounted)
    put_ballot(edit db, "ann", Ballot { ticks: [], earned: 100 })
    put_account(edit db, "ann", 100, 0)
  })

  expect granting == rule
}

const winning_rule = "the outing with the most credit behind it wins"
const sharing_rule = "the winner's supporters share its cost equally"

test "the only outing that's ticked wins, and isn't free" {
  unpaid = [Voter { ticks: ["zoo"] }]
  expect broken_by_closing(:chosen("zoo"), [Voter { ticks: ["zoo"], paid: 100 }]) is none
  expect broken_by_closing(:chosen("zoo"), unpaid) == sharing_rule
  other = each(Status.no_winner, :chosen("farm"), :chosen("casino"))
  expect broken_by_closing(other, unpaid) == winning_rule
}

test "credit wins, and not the number of ticks, and a tie goes to the first on the ballot" {
  (zoo, zoo_payer) = (Voter { ticks: ["zoo"] }, Voter { ticks: ["zoo"], paid: 100 })
  (ahead, level) = (Voter { ticks: ["farm"], held: 101 }, Voter { ticks: ["farm"], held: 100 })
  expect broken_by_closing(:chosen("farm"), [zoo, zoo, Voter { ..ahead, paid: 201 }]) is none
  expect broken_by_closing(:chosen("zoo"), [zoo_payer, zoo_payer, ahead]) == winning_rule
  expect broken_by_closing(:chosen("zoo"), [zoo_payer, zoo_payer, level]) is none
  expect broken_by_closing(:chosen("farm"), [zoo, zoo, Voter { ..level, paid: 200 }])
    == winning_rule
  expect broken_by_closing(:chosen("zoo"), [Voter { ticks: [] }]) == winning_rule
}

// The zoo costs 400. The first supporter only has 101, and the last voter wanted the farm.
fn broken_by_charging(payments: [Credits]) -> Text? {
  broken_by_closing(:chosen("zoo"), [
    Voter { ticks: ["zoo"], held: 1, paid: payments[0] },
    Voter { ticks: ["zoo"], held: 800, paid: payments[1] },
    Voter { ticks: ["farm", "zoo"], held: 400, paid: payments[2] },
    Voter { ticks: ["farm"], paid: payments[3] },
  ])
}

test "supporters pay the smallest equal share that covers the cost, or all that they hold" {
  expect broken_by_charging([101, 150, 150, 0]) is none
  expect broken_by_charging([101, 149, 149, 0]) == sharing_rule
  expect broken_by_charging([101, 151, 151, 0]) == sharing_rule
  expect broken_by_charging([101, 150, 149, 0]) == sharing_rule
  expect broken_by_charging([100, 150, 150, 0]) == sharing_rule
  expect broken_by_charging([101, 150, 150, 1]) == sharing_rule
}

test "whoever closes a vote can't slip in a tick of their own" {
  closing = broken("bob", :committee, now: deadline, db => {
    db.votes.put("may", vote_with(:no_winner))
    put_ballot(edit db, "bob", Ballot { ticks: ["zoo"], earned: 100 })
    put_account(edit db, "bob", 100, 0)
  })

  expect closing == "only I change my ticks, and only while voting is open"
}

// The rules about a count refuse a wrong closing first. So this starts from rows that are already
// saved, and has the invariants look at them again by moving the outing.
fn broken_by_rows(winner: Text, ballot: Ballot) -> Text? {
  var saved = state_with(:chosen(winner))
  put_ballot(edit saved, "ann", ballot)
  broken(
    "bob",
    :committee,
    saved,
    db => db.votes.put("may", rescheduled(:chosen(winner), leaves: 1h)),
  )
}

test "I only pay for an outing that I ticked, and that won" {
  rule = "I only pay for an outing that I ticked, and that won"
  ballot = Ballot { ticks: ["zoo"], earned: 100, paid: 60 }
  expect broken_by_rows("zoo", ballot) is none
  expect broken_by_rows("farm", ballot) == rule
  expect broken_by_closing(:no_winner, [Voter { ticks: [], paid: 60 }]) == rule
}

test "a vote's winner was on its ballot" {
  ballot = Ballot { ticks: ["zoo"], earned: 100 }
  expect broken_by_rows("casino", ballot) == "a vote's winner was on its ballot"
}

test "my account can't be saved as someone else's" {
  var counted = state_with(:no_winner)
  put_ballot(edit counted, "ann", Ballot { ticks: [], earned: 100 })
  put_account(edit counted, "ann", 100, 0)
  as_bobs = Private("bob", CreditAccount { earned: 100, held: 100 })
  expect broken("bob", :admin, counted, db => db.accounts.put("ann", as_bobs))
    == "my ballots and my account are saved as mine"
}

test "nobody can give, take or edit credits" {
  earning_rule = "I've earned just what my votes gave me"
  spending_rule = "I've spent just what I paid and didn't get back"
  var counted = state_with(:no_winner)
  put_ballot(edit counted, "ann", Ballot { ticks: [], earned: 100 })
  put_account(edit counted, "ann", 100, 0)
  expect broken("bob", :admin, counted, db => put_account(edit db, "ann", 500, 0)) == earning_rule
  expect broken("bob", :admin, counted, db => put_account(edit db, "ann", 100, 40)) == spending_rule
  expect broken("bob", :admin, counted, db => db.accounts.remove("ann")) == earning_rule
}

// Ann has paid 60 for the zoo. The vote is then left like this.
fn broken_by_amending(
  status: Status,
  paid: Credits,
  returned: Credits,
  now: Moment = deadline,
) -> Text? {
  var chosen = state_with(:chosen("zoo"))
  put_ballot(edit chosen, "ann", Ballot { ticks: ["zoo"], earned: 100, paid: 60 })
  put_account(edit chosen, "ann", 100, 60)
  broken("bob", :committee, chosen, now, db => {
    db.votes.put("may", vote_with(status))
    put_ballot(edit db, "ann", Ballot { ticks: ["zoo"], earned: 100, paid, returned })
    put_account(edit db, "ann", 100, paid - returned)
  })
}

test "canceling an outing returns exactly what I paid" {
  rule = "canceling an outing returns exactly what I paid"
  expect broken_by_amending(:canceled("zoo", deadline), 60, 60) is none
  expect broken_by_amending(:canceled("zoo", deadline), 60, each(0, 59)) == rule
  expect broken_by_amending(:chosen("zoo"), 60, 60) == rule
}

test "what I paid never changes once the vote is counted" {
  rule = "what I paid never changes once the vote is counted"
  expect broken_by_amending(:chosen("zoo"), 70, 0) == rule
  expect broken_by_amending(:canceled("zoo", deadline), 10, 10) == rule
}

test "once an outing is final, what I paid for it stays paid" {
  rule = "once an outing is final, what I paid for it stays paid"
  in_time = final_at - 1ms
  expect broken_by_amending(:canceled("zoo", in_time), 60, 60, now: in_time) is none
  expect broken_by_amending(:canceled("zoo", final_at), 60, 60, now: final_at) == rule
}

// ## Seats

const handout = deadline + 12h

// Of three seats, Ann has two. Bob wants two as well, and Cy is behind him.
fn booked() -> State {
  var booking = Booking { seats: 3, handout_at: handout, is_gathering: false, next_number: 3 }
  for number, id in ["ann", "bob", "cy"] {
    booking.places[id] = Place {
      has_companion: id != "cy",
      misses: 0,
      number,
      is_early: true,
      is_seated: id == "ann",
    }
  }

  var db = state_with(:chosen("zoo"))
  db.bookings.insert("may", booking)
  db
}

fn broken_by_booking(
  user_id: Str,
  role: Role = :admin,
  before: State = booked(),
  now: Moment = handout,
  make_edit: fn(edit Booking),
) -> Text? {
  broken(user_id, role, before, now, db => { _ = db.bookings.update("may", make_edit) })
}

fn seat(edit booking: Booking, seats: Int, member_ids: [Str]) {
  booking.seats = seats
  for id in member_ids { booking.places[id].is_seated = true }
}

const fresh = Booking { seats: 3, handout_at: handout }

fn broken_by_new(
  booking: Booking,
  role: Role = :admin,
  vote: Vote = vote_with(:chosen("zoo")),
) -> Text? {
  var before = State {}
  before.votes.insert("may", vote)
  broken("ann", role, before, handout - 48h, db => db.bookings.put("may", booking))
}

test "only the committee opens booking, or changes its seats" {
  rule = "only the committee opens booking, or changes its seats"
  expect broken_by_new(fresh, :committee) is none and broken_by_new(fresh, :member) == rule
  expect broken_by_booking("dee", :committee, it => { it.seats = 2 }) is none
  expect broken_by_booking("dee", :member, it => { it.seats = 2 }) == rule
}

test "a booking keeps the handout and the misses that it opened with" {
  rule = "a booking keeps the handout and the misses that it opened with"
  expect broken_by_new(Booking { ..fresh, handout_at: handout - 1ms }) == rule
  expect broken_by_new(Booking { ..fresh, misses: Map.of(["ann"], id => (Text(id), 1)) }) == rule
  expect broken_by_booking("dee", it => { it.handout_at -= 1ms }) == rule
  expect broken_by_booking("dee", it => { it.misses["dee"] = 1 }) == rule
  expect broken("dee", :admin, booked(), db => db.bookings.remove("may")) == rule
}

test "a booking only changes while its outing is still to leave" {
  rule = "a booking only changes while its outing is still to leave"
  leaves_at = deadline + 24h
  expect broken_by_booking("cy", now: leaves_at - 1ms, it => { it.places.swap_remove("cy") })
    is none
  expect broken_by_booking("cy", now: leaves_at, it => { it.places.swap_remove("cy") }) == rule
  expect broken_by_booking("cy", now: leaves_at, it => { it.seats = 2 }) == rule
  expect broken_by_new(fresh, vote: vote_with(each(Status.open, :canceled("zoo", deadline))))
    == rule
}

test "an outing leaves after its handout" {
  rule = "an outing leaves after its handout"
  too_soon = rescheduled(:chosen("zoo"), leaves: -12h)
  expect broken_by_new(fresh, vote: too_soon) == rule
  expect broken("dee", :admin, booked(), db => db.votes.put("may", too_soon)) == rule
}

test "requests gather until the handout" {
  rule = "requests gather until the handout"
  var gathering = booked()
  _ = gathering.bookings.update("may", it => { it.is_gathering = true })
  (now, is_gathering) = (each(handout - 1ms, handout), each(true, false))
  seating = broken_by_booking("dee", :admin, gathering, now, it => {
    it.is_gathering = is_gathering
    seat(edit it, 4, ["bob"])
  })

  expect if now == handout and not is_gathering { seating is none } else { seating == rule }
}

fn broken_by_asking(user_id: Str, place: Place) -> Text? {
  broken_by_booking(user_id, it => {
    it.places["dee"] = place
    it.next_number += 1
  })
}

test "only I ask for my place, and I join the line in turn" {
  rule = "only I ask for my place, and I join the line in turn"
  last = Place { has_companion: true, misses: 0, number: 3, is_early: false }
  expect broken_by_asking("dee", last) is none and broken_by_asking("ann", last) == rule
  wrong =
    each(Place { ..last, misses: 1 }, Place { ..last, number: 2 }, Place { ..last, is_early: true })
  expect broken_by_asking("dee", wrong) == rule
}

test "only I add my companion" {
  rule = "only I add my companion"
  expect broken_by_booking("cy", :member, it => { it.places["cy"].has_companion = true }) is none
  expect broken_by_booking("dee", :admin, it => { it.places["cy"].has_companion = true }) == rule
}

test "I keep my place and my seat, unless I give up or am disabled" {
  rule = "I keep my place and my seat, unless I give up or am disabled"
  expect broken_by_booking("dee", it => { it.places.swap_remove(each("ann", "cy")) }) == rule
  expect broken_by_booking("dee", it => { it.places["ann"].is_seated = false }) == rule
  expect broken_by_booking("dee", it => { it.places["ann"].has_companion = false }) == rule
  expect broken_by_booking("cy", it => { it.places["cy"].number = 3 }) == rule
  expect broken_by_booking("cy", it => { it.places["cy"].misses = 1 }) == rule
}

test "nobody is given a seat while someone ahead of them waits" {
  expect broken_by_booking("dee", it => seat(edit it, 3, ["cy"]))
    == "nobody is given a seat while someone ahead of them waits"
}

test "nor is a companion, while someone ahead of their member waits" {
  misses = each(0, 1)
  var before = booked()
  _ = before.bookings.update("may", it => {
    it.seats = 2
    it.places["ann"].has_companion = false
    it.places["bob"].misses = misses
  })

  adding =
    broken_by_booking("ann", :member, before, it => { it.places["ann"].has_companion = true })
  expect if misses == 0 {
    adding is none
  } else {
    adding == "nobody is given a seat while someone ahead of them waits"
  }
}

test "the first in line never waits if their party fits" {
  rule = "the first in line never waits if their party fits"
  expect broken_by_booking("dee", it => seat(edit it, 4, [])) == rule
  expect broken_by_booking("dee", it => seat(edit it, 5, ["bob"])) == rule
  expect broken_by_booking("dee", it => seat(edit it, 5, ["bob", "cy"])) is none

  // Moving an outing after its day has to fill any seat that's free.
  var unfilled = booked()
  _ = unfilled.bookings.update("may", it => { it.seats = 4 })
  moved = rescheduled(:chosen("zoo"), leaves: 9 * 24h)
  expect broken("dee", :admin, unfilled, deadline + 48h, db => db.votes.put("may", moved)) == rule
}

test "no outing has more seats taken than it has" {
  rule = "no outing has more seats taken than it has"
  expect broken_by_booking("dee", it => seat(edit it, 3, ["bob"])) == rule
  expect broken_by_booking("dee", it => seat(edit it, 1, [])) == rule
}
