// These tests break each rule on purpose. The mutations never do, so nothing else would notice if a
// rule were weakened or removed.

import ../share/outing { Details }

const deadline = Moment.epoch() + 24h

fn vote_with(status: Status) -> Vote {
  choices = ["zoo", "farm"].map(id => Choice { id, details: Details { title: id } })
  Vote { choices, schedule: Schedule { closes_at: deadline, leaves_at: deadline + 24h }, status }
}

fn state_with(status: Status) -> State {
  var db = State {}
  db.votes.insert("may", vote_with(status))
  db
}

fn is_allowed(
  user_id: Str,
  role: Role = :member,
  before: State = state_with(:open),
  now: Moment = Moment.epoch(),
  make_edit: fn(edit State),
) -> Bool {
  var after = copy before, tx = saved_state.fake_tx(user_id, now, role.rank())
  make_edit(edit after)
  saved_state.run_rules(before, after, edit tx)
  tx.broken_rule is none
}

test "only the committee sets someone else's name" {
  expect is_allowed("ann", db => db.names.put("ann", "Ann"))
  expect not is_allowed("bo", db => db.names.put("ann", "Ann"))
  expect is_allowed("bo", :committee, db => db.names.put("ann", "Ann"))
}

test "only I choose whether I get email" {
  expect is_allowed("ann", db => db.mail_choices.put("ann", false))
  expect not is_allowed("bo", :admin, db => db.mail_choices.put("ann", false))
}

test "only the committee changes the list of outings" {
  zoo = Outing { details: Details { title: "Zoo" } }
  expect is_allowed("ann", :committee, db => db.outings.put("zoo", zoo))
  expect not is_allowed("ann", db => db.outings.put("zoo", zoo))
}

test "an idea is its author's, and only the committee answers it" {
  idea = Idea { author_id: "ann", title: "Zoo" }
  expect is_allowed("ann", db => db.ideas.put("1", idea))
  expect not is_allowed("bo", :admin, db => db.ideas.put("1", idea))

  var suggested = State {}
  suggested.ideas.insert("1", idea)
  listed = Idea { ..idea, answer: :listed }
  expect is_allowed("bo", :committee, suggested, db => db.ideas.put("1", listed))
  expect not is_allowed("ann", :member, suggested, db => db.ideas.put("1", listed))
  expect not is_allowed("bo", :admin, suggested, db => db.ideas.put("1", Idea {
    ..idea,
    title: "Gym",
  }))
}

test "only the committee runs a vote, until it's due" {
  closed = vote_with(:no_winner)
  expect is_allowed("", now: deadline, db => db.votes.put("may", closed))
  expect not is_allowed("", db => db.votes.put("may", closed))
  expect not is_allowed("", now: deadline, db => db.votes.put("may", vote_with(:called_off)))
  expect is_allowed("ann", :committee, db => db.votes.put("may", vote_with(:called_off)))
  expect not is_allowed("ann", db => db.votes.put("may", vote_with(:called_off)))
}

test "only one vote is open at a time" {
  expect not is_allowed("ann", :admin, db => db.votes.put("june", vote_with(:open)))
  expect is_allowed(
    "ann",
    :admin,
    state_with(:no_winner),
    db => db.votes.put("june", vote_with(:open)),
  )
}

test "a ballot's outings and its result are final" {
  shorter = Vote { ..vote_with(:open), choices: [] }
  expect not is_allowed("ann", :admin, db => db.votes.put("may", shorter))
  expect not is_allowed("ann", :admin, db => db.votes.remove("may"))
  expect not is_allowed("ann", :admin, db => db.votes.put("june", vote_with(:chosen("zoo"))))

  chosen = state_with(:chosen("zoo"))
  expect is_allowed(
    "ann",
    :admin,
    chosen,
    db => db.votes.put("may", vote_with(:canceled("zoo", deadline))),
  )
  other = vote_with(each(Status.open, :called_off, :chosen("farm"), :canceled("farm", deadline)))
  expect not is_allowed("ann", :admin, chosen, db => db.votes.put("may", other))
}

fn put_ballot(edit db: State, member_id: Str, ballot: Ballot) {
  db.ballots.put(("may", member_id), Private(member_id, ballot))
}

test "only I change my ticks, and only while voting is open" {
  (zoo, farm) = (Ballot { ticks: ["zoo"] }, Ballot { ticks: ["farm"] })
  var voted = state_with(:open)
  put_ballot(edit voted, "ann", zoo)
  expect is_allowed("ann", :member, voted, db => put_ballot(edit db, "ann", farm))
  expect not is_allowed("bo", :admin, voted, db => put_ballot(edit db, each("ann", "cy"), farm))
  expect not is_allowed("bo", :admin, voted, db => db.ballots.remove(("may", "ann")))
  expect not is_allowed(
    "bo",
    :admin,
    voted,
    db => db.ballots.put(("may", "ann"), Private("bo", zoo)),
  )
  expect not is_allowed("ann", :member, voted, deadline, db => put_ballot(edit db, "ann", farm))
  expect not is_allowed(
    "ann",
    :member,
    state_with(:called_off),
    db => put_ballot(edit db, "ann", zoo),
  )
}

fn put_account(edit db: State, member_id: Str, earned: Credits, spent: Credits) {
  db.accounts.put(member_id, Private(member_id, Account { earned, spent, held: earned - spent }))
}

// Ann has ticked the zoo. Returns whether the vote may close like this, with books that add up.
fn may_close(status: Status, earned: Credits, paid: Credits) -> Bool {
  var voted = state_with(:open)
  put_ballot(edit voted, "ann", Ballot { ticks: ["zoo"] })
  is_allowed("bo", :committee, voted, db => {
    db.votes.put("may", vote_with(status))
    put_ballot(edit db, "ann", Ballot { ticks: ["zoo"], earned, paid })
    put_account(edit db, "ann", earned, paid)
  })
}

test "every voter gains the same credits when a vote is counted" {
  expect may_close(each(Status.no_winner, :chosen("farm")), 100, 0)
  expect not may_close(:chosen("farm"), each(0, 99, 200), 0)
  expect not may_close(each(Status.open, :called_off), 100, 0)
}

test "I only pay for an outing that I ticked, and that won" {
  expect may_close(:chosen("zoo"), 100, 60)
  expect not may_close(each(Status.no_winner, :chosen("farm")), 100, 60)
}

test "nobody can give, take or edit credits" {
  var counted = state_with(:no_winner)
  put_ballot(edit counted, "ann", Ballot { ticks: [], earned: 100 })
  put_account(edit counted, "ann", 100, 0)
  expect not is_allowed("bo", :admin, counted, db => put_account(edit db, "ann", 500, 0))
  expect not is_allowed("bo", :admin, counted, db => put_account(edit db, "ann", 100, 40))
  expect not is_allowed("bo", :admin, counted, db => db.accounts.remove("ann"))
}

// Ann has paid 60 for the zoo. Returns whether the vote may then be left like this.
fn may_amend(status: Status, paid: Credits, returned: Credits) -> Bool {
  var chosen = state_with(:chosen("zoo"))
  put_ballot(edit chosen, "ann", Ballot { ticks: ["zoo"], earned: 100, paid: 60 })
  put_account(edit chosen, "ann", 100, 60)
  is_allowed("bo", :committee, chosen, db => {
    db.votes.put("may", vote_with(status))
    put_ballot(edit db, "ann", Ballot { ticks: ["zoo"], earned: 100, paid, returned })
    put_account(edit db, "ann", 100, paid - returned)
  })
}

test "canceling an outing returns exactly what I paid" {
  expect may_amend(:canceled("zoo", deadline), 60, 60)
  expect not may_amend(:canceled("zoo", deadline), 60, each(0, 59))
  expect not may_amend(:chosen("zoo"), 60, 60)
}

test "what I paid never changes once the vote is counted" {
  expect not may_amend(:chosen("zoo"), 70, 0)
  expect not may_amend(:canceled("zoo", deadline), 10, 10)
}

test "voting ends at the deadline, even if the vote hasn't been counted yet" {
  vote = vote_with(:open)
  vote.check_open(deadline - 1ms)
  expect vote.check_open(deadline) fails e and e.message == "Voting has closed."
}
