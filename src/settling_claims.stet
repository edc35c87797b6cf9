// What closing a vote and canceling an outing do to each member. Only proofs use these.
part of settling

// The voter gains the grant. They pay nothing unless they ticked the winner, and their account is
// charged just what their ballot says that they paid.
spec fn is_settled(before: State, after: State, key: BallotKey, winner: Text?) -> Bool {
  was = before.ballots.row(key) else return false
  changed = after.ballots.row(key) else return false
  paid = unsealed(changed).paid
  changed.owner == was.owner
    and after.accounts.row(key.1)?.owner == key.1
    and unsealed(changed) == Ballot { ..unsealed(was), earned: grant, paid }
    and (paid == 0 or (winner is some(id) and unsealed(was).ticks.has(id)))
    and earned_by(after, key.1) == earned_by(before, key.1) + grant
    and held_by(after, key.1) == held_by(before, key.1) + grant - paid
}

// The voter pays the share, or all that they had behind the winner if that's less.
spec fn is_charged(before: State, after: State, key: BallotKey, decision: Decision?) -> Bool {
  some(Decision { winner, share }) = decision else return true
  after.paid_by(key) == min(share, before.stake(key, winner))
}

// The voter gets back what they paid, and keeps what they earned.
spec fn is_refunded(before: State, after: State, key: BallotKey) -> Bool {
  was = before.ballots.row(key) else return false
  changed = after.ballots.row(key) else return false
  paid = unsealed(was).paid
  changed.owner == was.owner
    and after.accounts.row(key.1)?.owner == key.1
    and unsealed(changed) == Ballot { ..unsealed(was), returned: paid }
    and earned_by(after, key.1) == earned_by(before, key.1)
    and held_by(after, key.1) == held_by(before, key.1) + paid
}

// Only the ballots at `keys` and their voters' accounts have changed.
spec fn leaves_the_rest(before: State, after: State, vote_id: Str, keys: [BallotKey]) -> Bool {
  same_ballots = every key: BallotKey {
    keys.has(key) or identical(after.ballots.row(key), before.ballots.row(key))
  }

  same_ballots and every member_id: Text {
    keys.has((vote_id, member_id))
      or identical(after.accounts.row(member_id), before.accounts.row(member_id))
  }
}

// All that's saved outside the private tables is the vote's new status, and when it got that.
spec fn tells_only_the_result(before: State, after: State, vote_id: Str, now: Moment) -> Bool {
  (some(was), some(changed)) =
    (before.votes.row(vote_id), after.votes.row(vote_id)) else return false
  closes_at = if was.status is :open { now } else { was.schedule.closes_at }
  ended = Vote { ..was, status: changed.status, schedule: Schedule { ..was.schedule, closes_at } }
  numbered = if was.status is :open {
    Vote { ..ended, closing_number: before.next_number() }
  } else {
    Vote { ..ended, cancellation_number: before.next_number() }
  }

  changed == numbered
    and after.votes.differs_only_at(before.votes, vote_id)
    and identical(after, State {
      ..before,
      votes: after.votes,
      ballots: after.ballots,
      accounts: after.accounts,
    })
}

spec fn changes_only(before: State, after: State, key: BallotKey) -> Bool {
  after.ballots.differs_only_at(before.ballots, key)
    and after.accounts.differs_only_at(before.accounts, key.1)
}

spec fn earned_by(db: State, member_id: Str) -> Int {
  if db.accounts.row(member_id) is some(row) { unsealed(row).earned } else { 0 }
}

spec fn held_by(db: State, member_id: Str) -> Int {
  if db.accounts.row(member_id) is some(row) { unsealed(row).held } else { 0 }
}

spec fn is_uncounted(db: State, key: BallotKey) -> Bool {
  is_unrefunded(db, key)
    and db.ballots.row(key) is some(row)
    and unsealed(row).earned == 0
    and unsealed(row).paid == 0
}

spec fn is_unrefunded(db: State, key: BallotKey) -> Bool {
  db.ballots.row(key) is some(row) and row.owner == key.1 and unsealed(row).returned == 0
}
