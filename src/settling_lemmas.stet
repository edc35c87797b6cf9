// Lemmas for settling.stet. Most lead from what count.stet promises of a list of voters to what
// closing_rules.stet asks of the saved rows.
part of settling

// Each of `cast` has the ticks and the credits of the voter at the same place in `keys`.
spec fn are_gathered(db: State, keys: [BallotKey], cast: [Voter]) -> Bool {
  cast.size == keys.size and every i in 0..keys.size {
    db.ballots.row(keys[i]) is some(row)
      and cast[i].ticks == unsealed(row).ticks
      and cast[i].credits == held_by(db, keys[i].1) + grant
  }
}

proof fn totals_agree(db: State, keys: [BallotKey], cast: [Voter], id: Text, share: Int) {
  require are_gathered(db, keys, cast)
  claim count.total_behind(cast, id) == keys.sum(key => db.stake(key, id))
  claim count.total_paid(cast, id, share) == keys.sum(key => min(share, db.stake(key, id)))

  if keys.size > 0 {
    totals_agree(db, keys[..keys.size - 1], cast[..cast.size - 1], id, share)
  }
}

proof fn behind_agrees(db: State, keys: [BallotKey], cast: [Voter], id: Text) {
  require are_gathered(db, keys, cast)
  claim count.total_behind(cast, id) == db.credit_behind(keys, id)

  totals_agree(db, keys, cast, id, 0)
}

proof fn winner_is_right(
  db: State,
  keys: [BallotKey],
  cast: [Voter],
  choices: [Text],
  decision: Decision?,
  vote: Vote,
) {
  require are_gathered(db, keys, cast), count.is_fair(choices, cast, decision)
  require choices.size == vote.choices.size,
    every i in 0..choices.size { choices[i] == vote.choices[i].id }
  require vote.status.winner() == decision?.winner
  claim state.has_right_winner(db, keys, vote)

  prove every id: Text { count.total_behind(cast, id) == db.credit_behind(keys, id) } by {
    behind_agrees(db, keys, cast, id)
  }
}

proof fn shares_are_right(
  before: State,
  after: State,
  keys: [BallotKey],
  cast: [Voter],
  choices: [Text],
  decision: Decision,
) {
  require are_gathered(before, keys, cast), count.is_fair(choices, cast, decision)
  require every key in keys {
    after.paid_by(key) == min(decision.share, before.stake(key, decision.winner))
  }

  claim state.has_right_shares(before, after, keys, decision.winner)

  behind_agrees(before, keys, cast, decision.winner)
  totals_agree(before, keys, cast, decision.winner, decision.share)
  totals_agree(before, keys, cast, decision.winner, decision.share - 1)
}

// A change to one vote can only upset that vote's own ballots, which are at `keys`.
proof fn stays_sound(before: State, after: State, vote_id: Text, keys: [BallotKey]) {
  require before.is_sound(), leaves_the_rest(before, after, vote_id, keys)
  require after.votes.differs_only_at(before.votes, vote_id)
  require every key: BallotKey {
    if key.0 == vote_id and before.ballots.row(key) is not none { keys.has(key) }
  }

  require every key in keys { after.has_sound_ballot(key) }
  claim every key: BallotKey { after.has_sound_ballot(key) } by {
    prove before.has_sound_ballot(key)
    cases keys.has(key)
  }
}
