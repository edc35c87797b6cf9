// The only code that moves credits. It reads everyone's ballots and credit accounts, so it returns
// nothing. settling_claims.stet spells out what it promises each member.
part settling_claims
part settling_lemmas
part settling_success

import server/backend { Tx }
import server/private_rows { Private }
import server/store
import ../share/count { Credits, Decision, Voter, grant }
import ../share/vote { Schedule }
import ./state { Ballot, BallotKey, CreditAccount, State, Vote, unsealed }

// Counts a vote that's open. Every voter gains the grant, and the winner's supporters pay for it.
pub inline fn close(edit db: State, tx: Tx, vote_id: Str) fails nothing {
  spec voters = (old db).ballots.keys_in(:under(vote_id))
  claim every key in voters {
    is_settled(old db, db, key, db.votes.row(vote_id)?.status.winner())
  }

  claim leaves_the_rest(old db, db, vote_id, voters)
    and tells_only_the_result(old db, db, vote_id, tx.now)
  claim db.votes.row(vote_id) is some(counted) and state.has_right_winner(old db, voters, counted)
  claim if db.votes.row(vote_id)?.status.winner() is some(winner) {
    state.has_right_shares(old db, db, voters, winner)
  }

  claim if (old db).is_sound() { db.is_sound() }
  claim if (old db).is_sound() and (old db).books_add_up() { db.books_add_up() }

  var vote = db.votes.get(vote_id) else panic("a vote is never removed")
  if vote.status is not :open { panic("a vote is only counted once") }

  vote.closing_number = db.next_number()

  keys = db.ballots.keys_in(:under(vote_id))
  (choices, cast) = (vote.choices.map(it => Text(it.id)), keys.map(key => voter_at(db, key)))
  decision = count.decide(choices, cast)
  prove are_gathered(old db, keys, cast)
  for done, key in keys {
    invariant every i in 0..done { is_settled(old db, db, keys[i], decision?.winner) }
    invariant every i in 0..done { is_charged(old db, db, keys[i], decision) }
    invariant leaves_the_rest(old db, db, vote_id, keys[..done])
    invariant if (old db).is_sound() and (old db).books_add_up() { db.books_add_up() }

    // No voter comes twice, so this one's ballot and account are still as they were.
    prove key.0 == vote_id and every i in 0..done { keys[i].0 == vote_id and keys[i].1 != key.1 }
    prove not keys[..done].has(key)
    prove identical(db.ballots.row(key), (old db).ballots.row(key))
    prove identical(db.accounts.row(key.1), (old db).accounts.row(key.1))
    settle(edit db, key, decision)
  }

  vote.status = if decision is some(it) { :chosen(it.winner) } else { :no_winner }
  vote.schedule.closes_at = tx.now
  proof winner_is_right(old db, keys, cast, choices, decision, vote)
  db.votes.put(vote_id, vote)
  proof if decision is some(it) { shares_are_right(old db, db, keys, cast, choices, it) }
  proof if (old db).is_sound() { stays_sound(old db, db, vote_id, keys) }
}

inline fn voter_at(db: State, key: BallotKey) -> Voter {
  Voter { ticks: ballot_at(db, key).ticks, credits: with_grant(credit_account_of(db, key.1).held) }
}

fn with_grant(credits: Credits) -> Credits { credits + grant }

inline fn settle(edit db: State, key: BallotKey, decision: Decision?) {
  claim is_settled(old db, db, key, decision?.winner) and changes_only(old db, db, key)
  claim is_charged(old db, db, key, decision)
  claim if (old db).books_add_up() and is_uncounted(old db, key) { db.books_add_up() }

  paid = decision?.payment(voter_at(db, key)) else 0
  CreditAccount { earned, spent, held } = credit_account_of(db, key.1)
  ballot = Ballot { ..ballot_at(db, key), earned: grant, paid }
  account = CreditAccount {
    earned: with_grant(earned),
    spent: spent + paid,
    held: with_grant(held) - paid,
  }

  save(edit db, key, ballot, account)
}

// Cancels the outing that a vote chose. Its supporters get back what they paid, and everyone keeps
// what they earned.
pub inline fn cancel(edit db: State, tx: Tx, vote_id: Str) fails nothing {
  spec voters = (old db).ballots.keys_in(:under(vote_id))
  claim every key in voters { is_refunded(old db, db, key) }
  claim leaves_the_rest(old db, db, vote_id, voters)
    and tells_only_the_result(old db, db, vote_id, tx.now)
  claim if (old db).is_sound() { db.is_sound() }
  claim if (old db).is_sound() and (old db).books_add_up() { db.books_add_up() }

  var vote = db.votes.get(vote_id) else panic("a vote is never removed")
  :chosen(winner) = copy vote.status else panic("an outing is only canceled once")

  vote.cancellation_number = db.next_number()

  keys = db.ballots.keys_in(:under(vote_id))
  for done, key in keys {
    invariant every i in 0..done { is_refunded(old db, db, keys[i]) }
    invariant leaves_the_rest(old db, db, vote_id, keys[..done])
    invariant if (old db).is_sound() and (old db).books_add_up() { db.books_add_up() }

    // No voter comes twice, so this one's ballot and account are still as they were.
    prove key.0 == vote_id and every i in 0..done { keys[i].0 == vote_id and keys[i].1 != key.1 }
    prove not keys[..done].has(key)
    prove identical(db.ballots.row(key), (old db).ballots.row(key))
    prove identical(db.accounts.row(key.1), (old db).accounts.row(key.1))
    proof if (old db).is_sound() and (old db).books_add_up() {
      state.spent_covers_payment(old db, key)
    }

    refund(edit db, key)
  }

  vote.status = :canceled(winner, tx.now)
  db.votes.put(vote_id, vote)
  proof if (old db).is_sound() { stays_sound(old db, db, vote_id, keys) }
}

inline fn refund(edit db: State, key: BallotKey) {
  claim is_refunded(old db, db, key) and changes_only(old db, db, key)
  claim if (old db).books_add_up() and is_unrefunded(old db, key) { db.books_add_up() }

  ballot = ballot_at(db, key)
  CreditAccount { earned, spent, held } = credit_account_of(db, key.1)
  account = CreditAccount { earned, spent: spent - ballot.paid, held: held + ballot.paid }
  save(edit db, key, Ballot { ..ballot, returned: ballot.paid }, account)
}

inline fn row_at(db: State, key: BallotKey) -> Private<Ballot> {
  db.ballots.get(key) else panic("the key was just listed")
}

inline fn ballot_at(db: State, key: BallotKey) -> Ballot { unsealed(row_at(db, key)) }

fn credit_account_of(db: State, member_id: Str) -> CreditAccount {
  unsealed(db.accounts.get(member_id) else return CreditAccount {})
}

inline fn save(edit db: State, key: BallotKey, ballot: Ballot, account: CreditAccount) {
  db.ballots.put(key, Private(row_at(db, key).owner, ballot))
  db.accounts.put(key.1, Private(key.1, account))
}
