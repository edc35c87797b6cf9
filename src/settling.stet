// The only code that moves credits. It reads everyone's ballots and accounts, so it returns
// nothing.
import server/backend { Tx }
import server/private_rows { Private }
import ../share/count { Decision, Voter, grant }
import ./state { Account, Ballot, State, Vote, unsealed }

// Counts a vote that's open. Every voter gains the grant, and the winner's supporters pay for it.
pub fn close(edit db: State, edit tx: Tx, vote_id: Str) {
  var vote = db.votes.get(vote_id) else panic("a vote is never removed")
  if vote.status is not :open { panic("a vote is only counted once") }

  keys = db.ballots.keys_in(:under(vote_id))
  decision = count.decide(vote.choices.map(it => Text(it.id)), keys.map(key => voter_at(db, key)))
  for key in keys { settle(edit db, key, decision) }

  vote.status = if decision is some(it) { :chosen(it.winner) } else { :no_winner }
  vote.schedule.closes_at = tx.now
  db.votes.put(vote_id, vote)
}

fn voter_at(db: State, key: (Text, Text)) -> Voter {
  Voter { ticks: ballot_at(db, key).ticks, credits: account_of(db, key.1).held + grant }
}

fn settle(edit db: State, key: (Text, Text), decision: Decision?) {
  paid = decision?.payment(voter_at(db, key)) else 0
  Account { earned, spent, held } = account_of(db, key.1)
  ballot = Ballot { ..ballot_at(db, key), earned: grant, paid }
  account = Account { earned: earned + grant, spent: spent + paid, held: held + grant - paid }
  save(edit db, key, ballot, account)
}

// Cancels the outing that a vote chose. Its supporters get back what they paid, and everyone keeps
// what they earned.
pub fn cancel(edit db: State, tx: Tx, vote_id: Str) {
  vote = db.votes.get(vote_id) else panic("a vote is never removed")
  :chosen(winner) = vote.status else panic("an outing is only canceled once")

  for key in db.ballots.keys_in(:under(vote_id)) { refund(edit db, key) }

  db.votes.put(vote_id, Vote { ..vote, status: :canceled(winner, tx.now) })
}

fn refund(edit db: State, key: (Text, Text)) {
  ballot = ballot_at(db, key)
  Account { earned, spent, held } = account_of(db, key.1)
  account = Account { earned, spent: spent - ballot.paid, held: held + ballot.paid }
  save(edit db, key, Ballot { ..ballot, returned: ballot.paid }, account)
}

fn ballot_at(db: State, key: (Text, Text)) -> Ballot {
  unsealed(db.ballots.get(key) else panic("the key was just listed"))
}

fn account_of(db: State, member_id: Str) -> Account {
  unsealed(db.accounts.get(member_id) else return Account {})
}

fn save(edit db: State, key: (Text, Text), ballot: Ballot, account: Account) {
  member_id = key.1
  db.ballots.put(key, Private(member_id, ballot))
  db.accounts.put(member_id, Private(member_id, account))
}
