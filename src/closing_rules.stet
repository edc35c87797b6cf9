// What makes a closing right, worked out from the saved rows alone. It calls nothing in count.stet
// or settling.stet, so that a mistake there can't also be one here.
part of state

fn closing_rules(before: State, after: State, edit tx: saved_state.Tx) {
  is_won = after.votes.all_changes(before.votes, (id, was, changed) => {
    vote = just_counted(was, changed) else return true
    has_right_winner(before, before.voters(id), vote)
  })

  kept_winner = tx.keeps_rule("the outing with the most credit behind it wins", is_won)
  proved require kept_winner

  is_shared = after.votes.all_changes(before.votes, (id, was, changed) => {
    winner = just_counted(was, changed)?.status.winner() else return true
    has_right_shares(before, after, before.voters(id), winner)
  })

  kept_shares = tx.keeps_rule("the winner's supporters share its cost equally", is_shared)
  proved require kept_shares
}

// Returns the changed vote, if this is the change that counts it.
fn just_counted(was: Vote?, changed: Vote?) -> Vote? {
  if was?.status is some(:open) and changed?.status.is_counted() == true { changed } else { none }
}

fn State.voters(self, vote_id: Str) -> List<BallotKey> { @ballots.keys_in(:under(vote_id)) }

// No outing has more credit behind it than the winner, and none that's listed earlier has as much.
// There's no winner only if nothing was ticked.
pub fn has_right_winner(before: State, voters: [BallotKey], vote: Vote) -> Bool {
  winner = vote.status.winner()
    else return vote.choices.all(choice => before.credit_behind(voters, choice.id) == 0)
  place = vote.choices.find_where(choice => choice.id == winner) else return false
  most = before.credit_behind(voters, winner)
  most > 0
    and vote.choices.all(choice => before.credit_behind(voters, choice.id) <= most)
    and vote.choices[..place].all(choice => before.credit_behind(voters, choice.id) < most)
}

// Each supporter pays the same share, or all that they hold if that's less, and nobody else pays.
// That covers the cost, and a share of one credit less wouldn't have.
pub fn has_right_shares(before: State, after: State, voters: [BallotKey], winner: Text) -> Bool {
  share = voters.map(key => after.paid_by(key)).max() else 0
  cost = min(i128(grant) * voters.size, before.credit_behind(voters, winner))
  voters.all(key => after.paid_by(key) == min(i128(share), before.stake(key, winner)))
    and cost <= voters.sum(key => min(i128(share), before.stake(key, winner)))
    and cost > voters.sum(key => min(i128(share) - 1, before.stake(key, winner)))
}

pub fn State.credit_behind(self, voters: [BallotKey], outing_id: Text) -> i128 {
  voters.sum(key => @stake(key, outing_id))
}

// A tick counts with the voter's whole balance, and the grant that they're about to gain. This is
// an i128 so that no sum of them can overflow.
pub fn State.stake(self, key: BallotKey, outing_id: Text) -> i128 {
  ballot = @ballots.get(key) else return 0
  if not unsealed(ballot).ticks.has(outing_id) { return 0 }
  account = @accounts.get(key.1) else return grant
  i128(unsealed(account).held) + grant
}

pub fn State.paid_by(self, key: BallotKey) -> Int { unsealed(@ballots.get(key) else return 0).paid }
