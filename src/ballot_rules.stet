// How a ballot has to agree with its vote, and what may change in one. rules.stet applies these.
part of state

// Every ballot is its voter's and fits its vote, every account is its member's, and every winner
// was on its ballot.
pub spec fn State.is_sound(self) -> Bool {
  every key: BallotKey { @has_sound_ballot(key) }
    and every id: Text {
      if @accounts.row(id) is some(row) { row.owner == id }
    }
    and every id: Text {
      if @votes.row(id) is some(vote) { offers_its_winner(vote) }
    }
}

pub spec fn State.has_sound_ballot(self, key: BallotKey) -> Bool {
  row = @ballots.row(key) else return true
  row.owner == key.1 and @votes.row(key.0) is some(vote) and fits(unsealed(row), vote)
}

pub proof fn new_state_is_sound() { claim State {}.is_sound() }

fn offers_its_winner(vote: Vote) -> Bool {
  winner = vote.status.winner() else return true
  vote.choices.any(choice => choice.id == winner)
}

spec fn fits(ballot: Ballot, vote: Vote) -> Bool {
  ticks_what_is_offered(ballot, vote)
    and gains_the_grant(ballot, vote)
    and pays_only_for_own_winner(ballot, vote)
    and is_refunded_if_canceled(ballot, vote)
}

fn ticks_what_is_offered(ballot: Ballot, vote: Vote) -> Bool {
  are_among(ballot.ticks, vote.choices)
}

pub fn are_among(ticks: [Text], choices: [Choice]) -> Bool {
  ticks.all(tick => choices.any(choice => choice.id == tick) and ticks.count(it => it == tick) <= 1)
}

fn gains_the_grant(ballot: Ballot, vote: Vote) -> Bool {
  ballot.earned == if vote.status.is_counted() { grant } else { 0 }
}

fn pays_only_for_own_winner(ballot: Ballot, vote: Vote) -> Bool {
  ballot.paid == 0 or (vote.status.winner() is some(winner) and ballot.ticks.has(winner))
}

fn is_refunded_if_canceled(ballot: Ballot, vote: Vote) -> Bool {
  ballot.returned == if vote.status is :canceled(_, _) { ballot.paid } else { 0 }
}

// A rule about a ballot and its vote can be broken by a change to either of them.
fn all_ballots_obey(before: State, after: State, rule: fn(Ballot, Vote) -> Bool) -> Bool {
  changed_ballots_obey = after.ballots.all_changes(before.ballots, ((vote_id, _), _, changed) => {
    changed is some(row) and after.votes.get(vote_id) is some(vote) and rule(unsealed(row), vote)
  })

  changed_ballots_obey and after.votes.all_changes(before.votes, (id, _, changed) => {
    changed is some(vote)
      and after.ballots.all().under(id).values().all(row => rule(unsealed(row), vote))
  })
}

fn have_same_ticks(was: Private<Ballot>?, changed: Private<Ballot>?) -> Bool {
  (some(a), some(b)) = (was, changed) else return false
  a.owner == b.owner and unsealed(a).ticks == unsealed(b).ticks
}

fn have_same_payment(was: Private<Ballot>?, changed: Private<Ballot>?) -> Bool {
  was.map(row => unsealed(row).paid) == changed.map(row => unsealed(row).paid)
}
