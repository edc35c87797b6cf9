// How a ballot has to agree with its vote, and what may change in one. rules.stet applies these.
part of state

// Every ballot is its voter's, and follows the three rules below.
spec fn State.is_sound(self) -> Bool {
  every key: BallotKey {
    if @ballots.row(key) is some(row) {
      row.owner == key.1 and @votes.row(key.0) is some(vote) and fits(unsealed(row), vote.status)
    }
  }
}

pub proof fn new_state_is_sound() { claim State {}.is_sound() }

spec fn fits(ballot: Ballot, status: Status) -> Bool {
  gains_the_grant(ballot, status)
    and pays_only_for_own_winner(ballot, status)
    and is_refunded_if_canceled(ballot, status)
}

fn gains_the_grant(ballot: Ballot, status: Status) -> Bool {
  ballot.earned == if status.is_counted() { grant } else { 0 }
}

fn pays_only_for_own_winner(ballot: Ballot, status: Status) -> Bool {
  ballot.paid == 0 or (status.winner() is some(winner) and ballot.ticks.has(winner))
}

fn is_refunded_if_canceled(ballot: Ballot, status: Status) -> Bool {
  ballot.returned == if status is :canceled(_, _) { ballot.paid } else { 0 }
}

// A rule about a ballot and its vote's status can be broken by a change to either of them.
fn all_ballots_obey(before: State, after: State, rule: fn(Ballot, Status) -> Bool) -> Bool {
  changed_ballots_obey = after.ballots.all_changes(before.ballots, ((vote_id, _), _, now) => {
    now is some(row) and after.votes.get(vote_id) is some(vote) and rule(unsealed(row), vote.status)
  })

  changed_ballots_obey and after.votes.all_changes(before.votes, (id, was, now) => {
    vote = now else return false
    was?.status == vote.status
      or after.ballots.all().under(id).values().all(row => rule(unsealed(row), vote.status))
  })
}

fn have_same_ticks(was: Private<Ballot>?, now: Private<Ballot>?) -> Bool {
  (some(a), some(b)) = (was, now) else return false
  a.owner == b.owner and unsealed(a).ticks == unsealed(b).ticks
}

fn have_same_payment(was: Private<Ballot>?, now: Private<Ballot>?) -> Bool {
  was.map(row => unsealed(row).paid) == now.map(row => unsealed(row).paid)
}
