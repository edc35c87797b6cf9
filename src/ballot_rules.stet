// What may change in a ballot, and how it has to agree with its vote.
part of state

fn ballot_rules(before: State, after: State, edit tx: saved_state.Tx) {
  own_ticks = after.ballots.all_changes(before.ballots, ((vote_id, member_id), was, changed) => {
    is_own = member_id == tx.user_id and changed?.owner == member_id

    // The count goes by the ticks as they were, so a closing can't change any.
    is_open = before.is_open_at(vote_id, tx.now) and after.is_open_at(vote_id, tx.now)
    (is_own and is_open) or have_same_ticks(was, changed)
  })

  kept_ticks = tx.keeps_rule("only I change my ticks, and only while voting is open", own_ticks)
  proved require kept_ticks

  same_payments = after.ballots.all_changes(before.ballots, ((vote_id, _), was, changed) => {
    before.votes.get(vote_id)?.status is some(:open) or have_same_payment(was, changed)
  })

  kept_payments = tx.keeps_rule("what I paid never changes once the vote is counted", same_payments)
  proved require kept_payments
}

fn ballot_invariants(before: State, after: State, edit checks: saved_state.Checks) {
  // The compiler goes by a row's owner in deciding who may look inside it.
  is_owned = after.ballots.all_changes(before.ballots, (key, _, changed) => changed?.owner == key.1)
    and after.accounts.all_changes(
      before.accounts,
      (id, _, changed) => changed is none or changed?.owner == id,
    )
  checks.guard_rule("my ballots and my account are saved as mine", is_owned)

  is_offered = all_ballots_obey(before, after, ticks_what_is_offered)
  checks.guard_rule("I only tick an outing that's on the ballot, and only once", is_offered)

  is_equal = all_ballots_obey(before, after, gains_the_grant)
  checks.guard_rule("every voter gains the same credits when a vote is counted", is_equal)

  is_ticked = all_ballots_obey(before, after, pays_only_for_own_winner)
  checks.guard_rule("I only pay for an outing that I ticked, and that won", is_ticked)

  is_returned = all_ballots_obey(before, after, is_refunded_if_canceled)
  checks.guard_rule("canceling an outing returns exactly what I paid", is_returned)
}

fn State.is_open_at(self, vote_id: Str, now: Moment) -> Bool {
  @votes.get(vote_id) is some(vote) and vote.status is :open and now < vote.schedule.closes_at
}

fn ticks_what_is_offered(ballot: Ballot, vote: Vote) -> Bool {
  are_among(ballot.ticks, vote.choices)
}

pub fn are_among(ticks: [Text], choices: [Choice]) -> Bool {
  ticks.all(tick => choices.any(choice => choice.id == tick) and ticks.count(it => it == tick) <= 1)
}

fn gains_the_grant(ballot: Ballot, vote: Vote) -> Bool {
  ballot.earned == if vote.status.is_counted() { grant } else { 0 }
}

fn pays_only_for_own_winner(ballot: Ballot, vote: Vote) -> Bool {
  ballot.paid == 0 or (vote.status.winner() is some(winner) and ballot.ticks.has(winner))
}

fn is_refunded_if_canceled(ballot: Ballot, vote: Vote) -> Bool {
  ballot.returned == if vote.status is :canceled(_, _) { ballot.paid } else { 0 }
}

// A rule about a ballot and its vote can be broken by a change to either of them.
fn all_ballots_obey(before: State, after: State, rule: fn(Ballot, Vote) -> Bool) -> Bool {
  changed_ballots_obey = after.ballots.all_changes(before.ballots, ((vote_id, _), _, changed) => {
    changed is some(row) and after.votes.get(vote_id) is some(vote) and rule(unsealed(row), vote)
  })

  changed_ballots_obey and after.votes.all_changes(before.votes, (id, _, changed) => {
    changed is some(vote)
      and after.ballots.all().under(id).values().all(row => rule(unsealed(row), vote))
  })
}

fn have_same_ticks(was: Private<Ballot>?, changed: Private<Ballot>?) -> Bool {
  (some(a), some(b)) = (was, changed) else return false
  a.owner == b.owner and unsealed(a).ticks == unsealed(b).ticks
}

fn have_same_payment(was: Private<Ballot>?, changed: Private<Ballot>?) -> Bool {
  was.map(row => unsealed(row).paid) == changed.map(row => unsealed(row).paid)
}

// ## For the proofs

// Every ballot is its voter's and fits its vote, every account is its member's, and every winner
// was on its ballot.
pub spec fn State.is_sound(self) -> Bool {
  every key: BallotKey { @has_sound_ballot(key) }
    and every id: Text {
      if @accounts.row(id) is some(row) { row.owner == id }
    }
    and every id: Text {
      if @votes.row(id) is some(vote) { offers_its_winner(vote) }
    }
}

pub spec fn State.has_sound_ballot(self, key: BallotKey) -> Bool {
  row = @ballots.row(key) else return true
  row.owner == key.1 and @votes.row(key.0) is some(vote) and fits(unsealed(row), vote)
}

pub proof fn new_state_is_sound() { claim State {}.is_sound() }

spec fn fits(ballot: Ballot, vote: Vote) -> Bool {
  ticks_what_is_offered(ballot, vote)
    and gains_the_grant(ballot, vote)
    and pays_only_for_own_winner(ballot, vote)
    and is_refunded_if_canceled(ballot, vote)
}
