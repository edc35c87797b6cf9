// The rules that every change has to follow, whichever mutation or job makes it. A change that
// breaks one saves nothing. Those with a `proved require` are also proved for every mutation and
// job, including any that's added later.
part of state

pub State is saved_state.Stored {
  keeps_members = true
  keeps_jobs = true
  staff_role = Role.committee.rank()  // The lowest rank for an export that takes `Staff`.

  // These say who may change what, and when.
  fn rules(before: State, after: State, edit tx: saved_state.Tx) {
    // A new table won't compile until it's listed here.
    State { names, mail_choices, outings, ideas, votes, ballots, accounts: _ } = after
    is_committee = tx.role >= Role.committee.rank()

    only_own_name = names.all_changes(before.names, (member_id, _, _) => member_id == tx.user_id)
    kept_names =
      tx.keeps_rule("only the committee sets someone else's name", only_own_name or is_committee)
    proved require kept_names

    only_own_mail = mail_choices.all_changes(before.mail_choices, (id, _, _) => id == tx.user_id)
    kept_mail = tx.keeps_rule("only I choose whether I get email", only_own_mail)
    proved require kept_mail

    same_outings = outings.all_changes(before.outings, (_, _, _) => false)
    kept_outings =
      tx.keeps_rule("only the committee changes the list of outings", same_outings or is_committee)
    proved require kept_outings

    is_fair_to_ideas = ideas.all_changes(before.ideas, (_, was, now) => match (was, now) {
      (none, some(idea)) => idea.author_id == tx.user_id and idea.answer is :waiting
      (some(idea), some(answered)) => is_committee
        and answered == Idea { ..idea, answer: answered.answer }
      (_, none) => false
    })

    kept_ideas =
      tx.keeps_rule("an idea is its author's, and only the committee answers it", is_fair_to_ideas)
    proved require kept_ideas

    only_closes_due = votes.all_changes(before.votes, (_, was, now) => {
      was is some(due)
        and due.status is :open
        and due.schedule.closes_at <= tx.now
        and now?.status.is_counted() == true
    })

    kept_votes = tx.keeps_rule(
      "only the committee runs a vote, until it's due",
      only_closes_due or is_committee,
    )
    proved require kept_votes

    is_final = votes.all_changes(before.votes, (_, was, now) => may_follow(was, now))
    kept_final = tx.keeps_rule("a ballot's outings and its result are final", is_final)
    proved require kept_final

    only_own_ticks = ballots.all_changes(before.ballots, ((vote_id, member_id), was, now) => {
      ballot = now else return false
      is_voting = member_id == tx.user_id and before.is_open_at(vote_id, tx.now)
      (is_voting and ballot.owner == member_id)
        or (was is some(earlier) and have_same_ticks(earlier, ballot))
    })

    kept_own_ticks =
      tx.keeps_rule("only I change my ticks, and only while voting is open", only_own_ticks)
    proved require kept_own_ticks

    same_payments = ballots.all_changes(before.ballots, ((vote_id, _), was, now) => {
      before.votes.get(vote_id)?.status is some(:open)
        or was.map(row => unsealed(row).paid) == now.map(row => unsealed(row).paid)
    })

    kept_payments =
      tx.keeps_rule("what I paid never changes once the vote is counted", same_payments)
    proved require kept_payments

    if not tx.skips_proof {
      proved require if before.is_sound() { after.is_sound() }
    }
  }

  // These say how the rows agree with one another. A release also tests them on the saved rows.
  fn invariants(before: State, after: State, edit checks: saved_state.Checks) {
    State { votes, ballots, accounts, .. } = after

    is_only_one = votes.all_new_values(
      before.votes,
      vote => vote.status is :open,
      is_open => not is_open or votes.count_by(it => it.status, open_key) <= 1,
    )
    kept_only_one = checks.keeps_rule("only one vote is open at a time", is_only_one)
    proved require kept_only_one

    is_equal = all_ballots_obey(before, after, gains_the_grant)
    checks.guard_rule("every voter gains the same credits when a vote is counted", is_equal)

    is_ticked = all_ballots_obey(before, after, pays_only_for_own_winner)
    checks.guard_rule("I only pay for an outing that I ticked, and that won", is_ticked)

    is_returned = all_ballots_obey(before, after, is_refunded_if_canceled)
    checks.guard_rule("canceling an outing returns exactly what I paid", is_returned)

    earned_adds_up = ballots.totals_match(
      before.ballots,
      key: row => row.owner,
      amount: row => unsealed(row).earned,
      totals: accounts,
      totals_before: before.accounts,
      total: row => unsealed(row).earned,
    )
    checks.guard_rule("I've earned just what my votes gave me", earned_adds_up)

    spent_adds_up = ballots.totals_match(
      before.ballots,
      key: row => row.owner,
      amount: row => unsealed(row).paid - unsealed(row).returned,
      totals: accounts,
      totals_before: before.accounts,
      total: row => unsealed(row).spent,
    )
    checks.guard_rule("I've spent just what I paid and didn't get back", spent_adds_up)
  }
}

// Every ballot is its voter's, and follows the three rules below.
pub spec fn State.is_sound(self) -> Bool {
  every key: BallotKey {
    if @ballots.row(key) is some(row) {
      row.owner == key.1 and @votes.row(key.0) is some(vote) and fits(unsealed(row), vote.status)
    }
  }
}

pub proof fn new_state_is_sound() { claim State {}.is_sound() }

pub spec fn fits(ballot: Ballot, status: Status) -> Bool {
  gains_the_grant(ballot, status)
    and pays_only_for_own_winner(ballot, status)
    and is_refunded_if_canceled(ballot, status)
}

fn gains_the_grant(ballot: Ballot, status: Status) -> Bool {
  ballot.earned == if status.is_counted() { grant } else { 0 }
}

fn pays_only_for_own_winner(ballot: Ballot, status: Status) -> Bool {
  ballot.paid == 0 or (status.winner() is some(winner) and ballot.ticks.has(winner))
}

fn is_refunded_if_canceled(ballot: Ballot, status: Status) -> Bool {
  ballot.returned == if status is :canceled(_, _) { ballot.paid } else { 0 }
}

// A rule about a ballot and its vote's status can be broken by a change to either of them.
fn all_ballots_obey(before: State, after: State, rule: fn(Ballot, Status) -> Bool) -> Bool {
  changed_ballots_obey = after.ballots.all_changes(before.ballots, ((vote_id, _), _, now) => {
    now is some(row) and after.votes.get(vote_id) is some(vote) and rule(unsealed(row), vote.status)
  })

  changed_ballots_obey and after.votes.all_changes(before.votes, (id, was, now) => {
    vote = now else return false
    was?.status == vote.status
      or after.ballots.all().under(id).values().all(row => rule(unsealed(row), vote.status))
  })
}

fn have_same_ticks(a: Private<Ballot>, b: Private<Ballot>) -> Bool {
  a.owner == b.owner and unsealed(a).ticks == unsealed(b).ticks
}

fn State.is_open_at(self, vote_id: Str, now: Moment) -> Bool {
  @votes.get(vote_id) is some(vote) and vote.status is :open and now < vote.schedule.closes_at
}

// Returns whether a vote may go from `was` to `now`. It's none before it opens.
fn may_follow(was: Vote?, now: Vote?) -> Bool {
  later = now else return false
  earlier = was else return later.status is :open
  later.choices == earlier.choices and match (earlier.status, later.status) {
    (:open, :canceled(_, _)) => false
    (:open, _) => true
    (:chosen(winner), :canceled(canceled, _)) => canceled == winner
    else => later.status == earlier.status
  }
}
