// When the committee may do what. These spell out their own numbers of days, so that a mistake in
// the server's can't also be one here.
part of state

fn timing_rules(before: State, after: State, edit tx: saved_state.Tx) {
  has_time = after.votes.all_changes(
    before.votes,
    (_, was, changed) => gives_time_to_vote(was, changed, tx.now),
  )
  kept_time = tx.keeps_rule("a vote opens at least 3 days before its deadline", has_time)
  proved require kept_time

  is_as_promised = after.votes.all_changes(
    before.votes,
    (_, was, changed) => keeps_promised_deadline(was, changed, tx.now),
  )
  kept_promise = tx.keeps_rule("I can vote until the deadline that I was shown", is_as_promised)
  proved require kept_promise

  // A change that both counted one vote and opened the next would hide that closing.
  is_apart = after.votes.all_changes(before.votes, (_, was, _) => was is not none)
    or after.votes.all_changes(before.votes, (_, was, changed) => {
      just_counted(was, changed) is none and waits_after_closing(before, was, changed, tx.now)
    })

  kept_apart = tx.keeps_rule("a deadline is at least 21 days after the last closing", is_apart)
  proved require kept_apart

  stays_paid = after.ballots.all_changes(before.ballots, ((vote_id, _), was, changed) => {
    not is_past_undoing(before.votes.get(vote_id), tx.now) or was == changed
  })

  kept_paid = tx.keeps_rule("once an outing is final, what I paid for it stays paid", stays_paid)
  proved require kept_paid

  stays_put = after.votes.all_changes(
    before.votes,
    (_, was, changed) => not is_past_undoing(was, tx.now) or was == changed,
  )
  kept_put = tx.keeps_rule("a final outing is neither canceled nor moved", stays_put)
  proved require kept_put
}

fn gives_time_to_vote(was: Vote?, changed: Vote?, now: Moment) -> Bool {
  (none, some(opened)) = (was, changed) else return true
  opened.schedule.closes_at >= now + 3 * 24h
}

// An open vote's deadline is never put earlier, and the vote isn't counted before it.
fn keeps_promised_deadline(was: Vote?, changed: Vote?, now: Moment) -> Bool {
  (some(earlier), some(later)) = (was, changed) else return true
  if earlier.status is not :open { return true }
  promised = earlier.schedule.closes_at
  later.schedule.closes_at >= promised and (now >= promised or not later.status.is_counted())
}

// It's enough to test this as a vote opens, since no other is open and its deadline only gets
// later.
fn waits_after_closing(before: State, was: Vote?, changed: Vote?, now: Moment) -> Bool {
  (none, some(opened)) = (was, changed) else return true
  closed_at = before.last_closing(now) else return true
  opened.schedule.closes_at >= closed_at + 21 * 24h
}

fn is_past_undoing(vote: Vote?, now: Moment) -> Bool {
  vote is some(it)
    and it.status is :chosen(_)
    and now >= it.schedule.leaves_at + 7 * 24h
    and now >= it.schedule.closes_at + 7 * 24h
}
