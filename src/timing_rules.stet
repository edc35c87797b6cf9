// When the committee may do what. These spell out their own numbers of days, so that a mistake in
// the server's can't also be one here.
part of state

fn gives_time_to_vote(was: Vote?, changed: Vote?, now: Moment) -> Bool {
  (none, some(opened)) = (was, changed) else return true
  opened.schedule.closes_at >= now + 3 * 24h
}

// An open vote's deadline is never put earlier, and the vote isn't counted before it.
fn keeps_promised_deadline(was: Vote?, changed: Vote?, now: Moment) -> Bool {
  (some(earlier), some(later)) = (was, changed) else return true
  if earlier.status is not :open { return true }
  promised = earlier.schedule.closes_at
  later.schedule.closes_at >= promised and (now >= promised or not later.status.is_counted())
}

// It's enough to test this as a vote opens, since no other is open and its deadline only gets
// later.
fn waits_after_closing(before: State, was: Vote?, changed: Vote?, now: Moment) -> Bool {
  (none, some(opened)) = (was, changed) else return true
  closed_at = before.last_closing(now) else return true
  opened.schedule.closes_at >= closed_at + 21 * 24h
}

fn is_past_undoing(vote: Vote?, now: Moment) -> Bool {
  vote is some(it)
    and it.status is :chosen(_)
    and now >= it.schedule.leaves_at + 7 * 24h
    and now >= it.schedule.closes_at + 7 * 24h
}
