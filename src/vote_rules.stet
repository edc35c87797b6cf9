// Who may run a vote, how its status may change, and how it's dated and numbered. timing_rules.stet
// has the limits on its dates.
part of state

fn vote_rules(before: State, after: State, edit tx: saved_state.Tx) {
  may_run = is_committee(tx)
    or after.votes.all_changes(
      before.votes,
      (_, was, changed) => is_counted_when_due(was, changed, tx.now),
    )
  kept_votes = tx.keeps_rule("only the committee runs a vote, until it's due", may_run)
  proved require kept_votes

  is_final = after.votes.all_changes(before.votes, (_, was, changed) => may_follow(was, changed))
  kept_final = tx.keeps_rule("a ballot's outings and its result are final", is_final)
  proved require kept_final

  is_on_time =
    after.votes.all_changes(before.votes, (_, was, changed) => heeds_deadline(was, changed, tx.now))
  kept_deadline = tx.keeps_rule("once a vote is due, it can only be counted", is_on_time)
  proved require kept_deadline

  // A member's statement takes its dates and its order from these two.
  is_dated =
    after.votes.all_changes(before.votes, (_, was, changed) => is_dated_truly(was, changed, tx.now))
  kept_dates = tx.keeps_rule("a closing or a cancellation keeps the time it happened", is_dated)
  proved require kept_dates

  is_in_order =
    after.votes.all_changes(before.votes, (_, was, changed) => is_numbered(before, was, changed))
  kept_order =
    tx.keeps_rule("a closing or a cancellation keeps its place in the order", is_in_order)
  proved require kept_order
}

fn vote_invariants(before: State, after: State, edit checks: saved_state.Checks) {
  has_real_winner = after.votes.all_changes(
    before.votes,
    (_, _, changed) => changed is some(vote) and offers_its_winner(vote),
  )
  checks.guard_rule("a vote's winner was on its ballot", has_real_winner)
}

// ## Status

// `State.invariants` applies this one itself.
fn has_one_open_at_most(before: State, after: State) -> Bool {
  after.votes.all_new_values(
    before.votes,
    vote => vote.status is :open,
    is_open => not is_open or after.votes.count_by(it => it.status, open_key) <= 1,
  )
}

fn is_counted_when_due(was: Vote?, changed: Vote?, now: Moment) -> Bool {
  (some(due), some(counted)) = (was, changed) else return false
  due.status is :open
    and due.schedule.closes_at <= now
    and counted.status.is_counted()
    and counted.schedule.leaves_at == due.schedule.leaves_at
}

// Returns whether a vote may go from `was` to `changed`. It's none before it opens.
fn may_follow(was: Vote?, changed: Vote?) -> Bool {
  later = changed else return false
  earlier = was else return later.status is :open
  later.choices == earlier.choices and match (earlier.status, later.status) {
    (:open, :canceled(_, _)) => false
    (:open, _) => true
    (:chosen(winner), :canceled(canceled, _)) => canceled == winner
    else => later.status == earlier.status
  }
}

// Otherwise the committee could reopen a vote, or call it off, while its count was running late.
fn heeds_deadline(was: Vote?, changed: Vote?, now: Moment) -> Bool {
  (some(earlier), some(later)) = (was, changed) else return true
  earlier.status is not :open or now < earlier.schedule.closes_at or later.status.is_counted()
}

fn offers_its_winner(vote: Vote) -> Bool {
  winner = vote.status.winner() else return true
  vote.choices.any(choice => choice.id == winner)
}

// ## Dates and numbers

// Once a vote has ended, the only date that can change is that of an outing which is still on.
fn is_dated_truly(was: Vote?, changed: Vote?, now: Moment) -> Bool {
  (some(earlier), some(later)) = (was, changed) else return true
  match (earlier.status, later.status) {
    (:open, _) => not later.status.is_counted() or later.schedule.closes_at == now
    (:chosen(_), :canceled(_, at)) => at == now and later.schedule == earlier.schedule
    (:chosen(_), _) => later.schedule.closes_at == earlier.schedule.closes_at
    else => later.schedule == earlier.schedule
  }
}

// A vote gets the next number as it's counted, and as it's canceled. Neither changes otherwise.
fn is_numbered(before: State, was: Vote?, changed: Vote?) -> Bool {
  (some(earlier), some(later)) = (was, changed) else return true
  is_closing = earlier.status is :open and later.status.is_counted()
  is_canceling = earlier.status is :chosen(_) and later.status is :canceled(_, _)
  closing = if is_closing { before.next_number() } else { earlier.closing_number }
  cancellation = if is_canceling { before.next_number() } else { earlier.cancellation_number }
  later.closing_number == closing and later.cancellation_number == cancellation
}
