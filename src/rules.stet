// The rules that every change has to follow, whichever mutation or job makes it. A change that
// breaks one saves nothing. Those with a `proved require` are also proved for every mutation and
// job, including any that's added later. The other files that end in _rules have the details.
part of state

pub State is saved_state.Stored {
  keeps_members = true
  keeps_jobs = true
  staff_role = Role.committee.rank()  // The lowest rank for an export that takes `Staff`.

  // These say who may change what, and when.
  fn rules(before: State, after: State, edit tx: saved_state.Tx) {
    // A new table won't compile until it's listed here. The invariants tie accounts to ballots.
    State { names, mail_choices, outings, ideas, votes, ballots, accounts: _, bookings } = after
    is_committee = tx.role >= Role.committee.rank()

    own_name = is_committee or names.all_changes(before.names, (id, _, _) => id == tx.user_id)
    kept_names = tx.keeps_rule("only the committee sets someone else's name", own_name)
    proved require kept_names

    // Otherwise one person's invitation or account could become another's.
    is_same_person = names.all_changes(before.names, (id, was, changed) => {
      (some(earlier), some(later)) = (was, changed) else return true
      id == tx.user_id or unicode.name_key(earlier) == unicode.name_key(later)
    })

    tx.guard_rule("only I change my name to another", is_same_person)

    own_mail = mail_choices.all_changes(before.mail_choices, (id, _, _) => id == tx.user_id)
    kept_mail = tx.keeps_rule("only I choose whether I get email", own_mail)
    proved require kept_mail

    may_list = is_committee or outings.all_changes(before.outings, (_, _, _) => false)
    kept_outings = tx.keeps_rule("only the committee changes the list of outings", may_list)
    proved require kept_outings

    own_ideas = ideas.all_changes(before.ideas, (_, was, changed) => {
      is_suggested(was, changed, tx.user_id) or (is_committee and is_answered(was, changed))
    })

    kept_ideas =
      tx.keeps_rule("an idea is its author's, and only the committee answers it", own_ideas)
    proved require kept_ideas

    may_run = is_committee
      or votes.all_changes(
        before.votes,
        (_, was, changed) => is_counted_when_due(was, changed, tx.now),
      )
    kept_votes = tx.keeps_rule("only the committee runs a vote, until it's due", may_run)
    proved require kept_votes

    is_final = votes.all_changes(before.votes, (_, was, changed) => may_follow(was, changed))
    kept_final = tx.keeps_rule("a ballot's outings and its result are final", is_final)
    proved require kept_final

    is_on_time =
      votes.all_changes(before.votes, (_, was, changed) => heeds_deadline(was, changed, tx.now))
    kept_deadline = tx.keeps_rule("once a vote is due, it can only be counted", is_on_time)
    proved require kept_deadline

    // A member's statement takes its dates and its order from these two.
    is_dated =
      votes.all_changes(before.votes, (_, was, changed) => is_dated_truly(was, changed, tx.now))
    kept_dates = tx.keeps_rule("a closing or a cancellation keeps the time it happened", is_dated)
    proved require kept_dates

    is_in_order =
      votes.all_changes(before.votes, (_, was, changed) => is_numbered(before, was, changed))
    kept_order =
      tx.keeps_rule("a closing or a cancellation keeps its place in the order", is_in_order)
    proved require kept_order

    has_time =
      votes.all_changes(before.votes, (_, was, changed) => gives_time_to_vote(was, changed, tx.now))
    kept_time = tx.keeps_rule("a vote opens at least 3 days before its deadline", has_time)
    proved require kept_time

    is_as_promised = votes.all_changes(
      before.votes,
      (_, was, changed) => keeps_promised_deadline(was, changed, tx.now),
    )
    kept_promise = tx.keeps_rule("I can vote until the deadline that I was shown", is_as_promised)
    proved require kept_promise

    // A change that both counted one vote and opened the next would hide that closing.
    is_apart = votes.all_changes(before.votes, (_, was, _) => was is not none)
      or votes.all_changes(before.votes, (_, was, changed) => {
        just_counted(was, changed) is none and waits_after_closing(before, was, changed, tx.now)
      })

    kept_apart = tx.keeps_rule("a deadline is at least 21 days after the last closing", is_apart)
    proved require kept_apart

    stays_paid = ballots.all_changes(before.ballots, ((vote_id, _), was, changed) => {
      not is_past_undoing(before.votes.get(vote_id), tx.now) or was == changed
    })

    kept_paid = tx.keeps_rule("once an outing is final, what I paid for it stays paid", stays_paid)
    proved require kept_paid

    stays_put = votes.all_changes(
      before.votes,
      (_, was, changed) => not is_past_undoing(was, tx.now) or was == changed,
    )
    kept_put = tx.keeps_rule("a final outing is neither canceled nor moved", stays_put)
    proved require kept_put

    own_ticks = ballots.all_changes(before.ballots, ((vote_id, member_id), was, changed) => {
      is_own = member_id == tx.user_id and changed?.owner == member_id

      // The count goes by the ticks as they were, so a closing can't change any.
      is_open = before.is_open_at(vote_id, tx.now) and after.is_open_at(vote_id, tx.now)
      (is_own and is_open) or have_same_ticks(was, changed)
    })

    kept_ticks = tx.keeps_rule("only I change my ticks, and only while voting is open", own_ticks)
    proved require kept_ticks

    same_payments = ballots.all_changes(before.ballots, ((vote_id, _), was, changed) => {
      before.votes.get(vote_id)?.status is some(:open) or have_same_payment(was, changed)
    })

    kept_payments =
      tx.keeps_rule("what I paid never changes once the vote is counted", same_payments)
    proved require kept_payments

    is_won = votes.all_changes(before.votes, (id, was, changed) => {
      vote = just_counted(was, changed) else return true
      has_right_winner(before, before.voters(id), vote)
    })

    kept_winner = tx.keeps_rule("the outing with the most credit behind it wins", is_won)
    proved require kept_winner

    is_shared = votes.all_changes(before.votes, (id, was, changed) => {
      winner = just_counted(was, changed)?.status.winner() else return true
      has_right_shares(before, after, before.voters(id), winner)
    })

    kept_shares = tx.keeps_rule("the winner's supporters share its cost equally", is_shared)
    proved require kept_shares

    may_set_seats = is_committee
      or bookings.all_changes(before.bookings, (_, was, changed) => was?.seats == changed?.seats)
    kept_seats =
      tx.keeps_rule("only the committee opens booking, or changes its seats", may_set_seats)
    proved require kept_seats

    has_terms = bookings.all_changes(
      before.bookings,
      (_, was, changed) => keeps_its_terms(before, was, changed, tx.now),
    )
    tx.guard_rule("a booking keeps the handout and the misses that it opened with", has_terms)

    is_bookable = bookings.all_changes(before.bookings, (id, was, changed) => {
      is_still_on(votes.get(id), tx.now) or have_same_places(was, changed)
    })

    kept_ending =
      tx.keeps_rule("a booking only changes while its outing is still to leave", is_bookable)
    proved require kept_ending

    leaves_later = bookings.all_changes(
      before.bookings,
      (id, was, _) => was is not none or after.leaves_after_handout(id),
    )
      and votes.all_changes(before.votes, (id, was, changed) => {
        was is none
          or was?.schedule.leaves_at == changed?.schedule.leaves_at
          or after.leaves_after_handout(id)
      })

    kept_leaving = tx.keeps_rule("an outing leaves after its handout", leaves_later)
    proved require kept_leaving

    is_gathered =
      all_edits_obey(before, after, (was, changed) => waits_for_handout(was, changed, tx.now))
    tx.guard_rule("requests gather until the handout", is_gathered)

    own_request = all_edits_obey(
      before,
      after,
      (was, changed) => joins_in_turn(was, changed, tx.user_id, tx.now),
    )
    kept_requests =
      tx.keeps_rule("only I ask for my place, and I join the line in turn", own_request)
    proved require kept_requests

    own_companion = all_edits_obey(
      before,
      after,
      (was, changed) => adds_only_own_companion(was, changed, tx.user_id),
    )
    kept_companions = tx.keeps_rule("only I add my companion", own_companion)
    proved require kept_companions

    stays_mine = all_edits_obey(before, after, (was, changed) => {
      leaves_places_alone(was, changed, tx.user_id) and was.places.all((id, _) => {
        changed.places.has(id) or id == tx.user_id or tx.members.get(id)?.disabled == true
      })
    })

    tx.guard_rule("I keep my place and my seat, unless I give up or am disabled", stays_mine)

    is_in_turn = all_edits_obey(before, after, seats_in_order)
    tx.guard_rule("nobody is given a seat while someone ahead of them waits", is_in_turn)

    is_filled = all_bookings_obey(before, after, (booking, vote) => {
      not is_still_on(vote, tx.now)
        or is_before_handout(booking, tx.now)
        or has_no_needless_wait(booking)
    })

    kept_filled = tx.keeps_rule("the first in line never waits if their party fits", is_filled)
    proved require kept_filled

    // This proves the invariants below that only have a guard there.
    if not tx.skips_proof {
      proved require if before.is_sound() { after.is_sound() }
      proved require if before.is_sound() and before.books_add_up() { after.books_add_up() }
      proved require if before.has_room_for_all() { after.has_room_for_all() }
    }
  }

  // These say how the rows agree with one another. A release also tests them on the saved rows.
  fn invariants(before: State, after: State, edit checks: saved_state.Checks) {
    State { votes, ballots, accounts, bookings, .. } = after

    is_only_one = votes.all_new_values(
      before.votes,
      vote => vote.status is :open,
      is_open => not is_open or votes.count_by(it => it.status, open_key) <= 1,
    )
    kept_only_one = checks.keeps_rule("only one vote is open at a time", is_only_one)
    proved require kept_only_one

    // The compiler goes by a row's owner in deciding who may look inside it.
    is_owned = ballots.all_changes(before.ballots, (key, _, changed) => changed?.owner == key.1)
      and accounts.all_changes(
        before.accounts,
        (id, _, changed) => changed is none or changed?.owner == id,
      )
    checks.guard_rule("my ballots and my account are saved as mine", is_owned)

    has_real_winner = votes.all_changes(
      before.votes,
      (_, _, changed) => changed is some(vote) and offers_its_winner(vote),
    )
    checks.guard_rule("a vote's winner was on its ballot", has_real_winner)

    is_offered = all_ballots_obey(before, after, ticks_what_is_offered)
    checks.guard_rule("I only tick an outing that's on the ballot, and only once", is_offered)

    is_equal = all_ballots_obey(before, after, gains_the_grant)
    checks.guard_rule("every voter gains the same credits when a vote is counted", is_equal)

    is_ticked = all_ballots_obey(before, after, pays_only_for_own_winner)
    checks.guard_rule("I only pay for an outing that I ticked, and that won", is_ticked)

    is_returned = all_ballots_obey(before, after, is_refunded_if_canceled)
    checks.guard_rule("canceling an outing returns exactly what I paid", is_returned)

    earned_adds_up = ballots.totals_match(
      before.ballots,
      key: row => row.owner,
      amount: row => unsealed(row).earned,
      totals: accounts,
      totals_before: before.accounts,
      total: row => unsealed(row).earned,
    )
    checks.guard_rule("I've earned just what my votes gave me", earned_adds_up)

    spent_adds_up = ballots.totals_match(
      before.ballots,
      key: row => row.owner,
      amount: row => unsealed(row).paid - unsealed(row).returned,
      totals: accounts,
      totals_before: before.accounts,
      total: row => unsealed(row).spent,
    )
    checks.guard_rule("I've spent just what I paid and didn't get back", spent_adds_up)

    has_room = bookings.all_changes(before.bookings, (_, _, changed) => {
      changed is some(booking) and head_count(booking) <= booking.seats
    })

    checks.guard_rule("no outing has more seats taken than it has", has_room)
  }
}

fn is_suggested(was: Idea?, changed: Idea?, user_id: Str) -> Bool {
  was is none and changed is some(idea) and idea.author_id == user_id and idea.answer is :waiting
}

fn is_answered(was: Idea?, changed: Idea?) -> Bool {
  was is some(idea)
    and changed is some(answered)
    and answered == Idea { ..idea, answer: answered.answer }
}

fn is_counted_when_due(was: Vote?, changed: Vote?, now: Moment) -> Bool {
  (some(due), some(counted)) = (was, changed) else return false
  due.status is :open
    and due.schedule.closes_at <= now
    and counted.status.is_counted()
    and counted.schedule.leaves_at == due.schedule.leaves_at
}

fn State.is_open_at(self, vote_id: Str, now: Moment) -> Bool {
  @votes.get(vote_id) is some(vote) and vote.status is :open and now < vote.schedule.closes_at
}

// Returns whether a vote may go from `was` to `changed`. It's none before it opens.
fn may_follow(was: Vote?, changed: Vote?) -> Bool {
  later = changed else return false
  earlier = was else return later.status is :open
  later.choices == earlier.choices and match (earlier.status, later.status) {
    (:open, :canceled(_, _)) => false
    (:open, _) => true
    (:chosen(winner), :canceled(canceled, _)) => canceled == winner
    else => later.status == earlier.status
  }
}

// Otherwise the committee could reopen a vote, or call it off, while its count was running late.
fn heeds_deadline(was: Vote?, changed: Vote?, now: Moment) -> Bool {
  (some(earlier), some(later)) = (was, changed) else return true
  earlier.status is not :open or now < earlier.schedule.closes_at or later.status.is_counted()
}

// Once a vote has ended, the only date that can change is that of an outing which is still on.
fn is_dated_truly(was: Vote?, changed: Vote?, now: Moment) -> Bool {
  (some(earlier), some(later)) = (was, changed) else return true
  match (earlier.status, later.status) {
    (:open, _) => not later.status.is_counted() or later.schedule.closes_at == now
    (:chosen(_), :canceled(_, at)) => at == now and later.schedule == earlier.schedule
    (:chosen(_), _) => later.schedule.closes_at == earlier.schedule.closes_at
    else => later.schedule == earlier.schedule
  }
}

// A vote gets the next number as it's counted, and as it's canceled. Neither changes otherwise.
fn is_numbered(before: State, was: Vote?, changed: Vote?) -> Bool {
  (some(earlier), some(later)) = (was, changed) else return true
  is_closing = earlier.status is :open and later.status.is_counted()
  is_canceling = earlier.status is :chosen(_) and later.status is :canceled(_, _)
  closing = if is_closing { before.next_number() } else { earlier.closing_number }
  cancellation = if is_canceling { before.next_number() } else { earlier.cancellation_number }
  later.closing_number == closing and later.cancellation_number == cancellation
}
