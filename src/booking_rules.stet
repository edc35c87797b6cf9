// Who may open a booking, on what terms, and until when it may change. seat_rules.stet has the
// rules for its places.
part of state

fn booking_rules(before: State, after: State, edit tx: saved_state.Tx) {
  may_set_seats = is_committee(tx)
    or after.bookings.all_changes(
      before.bookings,
      (_, was, changed) => was?.seats == changed?.seats,
    )
  kept_seats =
    tx.keeps_rule("only the committee opens booking, or changes its seats", may_set_seats)
  proved require kept_seats

  has_terms = after.bookings.all_changes(
    before.bookings,
    (_, was, changed) => keeps_its_terms(before, was, changed, tx.now),
  )
  tx.guard_rule("a booking keeps the handout and the misses that it opened with", has_terms)

  is_bookable = after.bookings.all_changes(before.bookings, (id, was, changed) => {
    is_still_on(after.votes.get(id), tx.now) or have_same_places(was, changed)
  })

  kept_ending =
    tx.keeps_rule("a booking only changes while its outing is still to leave", is_bookable)
  proved require kept_ending

  leaves_later = after.bookings.all_changes(
    before.bookings,
    (id, was, _) => was is not none or after.leaves_after_handout(id),
  )
    and after.votes.all_changes(before.votes, (id, was, changed) => {
      was is none
        or was?.schedule.leaves_at == changed?.schedule.leaves_at
        or after.leaves_after_handout(id)
    })

  kept_leaving = tx.keeps_rule("an outing leaves after its handout", leaves_later)
  proved require kept_leaving
}

fn keeps_its_terms(before: State, was: Booking?, changed: Booking?, now: Moment) -> Bool {
  later = changed else return false
  if was is some(earlier) {
    return later.handout_at == earlier.handout_at and later.misses == earlier.misses
  }

  later.handout_at == now + 48h
    and later.misses == before.everyones_misses(now)
    and later.is_gathering
    and later.places.is_empty()
}

fn is_still_on(vote: Vote?, now: Moment) -> Bool {
  vote is some(it) and it.status is :chosen(_) and now < it.schedule.leaves_at
}

fn have_same_places(was: Booking?, changed: Booking?) -> Bool {
  (some(earlier), some(later)) = (was, changed) else return false
  later.seats == earlier.seats and later.places == earlier.places
}

fn State.leaves_after_handout(self, vote_id: Str) -> Bool {
  booking = @bookings.get(vote_id) else return true
  @votes.get(vote_id) is some(vote) and booking.handout_at < vote.schedule.leaves_at
}
