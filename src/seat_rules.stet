// How a booking's places, seats and line may change. These work out the line and the head count for
// themselves, and call nothing in seating.stet, so that a mistake there can't also be one here.
part of state

fn seat_rules(before: State, after: State, edit tx: saved_state.Tx) {
  is_gathered =
    all_edits_obey(before, after, (was, changed) => waits_for_handout(was, changed, tx.now))
  tx.guard_rule("requests gather until the handout", is_gathered)

  own_request =
    all_edits_obey(before, after, (was, changed) => joins_in_turn(was, changed, tx.user_id, tx.now))
  kept_requests = tx.keeps_rule("only I ask for my place, and I join the line in turn", own_request)
  proved require kept_requests

  own_companion = all_edits_obey(
    before,
    after,
    (was, changed) => adds_only_own_companion(was, changed, tx.user_id),
  )
  kept_companions = tx.keeps_rule("only I add my companion", own_companion)
  proved require kept_companions

  stays_mine = all_edits_obey(before, after, (was, changed) => {
    leaves_places_alone(was, changed, tx.user_id) and was.places.all((id, _) => {
      changed.places.has(id) or id == tx.user_id or tx.members.get(id)?.disabled == true
    })
  })

  tx.guard_rule("I keep my place and my seat, unless I give up or am disabled", stays_mine)

  is_in_turn = all_edits_obey(before, after, seats_in_order)
  tx.guard_rule("nobody is given a seat while someone ahead of them waits", is_in_turn)

  is_filled = all_bookings_obey(before, after, (booking, vote) => {
    not is_still_on(vote, tx.now)
      or is_before_handout(booking, tx.now)
      or has_no_needless_wait(booking)
  })

  kept_filled = tx.keeps_rule("the first in line never waits if their party fits", is_filled)
  proved require kept_filled
}

fn seat_invariants(before: State, after: State, edit checks: saved_state.Checks) {
  has_room = after.bookings.all_changes(before.bookings, (_, _, changed) => {
    changed is some(booking) and head_count(booking) <= booking.seats
  })

  checks.guard_rule("no outing has more seats taken than it has", has_room)
}

// Tests each booking that was edited, as it was and as it has been changed.
fn all_edits_obey(before: State, after: State, rule: fn(Booking, Booking) -> Bool) -> Bool {
  after.bookings.all_changes(before.bookings, (_, was, changed) => {
    (some(earlier), some(later)) = (was, changed) else return true
    rule(earlier, later)
  })
}

// A rule about a booking and its outing can be broken by a change to either of them.
fn all_bookings_obey(before: State, after: State, rule: fn(Booking, Vote) -> Bool) -> Bool {
  changed_bookings_obey = after.bookings.all_changes(before.bookings, (id, _, changed) => {
    changed is some(booking) and after.votes.get(id) is some(vote) and rule(booking, vote)
  })

  changed_bookings_obey and after.votes.all_changes(before.votes, (id, was, changed) => {
    if was?.status is not some(:chosen(_)) { return true }
    booking = after.bookings.get(id) else return true
    changed is some(vote) and rule(booking, vote)
  })
}

// Once the handout has been made, putting the clock back doesn't undo it.
pub fn is_before_handout(booking: Booking, now: Moment) -> Bool {
  booking.is_gathering and now < booking.handout_at
}

pub fn head_count(booking: Booking) -> Int {
  booking.places.values()
    .sum(it => if not it.is_seated { 0 } else if it.has_companion { 2 } else { 1 })
}

pub fn is_ahead(a: Place, b: Place) -> Bool {
  a.misses > b.misses or (a.misses == b.misses and a.number < b.number)
}

fn is_newly_seated(was: Booking, member_id: Text, place: Place) -> Bool {
  place.is_seated and was.places.get(member_id)?.is_seated != true
}

pub fn waits_for_handout(was: Booking, changed: Booking, now: Moment) -> Bool {
  changed.is_gathering == is_before_handout(was, now)
    and not (changed.is_gathering
      and changed.places.any((id, place) => is_newly_seated(was, id, place)))
}

// Each new place is the user's own, and is behind every earlier one that has as many misses.
pub fn joins_in_turn(was: Booking, changed: Booking, user_id: Str, now: Moment) -> Bool {
  changed.next_number >= was.next_number and changed.places.all((id, place) => {
    if was.places.has(id) { return true }
    id == user_id
      and place.misses == (was.misses.get(id) else 0)
      and was.next_number <= place.number < changed.next_number
      and place.is_early == is_before_handout(was, now)
  })
}

fn adds_only_own_companion(was: Booking, changed: Booking, user_id: Str) -> Bool {
  changed.places.all((id, place) => {
    id == user_id or not place.has_companion or was.places.get(id)?.has_companion == true
  })
}

// A place that stays can only gain its seat, or have its own member add or drop their companion.
pub fn leaves_places_alone(was: Booking, changed: Booking, user_id: Str) -> Bool {
  was.places.all((id, earlier) => {
    later = changed.places.get(id) else return true
    later == Place {
      ..earlier,
      is_seated: earlier.is_seated or later.is_seated,
      has_companion: if id == user_id { later.has_companion } else { earlier.has_companion },
    }
  })
}

// A companion who is added to a seated member is given a seat too.
fn gains_a_seat(was: Booking, member_id: Text, place: Place) -> Bool {
  is_newly_seated(was, member_id, place)
    or (place.is_seated
      and place.has_companion
      and was.places.get(member_id)?.has_companion != true)
}

pub fn seats_in_order(was: Booking, changed: Booking) -> Bool {
  changed.places.all((id, place) => {
    not gains_a_seat(was, id, place) or changed.places.all((other_id, other) => {
      // A handout that's late is saved along with the next request, but came before it.
      came_after = was.is_gathering and was.places.has(id) and not was.places.has(other_id)
      other.is_seated or came_after or not is_ahead(other, place)
    })
  })
}

// Nobody is waiting, or the first in line doesn't fit.
pub fn has_no_needless_wait(booking: Booking) -> Bool {
  taken = head_count(booking)
  booking.places.all((_, place) => place.is_seated) or booking.places.any((_, first) => {
    not first.is_seated
      and taken > booking.seats - (if first.has_companion { 2 } else { 1 })
      and booking.places.all((_, other) => other.is_seated or not is_ahead(other, first))
  })
}

// ## For the proofs

pub spec fn State.has_room_for_all(self) -> Bool {
  every id: Text {
    if @bookings.row(id) is some(booking) { head_count(booking) <= booking.seats }
  }
}

pub proof fn new_state_has_room() { claim State {}.has_room_for_all() }
