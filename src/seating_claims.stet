// What a change to a booking promises, mostly in booking_rules.stet's terms. Only proofs use these.
part of seating

spec fn is_fair(was: Booking, now: Booking, time: Moment) -> Bool {
  now.handout_at == was.handout_at
    and identical(now.misses, was.misses)
    and (head_count(now) <= now.seats or head_count(was) > was.seats)
    and state.waits_for_handout(was, now, time)
    and state.seats_in_order(was, now)
    and (now.is_gathering or has_no_needless_wait(now))
}

// Some who were waiting may have been seated, and that's all.
spec fn only_seats(was: Booking, now: Booking) -> Bool {
  now.seats == was.seats and now.next_number == was.next_number and every id: Text {
    match (was.places.get(id), now.places.get(id)) {
      (some(earlier), some(later)) => later == earlier
        or later == Place { ..earlier, is_seated: true }
      (none, none) => true
      else => false
    }
  }
}

// A change touches no place but those that it names, except to seat them.
spec fn does_only(was: Booking, now: Booking, change: Change, time: Moment) -> Bool {
  has_right_members = every id: Text {
    now.places.has(id) == match change {
      :ask(member_id, _) => was.places.has(id) or id == member_id
      :remove(member_ids) => was.places.has(id) and not member_ids.has(id)
      :add_companion(_) | :drop_companion(_) | :set_seats(_) => was.places.has(id)
    }
  }

  has_right_members
    and now.seats == (if change is :set_seats(seats) { seats } else { was.seats })
    and every user_id: Text {
      is_anothers = change is :ask(member_id, _)
          | :add_companion(member_id)
          | :drop_companion(member_id)
        and member_id != user_id
      is_anothers
        or (state.joins_in_turn(was, now, user_id, time)
          and state.leaves_places_alone(was, now, user_id))
    }
}

// The member has their companion, and has lost neither their seat, their turn nor their miss.
spec fn gains_companion(was: Booking, now: Booking, id: Text) -> Bool {
  earlier = was.places.get(id) else return not now.places.has(id)
  now.places.get(id) is some(later)
    and later.has_companion
    and (later.is_seated or not earlier.is_seated)
    and (later.misses, later.number, later.is_early)
      == (earlier.misses, earlier.number, earlier.is_early)
}

spec fn has_no_seat_for_companion(booking: Booking, id: Text) -> Bool {
  place = booking.places.get(id) else return false
  is_out_of_turn = any _, other in booking.places { not other.is_seated and is_ahead(other, place) }
  place.is_seated
    and not place.has_companion
    and (head_count(booking) >= booking.seats or is_out_of_turn)
}

// Just what a change does, before anyone is seated.
spec fn is_made(was: Booking, now: Booking, change: Change) -> Bool {
  now.handout_at == was.handout_at
    and now.is_gathering == was.is_gathering
    and identical(now.misses, was.misses)
    and now.seats == (if change is :set_seats(seats) { seats } else { was.seats })
    and now.next_number
      == was.next_number
        + (if change is :ask(member_id, _) and not was.places.has(member_id) { 1 } else { 0 })
    and every id: Text { now.places.get(id) == place_after(was, id, change) }
}

spec fn place_after(was: Booking, id: Text, change: Change) -> Place? {
  match (was.places.get(id), change) {
    (none, :ask(member_id, has_companion)) if member_id == id => Place {
      has_companion,
      misses: was.misses.get(id) else 0,
      number: was.next_number,
      is_early: was.is_gathering,
    }
    (some(place), :add_companion(member_id)) if member_id == id => Place {
      ..place,
      has_companion: true,
    }
    (some(place), :drop_companion(member_id)) if member_id == id => Place {
      ..place,
      has_companion: false,
    }
    (_, :remove(member_ids)) if member_ids.has(id) => none
    else => was.places.get(id)
  }
}

proof fn first_does_not_fit(booking: Booking, id: Text) {
  require booking.places.has(id) and not booking.places[id].is_seated
  require booking.places[id].party() > booking.seats - head_count(booking)
  require every _, place in booking.places {
    place.is_seated or not is_ahead(place, booking.places[id])
  }

  claim has_no_needless_wait(booking)
}

// These two follow a booking through a late handout, a change, and the seating after it.
proof fn stays_in_order(
  was: Booking,
  caught_up: Booking,
  changed: Booking,
  now: Booking,
  change: Change,
) {
  require only_seats(was, caught_up), is_made(caught_up, changed, change), only_seats(changed, now)
  require state.seats_in_order(was, caught_up), state.seats_in_order(changed, now)
  require state.seats_in_order(caught_up, changed)
  require was.is_gathering or identical(was, caught_up)
  claim state.seats_in_order(was, now)
}

proof fn touches_no_others(
  was: Booking,
  caught_up: Booking,
  changed: Booking,
  now: Booking,
  change: Change,
  time: Moment,
) {
  require only_seats(was, caught_up), is_made(caught_up, changed, change), only_seats(changed, now)
  require identical(caught_up.misses, was.misses),
    caught_up.is_gathering == is_before_handout(was, time)
  claim does_only(was, now, change, time)
}
