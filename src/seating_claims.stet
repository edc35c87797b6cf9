// What a change to a booking promises, mostly in seat_rules.stet's terms. Only proofs use these.
part of seating

spec fn is_fair(was: Booking, changed: Booking, now: Moment) -> Bool {
  changed.handout_at == was.handout_at
    and identical(changed.misses, was.misses)
    and (head_count(changed) <= changed.seats or head_count(was) > was.seats)
    and state.waits_for_handout(was, changed, now)
    and state.seats_in_order(was, changed)
    and (changed.is_gathering or has_no_needless_wait(changed))
}

// Some who were waiting may have been seated, and that's all.
spec fn only_seats(was: Booking, changed: Booking) -> Bool {
  changed.seats == was.seats and changed.next_number == was.next_number and every id: Text {
    match (was.places.get(id), changed.places.get(id)) {
      (some(earlier), some(later)) => later == earlier
        or later == Place { ..earlier, is_seated: true }
      (none, none) => true
      else => false
    }
  }
}

// A change touches no place but those that it names, except to seat them.
spec fn does_only(was: Booking, changed: Booking, change: Change, now: Moment) -> Bool {
  has_right_members = every id: Text {
    changed.places.has(id) == match change {
      :ask(member_id, _) => was.places.has(id) or id == member_id
      :remove(member_ids) => was.places.has(id) and not member_ids.has(id)
      :add_companion(_) | :drop_companion(_) | :set_seats(_) => was.places.has(id)
    }
  }

  has_right_members
    and changed.seats == (if change is :set_seats(seats) { seats } else { was.seats })
    and every user_id: Text {
      is_anothers = change is :ask(member_id, _)
          | :add_companion(member_id)
          | :drop_companion(member_id)
        and member_id != user_id
      is_anothers
        or (state.joins_in_turn(was, changed, user_id, now)
          and state.leaves_places_alone(was, changed, user_id))
    }
}

// The member has their companion, and has lost neither their seat, their turn nor their miss.
spec fn gains_companion(was: Booking, changed: Booking, id: Text) -> Bool {
  earlier = was.places.get(id) else return not changed.places.has(id)
  changed.places.get(id) is some(later)
    and later.has_companion
    and (later.is_seated or not earlier.is_seated)
    and (later.misses, later.number, later.is_early)
      == (earlier.misses, earlier.number, earlier.is_early)
}

spec fn has_no_seat_for_companion(booking: Booking, id: Text) -> Bool {
  place = booking.places.get(id) else return false
  is_out_of_turn = any _, other in booking.places { not other.is_seated and is_ahead(other, place) }
  place.is_seated
    and not place.has_companion
    and (head_count(booking) >= booking.seats or is_out_of_turn)
}

// Just what a change does, before anyone is seated.
spec fn is_made(was: Booking, changed: Booking, change: Change) -> Bool {
  changed.handout_at == was.handout_at
    and changed.is_gathering == was.is_gathering
    and identical(changed.misses, was.misses)
    and changed.seats == (if change is :set_seats(seats) { seats } else { was.seats })
    and changed.next_number
      == was.next_number
        + (if change is :ask(member_id, _) and not was.places.has(member_id) { 1 } else { 0 })
    and every id: Text { changed.places.get(id) == place_after(was, id, change) }
}

spec fn place_after(was: Booking, id: Text, change: Change) -> Place? {
  match (was.places.get(id), change) {
    (none, :ask(member_id, has_companion)) if member_id == id => Place {
      has_companion,
      misses: was.misses.get(id) else 0,
      number: was.next_number,
      is_early: was.is_gathering,
    }
    (some(place), :add_companion(member_id)) if member_id == id => Place {
      ..place,
      has_companion: true,
    }
    (some(place), :drop_companion(member_id)) if member_id == id => Place {
      ..place,
      has_companion: false,
    }
    (_, :remove(member_ids)) if member_ids.has(id) => none
    else => was.places.get(id)
  }
}

proof fn first_does_not_fit(booking: Booking, id: Text) {
  require booking.places.has(id) and not booking.places[id].is_seated
  require booking.places[id].party() > booking.seats - head_count(booking)
  require every _, place in booking.places {
    place.is_seated or not is_ahead(place, booking.places[id])
  }

  claim has_no_needless_wait(booking)
}

// These two follow a booking through a late handout, a change, and the seating after it.
proof fn stays_in_order(
  was: Booking,
  caught_up: Booking,
  made: Booking,
  changed: Booking,
  change: Change,
) {
  require only_seats(was, caught_up), is_made(caught_up, made, change), only_seats(made, changed)
  require state.seats_in_order(was, caught_up), state.seats_in_order(made, changed)
  require state.seats_in_order(caught_up, made)
  require was.is_gathering or identical(was, caught_up)
  claim state.seats_in_order(was, changed)
}

proof fn touches_no_others(
  was: Booking,
  caught_up: Booking,
  made: Booking,
  changed: Booking,
  change: Change,
  now: Moment,
) {
  require only_seats(was, caught_up), is_made(caught_up, made, change), only_seats(made, changed)
  require identical(caught_up.misses, was.misses),
    caught_up.is_gathering == is_before_handout(was, now)
  claim does_only(was, changed, change, now)
}
