// One outing's seats, and the line for them.
part seating_claims

import ../share/booking { Seats }
import ./state { has_no_needless_wait, head_count, is_ahead, is_before_handout }

// A member's request. Its `number` says who asked first, which a time wouldn't if the clock were
// put back. It's early if it was made before the handout.
pub data Place {
  has_companion: Bool,
  misses: Int,
  number: Int,
  is_early: Bool,
  is_seated: Bool = false,
}

pub fn Place.party(self) -> Int {
  if @has_companion { 2 } else { 1 }
}

// Whoever has the least of these is first in line.
fn Place.rank(self) -> (Int, Int) { (-@misses, @number) }

pub data Booking {
  seats: Seats,
  handout_at: Moment,

  // This stays true until the server has acted on the handout, which it may do late.
  is_gathering: Bool = true,

  // By member, as they stood when booking opened. Those who had none are left out.
  misses: Map<Text, Int> = Map(),

  // By member, so that nobody can have two.
  places: Map<Text, Place> = Map(),
  next_number: Int = 0,
}

pub fn Booking.taken(self) -> Int {
  @places.values().sum(place => if place.is_seated { place.party() } else { 0 })
}

pub fn Booking.is_seated(self, member_id: Str) -> Bool { @places.get(member_id)?.is_seated == true }

// Returns the ids of those who are waiting, from the first in line to the last.
pub fn Booking.line(self) -> List<Text> {
  claim every id: Text { result.has(id) == (@places.get(id)?.is_seated == false) }
  claim every j in 0..result.size {
    every i in 0..j {
      result[i] != result[j] and not is_ahead(@places[result[j]], @places[result[i]])
    }
  }

  @places.keys().filter(id => not @places[id].is_seated).sorted_by(id => @places[id].rank())
}

pub type Change =
  | ask(member_id: Text, has_companion: Bool)
  | add_companion(member_id: Text)
  | drop_companion(member_id: Text)
  | remove(member_ids: List<Text>)
  | set_seats(Seats)

// The last two are why a seated member's companion can't have a seat.
pub type Refusal = too_few_seats(taken: Int) | full | out_of_turn

// Returns the booking after a change, with everyone seated who then can be.
pub fn Booking.after(self, change: Change, now: Moment) -> Booking {
  claim if succeeds { is_fair(self, result, now) }
  claim if succeeds { does_only(self, result, change, now) }
  claim if succeeds and change is :add_companion(id) { gains_companion(self, result, id) }

  // This leaves out a handout that's running late, which may yet seat them.
  claim if change is :add_companion(id) and (not @is_gathering or now < @handout_at) {
    fails == has_no_seat_for_companion(self, id)
  }

  var booking = copy self

  // A handout that's running late comes first, so that its lateness changes nobody's seat.
  if booking.is_gathering { booking.hand_out(now) }
  spec caught_up = booking
  booking.make(change)
  spec made = booking
  booking.hand_out(now)
  proof stays_in_order(self, caught_up, made, booking, change)
  proof touches_no_others(self, caught_up, made, booking, change, now)
  booking
}

fn Booking.make(edit self, change: Change) {
  claim if succeeds { is_made(old self, self, change) }
  claim if succeeds { state.seats_in_order(old self, self) }
  claim if change is :add_companion(id) { fails == has_no_seat_for_companion(old self, id) }
  claim if succeeds and head_count(old self) <= old @seats { head_count(self) <= @seats }

  match change {
    :ask(member_id, has_companion) => @add(member_id, has_companion)
    :add_companion(member_id) => @add_companion(member_id)
    :drop_companion(member_id) => {
      if edit @places.get(member_id) is some(place) { place.has_companion = false }
    }
    :remove(member_ids) => {
      for done, id in member_ids {
        invariant head_count(self) <= head_count(old self)
        invariant every other: Text {
          @places.get(other)
            == if member_ids[..done].has(other) { none } else { (old self).places.get(other) }
        }

        @places.swap_remove(id)
      }
    }
    :set_seats(seats) => {
      if seats < @taken() { fail Refusal.too_few_seats(@taken()) }
      @seats = seats
    }
  }
}

fn Booking.add(edit self, member_id: Text, has_companion: Bool) {
  if @places.has(member_id) { return }
  misses = @misses.get(member_id) else 0
  @places[member_id] = Place {
    has_companion,
    misses,
    number: @next_number,
    is_early: @is_gathering,
  }

  @next_number += 1
}

// A companion shares their member's turn. They can't wait alone, since that would split a pair.
fn Booking.add_companion(edit self, member_id: Text) {
  place = @places.get(member_id) else return
  if place.is_seated and not place.has_companion {
    if @taken() >= @seats { fail Refusal.full }
    if @places.any((_, other) => not other.is_seated and other.rank() < place.rank()) {
      fail Refusal.out_of_turn
    }
  }

  @places[member_id].has_companion = true
}

// From the handout on, this seats the first in line for as long as their party fits.
pub fn Booking.hand_out(edit self, now: Moment) {
  claim is_fair(old self, self, now)
  claim only_seats(old self, self)

  if @is_gathering and now < @handout_at { return }
  @is_gathering = false

  var free: Int = @seats - @taken()
  line = @line()
  for done, id in line {
    invariant only_seats(old self, self) and not @is_gathering
    invariant free == @seats - head_count(self) and (done == 0 or free >= 0)
    invariant done > 0 or head_count(self) == head_count(old self)
    invariant every other, place in @places {
      place.is_seated == ((old self).places[other].is_seated or line[..done].has(other))
    }

    if @places[id].party() > free {
      prove not @places[id].is_seated
      prove every _, place in @places { place.is_seated or not is_ahead(place, @places[id]) }
      proof first_does_not_fit(self, id)
      return
    }

    edit place = @places[id]
    place.is_seated = true
    free -= place.party()
  }
}
