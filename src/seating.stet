// One outing's seats, and the line for them.
import ../share/booking { Seats }

// A member's request. Its `number` says who asked first, which a time wouldn't if the clock were
// put back. It's early if it was made before the handout.
pub data Place {
  has_companion: Bool,
  misses: Int,
  number: Int,
  is_early: Bool,
  is_seated: Bool = false,
}

pub fn Place.party(self) -> Int {
  if @has_companion { 2 } else { 1 }
}

// Whoever has the least of these is first in line.
fn Place.rank(self) -> (Int, Int) { (-@misses, @number) }

pub data Booking {
  seats: Seats,
  handout_at: Moment,

  // This stays true until the server has acted on the handout, which it may do late.
  is_gathering: Bool = true,

  // By member, as they stood when booking opened. Those who had none are left out.
  misses: Map<Text, Int> = Map(),

  // By member, so that nobody can have two.
  places: Map<Text, Place> = Map(),
  next_number: Int = 0,
}

pub fn Booking.taken(self) -> Int {
  @places.values().sum(place => if place.is_seated { place.party() } else { 0 })
}

pub fn Booking.is_seated(self, member_id: Str) -> Bool { @places.get(member_id)?.is_seated == true }

// Returns the ids of those who are waiting, from the first in line to the last.
pub fn Booking.line(self) -> List<Text> {
  @places.keys().filter(id => not @places[id].is_seated).sorted_by(id => @places[id].rank())
}

pub type Change =
  | ask(member_id: Text, has_companion: Bool)
  | drop_companion(member_id: Text)
  | remove(member_ids: List<Text>)
  | set_seats(Seats)

pub data TooFewSeats { taken: Int }

// Returns the booking after a change, with everyone seated who then can be.
pub fn Booking.after(self, change: Change, now: Moment) -> Booking {
  var booking = copy self

  // A handout that's running late comes first, so that its lateness changes nobody's seat.
  booking.hand_out(now)
  match change {
    :ask(member_id, has_companion) => booking.add(member_id, has_companion)
    :drop_companion(member_id) => {
      if edit booking.places.get(member_id) is some(place) { place.has_companion = false }
    }
    :remove(member_ids) => booking.places.retain((id, _) => not member_ids.has(id))
    :set_seats(seats) => {
      if seats < booking.taken() { fail TooFewSeats { taken: booking.taken() } }
      booking.seats = seats
    }
  }

  booking.hand_out(now)
  booking
}

fn Booking.add(edit self, member_id: Text, has_companion: Bool) {
  if @places.has(member_id) { return }
  misses = @misses.get(member_id) else 0
  @places[member_id] = Place {
    has_companion,
    misses,
    number: @next_number,
    is_early: @is_gathering,
  }

  @next_number += 1
}

// From the handout on, this seats the first in line for as long as their party fits.
pub fn Booking.hand_out(edit self, now: Moment) {
  if @is_gathering and now < @handout_at { return }
  @is_gathering = false

  var free: Int = @seats - @taken()
  for id in @line() {
    edit place = @places[id]
    if place.party() > free { return }
    place.is_seated = true
    free -= place.party()
  }
}
