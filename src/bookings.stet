// Booking seats on the outing that a vote chose. Each `id` is that vote's. Nothing here reads a
// ballot or a credit account.
import calls { Edit }
import server/backend { Now, Staff, Tx, User }
import ../share/booking { Seats, hours_until_handout }
import ./account
import ./announcements { announce, tell }
import ./seating { Booking, Change }
import ./state { State, Vote }

// It has ended once the outing has left or been canceled, even if it never opened.
pub type Stage = not_open | gathering(handout_at: Moment) | seating | ended

fn stage_of(vote: Vote, booking: Booking?, now: Moment) -> Stage {
  if vote.status.winner() is not none and not vote.is_to_leave(now) { return :ended }
  opened = booking else return :not_open
  if opened.is_gathering { :gathering(opened.handout_at) } else { :seating }
}

// `taken` is the head count, with companions.
pub data SeatCount { seats: Seats, taken: Int }

fn count_of(booking: Booking) -> SeatCount {
  SeatCount { seats: booking.seats, taken: booking.taken() }
}

// ## A member's own place

// The first in line is `waiting(1)`.
pub type Position = asked | waiting(Int) | seated
pub data OwnPlace { position: Position, has_companion: Bool }
pub data SeatStanding { stage: Stage, count: SeatCount?, own: OwnPlace? }

export query standing(user: User, db: State, now: Now, id: Text) -> SeatStanding {
  booking = db.bookings.get(id)
  own = if booking is some(opened) { own_place(opened, user.id) } else { none }
  SeatStanding { stage: stage_of(db.vote(id), booking, now), count: booking.map(count_of), own }
}

fn own_place(booking: Booking, member_id: Text) -> OwnPlace? {
  place = try booking.places.get(member_id)
  position: Position = if place.is_seated {
    :seated
  } else if booking.is_gathering {
    :asked
  } else {
    :waiting(1 + (booking.line().find(member_id) else panic("whoever has no seat is in line")))
  }

  OwnPlace { position, has_companion: place.has_companion }
}

export query my_misses(user: User, db: State, now: Now) -> Int { db.misses_of(user.id, now) }

export mutation ask(edit db: State, edit tx: Tx, id: Text, has_companion: Bool) {
  booking = changeable(db, id, tx.now)
  apply(edit db, edit tx, id, booking, :ask(tx.user_id, has_companion))
}

export mutation add_companion(edit db: State, edit tx: Tx, id: Text) {
  booking = changeable(db, id, tx.now)
  check_has_place(booking, tx.user_id)
  apply(edit db, edit tx, id, booking, :add_companion(tx.user_id))
}

export mutation drop_companion(edit db: State, edit tx: Tx, id: Text) {
  booking = changeable(db, id, tx.now)
  check_has_place(booking, tx.user_id)
  apply(edit db, edit tx, id, booking, :drop_companion(tx.user_id))
}

export mutation give_up(edit db: State, edit tx: Tx, id: Text) {
  booking = changeable(db, id, tx.now)
  check_has_place(booking, tx.user_id)
  apply(edit db, edit tx, id, booking, :remove([tx.user_id]))
}

fn check_has_place(booking: Booking, member_id: Str) {
  if not booking.places.has(member_id) { fail calls.invalid("You have no place on this outing.") }
}

// ## The committee's part

fn handout_if_opened(now: Moment) -> Moment { now + hours_until_handout * 1h }

// Gives the ids for which `open` would be accepted now.
export query openable_ids(_: Staff, db: State, now: Now) -> List<Text> {
  db.votes.keys_in(:all)
    .filter(id => not db.bookings.has(id) and db.vote(id).is_to_leave(handout_if_opened(now)))
}

export mutation open(_: Staff, edit db: State, edit tx: Tx, id: Text, seats: Seats) {
  vote = db.vote(id)
  check_is_to_leave(vote, tx.now)
  if db.bookings.has(id) { fail calls.invalid("Booking has already been opened.") }

  handout_at = handout_if_opened(tx.now)
  if vote.schedule.leaves_at <= handout_at {
    fail calls.invalid(
      "Seats are handed out {hours_until_handout} hours after booking opens, and the outing has to leave after that."
    )
  }

  db.bookings.insert(id, Booking { seats, handout_at, misses: db.everyones_misses(tx.now) })
  announce(db, edit tx, id, :booking_opened)
}

export mutation set_seats(
  _: Staff,
  edit db: State,
  edit tx: Tx,
  id: Text,
  change: Edit<Seats>,
) -> Seats {
  booking = changeable(db, id, tx.now)
  seats = change.over(booking.seats)
  apply(edit db, edit tx, id, booking, :set_seats(seats))
  seats
}

pub data Party { key member_id: Text, name: Text, has_companion: Bool }

// `waiting` is in the line's order. The page sorts `seated`, since it knows the reader's alphabet.
pub data Roster { stage: Stage, count: SeatCount?, seated: List<Party>, waiting: List<Party> }

export query roster(_: Staff, db: State, now: Now, id: Text) -> Roster {
  saved = db.bookings.get(id)
  stage = stage_of(db.vote(id), saved, now)
  booking = saved else return Roster { stage, count: none, seated: [], waiting: [] }
  seated = parties(db, booking, booking.places.keys().filter(it => booking.is_seated(it)))
  Roster { stage, count: count_of(booking), seated, waiting: parties(db, booking, booking.line()) }
}

fn parties(db: State, booking: Booking, member_ids: [Text]) -> List<Party> {
  member_ids.map(member_id => Party {
    member_id,
    name: account.name_of(db, member_id),
    has_companion: booking.places[member_id].has_companion,
  })
}

// ## Changing a booking

// The server runs this at each handout.
pub fn hand_out_when_due(edit db: State, edit tx: Tx, id: Str) {
  booking = db.bookings.get(id) else return
  if tx.now < booking.handout_at { return }
  vote = db.votes.get(id) else panic("a vote is never removed")
  var changed = copy booking
  if vote.is_to_leave(tx.now) {
    changed.hand_out(tx.now)
  } else {
    // It was canceled, or it left while the server was down, so nobody is seated.
    changed.is_gathering = false
  }

  save(edit db, edit tx, id, booking, changed)
}

// Takes disabled members off every outing that's still to leave, and hands out what's then due.
pub fn release_all_disabled(edit db: State, edit tx: Tx) {
  for id in db.bookings.keys_in(:all) { release_disabled_and_hand_out(edit db, edit tx, id) }
}

// Takes disabled members off an outing that's still to leave. From its handout time on, this also
// seats whoever fits, even if nobody is disabled, which makes up for a handout that was missed.
pub fn release_disabled_and_hand_out(edit db: State, edit tx: Tx, id: Str) {
  if not db.vote(id).is_to_leave(tx.now) { return }
  booking = db.bookings.get(id) else return
  disabled = booking.places.keys().filter(it => tx.members.get(it)?.disabled == true)
  apply(edit db, edit tx, id, booking, :remove(disabled))
}

// Returns a booking, or fails with the reason that it can't be changed.
fn changeable(db: State, id: Str, now: Moment) -> Booking {
  check_is_to_leave(db.vote(id), now)
  db.bookings.get(id) else fail calls.invalid("Booking isn't open yet.")
}

fn check_is_to_leave(vote: Vote, now: Moment) {
  if vote.is_to_leave(now) { return }
  fail calls.invalid(match vote.status {
    :chosen(_) => "That outing's leaving time has passed."
    :canceled(_, _) => "That outing has been canceled."
    :open | :called_off | :no_winner => "That vote hasn't chosen an outing."
  })
}

fn apply(edit db: State, edit tx: Tx, id: Str, booking: Booking, change: Change) {
  changed = booking.after(change, tx.now) catch refusal {
    fail calls.invalid(match refusal {
      :too_few_seats(taken) => "{taken} seats are taken, so there can't be fewer than that."
      :full => "Every seat is taken, so there's none for a companion. You still have yours."
      :out_of_turn => "A pair who are ahead of you in line are waiting, so your companion can't have the last seat. You still have yours."
    })
  }

  save(edit db, edit tx, id, booking, changed)
}

fn save(edit db: State, edit tx: Tx, id: Str, was: Booking, changed: Booking) {
  db.bookings.put(id, changed)
  newly_seated = changed.places.keys().filter(it => changed.is_seated(it) and not was.is_seated(it))
  tell(db, edit tx, newly_seated, id, :seated)
}
