// Compares the count with a plain model, which restates the rules for misses in NOTES.md and on
// purpose shares no code with misses.stet. misses_in_line.tests has the scenes.

type Day = Int where 0 <= it <= 5
data PastOuting { day: Day, is_canceled: Bool, has_asked: Bool, is_early: Bool, is_seated: Bool }

fn start_of(day: Day) -> Moment { Moment.epoch() + day * 24h }

test "misses match a count that's kept day by day, in any order of votes" (
  outings: List<PastOuting>,
  today: Day,
) {
  var db = State {}
  db.names.insert("ann", "Ann")
  for i, PastOuting { day, is_canceled, has_asked, is_early, is_seated } in outings {
    db.votes.insert("{i}", Vote {
      choices: [],
      schedule: Schedule { closes_at: start_of(0), leaves_at: start_of(day) },
      status: if is_canceled { :canceled("zoo", start_of(0)) } else { :chosen("zoo") },
    })

    var booking = Booking { seats: 1, handout_at: start_of(0) }
    booking.places[if has_asked { "ann" } else { "bob" }] = Place {
      has_companion: false,
      misses: 0,
      number: 0,
      is_early,
      is_seated,
    }

    db.bookings.insert("{i}", booking)
  }

  var count = 0
  for day in 0..=today {
    trips = outings.filter(it => it.day == day and it.has_asked and not it.is_canceled)
    if trips.any(it => it.is_seated) { count = 0 }
    count += trips.count(it => it.is_early and not it.is_seated)
  }

  expect db.misses_of("ann", start_of(today)) == count
  expect (db.everyones_misses(start_of(today)).get("ann") else 0) == count
}
