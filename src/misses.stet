// Who has been left behind. Misses are worked out from the bookings and not counted up as outings
// leave, since one that has left can still be canceled or moved.
part of state

// A member's place on an outing that has left.
data Trip { left_at: Moment, place: Place }

pub fn State.misses_of(self, member_id: Str, now: Moment) -> Int {
  count_misses(@trips_of(member_id, @departures(now)))
}

// Leaves out those who have none.
pub fn State.everyones_misses(self, now: Moment) -> Map<Text, Int> {
  departures = @departures(now)
  Map
    .of(@names.keys_in(:all), id => (id, count_misses(@trips_of(id, departures))))
    .filter((_, misses) => misses > 0)
}

// Returns when each outing left, with its vote's id.
fn State.departures(self, now: Moment) -> List<(Text, Moment)> {
  @votes.all()
    .to_list()
    .filter(((_, vote)) => vote.status is :chosen(_) and vote.schedule.leaves_at <= now)
    .map(((id, vote)) => (id, vote.schedule.leaves_at))
}

fn State.trips_of(self, member_id: Str, departures: [(Text, Moment)]) -> List<Trip> {
  departures.filter_map(((id, left_at)) => {
    place = try try @bookings.read(id, booking => copy booking.places.get(member_id))
    Trip { left_at, place }
  })
}

fn count_misses(trips: [Trip]) -> Int {
  claim result == trips.count(trip => {
    trip.place.is_early
      and not trip.place.is_seated
      and not trips.any(later => later.place.is_seated and later.left_at > trip.left_at)
  })

  last_ride = trips.filter(it => it.place.is_seated).max_by(it => it.left_at)
  trips.count(trip => {
    is_cleared = last_ride is some(ride) and ride.left_at > trip.left_at
    trip.place.is_early and not trip.place.is_seated and not is_cleared
  })
}
