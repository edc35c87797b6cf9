const handout = Moment.epoch() + 48h
const early = handout - 1ms

fn seated(booking: Booking) -> List<Text> {
  booking.places.keys().filter(id => booking.is_seated(id)).sorted()
}

// Ann and Dee ask for one seat, and Bob and Cy for two.
fn gathered(misses: [(Text, Int)] = []) -> Booking {
  var booking = Booking { seats: 4, handout_at: handout, misses: Map.of(misses, it => it) }
  for (id, has_companion) in [("ann", false), ("bob", true), ("cy", true), ("dee", false)] {
    booking = booking.after(:ask(id, has_companion), early)
  }

  booking
}

test "nobody is seated before the handout, and then a pair is neither split nor passed over" {
  var booking = gathered()
  booking.hand_out(early)
  expect booking.taken() == 0
  booking.hand_out(handout)
  expect seated(booking) == ["ann", "bob"] and booking.line() == ["cy", "dee"]
}

test "a late handout comes before a request, however many misses that has" {
  booking = gathered([("eve", 3)]).after(:ask("eve", true), handout)
  expect seated(booking) == ["ann", "bob"] and booking.line() == ["eve", "cy", "dee"]
  expect not booking.places["eve"].is_early
}

test "a late handout comes before a cut in the seats" {
  expect gathered().after(:set_seats(2), handout) fails TooFewSeats { taken: 3 }
  expect gathered().after(:set_seats(2), early).seats == 2
}

test "putting the clock back doesn't undo the handout" {
  booking = gathered().after(:set_seats(7), handout).after(:ask("eve", false), early)
  expect booking.is_seated("eve") and not booking.places["eve"].is_early
}

// ## A plain model, from the ticket's words

type Member = Int where 0 <= it <= 5
type Misses = Int where 0 <= it <= 2
type FewSeats = Int where 1 <= it <= 7

type Step =
  | ask_alone(Member)
  | ask_for_two(Member)
  | drop_companion(Member)
  | give_up(Member)
  | set_seats(FewSeats)
  | handout

data Party { member: Member, size: Int }

// `waiting` is in the order that they asked.
data Model {
  seats: Int,
  misses: [Misses; 6],
  is_handed_out: Bool = false,
  seated: List<Party> = [],
  waiting: List<Party> = [],
}

fn Model.line(self) -> List<Party> {
  [2, 1, 0].flat_map(count => @waiting.filter(it => @misses[it.member] == count))
}

fn Model.taken(self) -> Int { @seated.sum(it => it.size) }

fn Model.take_step(edit self, step: Step) {
  match step {
    :ask_alone(member) | :ask_for_two(member) => {
      if (@seated + @waiting).all(it => it.member != member) {
        @waiting.push(Party { member, size: if step is :ask_alone(_) { 1 } else { 2 } })
      }
    }
    :drop_companion(member) => {
      for edit party in @seated {
        if party.member == member { party.size = 1 }
      }

      for edit party in @waiting {
        if party.member == member { party.size = 1 }
      }
    }
    :give_up(member) => {
      @seated.retain(it => it.member != member)
      @waiting.retain(it => it.member != member)
    }
    :set_seats(seats) => if seats >= @taken() { @seats = seats }
    :handout => @is_handed_out = true
  }

  while @is_handed_out {
    first = copy @line().first() else break
    if @taken() + first.size > @seats { break }
    @waiting.retain(it => it != first)
    @seated.push(first)
  }
}

test "the seats and the line match a plain model, even if the handout is late" (
  seats: FewSeats,
  misses: [Misses; 6],
  steps: List<Step>,
  is_late: Bool,
) {
  var model = Model { seats, misses }, now = early
  var booking = Booking { seats, handout_at: handout }
  for member, count in misses { booking.misses["{member}"] = count }
  for step in steps {
    model.take_step(step)
    change: Change = match step {
      :ask_alone(member) => :ask("{member}", false)
      :ask_for_two(member) => :ask("{member}", true)
      :drop_companion(member) => :drop_companion("{member}")
      :give_up(member) => :remove(["{member}"])
      :set_seats(count) => :set_seats(count)
      :handout => {
        now = handout
        if is_late { continue }
        :remove([])
      }
    }

    booking = booking.after(change, now) catch refusal {
      expect refusal.taken == model.taken() and step is :set_seats(count) and count < refusal.taken
      continue
    }

    expect seated(booking) == model.seated.map(it => Text("{it.member}")).sorted()
    expect booking.line() == model.line().map(it => Text("{it.member}"))
    expect booking.taken() == model.taken() and booking.seats == model.seats
  }
}
