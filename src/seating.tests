const handout = Moment.epoch() + 48h
const early = handout - 1ms

fn seated(booking: Booking) -> List<Text> {
  booking.places.keys().filter(id => booking.is_seated(id)).sorted()
}

// Ann and Dee ask for one seat, and Bob and Cy for two.
fn gathered(misses: [(Text, Int)] = []) -> Booking {
  var booking = Booking { seats: 4, handout_at: handout, misses: Map.of(misses, it => it) }
  for (id, has_companion) in [("ann", false), ("bob", true), ("cy", true), ("dee", false)] {
    booking = booking.after(:ask(id, has_companion), early)
  }

  booking
}

test "nobody is seated before the handout, and then a pair is neither split nor passed over" {
  var booking = gathered()
  booking.hand_out(early)
  expect booking.taken() == 0
  booking.hand_out(handout)
  expect seated(booking) == ["ann", "bob"] and booking.line() == ["cy", "dee"]
}

test "a late handout comes before a request, however many misses that has" {
  booking = gathered([("eve", 3)]).after(:ask("eve", true), handout)
  expect seated(booking) == ["ann", "bob"] and booking.line() == ["eve", "cy", "dee"]
  expect not booking.places["eve"].is_early
}

test "a late handout comes before a cut in the seats" {
  expect gathered().after(:set_seats(2), handout) fails Refusal.too_few_seats(3)
  expect gathered().after(:set_seats(2), early).seats == 2
}

test "putting the clock back doesn't undo the handout" {
  booking = gathered().after(:set_seats(7), handout).after(:ask("eve", false), early)
  expect booking.is_seated("eve") and not booking.places["eve"].is_early
}

test "a late handout comes before a companion, who can't take a seat that it gave" {
  booking = gathered().after(:set_seats(6), early)
  expect booking.after(:add_companion("ann"), handout) fails Refusal.full
  expect booking.after(:add_companion("dee"), handout) fails Refusal.full
  expect booking.after(:add_companion("ann"), early).places["ann"].has_companion
}

test "a companion has the last seat, unless a pair who are ahead of their member wait for it" {
  misses = each(0, 1)
  booking = gathered([("eve", misses)]).after(:ask("eve", true), handout)
  if misses == 0 {
    joined = booking.after(:add_companion("ann"), handout)
    expect joined.taken() == 4 and joined.line() == ["cy", "dee", "eve"]
  } else {
    expect booking.after(:add_companion("ann"), handout) fails Refusal.out_of_turn
  }
}

// ## A plain model
// It restates the rules for seats in NOTES.md, and on purpose shares no code with seating.stet.

type Member = Int where 0 <= it <= 5
type Misses = Int where 0 <= it <= 2
type FewSeats = Int where 1 <= it <= 7

type Step =
  | ask_alone(Member)
  | ask_for_two(Member)
  | add_companion(Member)
  | drop_companion(Member)
  | give_up(Member)
  | set_seats(FewSeats)
  | handout

data Party { member: Member, size: Int }

// `waiting` is in the order that they asked, and `asked` has both them and the seated in that
// order.
data Model {
  seats: Int,
  misses: [Misses; 6],
  is_handed_out: Bool = false,
  seated: List<Party> = [],
  waiting: List<Party> = [],
  asked: List<Member> = [],
}

fn Model.line(self) -> List<Party> {
  [2, 1, 0].flat_map(count => @waiting.filter(it => @misses[it.member] == count))
}

fn Model.taken(self) -> Int { @seated.sum(it => it.size) }

fn Model.refusal(self, step: Step) -> Refusal? {
  if step is :set_seats(seats) and seats < @taken() { return :too_few_seats(@taken()) }
  :add_companion(member) = step else return none
  if not @seated.has(Party { member, size: 1 }) { return none }
  if @taken() == @seats { return :full }

  turns = [2, 1, 0].flat_map(count => @asked.filter(it => @misses[it] == count))
  ahead = turns[..turns.find(member) else panic("whoever has a seat asked for it")]
  if @waiting.any(it => ahead.has(it.member)) { :out_of_turn } else { none }
}

fn Model.take_step(edit self, step: Step) {
  match step {
    :ask_alone(member) | :ask_for_two(member) => {
      if (@seated + @waiting).all(it => it.member != member) {
        @waiting.push(Party { member, size: if step is :ask_alone(_) { 1 } else { 2 } })
        @asked.push(member)
      }
    }
    :add_companion(member) | :drop_companion(member) => {
      size = if step is :add_companion(_) { 2 } else { 1 }
      for edit party in @seated {
        if party.member == member { party.size = size }
      }

      for edit party in @waiting {
        if party.member == member { party.size = size }
      }
    }
    :give_up(member) => {
      @seated.retain(it => it.member != member)
      @waiting.retain(it => it.member != member)
      @asked.retain(it => it != member)
    }
    :set_seats(seats) => @seats = seats
    :handout => @is_handed_out = true
  }

  while @is_handed_out {
    first = copy @line().first() else break
    if @taken() + first.size > @seats { break }
    @waiting.retain(it => it != first)
    @seated.push(first)
  }
}

test "the seats and the line match a plain model, even if the handout is late" (
  seats: FewSeats,
  misses: [Misses; 6],
  steps: List<Step>,
  is_late: Bool,
) {
  var model = Model { seats, misses }, now = early
  var booking = Booking { seats, handout_at: handout }
  for member, count in misses { booking.misses["{member}"] = count }
  for step in steps {
    expected = model.refusal(step)
    if expected is none { model.take_step(step) }
    change: Change = match step {
      :ask_alone(member) => :ask("{member}", false)
      :ask_for_two(member) => :ask("{member}", true)
      :add_companion(member) => :add_companion("{member}")
      :drop_companion(member) => :drop_companion("{member}")
      :give_up(member) => :remove(["{member}"])
      :set_seats(count) => :set_seats(count)
      :handout => {
        now = handout
        if is_late { continue }
        :remove([])
      }
    }

    booking = booking.after(change, now) catch refusal {
      expect expected == refusal
      continue
    }

    expect expected is none
    for party in model.seated + model.waiting {
      expect booking.places["{party.member}"].party() == party.size
    }

    expect seated(booking) == model.seated.map(it => Text("{it.member}")).sorted()
    expect booking.line() == model.line().map(it => Text("{it.member}"))
    expect booking.taken() == model.taken() and booking.seats == model.seats
  }
}
