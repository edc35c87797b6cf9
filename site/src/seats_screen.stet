// Where the committee opens booking on an outing, and sees who is coming. On paper, it's just the
// passenger list.
import editing { Draft }
import icons { Icon }
import locale
import page { Window }
import widgets/toasts
import ../../share/booking { Seats, hours_until_handout }
import ../../src/bookings { Party }
import ../../src/votes
import ./dates { day_and_time }
import ./layout { CommitteeLayout, Field }
import ./own_seat { seats_taken }

view SeatsScreen(id: Text) at "/committee/seats/{id}" in CommitteeLayout {
  live vote = await Server.votes.one(id)
  live roster = await Server.bookings.roster(id)
  live title = @vote.winning_choice()?.details.title else "No outing was chosen"

  <title>"Seats: {@title}"</title>
  <hgroup>
    <h1>{@title}</h1>
    <p>
      if @vote.status is :canceled(_, _) { "Canceled. It was planned for " }
      {day_and_time(@vote.schedule.leaves_at)}
    </p>
  </hgroup>
  <div class="card stack not-printed booking">
    match @roster.stage {
      :not_open => <OpeningForm id={id}/>
      :gathering(handout_at) => <p>"Seats will be handed out on {day_and_time(handout_at)}."</p>
      :seating => <p>"Seats have been handed out. Any that come free go to the first in line."</p>
      :ended => <p>"Booking has ended."</p>
    }
    if @roster.count is some(count) {
      <p><strong>{seats_taken(count)}</strong></p>
      if @roster.stage is not :ended { <SeatsForm id={id} seats={count.seats}/> }
    }
  </div>
  if @roster.count is some(count) {
    <div class="columns" style.align-items="start">
      <PassengerList seated={@roster.seated} head_count={count.taken}/>
      <div class="card stack not-printed waiting">
        <h2>"Waiting, in order"</h2>
        <Parties parties={@roster.waiting} empty="Nobody is waiting."/>
      </div>
    </div>
  }
}

view OpeningForm(id: Text) {
  <form on.submit={await Server.bookings.open(id, form)}>
    <p>
      "Members are emailed when you open booking. Their requests gather for {hours_until_handout} hours, and then seats are handed out."
    </p>
    <Field label="Number of seats" name="seats" inputmode="numeric" required/>
    <footer><button class="primary">"Open booking"</button></footer>
  </form>
}

view SeatsForm(id: Text, seats: Seats) {
  var draft = Draft.of(seats)

  <form
    edits={edit @draft}
    key={id}
    on.submit={
      await Server.bookings.set_seats(id, form)
      toasts.show("The number of seats has been saved.", kind: :success)
    }
  >
    <Field label="Number of seats" inputmode="numeric" value={edit @draft} required/>
    <footer><button>"Change the seats"</button></footer>
  </form>
}

view PassengerList(seated: List<Party>, head_count: Int) {
  <div class="card stack passengers">
    <div class="row">
      <h2>"Passenger list"</h2>
      <button class="end not-printed" on.click={Window.print()}>
        <Icon name={icons.printer}/>"Print"
      </button>
    </div>
    <p><strong>"Head count, with companions: {head_count}"</strong></p>
    <Parties parties={by_name(seated)} empty="Nobody has a seat."/>
  </div>
}

fn by_name(take parties: List<Party>) -> List<Party> {
  locale.sort_by(edit parties, party => party.name)
  parties
}

view Parties(parties: List<Party>, empty: Str) {
  if parties.is_empty() {
    <p class="muted">{empty}</p>
  } else {
    <ol>
      for party in parties {
        <li>
          {party.name}
          if party.has_companion { <em>" and a companion"</em> }
        </li>
      }
    </ol>
  }
}
