// Where the reader stands for a seat on an outing, and what they can do about it.
import icons { Icon }
import widgets/dialog
import ../../src/bookings { OwnPlace, SeatCount, Stage }
import ./dates { day_and_time }

pub view OwnSeat(vote_id: Text, title: Str) {
  live standing = Server.bookings.standing(vote_id)

  if @standing is some(standing) {
    // There's nothing to say of an outing that came and went without any booking.
    if standing.stage is :ended and standing.count is none { return }

    <section
      id="seat-{vote_id}"
      class="stack own-seat"
      class.seated={standing.own?.position is some(:seated)}
      aria-label="Your seat on {title}"
    >
      <p role="status"><strong>{where_i_stand(standing.stage, standing.own)}</strong></p>
      if standing.stage is :gathering(handout_at) {
        <p>"Seats will be handed out on {day_and_time(handout_at)}."</p>
      }
      if standing.count is some(count) { <p>{seats_taken(count)}</p> }
      if standing.stage is :gathering(_) | :seating {
        <Buttons vote_id={vote_id} title={title} own={standing.own}/>
      }
    </section>
  }
}

// While an outing is being booked, this sums up its card and leads to it.
pub view SeatLink(vote_id: Text, title: Str) {
  live standing = Server.bookings.standing(vote_id)

  if @standing is some(standing) and standing.stage is :gathering(_) | :seating {
    <a class="signpost" href="#seat-{vote_id}">
      <span><strong>"{title}: "</strong>{where_i_stand(standing.stage, standing.own)}</span>
      <Icon name={icons.arrow_down}/>
    </a>
  }
}

pub fn seats_taken(count: SeatCount) -> Text {
  "{count.taken} of {count.seats.with_noun("seat", "seats")} taken."
}

fn where_i_stand(stage: Stage, own: OwnPlace?) -> Text {
  company = if own?.has_companion == true { ", with a companion" } else { "" }
  match (stage, own?.position) {
    (:not_open, _) => "Booking isn't open yet."
    (:ended, none) => "Booking has ended."
    (:ended, some(:seated)) => "Booking has ended. You had a seat{company}."
    (:ended, some(_)) => "Booking has ended. You didn't get a seat."
    (_, none) => "You haven't asked for a seat."
    (_, some(:asked)) => "You've asked for a seat{company}."
    (_, some(:waiting(number))) => "You're number {number.with_commas()} in line{company}."
    (_, some(:seated)) => "You have a seat{company}."
  }
}

view Buttons(vote_id: Text, title: Str, own: OwnPlace?) {
  fn add_companion() {
    detail = if own?.position is some(:seated) {
      "They'll take a second seat, if there's one for them. You keep your own either way."
    } else {
      "You'll then need two seats, and may get none where one was free."
    }

    is_sure = await dialog.confirm(
      "Add a companion on {title}?",
      detail,
      accept: "Add my companion",
      decline: "Go alone",
    )
    if is_sure { await Server.bookings.add_companion(vote_id) }
  }

  fn drop_companion() {
    is_sure = await dialog.confirm(
      "Go without your companion?",
      "You keep your own place. You can add them again later, but there may not be a seat for them by then.",
      accept: "Go alone",
      decline: "Keep my companion",
    )
    if is_sure { await Server.bookings.drop_companion(vote_id) }
  }

  fn give_up() {
    is_sure = await dialog.confirm(
      "Give up your place on {title}?",
      "If you ask again later, it counts as a new request.",
      accept: "Give it up",
      decline: "Keep my place",
      is_destructive: true,
    )
    if is_sure { await Server.bookings.give_up(vote_id) }
  }

  <div class="row">
    if own is some(place) {
      if place.has_companion {
        <button on.click={await drop_companion()}>"Drop my companion"</button>
      } else {
        <button on.click={await add_companion()}>"Add a companion"</button>
      }
      <button on.click={await give_up()}>"Give up my place"</button>
    } else {
      <button class="primary" on.click={await Server.bookings.ask(vote_id, false)}>
        "Ask for one seat"
      </button>
      <button on.click={await Server.bookings.ask(vote_id, true)}>
        "Ask for two, with a companion"
      </button>
    }
  </div>
}

pub view OwnMisses() {
  live misses = Server.bookings.my_misses()

  if @misses is some(count) and count > 0 {
    <div class="card misses">
      <strong>"You have {count.with_noun("miss", "misses")}. "</strong>
      "When booking next opens, those who've missed the most outings come first in line."
    </div>
  }
}
