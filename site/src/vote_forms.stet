// The committee's forms, which open a vote and change its dates.
import editing { Draft }
import locale
import time
import widgets/dialog
import ../../share/vote { ShownVote }
import ../../src/outings { Outing }
import ../../src/votes
import ./dates { day_and_time }
import ./layout { Field }
import ./outing_summary { OutingSummary }

pub view NewVoteForm(listed: List<Outing>, earliest_deadline: Moment) {
  // The week to spare means that these are still accepted if the form is left open.
  live closes_at = days_after(earliest_deadline, 7, hour: 17)
  live leaves_at = days_after(earliest_deadline, 18, hour: 10)

  if listed.size < 2 {
    <div class="empty">
      <p>"A vote needs at least two outings to choose from."</p>
      <a class="button primary" href="/committee/outings/new">"Add an outing"</a>
    </div>
    return
  }

  // allow(unchecked-edit): the dates are only suggestions, and the form replaces nothing.
  <form class="with-aside" on.submit={_ = await Server.votes.open(form)}>
    <fieldset name="outing_ids" class="cards" aria-label="Outings to offer">
      for outing in listed { <OfferedOuting outing={outing}/> }
    </fieldset>
    <div class="card stack">
      <Field
        label="Voting closes"
        name="closes_at"
        type="datetime-local"
        value={@closes_at}
        aria-describedby="earliest-deadline"
        required
      />
      <p id="earliest-deadline" class="muted">
        "The earliest that it can close is {day_and_time(earliest_deadline)}."
      </p>
      <Field
        label="The outing leaves"
        name="leaves_at"
        type="datetime-local"
        value={@leaves_at}
        required
      />
      <p class="muted">
        "Once it's open, you can give members more time, but never less. You can also move the outing, but not change what's on the ballot."
      </p>
      <button class="primary">"Open the vote"</button>
    </div>
  </form>
}

view OfferedOuting(outing: Outing) {
  <label class="card tickable">
    <OutingSummary details={outing.details}>
      if outing.last_turn is some(day) {
        <span class="badge">"Last chosen for {locale.moment_date(day, :month_and_year)}"</span>
      } else {
        <span class="badge warning">"Hasn't had a turn yet"</span>
      }
    </OutingSummary>
    <input type="checkbox" name="outing_ids" value={outing.id} aria-label={outing.details.title}/>
  </label>
}

fn days_after(start: Moment, days: Int, hour: Int) -> Moment? {
  day = try locale.local_date(start)
  locale.moment_at(try day.plus_days(days), try time.TimeOfDay.of(hour, 0, 0))
}

// A button that opens a form. Once the vote has closed, that has only the outing's date.
pub view ChangeDates(vote: ShownVote, label: Str = "Change the dates", ...button) {
  var is_open = false

  <button on.click={@is_open = true} ...>{label}</button>
  if @is_open {
    <dialog.AlertDialog aria-label={label} on.close={@is_open = false}>
      <h2>{label}</h2>
      <DatesForm vote={vote} on.close={@is_open = false}/>
    </dialog.AlertDialog>
  }
}

view DatesForm(vote: ShownVote, on.close) {
  var draft = Draft.of(vote.schedule)

  <form
    edits={edit @draft}
    key={vote.id}
    on.submit={
      await Server.votes.reschedule(vote.id, form)
      on.close()
    }
  >
    if vote.status is :open {
      <Field label="Voting closes" type="datetime-local" value={edit @draft.closes_at} required/>
      <p class="muted">"Once you've put this later, it can't be brought back."</p>
    }
    <Field label="The outing leaves" type="datetime-local" value={edit @draft.leaves_at} required/>
    <footer>
      <button class="primary">"Save"</button>
      <button type="button" on.click={on.close()}>"Cancel"</button>
    </footer>
  </form>
}
