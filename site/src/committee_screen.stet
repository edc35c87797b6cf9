// Where the committee opens a vote, and looks after the one that's open.
import calls
import icons { Icon }
import widgets/dialog
import ../../share/vote { ShownVote }
import ../../src/bookings
import ../../src/votes
import ./ballot { Turnout }
import ./chosen_outings { ChosenOutings }
import ./dates { day_and_time, month_of }
import ./layout { CommitteeLayout }
import ./outing_summary { KindPicture }
import ./vote_forms { ChangeDates, NewVoteForm }
import ../../src/outings
import ../../src/results

view CommitteeScreen() at "/committee" in CommitteeLayout {
  live current = await Server.votes.current()
  live all_ended = await Server.results.list()
  live final_ids = await Server.votes.final_ids()
  live listed = await Server.outings.list()
  live earliest_deadline = await Server.votes.earliest_deadline()
  live openable_ids = await Server.bookings.openable_ids()

  <title>"Committee"</title>
  for ended in @all_ended key ended.vote.id {
    if @openable_ids.has(ended.vote.id) { <BookingPrompt vote={ended.vote}/> }
  }
  if @current is some(vote) {
    <OpenVote vote={vote} key={vote.id}/>
  } else {
    <hgroup>
      <h1>"Open the next vote"</h1>
      <p>"Tick the outings to offer. Keep offering those that lose, so they can get their turn."</p>
    </hgroup>
    <NewVoteForm listed={@listed} earliest_deadline={@earliest_deadline}/>
  }
  <ChosenOutings all_ended={@all_ended} final_ids={@final_ids}/>
}

view BookingPrompt(vote: ShownVote) {
  winner = vote.winning_choice() else return

  <a class="signpost" href="/committee/seats/{vote.id}">
    <span>
      "Booking can be opened on "
      <strong>{winner.details.title}</strong>
      ", which leaves on {day_and_time(vote.schedule.leaves_at)}."
    </span>
    <Icon name={icons.arrow_right}/>
  </a>
}

view OpenVote(vote: ShownVote) {
  live decision = calls.deciding_on(vote)

  fn call_off() {
    is_sure = await dialog.confirm(
      "Call off this vote?",
      "Its ticks won't be counted, and nobody will gain or spend any credits.",
      accept: "Call it off",
      decline: "Keep it open",
      is_destructive: true,
    )
    if is_sure { await Server.votes.call_off(@decision.seen) }
  }

  <hgroup>
    <h1>"The vote for {month_of(vote.schedule)} is open"</h1>
    <p>"It closes and is counted by itself. Nobody can see which outing is ahead."</p>
  </hgroup>
  <div class="card stack">
    <dl class="columns terms">
      <div><dt>"Voting closes"</dt><dd>{day_and_time(vote.schedule.closes_at)}</dd></div>
      <div><dt>"The outing leaves"</dt><dd>{day_and_time(vote.schedule.leaves_at)}</dd></div>
      <div><dt>"Voted so far"</dt><dd><Turnout vote_id={vote.id}/></dd></div>
    </dl>
    <ul class="on-ballot" aria-label="On the ballot">
      for choice in vote.choices {
        <li><KindPicture kind={choice.details.kind}/>{choice.details.title}</li>
      }
    </ul>
    <div class="row">
      <ChangeDates vote={vote}/>
      <button class="end" on.click={await call_off()}>"Call off the vote"</button>
    </div>
  </div>
}
