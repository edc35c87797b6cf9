// The outings that have won, which the committee can move or cancel until they're final.
import calls
import widgets/dialog
import widgets/toasts
import ../../share/outing { Details }
import ../../share/vote { ShownVote, days_until_final }
import ../../src/results { Result }
import ../../src/votes
import ./dates { day_and_time }
import ./outing_summary { KindPicture }
import ./result_card { StatusBadge }
import ./vote_forms { ChangeDates }

pub view ChosenOutings(all_ended: List<Result>, final_ids: List<Text>) {
  if all_ended.all(ended => ended.vote.status.winner() is none) { return }

  <h2>"Outings that were chosen"</h2>
  <p class="muted">
    "An outing is final {days_until_final} days after it leaves, or after its vote closed if that's later. Until then, you can move it or cancel it."
  </p>
  <ul class="cards">
    for ended in all_ended key ended.vote.id {
      winner = ended.vote.winning_choice() else continue
      <ChosenOuting
        vote={ended.vote}
        details={winner.details}
        is_final={final_ids.has(ended.vote.id)}
      />
    }
  </ul>
}

view ChosenOuting(vote: ShownVote, details: Details, is_final: Bool) {
  live decision = calls.deciding_on(vote)
  live leaves = day_and_time(vote.schedule.leaves_at)

  fn cancel() {
    is_sure = await dialog.confirm(
      "Cancel {details.title}?",
      "Each member who paid for it gets those credits back. This can't be undone.",
      accept: "Cancel the outing",
      decline: "Keep the outing",
      is_destructive: true,
    )
    if not is_sure { return }
    await Server.votes.cancel_outing(@decision.seen)
    toasts.show("It's canceled, and its credits have been returned.", kind: :success, duration: 10s)
  }

  <li class="card with-buttons chosen">
    <div class="what">
      <KindPicture kind={details.kind}/>
      <div><h3>{details.title}</h3><p class="muted">{@leaves}</p></div>
    </div>
    <a
      class="button"
      href="/committee/seats/{vote.id}"
      aria-label="Seats on {details.title}, {@leaves}"
    >
      "Seats"
    </a>
    if is_final {
      <span class="badge">"Final"</span>
    } else if vote.status is :chosen(_) {
      <div class="row">
        <ChangeDates
          vote={vote}
          label="Move the outing"
          aria-label="Move {details.title}, {@leaves}"
        />
        <button aria-label="Cancel {details.title}, {@leaves}" on.click={await cancel()}>
          "Cancel it"
        </button>
      </div>
    } else {
      <StatusBadge status={vote.status}/>
    }
  </li>
}
