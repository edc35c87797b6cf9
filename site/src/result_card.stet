// How a vote ended, and what it did to the reader's credits.
import icons { Icon }
import ../../share/vote { Status }
import ../../src/results { OwnPart, Result }
import ./dates { day_and_time, month_of }
import ./outing_summary { OutingSummary }

// `children` go at the foot of the card.
pub view ResultCard(ended: Result, children: view()) {
  live vote = ended.vote
  live is_canceled = @vote.status is :canceled(_, _)

  <div class="card stack result" class.canceled={@is_canceled}>
    <div class="row heading">
      <h2>{month_of(@vote.schedule)}</h2>
      <StatusBadge status={@vote.status}/>
    </div>
    if @vote.winning_choice() is some(winner) {
      <OutingSummary details={winner.details}>
        <p class="when">
          <Icon name={icons.calendar}/>
          "{if @is_canceled { "Was planned for " } else { "" }}{day_and_time(@vote.schedule.leaves_at)}"
        </p>
      </OutingSummary>
    } else if @vote.status is :no_winner {
      <p>"Nobody ticked any of the outings."</p>
    }
    <p class="own-part">{what_it_meant(@vote.status, ended.own)}</p>
    children()
  </div>
}

pub view StatusBadge(status: Status) {
  match status {
    :open => <span class="badge primary">"Open"</span>
    :chosen(_) => <span class="badge success">"Chosen"</span>
    :canceled(_, _) => <span class="badge danger">"Canceled"</span>
    :called_off => <span class="badge">"Called off"</span>
    :no_winner => <span class="badge">"No winner"</span>
  }
}

fn what_it_meant(status: Status, own: OwnPart?) -> Text {
  if status is :called_off {
    return "This vote wasn't counted, so nobody's credits changed."
  }

  part = own else return "You didn't vote this time, so your credits stayed as they were."

  gained = "You gained {part.earned} credits"
  if part.returned > 0 {
    "{gained}, and the {part.returned.with_commas()} that you paid have been returned to you."
  } else if part.paid > 0 {
    "You ticked this one. {gained}, and paid {part.paid.with_commas()} as your share."
  } else {
    "{gained} and paid nothing. They go toward your turn."
  }
}
