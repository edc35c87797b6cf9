// The ballot paper. A tick shows at once and is saved as it's made, so there's no button to forget.
import icons { Icon }
import ../../share/vote { Choice }
import ../../src/ballots { OwnBallot }
import ../../src/votes
import ./outing_summary { OutingSummary }

pub view BallotPaper(ballot: OwnBallot) {
  live ticks = ballot.ticks else []

  <section class="stack" aria-label="Your ballot">
    <ul class="cards">
      for choice in ballot.vote.choices {
        <TickRow choice={choice} vote_id={ballot.vote.id} is_saved={@ticks.has(choice.id)}/>
      }
    </ul>
    <div class="standing" class.voted={ballot.ticks is not none}>
      <SavedNotice ballot={ballot}/>
      if ballot.ticks is none {
        <button on.click={await Server.ballots.vote_for_none(ballot.vote.id)}>
          "None of these for me"
        </button>
      }
    </div>
  </section>
}

view TickRow(choice: Choice, vote_id: Str, is_saved: Bool) {
  live is_ticked = Server.ballots.set_tick.pending_for(choice.id)?.is_ticked else is_saved

  <li>
    <label class="card tickable">
      <OutingSummary details={choice.details}/>
      <input
        type="checkbox"
        aria-label={choice.details.title}
        checked={@is_ticked}
        on.change={Server.ballots.set_tick(choice.id, vote_id, checked)}
      />
    </label>
  </li>
}

// This only says that a vote is saved once the server has it.
view SavedNotice(ballot: OwnBallot) {
  <p role="status">
    if not Server.ballots.set_tick.pending.is_empty() {
      "Saving…"
    } else if ballot.ticks is some(ticks) {
      <Icon name={icons.circle_check}/>
      <span>
        <strong>"Your vote is saved. "</strong>
        if ticks.is_empty() {
          "You've ticked nothing, but you'll still gain credits."
        } else {
          "You've ticked {ticks.size.with_noun("outing", "outings")}."
        }
      </span>
    } else {
      "You haven't voted yet."
    }
  </p>
}

pub view Turnout(vote_id: Text) {
  live voters = Server.votes.turnout(vote_id)

  match @voters {
    none => "Counting…"
    some(0) => "Nobody yet"
    some(count) => "{count.with_noun("member", "members")}"
  }
}
