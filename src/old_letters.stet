// This is only here for letters that an early release queued, which don't say what they're about.
// The one that opens a vote is recognized by its words, and any other is sent as it is.
//
// These are that release's words, so leave them as they are if today's mail is reworded.
import ./state { State }

pub fn is_worth_sending(subject: Str, text: Str, db: State, now: Moment) -> Bool {
  if subject != "Where shall we go next?" { return true }

  vote = db.votes.get(db.open_vote_id() else return false) else panic("it was just found")
  outings = vote.choices.map(choice => "- {choice.details.title}").join("\n")
  vote.takes_ticks(now)
    and text == "A new vote is open. Tick each outing that you'd enjoy:\n\n{outings}"
}
