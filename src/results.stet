// How each vote ended, and what that meant for the member who is asking.
import server/backend { Now, User }
import ../share/vote { ShownVote }
import ./access
import ./state { State, Vote }

pub data OwnPart { ticks: List<Text>, earned: Int, paid: Int, returned: Int }

// `own` is none if the member didn't vote.
pub data Result { vote: ShownVote, voters: Int, own: OwnPart? }

// Gives the newest first.
export query list(user: User, db: State) -> List<Result> {
  ended_votes(db).map(((id, vote)) => result_for(db, user, id, vote))
}

// Gives the outings that are still to come, or were until they were canceled. Between votes, it
// always has the last result.
export query news(user: User, db: State, now: Now) -> List<Result> {
  newsworthy(ended_votes(db), db.open_vote_id() is none, now)
    .map(((id, vote)) => result_for(db, user, id, vote))
}

fn newsworthy(ended: [(Text, Vote)], is_between_votes: Bool, now: Moment) -> List<(Text, Vote)> {
  var found = List<(Text, Vote)>()
  for age, (id, vote) in ended {
    is_to_come = vote.status.winner() is not none and now < vote.schedule.leaves_at
    is_last_word = age == 0 and is_between_votes
    if is_to_come or is_last_word { found.push((id, vote)) }
  }

  found
}

fn ended_votes(db: State) -> List<(Text, Vote)> {
  db.votes.all().reversed().to_list().filter(((_, vote)) => vote.status is not :open)
}

fn result_for(db: State, user: User, id: Str, vote: Vote) -> Result {
  own = access.own_ballot(db, user, id).map(ballot => OwnPart {
    ticks: ballot.ticks,
    earned: ballot.earned,
    paid: ballot.paid,
    returned: ballot.returned,
  })

  Result { vote: vote.shown(id), voters: db.ballots.count_under(id), own }
}
